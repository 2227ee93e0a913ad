// How to play, with specimens that are lit by the same calculation as the game.
import widgets/dialog
import widgets/shortcuts
import ./beam { Beam }
import ./figure { Figure }
import ./journey
import ./keys
import ./light { Light }
import ./picture { Picture }
import ./plate { Plate }
import ./ruler { Ruler }
import ./shutter { Shutter }

pub view Guide(on.close) {
  action ask_to_start_over() {
    skip if running

    detail =
      "Every gate will be shut again, and your exposures, plates and stars will be forgotten."
    if await dialog.confirm(
      "Start over?",
      detail: detail,
      accept: "Forget it all",
      is_destructive: true,
    ) {
      journey.start_over()
      await on.close()
    }
  }

  <dialog.Dialog class="guide" aria-label="How to play" on.close={on.close()}>
    <h2 tabindex="-1" autofocus>"How to read the light"</h2>
    <div class="specimens">
      <Specimen drawing=". . . ..o.o" beam={:ruby}>
        "Two holes make stripes. These are 2 cells apart, so the level arm crosses 2 dark ones."
      </Specimen>
      <Specimen drawing=". . . .o....o" beam={:amber}>
        "Farther apart, they make finer stripes: 5 cells, and 5 dark stripes."
      </Specimen>
      <Specimen drawing=". . ..o . . ....o" beam={:jade}>
        "Stripes lie square to the pair. These are 2 columns and 3 rows apart, as the arms show."
      </Specimen>
      <Specimen drawing=". ..o . .....o .o" beam={:sapphire}>
        "Each pair adds its own set of stripes. Where the sets cross, you get stars."
      </Specimen>
    </div>
    <div class="small-print">
      <ol>
        <li>
          "Choose a beam, and close the shutter on as much of the gate as you like. "
          <b>"Expose"</b>
          " gives you one picture."
        </li>
        <li>
          "Click your plate to punch or fill a hole, and drag to move one. It gets the same beam and shutter, for free."
        </li>
        <li>
          "When the lights agree, "
          <b>"try it in the gate"</b>
          ", which is free too. A shifted or half-turned answer will do, until a shutter test has told it from the emblem."
        </li>
        <li>
          "Exposures and hints cost one each. Par or better earns three stars, and up to two over earns two."
        </li>
      </ol>
      <shortcuts.Sheet class="wide-only" commands={keys.commands}/>
    </div>
    <section class="chart-guide">
      <h3>"The spacing chart"</h3>
      <ul>
        <li>
          "Each cell is a step from the center, such as 3 right, 1 down, and its reverse shows the same. It counts the pairs of lit holes that are that step apart: large for the emblem, and small for your plate."
        </li>
        <li>
          "An exposure reads the outlined cells. Sapphire reaches 1 to 3 cells out from the center, Jade 2 to 4, Amber 3 to 5, and Ruby 4 to 6. Exposures add up only if they have exactly the same shutter."
        </li>
        <li>
          "An exposure that lights more than six of the emblem’s holes is too crowded, and reads nothing. Close the shutter further."
        </li>
        <li>
          "A read cell is matched (✓), missing (▼, you have fewer) or stray (▲, you have more). An unread one has a question mark. If a hint has named it, the no-shutter chart shows ≥1, for at least 1."
        </li>
        <li>
          "Choose a cell to see its stripes on the walls and its pairs on your plate, for free. The arrow keys move among the cells, and Enter chooses one."
        </li>
        <li>
          "To aim a hint, first choose a cell that’s unread and unhinted on the no-shutter chart: the hint names that spacing if the emblem has it, and another if not."
        </li>
      </ul>
    </section>
    <footer>
      <button class="ghost" on.click={ask_to_start_over()}>"Start over…"</button>
      <button class="primary" on.click={on.close()}>"Back to the gate"</button>
    </footer>
  </dialog.Dialog>
}

view Specimen(drawing: Str, beam: Beam, children: view()) {
  live plate = Plate.drawn(drawing)

  <figure>
    <div class="specimen">
      <Picture
        light={Light.through(@plate, Shutter {})}
        beam={beam}
        size={260}
        label="A specimen's light"
      />
      <Ruler beam={beam}/>
      <Figure plate={@plate} label="Its holes"/>
    </div>
    <figcaption>children()</figcaption>
  </figure>
}
