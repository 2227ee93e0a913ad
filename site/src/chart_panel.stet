// The spacing chart, which sets the emblem's pairs of holes beside the player's.
import extra/data_table/cells
import ./beam
import ./chart { Entry }
import ./game
import ./grid { Cell, Offset, side }
import ./lantern
import ./spacing { Spacing }

// Where a cell is, counted from the center. Each spacing has two places, one for each direction.
data Place { right: Offset, down: Offset }

const width = 2 * side - 1

const places: List<Place> = List.filled_by(width * width, i => Place {
  right: i % width - side + 1,
  down: i / width - side + 1,
})

fn Place.spacing(self) -> Spacing {
  Spacing.between(
    Cell { column: max(-@right, 0), row: max(-@down, 0) },
    Cell { column: max(@right, 0), row: max(@down, 0) },
  )
}

fn Place.id(self) -> HtmlName { "spacing_{@right}_{@down}" }

// The top left cell of the chart, as far as the shutter leaves one.
live corner = Place {
  right: lantern.shutter.left - lantern.shutter.right,
  down: lantern.shutter.top - lantern.shutter.bottom,
}

// The cell that a key leads to, or none if that's the center, which isn't a spacing.
fn Place.after(self, move: cells.Move, corner: Place) -> Place? {
  last = cells.Cell { line: -2 * corner.down, column: -2 * corner.right }
  center = cells.Cell { line: -corner.down, column: -corner.right }
  var at = cells.Cell { line: @down - corner.down, column: @right - corner.right }
  at = at.after(move, last, side - 1)
  if at == center { at = at.after(move, last, 1) }
  if at == center { return none }
  Place { right: at.column + corner.right, down: at.line + corner.down }
}

pub view ChartPanel() {
  // The Tab key stops at just one cell, and the arrow keys move on from it.
  var visited = Place { right: 1, down: 0 }
  live cursor = if lantern.shutter.fits(@visited.spacing()) { @visited } else { @corner }

  fn step_cursor(event: KeyEvent) {
    move = cells.move_for(event.key, event.ctrl or event.meta, false) else return
    event.prevent_default()
    Window.focus((@cursor.after(move, @corner) else return).id())
  }

  <section class="panel chart-panel" aria-label="Spacing chart">
    <h3>"Spacings" <small>{lantern.shutter.name()}</small></h3>
    <div class="board">
      <Axes/>
      <div class="cells" role="group" aria-label="Spacings" on.keydown={step_cursor(event)}>
        for place in places key place {
          <ChartCell place={place} is_tab_stop={place == @cursor} on.visit={@visited = place}/>
        }
        <div class="center"></div>
      </div>
    </div>
    <div class="notes">
      <Advice/><Readout/>
    </div>
    <Legend/>
  </section>
}

view ChartCell(place: Place, is_tab_stop: Bool, on.visit) {
  live found = chart.entry(game.current, game.trial, lantern.shutter, place.spacing())
  live is_in_reach = game.emblem_light is none and lantern.beam.reaches(place.spacing())

  if @found is some(entry) {
    <button
      id={place.id()}
      class="plain spacing {entry.standing()?.name else "unread"}"
      class.hinted={entry.emblem == :hinted}
      class.in-reach={@is_in_reach}
      style.grid-column={place.right + side}
      style.grid-row={place.down + side}
      aria-pressed={game.chosen == entry.spacing}
      tabindex={if is_tab_stop { 0 } else { -1 }}
      on.focus={on.visit()}
      on.click={game.choose(entry.spacing)}
    >
      <span class="sr-only">{describe(entry)}</span>
      <Counts entry={entry}/>
    </button>
  }
}

view Counts(entry: Entry) {
  <b aria-hidden="true" class.faint={entry.emblem is :unread | :read(0)}>
    match entry.emblem {
      :unread => "?"
      :hinted => "≥1"
      :read(pairs) => "{pairs}"
    }
  </b>
  <small aria-hidden="true" class.faint={entry.own == 0}>"{entry.own}"</small>
}

fn describe(entry: Entry) -> Text {
  emblem = match entry.emblem {
    :unread => "unread"
    :hinted => "at least 1"
    :read(pairs) => "{pairs}"
  }

  standing = entry.standing().map(found => " ({found.name})") else ""
  "{entry.spacing.describe()}: {emblem} in the emblem, {entry.own} on your plate{standing}"
}

view Axes() {
  for direction in ["across", "down"] {
    <div class="axis" class.across={direction == "across"} aria-hidden="true">
      for offset in 1 - side..side { <span>"{offset.abs()}"</span> }
    </div>
  }
}

view Advice() {
  live is_crowded = game.current.is_crowded(lantern.shutter)
  live band = beam.band_of(lantern.beam)

  <p class="advice" class.crowded={@is_crowded} role="status">
    if game.current.is_open {
      "The gate is open, so every cell is read."
    } else if @is_crowded {
      "It’s too crowded to read, so close the shutter further."
    } else if @corner.spacing().ring() < @band.0 {
      "This window is too small for {lantern.beam.label} to read any cell."
    } else {
      "{lantern.beam.label} reads {@band.0} to {@band.1} cells out from the center"
      if game.emblem_light is none { ", as outlined." } else { "." }
    }
  </p>
}

view Readout() {
  <p class="readout" role="status">
    if game.chosen is some(spacing)
        and chart.entry(game.current, game.trial, lantern.shutter, spacing) is some(entry) {
      <strong>{describe(entry)}</strong>
    } else {
      "The large count is the emblem’s, and the small one is yours."
    }
  </p>
}

view Legend() {
  <ul class="legend" aria-label="Key to the chart">
    <li><i class="unread" aria-hidden="true">"?"</i>"unread"</li>
    <li><i class="unread hinted" aria-hidden="true">"≥1"</i>"hinted"</li>
    <li><i class="matched" aria-hidden="true"></i>"matched"</li>
    <li><i class="missing" aria-hidden="true"></i>"missing"</li>
    <li><i class="stray" aria-hidden="true"></i>"stray"</li>
  </ul>
}
