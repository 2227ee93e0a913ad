// What's shown when a gate opens.
import widgets/dialog
import ./brief { Stars }
import ./figure { Figure }
import ./game
import ./gate { citadel }
import ./journey
import ./picture { Moonlight }
import ./plate { Plate }
import ./round { Round }

const picture_size = 520

pub view Victory(round: Round, emblem: Plate) {
  <dialog.Dialog class="victory" aria-label="The gate opens" on.close={game.stop_celebrating()}>
    <div class="doorway">
      <Moonlight plate={emblem} size={picture_size} label="The emblem's pattern in moonlight"/>
    </div>
    <div class="story">
      <small>"{journey.here.title} opens"</small>
      <h2>{journey.here.emblem_name}</h2>
      <Figure plate={emblem} label="The emblem"/>
      <Stars count={gate.stars(round)}/>
      <p class="tally">{describe_cost(round)}</p>
      if not round.trial.is_same_as(emblem) {
        <p>"Yours is shifted or half-turned, but no picture told them apart."</p>
      }
      <Onward/>
      <button class="ghost" on.click={game.stop_celebrating()}>
        "Stay and play with the light"
      </button>
    </div>
  </dialog.Dialog>
}

fn describe_cost(round: Round) -> Text {
  exposures = round.exposures.size.with_noun("exposure", "exposures")
  hints = if round.hints.is_empty() {
    ""
  } else {
    " and {round.hints.size.with_noun("hint", "hints")}"
  }

  "It took {exposures}{hints}. Par is {gate.par(round.hole_count())}."
}

view Onward() {
  if journey.here.is_wild() {
    <button class="primary" autofocus on.click={journey.go_to_wild_gate(game.current.hole_count())}>
      "Find another wild gate"
    </button>
  } else if journey.next_gate is some(next) {
    <a class="button primary" href="?gate={next.id}" autofocus>"On to {next.title}"</a>
  } else {
    stars = citadel.sum(tower => gate.stars(journey.round_at(tower)))
    <p class="finale">
      "The whole citadel is alight, with {stars} of its {3 * citadel.size} stars."
    </p>
  }
}
