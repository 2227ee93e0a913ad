// The player's side of the bench: the trial plate, its tools, and the button that tries it.
import icons { Icon }
import ./blades { Blades }
import ./coordinates { Coordinates }
import ./game
import ./grid { Move }
import ./journey
import ./marks { Joins }
import ./plate_editor { PlateEditor }
import ./round { Round }
import ./steady { SteadyCount }
import ./verdict { Verdict }

pub view PlatePanel() {
  live punched = game.trial.holes.size
  live is_promising =
    game.current.looks_right() and not game.current.is_open and game.last_verdict is none

  <section class="panel plate-panel" aria-label="Your plate">
    <h3>
      "Your plate"
      <SteadyCount
        holes={@punched}
        words={holes => "{holes} of {game.current.hole_count()} holes"}
      />
    </h3>
    <Tools/>
    <div class="mount">
      <PlateEditor
        key={journey.here.id}
        id="trial"
        label="Trial plate"
        plate={game.current.trial}
        is_locked={game.current.is_open}
        on.preview={game.preview(value)}
        on.change={game.set_trial(value)}
      />
      <Blades/>
      <Joins/>
      <Coordinates/>
    </div>
    <button
      class="try"
      class.ready={@is_promising}
      disabled={@punched == 0}
      on.click={game.try_gate()}
    >
      <Icon name={icons.key_round}/>
      if game.current.is_open { "See the emblem" } else { "Try it in the gate" }
    </button>
    <p class="refusal" role="status">
      if game.last_verdict is some(verdict) { {explain(verdict, game.current)} }
    </p>
  </section>
}

fn explain(verdict: Verdict, round: Round) -> Text {
  match verdict {
    :accepted => ""
    :misplaced(at) =>
      "Right shape! But the shutter in exposure {at + 1} shows that it’s shifted or half-turned."
    :contradicted(at) => "It stays shut. Your light differs in exposure {at + 1}."
    // Counting holes is free, so nobody is sent to buy an exposure for that.
    :wrong if round.trial.holes.size != round.hole_count() => "It stays shut. The emblem has {round.hole_count()} holes, and your plate has {round.trial.holes.size}."
    :wrong => "It stays shut, though no picture shows why yet. Take an exposure of something new."
  }
}

view Tools() {
  <div class="tools" role="group" aria-label="Plate tools">
    <MoveTool label="Shift left" move={Move { right: -1 }}>
      <Icon name={icons.arrow_left}/>
    </MoveTool>
    <MoveTool label="Shift up" move={Move { down: -1 }}><Icon name={icons.arrow_up}/></MoveTool>
    <MoveTool label="Shift down" move={Move { down: 1 }}><Icon name={icons.arrow_down}/></MoveTool>
    <MoveTool label="Shift right" move={Move { right: 1 }}>
      <Icon name={icons.arrow_right}/>
    </MoveTool>
    <MoveTool label="Half turn" move={Move { is_turned: true }}>
      <Icon name={icons.refresh_cw}/>
    </MoveTool>
    <Tool label="Undo" is_enabled={game.can_undo} on.use={game.undo()}>
      <Icon name={icons.undo_2}/>
    </Tool>
    <Tool label="Clear the plate" is_enabled={game.can_edit_holes} on.use={game.clear()}>
      <Icon name={icons.eraser}/>
    </Tool>
  </div>
}

view MoveTool(label: Str, move: Move, children: view()) {
  live fits = game.current.trial.moved(move) is not none

  <Tool label={label} is_enabled={game.can_edit_holes and @fits} on.use={game.move_all(move)}>
    children()
  </Tool>
}

view Tool(label: Str, is_enabled: Bool, on.use, children: view()) {
  <button
    class="ghost icon"
    aria-label={label}
    data-tip={label}
    disabled={not is_enabled}
    on.click={on.use()}
  >
    children()
  </button>
}
