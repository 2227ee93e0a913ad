// The hints that have been bought, each with a sketch of its two holes.
import icons { Icon }
import ./game
import ./hint
import ./spacing { Spacing }

pub view HintPanel() {
  <section class="panel hints" aria-label="Hints">
    <h3>"Hints"</h3>
    <ul>
      for named in game.current.hints key named {
        <li>
          <Sketch spacing={named}/>
          <div>
            <strong>{named.describe()}</strong>
            if hint.occurs(named, game.trial) {
              <small class="found">"on your plate"</small>
            } else {
              <small>"not on your plate"</small>
            }
          </div>
        </li>
      }
    </ul>
    <div class="offer">
      <button
        disabled={not game.current.has_hint_left()}
        // The second half of a double click mustn't buy a second hint.
        on.click={if event.click_count <= 1 { game.take_hint() }}
      >
        <Icon name={icons.lightbulb}/>"Take a hint"
      </button>
      <p class="placeholder">
        if hint.aim(game.current, game.chosen) is some(aimed) {
          <b>"Aimed at {aimed.describe()}."</b>
          " If the emblem has no such spacing, it names another. Either way it costs as much as an exposure."
        } else if game.current.is_open or game.current.has_hint_left() {
          "It names the step from one hidden hole to another, and costs as much as an exposure."
        } else {
          "Every spacing in the emblem has been named."
        }
      </p>
    </div>
  </section>
}

// The sketch is in half cells, so that the pair can be centered.
view Sketch(spacing: Spacing) {
  live x = spacing.right
  live y = spacing.down

  <svg viewBox="-8 -8 16 16" aria-hidden="true">
    <path d="M {-@x} {-@y} H {@x} V {@y}"/>
    <circle cx={-@x} cy={-@y} r="1.1"/>
    <circle cx={@x} cy={@y} r="1.1"/>
  </svg>
}
