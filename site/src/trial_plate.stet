// The plate that the player punches.
import ./game
import ./grid { Cell, Move }

pub view TrialPlate() {
  // The Tab key stops at just this cell, and the arrow keys move on from it.
  var cursor = Cell { column: 3, row: 3 }

  // A second finger is ignored while the first is down.
  var pointer = 0

  fn press(event: PointerEvent) {
    if event.button != 0 or (game.held is not none and event.id != @pointer) { return }
    @pointer = event.id
    game.press(cell_under(event))
  }

  fn step_cursor(event: KeyEvent) {
    if event.shift { return }
    step = arrow_step(event.key) else return
    event.prevent_default()
    @cursor = @cursor.moved(step) else return
    Window.focus("cell-{@cursor.name()}")
  }

  <div
    class="plate"
    role="group"
    aria-label="Trial plate"
    on.pointerdown={press(event)}
    on.pointermove={if event.id == @pointer { game.drag_to(cell_under(event)) }}
    on.pointerup={if event.id == @pointer { game.release() }}
    on.pointercancel={if event.id == @pointer { game.cancel_press() }}
    on.keydown={step_cursor(event)}
  >
    for cell in grid.cells key cell {
      <button
        id="cell-{cell.name()}"
        class="plain cell"
        class.held={game.held?.at == cell}
        aria-label={cell.name()}
        disabled={game.current.is_open}
        aria-pressed={game.trial.has(cell)}
        tabindex={if cell == @cursor { 0 } else { -1 }}
        on.focus={@cursor = cell}
        // A click that came from a pointer has been dealt with above.
        on.click={if event.click_count == 0 { game.toggle(cell) }}
      ></button>
    }
  </div>
}

pub fn cell_under(event: PointerEvent) -> Cell {
  Cell.nearest(event.x / event.width, event.y / event.height)
}

table arrow_step(key: Str) -> Move? {
  "ArrowLeft"  => Move { right: -1 }
  "ArrowRight" => Move { right: 1 }
  "ArrowUp"    => Move { down: -1 }
  "ArrowDown"  => Move { down: 1 }
  else         => none
}
