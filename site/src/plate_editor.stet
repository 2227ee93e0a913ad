// A plate to punch, by pointer or by keyboard.
import ./grid { Cell, Move }
import ./grip { Grip }
import ./plate { Plate }

// While a hole is held, `on.preview` gets the plate as it looks, and then none when that's over.
pub view PlateEditor(
  id: HtmlName,
  label: Str,
  plate: Plate,
  is_locked: Bool = false,
  on.preview: Plate?,
  on.change: Plate,
) {
  // The Tab key stops at just this cell, and the arrow keys move on from it.
  var cursor = Cell { column: 3, row: 3 }
  var held: Grip? = none

  // A second finger is ignored while this one is down.
  var pointer = 0
  live shown = @held?.while_held() else plate

  // If something else changes the plate during a drag, as Undo can, the drag is over.
  task let_go {
    restart on plate, is_locked

    hold(none)
  }

  fn hold(grip: Grip?) {
    @held = grip
    on.preview(grip?.while_held())
  }

  fn press(event: PointerEvent) {
    if is_locked or event.button != 0 or (@held is not none and event.id != @pointer) { return }
    @pointer = event.id
    hold(Grip(plate, cell_under(event)))
  }

  fn drag(event: PointerEvent) {
    if event.id == @pointer { hold(@held?.dragged_to(cell_under(event))) }
  }

  fn release(event: PointerEvent) {
    if event.id != @pointer { return }
    if @held is some(held) { on.change(held.when_released()) }
    hold(none)
  }

  fn step_cursor(event: KeyEvent) {
    if event.shift { return }
    step = arrow_step(event.key) else return
    event.prevent_default()
    @cursor = @cursor.moved(step) else return
    Window.focus("{id}-{@cursor.name()}")
  }

  <div
    id={id}
    class="plate"
    role="group"
    aria-label={label}
    on.pointerdown={press(event)}
    on.pointermove={drag(event)}
    on.pointerup={release(event)}
    on.pointercancel={if event.id == @pointer { hold(none) }}
    on.keydown={step_cursor(event)}
  >
    for cell in grid.cells key cell {
      <button
        id="{id}-{cell.name()}"
        class="plain cell"
        class.held={@held?.at == cell}
        aria-label={cell.name()}
        aria-pressed={@shown.has(cell)}
        disabled={is_locked}
        tabindex={if cell == @cursor { 0 } else { -1 }}
        on.focus={@cursor = cell}
        // A click that came from a pointer has been dealt with above.
        on.click={if event.click_count == 0 { on.change(Grip(plate, cell).when_released()) }}
      ></button>
    }
  </div>
}

pub fn cell_under(event: PointerEvent) -> Cell {
  Cell.nearest(event.x / event.width, event.y / event.height)
}

table arrow_step(key: Str) -> Move? {
  "ArrowLeft"  => Move { right: -1 }
  "ArrowRight" => Move { right: 1 }
  "ArrowUp"    => Move { down: -1 }
  "ArrowDown"  => Move { down: 1 }
  else         => none
}
