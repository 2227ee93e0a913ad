// Keeps a plate still while it's pressed. If it moved under the pointer, a tap would become a drag
// into another cell.
//
// A press changes the page's words at once, which could move the plate in two ways. Words above it
// could wrap differently, so those always keep the room of their longest wording. Words below it
// could change the page's size, so the page holds that until the press ends.
import ./likeness { Likeness }

// A plate has up to 49 holes, which make 1,176 pairs. No digit is wider than an 8, so these take as
// much room as any count of either.
const widest_holes = 88
const widest_pairs = 8888

// A count of holes in those words, or just its room if there's no count.
pub view SteadyCount(holes: Size?, words: fn(Size) -> Text, ...span) {
  <small class="steady hole-count">
    <Room words={words(widest_holes)}/>
    if holes is some(count) { <span ...>{words(count)}</span> }
  </small>
}

// Whatever is said of a likeness is, word for word, no longer than what's said of one of these.
const wordiest: List<Likeness> = [
  Likeness { shared: 0, missing: 0, stray: 0, is_exact: true },
  Likeness { shared: 0, missing: 0, stray: widest_pairs, is_exact: false },
  Likeness { shared: widest_pairs, missing: 0, stray: widest_pairs, is_exact: false },
]

// What the gauge says of a likeness, or `otherwise` if there's none.
pub view SteadyLikeness(likeness: Likeness?, otherwise: Str) {
  // A room has one weight throughout, and the first words are bold. Bold is the wider, so the
  // rooms are bold too.
  <div class="steady likeness">
    <Room words={otherwise} is_bold/>
    for wordy in wordiest key wordy {
      <Room words="{wordy.headline()} {wordy.describe()}" is_bold/>
    }
    <p role="status">
      if likeness is some(found) {
        <strong>{found.headline()}</strong> " {found.describe()}"
      } else {
        {otherwise}
      }
    </p>
  </div>
}

// Takes the room that these words would, at any text size. The style sheet lays them out unseen, so
// that they're no part of the page's text.
view Room(words: Str, is_bold: Bool = false) {
  <span class="room" class.bold={is_bold} data-room={words}></span>
}

// Holds the whole page, which can't shrink during a press. If it got shorter while scrolled to its
// foot, or a new scroll bar narrowed it, whatever was pressed would slide away.
pub view SteadyPage(children: view(), ...div) {
  var pressed_size: (F64, F64)? = none

  action keep_size(event: PointerEvent) {
    restart if running

    @pressed_size = (event.width, event.height)
    await Window.wait_for(["pointerup", "pointercancel"])
    @pressed_size = none
  }

  <div
    class="steady-page"
    style.min-width="{@pressed_size?.0 else 0.0}px"
    style.--pressed-height="{@pressed_size?.1 else 0.0}px"
    on.pointerdown={if event.button == 0 { keep_size(event) }}
    ...
  >
    children()
  </div>
}
