// The link that seals an emblem in a gate, to send to a friend.
import browser
import ./plate { Plate }
import ./seal

pub view Invitation(emblem: Plate) {
  if emblem.holes.size >= seal.fewest_holes {
    <Link key={emblem} word={seal.write(emblem)}/>
  } else {
    <p class="invitation muted">"An emblem needs at least two holes."</p>
  }
}

view Link(word: Str) {
  var link = "{window.location.origin}{window.location.pathname}?gate={word}"
  var was_copied: Bool? = none

  <div class="invitation">
    <input readonly aria-label="Link to your gate" value={@link}/>
    <button
      class="primary"
      aria-live="polite"
      on.click={@was_copied = await Clipboard.write(@link)}
    >
      match @was_copied {
        none => "Copy the link"
        some(true) => "Copied"
        some(false) => "Copy it by hand"
      }
    </button>
  </div>
}
