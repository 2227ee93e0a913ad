// The heading above the bench: which gate this is, what it teaches, and the score so far.
import ./game
import ./gate
import ./journey

pub view Brief() {
  <header class="brief">
    <div>
      <h2>{journey.here.title}</h2>
      if game.current.is_open {
        <p>
          <Stars count={gate.stars(game.current)}/>
          " This gate is open, so every beam and shutter is free to try. "
          if journey.next_gate is some(next) { <a href="?gate={next.id}">"On to {next.title}"</a> }
        </p>
      } else {
        <p>{journey.here.lesson}</p>
      }
    </div>
    <dl>
      <div><dt>"Exposures"</dt><dd>"{game.current.exposures.size}"</dd></div>
      <div><dt>"Hints"</dt><dd>"{game.current.hints.size}"</dd></div>
      <div><dt>"Par"</dt><dd>"{gate.par(game.current.hole_count())}"</dd></div>
    </dl>
  </header>
}

pub view Stars(count: Int) {
  <span class="stars" role="img" aria-label="{count} of 3 stars">
    for star in 1..=3 { <span class.earned={star <= count}>"★"</span> }
  </span>
}
