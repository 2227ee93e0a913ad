// test/pressing.py checks the whole page, in Chromium and at many text sizes.
import ./likeness { Likeness, compare }

fn word_sizes(likeness: Likeness) -> List<Int> {
  "{likeness.headline()} {likeness.describe()}".words().list().map(word => Int(word.char_count()))
}

// Whether each of these words fits over one of those, in order, so that it wraps to no more lines.
fn fits_over(words: [Int], room: [Int]) -> Bool {
  var placed = 0
  for size in room {
    if placed < words.size and words[placed] <= size { placed += 1 }
  }

  placed == words.size
}

test "whatever the gauge says fits the room that's kept for it" {
  // Between them, these have every wording and the largest counts.
  drawings = [".", "o", "oo", "o.o", "ooooooo ".repeat(6).trim(), "ooooooo ".repeat(7).trim()]
  words = word_sizes(compare(drawings[each(0..6)], drawings[each(0..6)]))
  expect wordiest.any(wordy => fits_over(words, word_sizes(wordy)))
}
