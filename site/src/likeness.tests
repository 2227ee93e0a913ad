import ./grid { Cell }
import ./light { Light }
import ./plate { Plate }
import ./shutter { Shutter }

fn compare(emblem: Str, trial: Str) -> Likeness {
  Likeness.of(
    Light.through(Plate.drawn(emblem), Shutter {}),
    Light.through(Plate.drawn(trial), Shutter {}),
  )
}

test "a spacing that occurs twice has to be matched twice" {
  // The first has the spacings 1, 1 and 2, and the second has 1, 2, 3, 4, 5 and 6.
  likeness = compare("ooo", "oo..o.o")
  expect likeness.percent() == 33
  expect likeness.describe() == "You have 2 of its 3 sets of stripes, and 4 stray sets."
}

test "lights without stripes are described too" {
  expect compare("o", ".").describe() == "Only one wall is lit."
  expect compare("o", "oo").describe()
    == "The emblem casts no stripes here, but you have 1 stray set."
  expect compare("oo", "o").describe() == "You have 0 of its 1 set of stripes."
  expect compare(".", ".").percent() == 100
}

test "only the very same light scores 100" (cells: List<Cell>, changed: Cell, shutter: Shutter) {
  var plate = Plate(cells)
  before = Light.through(plate, shutter)
  plate.toggle(changed)
  percent = Likeness.of(before, Light.through(plate, shutter)).percent()
  expect if shutter.uncovers(changed) { 0 <= percent < 100 } else { percent == 100 }
}

fn word_sizes(likeness: Likeness) -> List<Int> {
  "{likeness.score()} {likeness.describe()}".words().list().map(word => Int(word.char_count()))
}

// Whether each of these words fits over one of those, in order, so that it wraps to no more lines.
fn fits_over(words: [Int], room: [Int]) -> Bool {
  var placed = 0
  for size in room {
    if placed < words.size and words[placed] <= size { placed += 1 }
  }

  placed == words.size
}

test "whatever the gauge says fits the room that's kept for it" {
  // Between them, these have every wording and the largest counts.
  drawings = [".", "o", "oo", "o.o", "ooooooo ".repeat(6).trim(), "ooooooo ".repeat(7).trim()]
  words = word_sizes(compare(drawings[each(0..6)], drawings[each(0..6)]))
  expect wordiest.any(wordy => fits_over(words, word_sizes(wordy)))
}
