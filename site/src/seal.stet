// Writes an emblem as a word for a link. It's scrambled so that a friend can't read the holes off
// the address, though that's no defense against someone who sets out to.
import ./grid { cells }
import ./plate { Plate }

// One hole makes no stripes, so there would be nothing to read.
pub const fewest_holes = 2

// Multiplying by one of these undoes the other.
const scramble: u64 = 0x9e37_79b9_7f4a_7c15
const unscramble: u64 = 0xf1de_83e1_9937_733d

pub fn write(emblem: Plate) -> Text {
  var bits: u64 = 0
  for i, cell in cells {
    if emblem.has(cell) { bits |= u64(1) << i }
  }

  (bits *% scramble).hex(16)
}

// Returns none unless `write` gives that very word. The grid needs only 49 of the 64 bits, so a
// mistyped word is almost never another emblem's.
pub fn read(word: Str) -> Plate? {
  // An emblem has only one address, so respelling it gives no second try at a score.
  claim if result is some(emblem) { write(emblem) == word and emblem.holes.size >= 2 }

  var scrambled: u64 = 0
  for mark in word.bytes { scrambled = (scrambled <<% 4) | u64(try mark.to_digit(16)) }
  bits = scrambled *% unscramble
  var emblem = Plate()
  for i, cell in cells {
    if (bits >> i) & 1 == 1 { emblem.toggle(cell) }
  }

  if emblem.holes.size >= fewest_holes and write(emblem) == word { emblem } else { none }
}

test "an emblem reads back from its seal" (holes: List<grid.Cell>) {
  emblem = Plate(holes)
  expect (read(write(emblem))?.is_same_as(emblem) else false) == (emblem.holes.size >= 2)
}

// These were worked out apart from this code. A round trip wouldn't notice if both halves changed.
test "a link that has been sent keeps its emblem" {
  (word, drawing) = each(
    ("2c15e81951e98155", "o.....o"),
    ("5fe70cb85b8a8c2a", ".o ...o o .....o ..o ....o ......o"),
    ("59f2864680b583eb", "ooooooo ".repeat(7)),
  )
  expect read(word) == Plate.drawn(drawing) and write(Plate.drawn(drawing)) == word
}

test "a seal that's cut short, added to or mistyped is refused" {
  word = write(Plate.drawn("o..o .o"))
  expect read(word) is not none and read(write(Plate(cells))) is not none
  expect read(each("", "7", "not a seal", word[..15], word[1..], "{word}0", "0{word}")) is none
  at = each(0..16)
  mistyped = "{word[..at]}{if word[at] == '0' { "1" } else { "0" }}{word[at + 1..]}"
  expect read(mistyped) is none
}
