import json
import ./gate { Gate, citadel }
import ./grid { Cell }
import ./plate { Plate }
import ./seal

const answers = [
  "o..o",
  "..o . . . o",
  "..o . . o...o",
  "..o . o...o . . . ..o",
  "o ......o ...o .o ....o",
  "o.o ...o ....o.o . ....o.o",
  ".o o.o .o . .o.o . .o.o",
  "...o o.....o . ..o.o o.....o .o.o.o",
  "...o .o...o ...o o.ooo.o ...o .o...o ...o",
]

// The progress of a player who has opened the gates with these numbers.
fn having_opened(numbers: [Int]) -> Progress {
  var progress = Progress()
  for number in numbers {
    _ = progress.play(citadel[number - 1], :set_trial(Plate.drawn(answers[number - 1])))
    expect progress.play(citadel[number - 1], :try_gate) == :accepted
  }

  progress
}

fn next_from(id: Str, opened: [Int]) -> Text? {
  here = Gate.named(id) else panic("there's no such gate")
  having_opened(opened).next_gate(here).map(gate => gate.id)
}

test "a gate leads inward past those that are open, and then back to one that was skipped" {
  expect next_from("3", [3]) == "4"
  expect next_from("3", [3, 4, 5]) == "6"
  expect next_from("8", [1, 8, 9]) == "2"
  expect next_from("9", [9]) == "1"
  expect next_from("5", [1, 2, 3, 4, 5, 6, 7, 8, 9]) is none
}

test "every wild gate leads to the first that's shut" (cells: List<Cell>) {
  emblem = Plate(cells + Plate.drawn("oo").holes)
  expect next_from(seal.write(emblem), [1, 3]) == "2"
}

test "a wild gate has the holes that were asked for" (seed: Int) {
  holes = each(2, 11, 49)
  expect Progress().find_wild_gate(holes, seed).new_round().hole_count() == holes
}

test "wild gates keep their size until that has run out" {
  // There are 49 emblems that lack just one hole.
  var progress = Progress(), sizes = List<Int>()
  for seed in 0..60 {
    found = progress.find_wild_gate(48, seed)
    emblem = seal.read(found.id) else panic("it isn't a wild gate")
    sizes.push(emblem.holes.size)
    _ = progress.play(found, :set_trial(emblem))
    expect progress.play(found, :try_gate) == :accepted
  }

  expect sizes[..45].all(size => size == 48) and sizes.all(size => size is 47 | 48)
  expect sizes.count(size => size == 48) <= 49
}

// Gate 1 opened with a shifted plate, after a hint and a shutter test that lit both holes of each.
const old_save = `{"rounds":{"1":{"emblem":{"holes":[{"column":2,"row":3},{"column":5,"row":3}]},`
  + `"trial":{"holes":[{"column":1,"row":2},{"column":4,"row":2}]},`
  + `"exposures":[{"beam":"ruby","shutter":{"left":1,"right":6,"top":0,"bottom":5}}],`
  + `"hints":[{"right":3,"down":0}],"is_open":true}}}`

fn read_edited(from: Str, to: Str) -> Progress? {
  expect old_save.contains(from)
  read(old_save.replace(from, to))
}

test "a save from the first version still reads, in whatever order its emblem's holes are" {
  holes = `{"column":2,"row":3},{"column":5,"row":3}`
  progress = read_edited(holes, each(holes, `{"column":5,"row":3},{"column":2,"row":3}`))
    else panic("it wasn't read")
  round = progress.round_at(citadel[0])
  expect round.is_open and round.cost() == 2 and round.trial == Plate.drawn(". . .o..o")
  expect not progress.was_damaged
}

test "a saved round that breaks a rule isn't read" {
  (hint, hole) = (`{"right":3,"down":0}`, `{"column":4,"row":2}`)
  exposure = `{"beam":"ruby","shutter":{"left":1,"right":6,"top":0,"bottom":5}}`
  (from, to) = each(
    (hint, `{"right":2,"down":0}`),
    (hint, `{"right":0,"down":0}`),
    (hint, "{hint},{hint}"),
    (exposure, "{exposure},{exposure}"),
    (hole, "{hole},{hole}"),
    (`"row":2`, `"row":2.5`),
    (`"row":2`, `"row":-1`),
    // With either of these, the gate would stand open for a plate that it refuses.
    (hole, `{"column":3,"row":2}`),
    (`"left":1`, `"left":2`),
  )
  expect read_edited(from, to) == Progress { was_damaged: true }
}

test "a round counts at no other gate, even one with as many holes, or its emblem shifted" {
  id = each("2", "9", seal.write(Plate.drawn("o..o")))
  gate = Gate.named(id) else panic("there's no such gate")
  progress = read_edited(`"1":`, "\"{id}\":") else panic("it wasn't read")
  expect progress.round_at(gate) == gate.new_round()
}

test "however one round is damaged, every other gate keeps its own" (at: u16, junk: u8) {
  whole = having_opened([1, 2, 3])
  victim = each(citadel[..3])
  text = json.encode(whole.round_at(victim))

  // Either the round is some other JSON, or one of its digits has changed.
  digits = List.filled_by(text.size, i => i).filter(i => text[i].is_digit())
  digit = digits[Int(at) % digits.size]
  damaged = each(
    "null",
    "\{}",
    "[{junk}]",
    text.replace(`"exposures":[]`, `"exposures":[{"beam":"violet","shutter":{}}]`),
    "{text[..digit]}{junk}{text[digit + 1..]}",
  )
  expect json.encode(whole).contains(text)
  found = read(json.encode(whole).replace(text, damaged)) else panic("nothing was read")
  for gate in citadel {
    expect gate == victim or found.round_at(gate) == whole.round_at(gate)
  }
}
