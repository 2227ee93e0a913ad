import ./gate { Gate, citadel }
import ./grid { Cell }
import ./plate { Plate }
import ./seal

const answers = [
  "o..o",
  "..o . . . o",
  "..o . . o...o",
  "..o . o...o . . . ..o",
  "o ......o ...o .o ....o",
  "o.o ...o ....o.o . ....o.o",
  ".o o.o .o . .o.o . .o.o",
  "...o o.....o . ..o.o o.....o .o.o.o",
  "...o .o...o ...o o.ooo.o ...o .o...o ...o",
]

// The progress of a player who has opened the gates with these numbers.
fn having_opened(numbers: [Int]) -> Progress {
  var progress = Progress()
  for number in numbers {
    _ = progress.play(citadel[number - 1], :set_trial(Plate.drawn(answers[number - 1])))
    expect progress.play(citadel[number - 1], :try_gate) == :accepted
  }

  progress
}

fn next_from(id: Str, opened: [Int]) -> Text? {
  here = Gate.named(id) else panic("there's no such gate")
  having_opened(opened).next_gate(here).map(gate => gate.id)
}

test "a gate leads inward past those that are open, and then back to one that was skipped" {
  expect next_from("3", [3]) == "4"
  expect next_from("3", [3, 4, 5]) == "6"
  expect next_from("8", [1, 8, 9]) == "2"
  expect next_from("9", [9]) == "1"
  expect next_from("5", [1, 2, 3, 4, 5, 6, 7, 8, 9]) is none
}

test "every wild gate leads to the first that's shut" (cells: List<Cell>) {
  emblem = Plate(cells + Plate.drawn("oo").holes)
  expect next_from(seal.write(emblem), [1, 3]) == "2"
}
