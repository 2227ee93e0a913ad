import ./grid { Cell }
import ./verdict { Exposure }

const hidden = Plate.drawn("o..o .o..")

// That emblem's spacings, in the order that unaimed hints name them.
const widest = Spacing { right: 3, down: 0 }
const middle = Spacing { right: -2, down: 1 }
const narrowest = Spacing { right: 1, down: 1 }

test "every cell aims a hint, which names it if it's true, and otherwise the usual one" {
  chosen = each(spacings)
  var round = Round(hidden)
  expect aim(round, chosen) == chosen
  round.play(:take_hint(chosen))
  expect round.hints == [if [middle, narrowest].has(chosen) { chosen } else { widest }]
  expect round.cost() == 1
}

test "a spacing that's been named aims nothing, and nor does any once all have been" {
  var round = Round(hidden)
  for _ in 0..4 { round.play(:take_hint(narrowest)) }
  expect round.hints == [narrowest, widest, middle] and round.cost() == 3
  expect spacings.all(chosen => aim(round, chosen) is none)
}

test "what the no-shutter chart has read aims nothing, but what a window has read does" {
  var round = Round(hidden)
  round.play(:expose(Exposure { beam: :jade, shutter: Shutter { right: 3 } }))
  expect aim(round, middle) == middle
  round.play(:expose(Exposure { beam: :jade, shutter: Shutter {} }))
  expect aim(round, middle) is none and aim(round, narrowest) == narrowest
  round.play(:take_hint(middle))
  expect round.hints == [narrowest]
}

test "a hint names the widest spacing that the trial plate lacks" {
  emblem = Plate.drawn("o...o .o...")
  (first, next) = (Spacing { right: 4, down: 0 }, Spacing { right: -3, down: 1 })
  expect most_useful(emblem, Plate(), [], []) == first
  expect most_useful(emblem, Plate(), [first], []) == next
  expect most_useful(emblem, Plate.drawn(". .o...o"), [], []) == next
}

test "a hint puts what the chart hasn't read before all else, and then names the rest" {
  emblem = Plate.drawn("o...o .o...")
  (first, next) = (Spacing { right: 4, down: 0 }, Spacing { right: -3, down: 1 })
  last = Spacing { right: 1, down: 1 }
  expect most_useful(emblem, Plate.drawn("o .o"), [], [first, next]) == last
  expect most_useful(emblem, Plate(), [last], [first, next]) == first
}

test "hints run out only when every pair of holes has been named" (cells: List<Cell>) {
  emblem = Plate(cells)
  var named = List<Spacing>()
  while most_useful(emblem, Plate(), named, []) is some(hint) { named.push(hint) }
  expect not any_is_left(emblem, named)
  for a in emblem.holes {
    for b in emblem.holes { expect named.has(Spacing.between(a, b)) == (a != b) }
  }
}
