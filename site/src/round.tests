import ./beam { Beam }
import ./plate { Plate }
import ./shutter { Shutter }
import ./spacing { Spacing, spacings }
import ./verdict { Exposure }

const emblem = Plate.drawn("o..o .o..")
const whole = Exposure { beam: :jade, shutter: Shutter {} }

test "the same picture is paid for once, but another color is another picture" {
  var round = Round(emblem)
  round.expose(whole)
  round.expose(whole)
  expect round.cost() == 1
  round.expose(Exposure { ..whole, beam: :ruby })
  expect round.cost() == 2
}

test "there's no light to see without an exposure" {
  var round = Round(emblem)
  expect round.emblem_light(whole) is none
  round.expose(whole)
  expect round.emblem_light(whole)?.holes == 3
}

test "three holes give three hints, and asking for more is free" {
  var round = Round(emblem)
  for _ in 0..5 { round.take_hint() }
  expect round.cost() == 3 and not round.has_hint_left()
}

// The emblem's spacings, in the order that unaimed hints name them.
const widest = Spacing { right: 3, down: 0 }
const middle = Spacing { right: -2, down: 1 }
const narrowest = Spacing { right: 1, down: 1 }

test "every cell aims a hint, which names it if it's true, and otherwise the usual one" {
  chosen = each(spacings)
  var round = Round(emblem)
  expect round.hint_aim(chosen) == chosen
  round.take_hint(chosen: chosen)
  expect round.hints == [if [middle, narrowest].has(chosen) { chosen } else { widest }]
  expect round.cost() == 1
}

test "a spacing that's been named aims nothing, and nor does any once all have been" {
  var round = Round(emblem)
  for _ in 0..4 { round.take_hint(chosen: narrowest) }
  expect round.hints == [narrowest, widest, middle] and round.cost() == 3
  expect spacings.all(chosen => round.hint_aim(chosen) is none)
}

test "what the no-shutter chart has read aims nothing, but what a window has read does" {
  var round = Round(emblem)
  round.expose(Exposure { beam: :jade, shutter: Shutter { right: 3 } })
  expect round.hint_aim(middle) == middle
  round.expose(whole)
  expect round.hint_aim(middle) is none and round.hint_aim(narrowest) == narrowest
  round.take_hint(chosen: middle)
  expect round.hints == [narrowest]
}

test "a shutter test that's taken after a refusal still counts against a shifted answer" {
  var round = Round(emblem)
  expect round.try_gate() == :wrong
  round.set_trial(Plate.drawn(".o..o ..o.."))
  round.expose(Exposure { beam: :jade, shutter: Shutter { right: 3 } })
  expect round.try_gate() == :misplaced(0)
  expect round.revealed_emblem() is none
}

test "late in a round, a hint or a new plate refunds nothing and lets in no twin" {
  var round = Round(emblem)
  for beam in Beam.all {
    round.expose(Exposure { beam, shutter: Shutter { right: 3 } })
  }

  round.take_hint()
  round.set_trial(Plate.drawn(".o..o ..o.."))
  expect round.cost() == 5 and round.try_gate() == :misplaced(0)
}

test "nothing changes once the gate is open" {
  var round = Round(emblem, trial: Plate.drawn(".o..o ..o.."))
  expect round.try_gate() == :accepted and round.revealed_emblem() == emblem
  opened = round
  round.expose(Exposure { beam: :jade, shutter: Shutter { right: 3 } })
  round.take_hint()
  round.take_hint(chosen: narrowest)
  round.set_trial(Plate())
  expect round == opened
}
