import ./beam { Beam }
import ./plate { Plate }
import ./shutter { Shutter }
import ./spacing { Spacing }
import ./verdict { Exposure }

const emblem = Plate.drawn("o..o .o..")
const whole = Exposure { beam: :jade, shutter: Shutter {} }

test "the same picture is paid for once, but another color is another picture" {
  var round = Round(emblem)
  round.expose(whole)
  round.expose(whole)
  expect round.cost() == 1
  round.expose(Exposure { ..whole, beam: :ruby })
  expect round.cost() == 2
}

test "there's no light to see without an exposure" {
  var round = Round(emblem)
  expect round.emblem_light(whole) is none
  round.expose(whole)
  expect round.emblem_light(whole)?.holes == 3
}

test "three holes give three hints, and asking for more is free" {
  var round = Round(emblem)
  for _ in 0..5 { round.take_hint(none) }
  expect round.cost() == 3 and not round.has_hint_left()
}

test "a shutter test that's taken after a refusal still counts against a shifted answer" {
  var round = Round(emblem)
  expect round.try_gate() == :wrong
  round.set_trial(Plate.drawn(".o..o ..o.."))
  round.expose(Exposure { beam: :jade, shutter: Shutter { right: 3 } })
  expect round.try_gate() == :misplaced(0)
  expect round.revealed_emblem() is none
}

test "late in a round, a hint or a new plate refunds nothing and lets in no twin" {
  var round = Round(emblem)
  for beam in Beam.all {
    round.expose(Exposure { beam, shutter: Shutter { right: 3 } })
  }

  round.take_hint(none)
  round.set_trial(Plate.drawn(".o..o ..o.."))
  expect round.cost() == 5 and round.try_gate() == :misplaced(0)
}

test "nothing changes once the gate is open" {
  var round = Round(emblem, trial: Plate.drawn(".o..o ..o.."))
  expect round.try_gate() == :accepted and round.revealed_emblem() == emblem
  opened = round
  round.expose(Exposure { beam: :jade, shutter: Shutter { right: 3 } })
  round.take_hint(none)
  round.take_hint(Spacing { right: 1, down: 1 })
  round.set_trial(Plate())
  expect round == opened
}
