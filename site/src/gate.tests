import ./beam { Beam }
import ./shutter { Shutter }
import ./verdict { Exposure }

test "the citadel's gates grow, and none opens for the plate that it starts with" {
  expect citadel.map(gate => gate.emblem.holes.size) == [2, 2, 3, 4, 5, 7, 8, 10, 13]
  expect citadel.map(gate => par(gate.emblem.holes.size)) == [1, 1, 1, 2, 2, 3, 3, 4, 5]
  for i, gate in citadel {
    expect gate.id == "{i + 1}" and not gate.emblem.is_twin_of(gate.first_trial)
  }
}

test "par earns three stars, up to two more earns two, and any opening earns one" {
  (spent, expected) = each((0, 3), (1, 3), (2, 2), (3, 2), (4, 1))
  var round = citadel[0].new_round()
  for beam in Beam.all[..spent] { round.play(:expose(Exposure { beam, shutter: Shutter {} })) }
  expect stars(round) == 0
  round.play(:set_trial(citadel[0].emblem))
  round.play(:try_gate)
  expect stars(round) == expected
}

test "par keeps growing for the largest forged emblems" { expect par(20) == 8 and par(49) == 20 }
