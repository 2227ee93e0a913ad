import ./beam { Beam }
import ./grid { Cell }
import ./spacing { spacings }
import ./verdict { Exposure }

fn read_count(round: Round, shutter: Shutter) -> Int {
  spacings.count(step => entry(round, Plate(), shutter, step)?.standing() is not none)
}

test "each color reads three rings of the chart, and they add up only behind one shutter" {
  // Ring n has 4n spacings.
  (beam, cells) = each((Beam.sapphire, 24), (Beam.jade, 36), (Beam.amber, 48), (Beam.ruby, 60))
  var round = Round(Plate.drawn("o..o .o.."))
  round.play(:expose(Exposure { beam, shutter: Shutter {} }))
  round.play(:expose(Exposure { beam: :sapphire, shutter: Shutter { right: 5 } }))
  expect read_count(round, Shutter {}) == cells and read_count(round, Shutter { right: 4 }) == 0
  for other in [Beam.ruby, Beam.sapphire] {
    round.play(:expose(Exposure { beam: other, shutter: Shutter {} }))
  }

  expect read_count(round, Shutter {}) == 84
}

test "six lit holes can be read and seven can't, until the gate is open" {
  emblem = Plate.drawn("ooooooo")
  (six, seven) = (Shutter { right: 5 }, Shutter {})
  var round = Round(emblem, trial: emblem)
  expect not round.is_crowded(seven)
  for shutter in [six, seven] { round.play(:expose(Exposure { beam: :sapphire, shutter })) }
  expect read_count(round, six) == 24 and not round.is_crowded(six)
  expect read_count(round, seven) == 0 and round.is_crowded(seven) and round.cost() == 2
  round.play(:try_gate)
  expect read_count(round, seven) == 84 and not round.is_crowded(seven)
}

test "a window has cells for just the spacings between its own cells" (corner: Cell, other: Cell) {
  shutter = Shutter.between(corner, other)
  inside = grid.cells.filter(cell => shutter.uncovers(cell))
  between = Set.of(inside.flat_map(a => inside.map(b => Spacing.between(a, b))))
  for step in spacings {
    expect (entry(Round(Plate()), Plate(), shutter, step) is not none) == between.has(step)
  }

  expect entry(Round(Plate()), Plate(), shutter, Spacing { right: 0, down: 0 }) is none
}

fn lit(plate: Plate, shutter: Shutter) -> List<Cell> {
  plate.holes.filter(hole => shutter.uncovers(hole))
}

fn pairs_in(holes: [Cell], step: Spacing) -> Int {
  holes.count(
    from => holes.any(to => (to.column - from.column, to.row - from.row) == (step.right, step.down))
  )
}

test "after any plays, each cell says what a plain count and the list of exposures give" (
  hidden: List<Cell>,
  own: List<Cell>,
  window: Shutter,
  plays: List<(Beam?, Bool)>,
) {
  (emblem, trial) = (Plate(hidden), Plate(own))
  var round = Round(emblem), shots = List<(Beam, Shutter)>()
  for (color, is_shuttered) in plays {
    if color is some(beam) {
      shutter = if is_shuttered { window } else { Shutter {} }
      round.play(:expose(Exposure { beam, shutter }))
      shots.push((beam, shutter))
    } else {
      round.play(:take_hint(none))
    }
  }

  for shutter in [window, Shutter {}] {
    beams = shots.filter(shot => shot.1 == shutter).map(shot => shot.0)
    is_crowded = not beams.is_empty() and lit(emblem, shutter).size >= 7
    expect round.is_crowded(shutter) == is_crowded
    for step in spacings {
      found = entry(round, trial, shutter, step) else continue
      ring = max(step.right.abs(), step.down)
      readers =
        [Beam.sapphire, Beam.jade, Beam.amber, Beam.ruby][max(ring - 3, 0)..min(ring, 4)].list()
      expected: Reading = if not is_crowded and beams.any(beam => readers.has(beam)) {
        :read(pairs_in(lit(emblem, shutter), step))
      } else if shutter == Shutter {} and round.hints.has(step) {
        :hinted
      } else {
        :unread
      }

      expect found.emblem == expected and found.own == pairs_in(lit(trial, shutter), step)
      expect pair_starts(trial, shutter, step).size == found.own
    }
  }
}
