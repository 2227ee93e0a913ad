// The gates that there are to open, and how an opening is scored.
import ./plate { Plate }
import ./round { Round }
import ./seal

pub type Gate {
  // Names the gate in its address, and in what's saved.
  pub readonly key id: Text,
  pub readonly title: Text,
  pub readonly lesson: Text,
  pub readonly emblem_name: Text,
  emblem: Plate,
  first_trial: Plate = Plate(),
}

pub fn Gate.new_round(self) -> Round {
  // Nothing has been spent, and the player gets the gate's starting plate, not its answer.
  claim result.hides(@emblem) and not result.is_open and result.cost() == 0
  claim identical(result.trial, @first_trial)

  Round(@emblem, trial: @first_trial)
}

pub fn Gate.owns(self, round: Round) -> Bool { round.hides(@emblem) }

// Claims in other files can name the emblem by this, though their code can't.
pub spec fn Gate.hidden_emblem(self) -> Plate { @emblem }

// An id is a citadel gate's number, or else the seal of a wild gate's emblem.
pub fn Gate.named(id: Str) -> Gate? {
  // Each gate is saved under the address that leads to it.
  claim if result is some(gate) { gate.id == id }

  // Every gate of the citadel and every sound link leads somewhere.
  claim (result is none) == (not citadel.any(gate => gate.id == id) and seal.read(id) is none)

  // A link's gate hides the very emblem that was sealed in it, and starts with a blank plate.
  claim if result is some(gate) and not citadel.has(gate) {
    seal.write(gate.emblem) == id and gate.first_trial.holes.is_empty()
  }

  citadel.first_where(gate => gate.id == id) else Gate {
    id,
    title: "A Wild Gate",
    lesson: "Chance or a friend punched this emblem. To see who can open it in fewer exposures, send someone this page’s address.",
    emblem_name: "A Nameless Emblem",
    emblem: try seal.read(id),
  }
}

pub fn Gate.is_wild(self) -> Bool { not citadel.has(self) }

// The citadel's own gates, from the outermost to the innermost.
pub const citadel: List<Gate> = [
  Gate {
    id: "1",
    title: "The Outer Gate",
    lesson: "Two pinholes are hidden in the ice. Press Expose, drag a hole on your plate until both walls look the same, and try it in the gate. Holes that are farther apart make finer stripes.",
    emblem_name: "The Twins",
    emblem: Plate.drawn(". . . ..o..o"),
    first_trial: Plate.drawn(". . ..o . ...o"),
  },
  Gate {
    id: "2",
    title: "The Leaning Gate",
    lesson: "Count the dark stripes that each arm of the ruler crosses. The level arm says how many columns apart two holes are, and the upright arm how many rows. Choose a cell of the chart to see that spacing’s stripes.",
    emblem_name: "The Falling Star",
    emblem: Plate.drawn(". ....o . . . ..o"),
  },
  Gate {
    id: "3",
    title: "The Archers’ Gate",
    lesson: "Every pair of holes makes its own set of stripes, and the chart counts the pairs at each spacing. Expose, then punch the spacings that it marks as missing (▼), until none is stray (▲).",
    emblem_name: "The Arrowhead",
    emblem: Plate.drawn(". ...o . . .o...o"),
  },
  Gate {
    id: "4",
    title: "The Windward Gate",
    lesson: "Each color reads only the cells that the chart outlines, and exposures with the same shutter add up. Drag over the ice to close the shutter: fewer holes cast a simpler picture, with a chart of its own.",
    emblem_name: "The Kite",
    emblem: Plate.drawn("...o . .o...o . . . ...o"),
  },
  Gate {
    id: "5",
    title: "The Queen’s Gate",
    lesson: "An open shutter can’t tell a plate from one that’s shifted or half-turned, so the gate takes either. Once a shutter test has told them apart, it won’t.",
    emblem_name: "The Queen’s Chair",
    emblem: Plate.drawn(". o ......o ...o .o ....o"),
  },
  Gate {
    id: "6",
    title: "The Harvest Gate",
    lesson: "The chart can read an exposure only if it lights six holes or fewer. Let your shutter windows overlap. A hole that’s lit in two pictures ties their pieces together.",
    emblem_name: "The Plough",
    emblem: Plate.drawn(". o.o ...o ....o.o . ....o.o"),
  },
  Gate {
    id: "7",
    title: "The Warden’s Gate",
    lesson: "Ruby’s long waves spread the finest stripes wide enough to count. Sapphire’s short ones show more of the pattern. Try each on your own plate for free. One Sapphire exposure can read all of a 4 by 4 window.",
    emblem_name: "The Key",
    emblem: Plate.drawn("..o .o.o ..o . ..o.o . ..o.o"),
  },
  Gate {
    id: "8",
    title: "The Throne Gate",
    lesson: "If the light looks the same in a mirror, the emblem may too. Then half of it gives you the rest.",
    emblem_name: "The Crown",
    emblem: Plate.drawn("...o o.....o . ..o.o o.....o .o.o.o"),
  },
  Gate {
    id: "9",
    title: "The Heart of the Ice",
    lesson: "This is the citadel’s own emblem, and nobody living has seen it. Choose each exposure with care.",
    emblem_name: "The First Snowflake",
    emblem: Plate.drawn("...o .o...o ...o o.ooo.o ...o .o...o ...o"),
  },
]

pub proof fn no_two_gates_share_an_id() { claim citadel.all_distinct(gate => gate.id) }

// What a careful player might spend, which is about two exposures for every five holes.
pub fn par(holes: Size) -> Int { max(1, (2 * holes + 2) / 5) }

pub fn stars(round: Round) -> Int {
  spec spent = round.exposures.size + round.hints.size
  claim 0 <= result <= 3 and (result > 0) == round.is_open
  claim (result == 3) == (round.is_open and spent <= par(round.hole_count()))
  claim (result >= 2) == (round.is_open and spent <= par(round.hole_count()) + 2)

  if not round.is_open { return 0 }
  over_par = round.cost() - par(round.hole_count())
  if over_par <= 0 { 3 } else if over_par <= 2 { 2 } else { 1 }
}

pub proof fn stars_are_final(earlier: Round, later: Round) {
  require earlier.is_open and later.follows(earlier)
  claim stars(later) == stars(earlier)
}
