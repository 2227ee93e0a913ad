// What each cell of the spacing chart says. The round gives out only what's been paid for, and
// nothing here can change it.
import ./grid { Cell }
import ./hint
import ./light { Light, in_window, pairs_apart }
import ./plate { Plate }
import ./round { Round }
import ./shutter { Shutter }
import ./spacing { Spacing }

// What's known of the emblem's pairs. Unless it's been read, a cell holds no count to give away.
pub type Reading = unread | hinted | read(pairs: Int)

// `own` is how many pairs of the player's lit holes have this spacing.
pub data Entry { spacing: Spacing, emblem: Reading, own: Int }

// Returns none if this shutter's chart has no cell for the spacing. The trial plate is passed by
// itself, since it isn't the round's while a hole is being dragged.
pub fn entry(round: Round, trial: Plate, shutter: Shutter, spacing: Spacing) -> Entry? {
  spec hidden_pairs = pairs_apart(in_window(round.hidden_emblem(), shutter), spacing)
  spec own_pairs = pairs_apart(in_window(trial, shutter), spacing)
  spec is_paid_for = round.has_paid_for(shutter, spacing)
  spec is_hinted = shutter == Shutter {} and round.hints.has(spacing)

  claim (result is none) == not (spacing.is_real() and shutter.fits(spacing))

  // Every count is true of the holes that the shutter lights, and shows just when it's paid for.
  claim if result is some(found) {
    found.spacing == spacing and found.own == own_pairs and match found.emblem {
      :read(pairs) => is_paid_for and pairs == hidden_pairs
      :hinted => not is_paid_for and is_hinted and hidden_pairs >= 1
      :unread => not is_paid_for and not is_hinted
    }
  }

  if spacing.ring() == 0 or not shutter.fits(spacing) { return none }
  if shutter.is_open() and round.hints.has(spacing) {
    proof light.a_pair_is_counted(round.hidden_emblem().holes, spacing)
  }

  emblem: Reading = match round.emblem_pairs(shutter, spacing) {
    some(pairs) => :read(pairs)
    none => if shutter.is_open() and round.hints.has(spacing) { :hinted } else { :unread }
  }

  Entry { spacing, emblem, own: light.count_lit_pairs(trial, shutter, spacing) }
}

// No lit pair goes uncounted, on either plate, for want of a cell.
pub proof fn no_pair_is_left_out(plate: Plate, shutter: Shutter, spacing: Spacing) {
  require not shutter.fits(spacing)
  claim pairs_apart(in_window(plate, shutter), spacing) == 0
}

// If the pictures and hints that were paid for can't tell two emblems apart, nor can any chart.
pub proof fn tells_nothing_unpaid(
  one: Round,
  other: Round,
  trial: Plate,
  shutter: Shutter,
  spacing: Spacing,
) {
  require not one.is_open and not other.is_open
  require one.exposures == other.exposures and one.hints == other.hints
  require every exposure in one.exposures {
    Light.through(one.hidden_emblem(), exposure.shutter)
      == Light.through(other.hidden_emblem(), exposure.shutter)
  }

  claim entry(one, trial, shutter, spacing) == entry(other, trial, shutter, spacing)
  claim one.is_crowded(shutter) == other.is_crowded(shutter)

  // Nor can aiming a hint, so long as both have one left to give.
  claim if one.has_hint_left() and other.has_hint_left() {
    hint.aim(one, spacing) == hint.aim(other, spacing)
  }

  if spacing.is_real() and one.exposures.any(exposure => exposure.shutter == shutter) {
    light.no_difference_is_missed(one.hidden_emblem(), other.hidden_emblem(), shutter, spacing)
  }
}

pub type Standing = matched | missing | stray

// How the player's count compares with the emblem's, or none if that hasn't been read.
pub fn Entry.standing(self) -> Standing? {
  claim (result is none) == (@emblem is :unread | :hinted)
  claim if @emblem is :read(pairs) {
    (result == :missing) == (@own < pairs) and (result == :stray) == (@own > pairs)
  }

  :read(pairs) = @emblem else return none
  if @own == pairs { :matched } else if @own < pairs { :missing } else { :stray }
}

// The lit holes from which a step of this spacing lands on another lit hole.
pub fn pair_starts(plate: Plate, shutter: Shutter, spacing: Spacing) -> List<Cell> {
  spec shown = in_window(plate, shutter)
  claim every from: Cell {
    result.has(from)
      == (shown.has(from) and any to in shown {
        to.column - from.column == spacing.right and to.row - from.row == spacing.down
      })
  }

  lit = light.lit_holes(plate, shutter)
  lit.filter(
    from => Cell.at(from.column + spacing.right, from.row + spacing.down) is some(to)
      and lit.has(to)
  )
}
