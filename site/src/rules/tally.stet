// Ticking and striking out the lines of a label, going by her notes.
import ./gossip { Gossip }
import ./household { Household }
import ./label { Hint }
import ./round { Round }

pub type Tally = unknown | agrees | disagrees

// How a hint compares with her own notes, which may be wrong.
pub fn tally_hint(round: Round, hint: Hint, door: Int) -> Tally {
  // Notes that are right never tick a false hint, or strike out a true one.
  claim every household: Household {
    if result != :unknown and round.notebook[door].all(quirk => household.has(quirk)) {
      (result == :agrees) == hint.fits(household)
    }
  }

  claim (result == :unknown)
    == round.notebook[door].all(quirk => quirk.feature != hint.quirk.feature)

  noted = round.notebook[door].first_where(quirk => quirk.feature == hint.quirk.feature)
    else return :unknown
  if (noted == hint.quirk) != hint.is_denied { :agrees } else { :disagrees }
}

// How gossip compares with her notes for the houses on either side.
pub fn tally_gossip(round: Round, gossip: Gossip, door: Int) -> Tally {
  require 0 <= door < round.rooms.size
  spec is_noted = any next, notes in round.notebook {
    (next - door).abs() == 1 and notes.has(gossip.quirk)
  }

  spec is_ruled_out = every next, notes in round.notebook {
    (next - door).abs() != 1 or any note in notes {
      note.feature == gossip.quirk.feature and note != gossip.quirk
    }
  }

  claim (result == :agrees) == if gossip.who == :someone { is_noted } else { is_ruled_out }
  claim (result == :disagrees) == if gossip.who == :someone { is_ruled_out } else { is_noted }

  // Notes that are right never tick false gossip, or strike out true gossip.
  spec are_right = every other, notes in round.notebook {
    every note in notes { round.street.households[other].has(note) }
  }

  claim if result != :unknown and are_right {
    (result == :agrees) == gossip.fits(round.street.households, door)
  }

  // Nobody lives past either end of the street.
  hint = Hint { quirk: gossip.quirk }
  left = if door > 0 { tally_hint(round, hint, door - 1) } else { Tally.disagrees }
  right = if door + 1 < round.rooms.size {
    tally_hint(round, hint, door + 1)
  } else {
    Tally.disagrees
  }

  match (left, right) {
    (:agrees, _) | (_, :agrees) => if gossip.who == :someone { :agrees } else { :disagrees }
    (:disagrees, :disagrees) => if gossip.who == :nobody { :agrees } else { :disagrees }
    else => :unknown
  }
}
