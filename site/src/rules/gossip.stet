// A line of a label that speaks of the houses on either side, and never of the resident.
import ./household { Household, Quirk }
import ./reading { describes, describes_neighbors }

pub type Who = someone | nobody
pub data Gossip { who: Who, quirk: Quirk }

pub fn Gossip.words(self) -> Text { "lives next to {@who.name} who {@quirk.has}" }

// The lowest door next to this one whose household has the quirk.
pub fn Gossip.subject(self, households: [Household], door: Int) -> Int? {
  if households.get(door - 1)?.has(@quirk) == true { return door - 1 }
  if households.get(door + 1)?.has(@quirk) == true { return door + 1 }
  none
}

pub fn Gossip.fits(self, households: [Household], door: Int) -> Bool {
  (@subject(households, door) is none) == (@who == :nobody)
}

// Gossip fits just those doors of which its words are true.
pub proof fn means_what_it_says(gossip: Gossip, households: [Household], door: Int) {
  require 0 <= door < households.size
  claim describes_neighbors(gossip.words(), households, door) == gossip.fits(households, door)

  prove if gossip.who == :someone {
    gossip.words().strip_prefix("lives next to someone who ") == gossip.quirk.has
  } else {
    gossip.words().strip_prefix("lives next to someone who ") is none
      and gossip.words().strip_prefix("lives next to nobody who ") == gossip.quirk.has
  }

  prove every household: Household {
    describes(gossip.quirk.has, household) == household.has(gossip.quirk)
  }
}
