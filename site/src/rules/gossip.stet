// A line of a label that speaks of the houses on either side, and never of the resident.
import ./household { Household, Quirk }
import ./reading { describes_neighbors }

pub type Who = someone | nobody
pub data Gossip { who: Who, quirk: Quirk }

pub fn Gossip.words(self) -> Text {
  // Gossip fits just those doors of which its words are true.
  claim every households: List<Household> {
    every door in 0..households.size {
      describes_neighbors(result, households, door) == @fits(households, door)
    }
  }

  "lives next to {@who.name} who {@quirk.has}"
}

// The doors on either side, on a street that has this many, with the lower first.
pub fn next_doors(door: Int, doors: Int) -> List<Int> {
  [door - 1, door + 1].filter(next => 0 <= next < doors)
}

// The lowest door next to this one whose household has the quirk.
pub fn Gossip.subject(self, households: [Household], door: Int) -> Int? {
  next_doors(door, households.size).first_where(next => households[next].has(@quirk))
}

pub fn Gossip.fits(self, households: [Household], door: Int) -> Bool {
  (@subject(households, door) is none) == (@who == :nobody)
}
