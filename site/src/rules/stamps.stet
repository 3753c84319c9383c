// The three stamps that a street can win her.
import ./round { Round }

pub const stamps_per_street = 3
pub type StampCount = Int where 0 <= it <= stamps_per_street

pub data Stamps { delivered: Bool = false, unbitten: Bool = false, express: Bool = false }

// Guessing is both quick and safe, so those stamps count only if every parcel was right.
pub fn Stamps.won_in(round: Round) -> Stamps {
  claim result.delivered == every door in 0..round.level.doors { round.is_right(door) }
  claim result.unbitten == (result.delivered and round.bites == 0)
  claim result.express
    == (result.delivered and round.peeking_ms < (round.level.par_seconds + 1) * 1000)

  delivered = round.right_count() == round.rooms.size
  Stamps {
    delivered,
    unbitten: delivered and round.bites == 0,
    express: delivered and round.seconds() <= round.level.par_seconds,
  }
}

pub fn Stamps.count(self) -> StampCount {
  // Any count but 0 opens the next street.
  claim (result == 0) == not (@delivered or @unbitten or @express)

  [@delivered, @unbitten, @express].count(is_won => is_won)
}
