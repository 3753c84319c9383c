import ./route { Level }

fn solved(level: Level = :mildew_mews) -> Round {
  var round = Round(level, 1)
  for i, parcel in copy round.street.parcels { round.toggle_parcel(i, parcel.door) }
  round
}

test "a bite or a late finish each costs a stamp" {
  var round = solved()
  round.peeking_ms = 75_999
  expect Stamps.won_in(round).count() == 3
  round.bites = 1
  expect Stamps.won_in(round) == Stamps { delivered: true, express: true }
  round.peeking_ms = 76_000
  expect Stamps.won_in(round) == Stamps { delivered: true }
}

test "the later streets allow 2:10, 2:50 and 3:40, and not a second more" {
  (level, seconds) =
    each((Level.howling_row, 130), (Level.crooked_crescent, 170), (Level.dead_end, 220))
  var round = solved(level: level)
  round.peeking_ms = seconds * 1000 + 999
  expect Stamps.won_in(round).count() == 3
  round.peeking_ms += 1
  expect Stamps.won_in(round) == Stamps { delivered: true, unbitten: true }
}

test "two parcels that are swapped win no stamps" {
  var round = solved()
  round.toggle_parcel(0, round.street.parcels[1].door)
  round.toggle_parcel(1, round.street.parcels[0].door)
  expect round.right_count() == 1 and Stamps.won_in(round) == Stamps {}
}
