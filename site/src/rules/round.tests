import ./gossip { Who }

fn solved(level: Level = :mildew_mews) -> Round {
  var round = Round(level, 1)
  for i, parcel in copy round.street.parcels { round.toggle_parcel(i, parcel.door) }
  round
}

test "a parcel can be moved, replaced and picked up" {
  var round = Round(:mildew_mews, 1)
  round.toggle_parcel(0, 1)
  round.toggle_parcel(0, 2)
  expect round.doorstep_of(0) == 2 and round.parcel_at(1) is none
  round.toggle_parcel(1, 2)
  expect round.doorstep_of(0) is none and round.parcels_in_bag() == 2
  round.toggle_parcel(1, 2)
  expect round.parcels_in_bag() == 3
}

test "a note replaces its rival, and belongs to one door" {
  var round = Round(:mildew_mews, 1)
  for quirk in [Quirk.bat, :wings, :tail, :horns, :horns] { round.toggle_note(quirk, 1) }
  expect round.notes(1) == [:tail, :bat] and round.notes(0) == []
  expect round.tally(Hint { quirk: :tail }, 1) == :agrees
  expect round.tally(Hint { quirk: :wings }, 1) == :disagrees
  expect round.tally(Hint { quirk: :wings, is_denied: true }, 1) == :agrees
  expect round.tally(Hint { quirk: :bat, is_denied: true }, 1) == :disagrees
  expect round.tally(Hint { quirk: :horns }, 1) == :unknown
}

// How "someone who keeps a bat" and "nobody who keeps a bat" are marked at this door.
fn bat_gossip(round: Round, door: Int) -> List<Tally> {
  Who.all.map(who => round.tally_gossip(Gossip { who, quirk: :bat }, door))
}

test "gossip is ticked from her notes next door, right or wrong" {
  var round = Round(:howling_row, 1)
  expect bat_gossip(round, 1) == [:unknown, :unknown]
  for (quirk, door) in [(Quirk.bat, 1), (Quirk.bat, 3), (Quirk.spider, 0), (Quirk.horns, 2)] {
    round.toggle_note(quirk, door)
    expect bat_gossip(round, 1) == [:unknown, :unknown]
  }

  round.toggle_note(:piranha, 2)
  expect bat_gossip(round, 1) == [:disagrees, :agrees]
  round.toggle_note(:bat, 2)
  expect bat_gossip(round, 1) == [:agrees, :disagrees]
  round.toggle_note(:spider, 0)
  expect bat_gossip(round, 1) == [:agrees, :disagrees]
}

test "at an end house, one note settles the gossip" {
  (door, next) = each((0, 1), (3, 2))
  var round = Round(:howling_row, 1)
  round.toggle_note(:spider, next)
  expect bat_gossip(round, door) == [:disagrees, :agrees]
}

test "a bite or a late finish each costs a stamp" {
  var round = solved()
  round.peeking_ms = 75_999
  expect round.stamps().count() == 3
  round.bites = 1
  expect round.stamps() == Stamps { delivered: true, express: true }
  round.peeking_ms = 76_000
  expect round.stamps() == Stamps { delivered: true }
}

test "the later streets allow 2:10, 2:50 and 3:40, and not a second more" {
  (level, seconds) =
    each((Level.howling_row, 130), (Level.crooked_crescent, 170), (Level.dead_end, 220))
  var round = solved(level: level)
  round.peeking_ms = seconds * 1000 + 999
  expect round.stamps().count() == 3
  round.peeking_ms += 1
  expect round.stamps() == Stamps { delivered: true, unbitten: true }
}

test "two parcels that are swapped win no stamps" {
  var round = solved()
  round.toggle_parcel(0, round.street.parcels[1].door)
  round.toggle_parcel(1, round.street.parcels[0].door)
  expect round.right_count() == 1 and round.stamps() == Stamps {}
}

fn half_done() -> Round {
  var round = Round(:mildew_mews, 1)
  round.toggle_parcel(2, 0)
  for quirk in [Quirk.bat, :horns] { round.toggle_note(quirk, 1) }
  round.peeking_ms = 12_345
  round.bites = 2
  round
}

test "a round comes back from its logbook" {
  expect Round.resume(half_done().logbook()) == half_done()
}

test "a logbook that breaks a rule gives no round" {
  sound = half_done().logbook()
  damaged = each(
    Logbook { ..sound, doorsteps: [2, none, 2] },
    Logbook { ..sound, doorsteps: [3, none, none] },
    Logbook { ..sound, doorsteps: [-1, none, none] },
    Logbook { ..sound, doorsteps: [2, none] },
    Logbook { ..sound, notebook: [[], [:horns, :bat, :antlers], []] },
    Logbook { ..sound, notebook: [[:bat, :bat], [], []] },
    Logbook { ..sound, notebook: [] },
    Logbook { ..sound, level: :gristle_lane },
    Logbook { ..sound, peeking_ms: -1 },
    Logbook { ..sound, peeking_ms: Int.max_value() },
    Logbook { ..sound, bites: -1 },
    Logbook { ..sound, bites: Int.max_value() },
    Logbook { ..sound, seed: Int.max_value() },
  )

  expect Round.resume(damaged) is none
}
