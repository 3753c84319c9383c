test "a parcel can be moved, replaced and picked up" {
  var round = Round(:mildew_mews, 1)
  round.toggle_parcel(0, 1)
  round.toggle_parcel(0, 2)
  expect round.doorstep_of(0) == 2 and round.parcel_at(1) is none
  round.toggle_parcel(1, 2)
  expect round.doorstep_of(0) is none and round.parcels_in_bag() == 2
  round.toggle_parcel(1, 2)
  expect round.parcels_in_bag() == 3
}

test "a note replaces its rival, and belongs to one door" {
  var round = Round(:mildew_mews, 1)
  for quirk in [Quirk.bat, :wings, :tail, :horns, :horns] { round.toggle_note(quirk, 1) }
  expect round.notes(1) == [:tail, :bat] and round.notes(0) == []
}

fn half_done() -> Round {
  var round = Round(:mildew_mews, 1)
  round.toggle_parcel(2, 0)
  for quirk in [Quirk.bat, :horns] { round.toggle_note(quirk, 1) }
  round.peeking_ms = 12_345
  round.bites = 2
  round
}

test "a round comes back from its logbook" {
  expect Round.resume(half_done().logbook()) == half_done()
}

test "a logbook that breaks a rule gives no round" {
  sound = half_done().logbook()
  damaged = each(
    Logbook { ..sound, doorsteps: [2, none, 2] },
    Logbook { ..sound, doorsteps: [3, none, none] },
    Logbook { ..sound, doorsteps: [-1, none, none] },
    Logbook { ..sound, doorsteps: [2, none] },
    Logbook { ..sound, notebook: [[], [:horns, :bat, :antlers], []] },
    Logbook { ..sound, notebook: [[:bat, :bat], [], []] },
    Logbook { ..sound, notebook: [] },
    Logbook { ..sound, level: :gristle_lane },
    Logbook { ..sound, peeking_ms: -1 },
    Logbook { ..sound, peeking_ms: Int.max_value() },
    Logbook { ..sound, bites: -1 },
    Logbook { ..sound, bites: Int.max_value() },
    Logbook { ..sound, seed: Int.max_value() },
  )

  expect Round.resume(damaged) is none
}
