test "a parcel can be moved, replaced and picked up" {
  var round = Round(:mildew_mews, 1)
  round.toggle_parcel(0, 1)
  round.toggle_parcel(0, 2)
  expect round.doorstep_of(0) == 2 and round.parcel_at(1) is none
  round.toggle_parcel(1, 2)
  expect round.doorstep_of(0) is none and round.parcels_in_bag() == 2
  round.toggle_parcel(1, 2)
  expect round.parcels_in_bag() == 3
}

test "a note replaces its rival, and belongs to one door" {
  var round = Round(:mildew_mews, 1)
  for quirk in [Quirk.bat, :wings, :tail, :horns, :horns] { round.toggle_note(quirk, 1) }
  expect round.notes(1) == [:tail, :bat] and round.notes(0) == []
}
