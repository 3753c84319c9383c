import ./household { Quirk }
import ./room { Placed }
import ./round { Round }

test "No. 7's clues have moved to the far wall, and its clutter to the door" {
  shelves = Round(:gristle_lane, 15).rooms[3].things
  expect shelves.has(Placed { spot: :low_shelf, thing: :clue(:bat) })
  expect shelves.has(Placed { spot: :high_shelf, thing: :clue(:long_ears) })
  expect shelves.has(Placed { spot: :over_mirror, thing: :clue(:eye_stalks) })
  expect shelves.has(Placed { spot: :low_door_shelf, thing: :clutter(:potions) })
  expect shelves.has(Placed { spot: :high_door_shelf, thing: :clutter(:clock) })

  pegs = Round(:gristle_lane, 1).rooms[3].things
  expect pegs.has(Placed { spot: :far_peg, thing: :clue(:tail) })
  expect pegs.has(Placed { spot: :door_peg, thing: :clutter(:broom) })
}

// A hash of the households, rooms and labels that towns 1 to 200 have on this street.
fn fingerprint(level: Level) -> u32 {
  var words = List<Text>()
  for town in 1..=200 {
    round = Round(level, town)
    for household in round.street.households {
      for quirk in household.quirks() { words.push(quirk.name) }
    }

    for parcel in round.street.parcels {
      words.push("{parcel.wrapping.name} {parcel.door}")
      words.extend(parcel.label.hints.map(hint => hint.words()))
      if parcel.label.gossip is some(gossip) { words.push(gossip.words()) }
    }

    for door, room in round.rooms {
      expect (room.glass == :broken) == (door == 3)
      words.push("{room.is_flipped}")
      for placed in room.things {
        match placed.thing {
          :clue(quirk) => words.push("{placed.spot.name} {quirk.name}")
          :clutter(item) => words.push("{placed.spot.name} {item.name}")
        }
      }
    }
  }

  hash_of(words)
}

// A hash of which houses are dark on this street, in towns 1 to 200.
fn dark_fingerprint(level: Level) -> u32 {
  var words = List<Text>()
  for town in 1..=200 {
    round = Round(level, town)
    for door in 0..level.doors { words.push("{round.is_dark(door)}") }
  }

  hash_of(words)
}

fn hash_of(words: [Text]) -> u32 {
  var hash: u32 = 0
  for byte in words.join(",").bytes { hash = hash *% 31 +% u32(byte) }
  hash
}

// A saved street is dealt again from its seed, so it relies on these. See `current_edition` in
// save.stet before you change one.
test "each town keeps its households, labels and rooms" {
  set_time_limit(120s)
  expect Level.all.map(fingerprint) == [2949913230, 1185923649, 2737095222, 2236758759, 3688836877]
}

test "each town keeps its dark houses" {
  set_time_limit(120s)
  expect [dark_fingerprint(:crooked_crescent), dark_fingerprint(:dead_end)]
    == [1921920418, 3231764954]
}

test "in towns 1 to 200, the last two streets have dark houses, and any of their doors may be one" {
  set_time_limit(120s)
  level = each(Level.all)
  expected = [0, 0, 0, 2, 3][Int(level)]
  var doors = Set<(Int, Bool)>(), quirks = Set<(Quirk, Bool)>()
  for town in 1..=200 {
    round = Round(level, town)
    expect List.filled_by(level.doors, door => round.is_dark(door)).count(is_dark => is_dark)
      == expected
    for door, household in round.street.households {
      doors.add((door, round.is_dark(door)))
      for quirk in household.quirks() { quirks.add((quirk, round.is_dark(door))) }
    }
  }

  ways = if expected == 0 { 1 } else { 2 }
  expect doors.size == ways * level.doors and quirks.size == ways * 15
}
