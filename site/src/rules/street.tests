import random
import ./reading { describes }
import ./round { Round }

fn doors_of(street: Street) -> List<Int> { List.filled_by(street.households.size, door => door) }

test "each parcel fits exactly one household" (level: Level, seed: u32) {
  var rng = random.new(seed)
  street = Street(level, edit rng)
  for parcel in street.parcels {
    expect doors_of(street).count(door => parcel.label.fits(street.households, door)) == 1
    expect street.parcels.count(other => other.wrapping == parcel.wrapping) == 1
  }
}

fn sample_parcels(level: Level) -> List<Parcel> {
  var rng = random.new(1), parcels = List<Parcel>()
  for _ in 0..40 { parcels.extend(Street(level, edit rng).parcels) }
  parcels
}

test "the first street's labels are short and plain, and the last street's aren't" {
  first = sample_parcels(:mildew_mews)
  expect first.count(parcel => parcel.label.line_count() == 1) > first.size * 9 / 10
  expect not first.any(parcel => parcel.label.hints.any(hint => hint.is_denied))

  last = sample_parcels(:dead_end)
  expect last.count(parcel => parcel.label.line_count() > 1) > last.size / 2
  expect last.any(parcel => parcel.label.hints.any(hint => hint.is_denied))
}

test "the top parcel in the mailbag may be for any door" {
  tops = sample_parcels(:mildew_mews).chunks(3).map(bag => bag[0].door)
  expect Set.of(tops).size == 3
}

fn could_change_places(street: Street, parcel: Parcel, other: Parcel) -> Bool {
  reads_true = [(parcel, other.door), (other, parcel.door)].all(((moved, door)) => {
    moved.label.hints.all(hint => describes(hint.words(), street.households[door]) == true)
  })

  other.door != parcel.door and reads_true
}

test "in towns 1 to 200, two streets have gossip of both forms, and all of it is needed" {
  set_time_limit(120s)
  level = each(Level.all)
  expected = [0, 0, 2, 0, 4][Int(level)]
  var heard = Set<Text>()
  for town in 1..=200 {
    street = Round(level, town).street
    expect street.parcels.count(parcel => parcel.label.gossip is not none) == expected
    for parcel in street.parcels {
      gossip = parcel.label.gossip else continue
      heard.add(gossip.words())
      expect 1 <= parcel.label.hints.size <= 3
      expect street.parcels.any(other => could_change_places(street, parcel, other))
    }
  }

  expect heard.size == if expected == 0 { 0 } else { 30 }
}

test "gossip may be for any door, and anywhere in the mailbag" {
  var doors = Set<Int>(), positions = Set<Int>()
  for i, parcel in sample_parcels(:dead_end) {
    if parcel.label.gossip is none { continue }
    doors.add(parcel.door)
    positions.add(i % 6)
  }

  expect doors.size == 6 and positions.size == 6
}
