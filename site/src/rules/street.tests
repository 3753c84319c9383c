import random

fn doors_of(street: Street) -> List<Int> { List.filled_by(street.households.size, door => door) }

test "each parcel fits exactly one household" (level: Level, seed: u32) {
  var rng = random.new(seed)
  street = Street(level, edit rng)
  for parcel in street.parcels {
    expect doors_of(street).count(door => parcel.label.fits(street.households, door)) == 1
    expect street.parcels.count(other => other.wrapping == parcel.wrapping) == 1
  }
}

fn sample_parcels(level: Level) -> List<Parcel> {
  var rng = random.new(1), parcels = List<Parcel>()
  for _ in 0..40 { parcels.extend(Street(level, edit rng).parcels) }
  parcels
}

test "the first street's labels are short and plain, and the last street's aren't" {
  first = sample_parcels(:mildew_mews)
  expect first.count(parcel => parcel.label.hints.size == 1) > first.size * 9 / 10
  expect not first.any(parcel => parcel.label.hints.any(hint => hint.is_denied))

  last = sample_parcels(:dead_end)
  expect last.count(parcel => parcel.label.hints.size > 1) > last.size / 2
  expect last.any(parcel => parcel.label.hints.any(hint => hint.is_denied))
}

test "the top parcel in the mailbag may be for any door" {
  tops = sample_parcels(:mildew_mews).chunks(3).map(bag => bag[0].door)
  expect Set.of(tops).size == 3
}
