// What a seed gives a street: its households and parcels, its rooms, and which houses are dark.
import random
import ./room { Room }
import ./route { Level }
import ./street { Street }
import ./wording { house_number }

pub fn deal(level: Level, seed: Int) -> (Street, List<Room>) {
  var rng = random.stream(seed, Int(level))
  street = Street(level, edit rng)
  var rooms = List<Room>()
  for door, household in street.households {
    rooms.push(Room(household, if house_number(door) == 7 { :broken } else { :whole }, edit rng))
  }

  (street, rooms)
}

// Whether each house is dark. This has a stream of its own, and never sees who lives there.
pub fn deal_darkness(level: Level, seed: Int) -> List<Bool> {
  claim result.size == level.doors
  claim result.count(is_dark => is_dark) == match level {
    :crooked_crescent => 2
    :dead_end => 3
    else => 0
  }

  var rng = random.stream(seed, Level.all.size + Int(level))
  var darkness =
    List.filled(level.dark_houses, true) + List.filled(level.doors - level.dark_houses, false)
  rng.shuffle(edit darkness)
  darkness
}
