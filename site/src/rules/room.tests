import random
import ./samples { imp }

fn spot_of(room: Room, quirk: Quirk) -> Spot {
  room.things.first_where(placed => placed.thing == :clue(quirk))?.spot else panic("no such clue")
}

test "coats are hung up, boots are on the floor, and no spot is bare" (seed: u32, glass: Glass) {
  var rng = random.new(seed)
  room = Room(imp, glass, edit rng)
  expect room.things.map(placed => placed.spot) == Spot.all
  expect spot_of(room, :wings).furniture is :peg | :coat_stand
  expect spot_of(room, :one_foot).furniture == :mat
  expect spot_of(room, :bat).furniture is :shelf | :side_table | :swing
}

test "a coat is sometimes in plain view, and sometimes only in the mirror" {
  var rng = random.new(1), by_door = Set<Bool>()
  for _ in 0..20 {
    by_door.add(spot_of(Room(imp, :whole, edit rng), :wings).is_by_door())
  }

  expect by_door.size == 2
}

// The spots by the door that are on her left.
fn on_her_left(room: Room) -> List<Spot> {
  if room.is_flipped { [:low_door_shelf, :high_door_shelf] } else { [:door_peg] }
}

test "breaking the mirror swaps each clue to the left of the door with clutter, and that's all" {
  var swap_counts = Set<(Bool, Int)>()
  for seed in 0..500 {
    var rng = random.new(seed), same_rng = random.new(seed)
    (whole, broken) = (Room(imp, :whole, edit rng), Room(imp, :broken, edit same_rng))
    expect broken.is_flipped == whole.is_flipped and rng.below(1 << 30) == same_rng.below(1 << 30)
    expect whole.things.all(placed => broken.things.any(other => other.thing == placed.thing))

    var swaps = 0
    for quirk in imp.quirks() {
      if on_her_left(whole).has(spot_of(whole, quirk)) {
        expect not spot_of(broken, quirk).is_by_door()
        swaps += 1
      } else {
        expect spot_of(broken, quirk) == spot_of(whole, quirk)
      }
    }

    expect broken.things.count(placed => not whole.things.has(placed)) == 2 * swaps
    swap_counts.add((whole.is_flipped, swaps))
  }

  // That was no coat or one, and the other way round, none, one or both of the shelves.
  expect swap_counts.size == 5
}
