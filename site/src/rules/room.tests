import random

const imp = Household { head: :horns, eyes: :one_eye, body: :wings, feet: :one_foot, pet: :bat }

fn spot_of(room: Room, quirk: Quirk) -> Spot {
  room.things.first_where(placed => placed.thing == :clue(quirk))?.spot else panic("no such clue")
}

test "coats are hung up, boots are on the floor, and no spot is bare" (seed: u32) {
  var rng = random.new(seed)
  room = Room(imp, edit rng)
  expect room.things.map(placed => placed.spot) == Spot.all
  expect spot_of(room, :wings).furniture is :peg | :coat_stand
  expect spot_of(room, :one_foot).furniture == :mat
  expect spot_of(room, :bat).furniture is :shelf | :side_table | :swing
}

test "a coat is sometimes in plain view, and sometimes only in the mirror" {
  var rng = random.new(1), by_door = Set<Bool>()
  for _ in 0..20 {
    by_door.add(spot_of(Room(imp, edit rng), :wings).is_by_door())
  }

  expect by_door.size == 2
}
