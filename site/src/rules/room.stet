// Furnishing a hallway: the household's five clues, and clutter in the spots that are left.
import random { Rng }
import ./floor_plan { Glass, Pile, Spot }
import ./household { Household, Quirk }
import ./visibility {
  every_spot_is_in_sight, every_spot_is_in_sight_leaning, is_in_sight, is_in_sight_leaning,
}

pub type Clutter = broom | umbrella | skull | candles | potions | clock | pumpkin | flytrap
pub type Thing = clue(Quirk) | clutter(Clutter)
pub data Placed { key spot: Spot, thing: Thing }

pub type Room {
  pub readonly things: List<Placed>,
  pub readonly is_flipped: Bool,
  pub readonly glass: Glass,
}
  // Everything can be seen, but for clutter to the left of the door where the mirror is broken.
  claim every placed in @things {
    is_in_sight(placed.spot, @is_flipped, @glass) or may_be_missed(placed, @is_flipped, @glass)
  }
  claim every placed in @things {
    is_in_sight_leaning(placed.spot, @is_flipped, @glass)
      or may_be_missed(placed, @is_flipped, @glass)
  }
  // No two things share a spot, so neither can cover the other.
  claim every i, placed in @things {
    every j in 0..i { @things[j].spot != placed.spot }
  }

// This names the spots on her left for itself, so that a slip in `is_lost` can't widen it.
spec fn may_be_missed(placed: Placed, is_flipped: Bool, glass: Glass) -> Bool {
  is_on_her_left = if is_flipped {
    placed.spot is :low_door_shelf | :high_door_shelf
  } else {
    placed.spot == :door_peg
  }

  placed.thing is :clutter(_) and glass == :broken and is_on_her_left
}

pub fn Room.new(household: Household, glass: Glass, edit rng: Rng) -> Room {
  claim result.glass == glass

  // Each of the household's quirks has its clue, and no clue is false.
  claim every quirk: Quirk {
    result.things.any(placed => placed.thing == :clue(quirk)) == household.has(quirk)
  }

  var things = deal_things(household, edit rng)
  is_flipped = rng.below(2) == 0
  bring_clues_into_sight(edit things, is_flipped, glass)
  prove every quirk: Quirk { things.has(:clue(quirk)) == household.has(quirk) }
  prove every spot: Spot {
    spot.is_lost(is_flipped, glass) or is_in_sight(spot, is_flipped, glass)
  } by {
    if not spot.is_lost(is_flipped, glass) { every_spot_is_in_sight(spot, is_flipped, glass) }
  }

  prove every spot: Spot {
    spot.is_lost(is_flipped, glass) or is_in_sight_leaning(spot, is_flipped, glass)
  } by {
    if not spot.is_lost(is_flipped, glass) {
      every_spot_is_in_sight_leaning(spot, is_flipped, glass)
    }
  }

  Room {
    things: List.filled_by(things.size, i => Placed { spot: Spot.all[i], thing: things[i] }),
    is_flipped,
    glass,
  }
}

// A clue in a lost spot changes places with the first clutter that's on the same sort of furniture,
// and not by the door. This draws no random number, so it changes no other room on the street.
fn bring_clues_into_sight(edit things: List<Thing>, is_flipped: Bool, glass: Glass) {
  proved require has_room_to_spare(things)
  claim never panics
  claim things.size == Spot.all.size
  claim every thing: Thing { things.has(thing) == (old things).has(thing) }
  claim every spot: Spot {
    if spot.is_lost(is_flipped, glass) { things[Int(spot)] is :clutter(_) }
  }

  claim if glass == :whole { things == old things }

  for spot in Spot.all {
    invariant has_room_to_spare(things)

    if not spot.is_lost(is_flipped, glass) or things[Int(spot)] is :clutter(_) { continue }
    refuge = Spot.all.first_where(other => {
      other.furniture == spot.furniture
        and not other.is_by_door()
        and things[Int(other)] is :clutter(_)
    }) else panic("there's more room than there are clues")

    things.swap(Int(spot), Int(refuge))
  }
}

spec fn clue_count(things: [Thing]) -> Int { things.count(thing => thing is :clue(_)) }

spec fn clues_from(pile: Pile, things: [Thing]) -> Int {
  Spot.all.count(spot => spot.furniture.pile == pile and things[Int(spot)] is :clue(_))
}

// With just one clue hanging and three shelved, the far wall has room for any that's by the door.
spec fn has_room_to_spare(things: [Thing]) -> Bool {
  things.size == Spot.all.size
    and clues_from(:hanging, things) == 1
    and clues_from(:shelved, things) == 3
}

// The thing for each of `Spot.all`.
fn deal_things(household: Household, edit rng: Rng) -> List<Thing> {
  claim has_room_to_spare(result)
  claim every quirk: Quirk { result.has(:clue(quirk)) == household.has(quirk) }

  hanging = mixed([household.body], [:broom, :umbrella], edit rng)
  shelved = mixed(
    [household.head, household.eyes, household.pet],
    [:skull, :candles, :potions, :clock],
    edit rng,
  )
  standing = mixed([household.feet], [:pumpkin, :flytrap], edit rng)
  Spot.all.map(spot => match spot.furniture.pile {
    :hanging => hanging[spot.turn()]
    :shelved => shelved[spot.turn()]
    :standing => standing[spot.turn()]
  })
}

fn mixed(quirks: [Quirk], clutter: [Clutter], edit rng: Rng) -> List<Thing> {
  claim result.size == quirks.size + clutter.size and clue_count(result) == quirks.size
  claim every quirk: Quirk { result.has(:clue(quirk)) == quirks.has(quirk) }

  var things = quirks.map(quirk => Thing.clue(quirk)) + clutter.map(item => Thing.clutter(item))
  rng.shuffle(edit things)
  things
}
