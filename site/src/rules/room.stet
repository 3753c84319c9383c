// Furnishing a hallway: the household's five clues, and clutter in the spots that are left.
import random { Rng }
import ./floor_plan { Spot }
import ./household { Household, Quirk }
import ./visibility {
  every_spot_is_in_lamplight, every_spot_is_in_sight, is_in_lamplight, is_in_sight,
}

pub type Clutter = broom | umbrella | skull | candles | potions | clock | pumpkin | flytrap
pub type Thing = clue(Quirk) | clutter(Clutter)
pub data Placed { key spot: Spot, thing: Thing }

pub type Room { pub readonly things: List<Placed>, pub readonly is_flipped: Bool }
  claim every placed in @things { is_in_sight(placed.spot, @is_flipped) }
  claim every placed in @things { is_in_lamplight(placed.spot, @is_flipped) }
  // No two things share a spot, so neither can cover the other.
  claim every i, placed in @things {
    every j in 0..i { @things[j].spot != placed.spot }
  }

pub fn Room.new(household: Household, edit rng: Rng) -> Room {
  // Each of the household's quirks has its clue, and no clue is false.
  claim every quirk: Quirk {
    result.things.any(placed => placed.thing == :clue(quirk)) == household.has(quirk)
  }

  things = deal_things(household, edit rng)
  is_flipped = rng.below(2) == 0
  prove every spot: Spot { is_in_sight(spot, is_flipped) } by {
    every_spot_is_in_sight(spot, is_flipped)
  }

  prove every spot: Spot { is_in_lamplight(spot, is_flipped) } by {
    every_spot_is_in_lamplight(spot, is_flipped)
  }

  Room {
    things: List.filled_by(things.size, i => Placed { spot: Spot.all[i], thing: things[i] }),
    is_flipped,
  }
}

// One thing for each spot, in the floor plan's order: pegs, then shelves, then mats.
fn deal_things(household: Household, edit rng: Rng) -> List<Thing> {
  claim result.size == Spot.all.size
  claim every quirk: Quirk { result.has(:clue(quirk)) == household.has(quirk) }

  mixed([household.body], [:broom, :umbrella], edit rng)
    + mixed(
      [household.head, household.eyes, household.pet],
      [:skull, :candles, :potions, :clock],
      edit rng,
    )
    + mixed([household.feet], [:pumpkin, :flytrap], edit rng)
}

fn mixed(quirks: [Quirk], clutter: [Clutter], edit rng: Rng) -> List<Thing> {
  claim result.size == quirks.size + clutter.size
  claim every quirk: Quirk { result.has(:clue(quirk)) == quirks.has(quirk) }

  var things = quirks.map(quirk => Thing.clue(quirk)) + clutter.map(item => Thing.clutter(item))
  rng.shuffle(edit things)
  things
}
