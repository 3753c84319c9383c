// A street's households, and the parcels that are bound for them.
import random { Rng }
import ./household { Household }
import ./label { Label, write_gossip, write_label }
import ./route { Level }

pub table Wrapping | title: Str       | thanks: Str {
  box              | "Ticking box"    | "My new heart! The old one was running slow."
  crate            | "Dripping crate" | "Fresh swamp, all the way from Mother's."
  sack             | "Wriggling sack" | "Lunch! And it's still lively."
  tube             | "Humming tube"   | "At last, the bees for my pillow."
  jar              | "Staring jar"    | "I've been keeping an eye out for that."
  coffin           | "Tiny coffin"    | "The guest bed! Just in time for Uncle."
}

pub data Parcel { wrapping: Wrapping, label: Label, door: Int }

// A door's number is its household's position in the list.
pub type Street { pub readonly households: List<Household>, pub readonly parcels: List<Parcel> }
  // Each parcel fits the household at its own door, and no other.
  claim every parcel in @parcels {
    0 <= parcel.door < @households.size and every door in 0..@households.size {
      parcel.label.fits(@households, door) == (door == parcel.door)
    }
  }
  // Nobody is left without a parcel, and none is left over.
  claim @parcels.size == @households.size
  claim every door in 0..@households.size {
    any parcel in @parcels { parcel.door == door }
  }
  // Gossip comes after one to three ordinary lines, and is needed. With it covered, that parcel
  // and another could change places.
  claim every parcel in @parcels {
    if parcel.label.gossip is not none {
      1 <= parcel.label.hints.size <= 3
        and any other in @parcels { could_swap(parcel, other, @households) }
    }
  }

spec fn could_swap(parcel: Parcel, other: Parcel, households: [Household]) -> Bool {
  other.door != parcel.door
    and parcel.label.looks_like(households[other.door])
    and other.label.looks_like(households[parcel.door])
}

// Two streets have gossip on at least half of their labels, and the others have none.
pub spec fn Street.suits(self, level: Level) -> Bool {
  gossipy = @parcels.count(parcel => parcel.label.gossip is not none)
  @households.size == level.doors
    and if level is :howling_row | :dead_end { 2 * gossipy >= level.doors } else { gossipy == 0 }
}

pub fn Street.new(level: Level, edit rng: Rng) -> Street {
  claim result.suits(level)

  loop {
    quiet = Street.without_gossip(level, edit rng)
    if level.gossip_pairs == 0 { return quiet }
    if quiet.with_gossip(level, edit rng) is some(street) { return street }
  }
}

// None has gossip, and each is for a different door.
spec fn are_plain(parcels: [Parcel]) -> Bool {
  every i, parcel in parcels {
    parcel.label.gossip is none and every j in 0..i { parcels[j].door != parcel.door }
  }
}

fn Street.without_gossip(level: Level, edit rng: Rng) -> Street {
  claim result.households.size == level.doors
  claim are_plain(result.parcels)

  households = move_in(level, edit rng)
  wrappings = rng.sample(Wrapping.all, households.size)
  var parcels = List<Parcel>()
  for door in 0..households.size {
    label = choose_label(households, door, level, edit rng)
    parcels.push(Parcel { wrapping: wrappings[door], label, door })
  }

  // Otherwise the order of the mailbag would give the answer away.
  rng.shuffle(edit parcels)
  Street { households, parcels }
}

// Writes new labels for the top parcels in the mailbag, two by two. Returns none if a pair's
// households have nothing in common, or no gossip tells them apart.
fn Street.with_gossip(self, level: Level, edit rng: Rng) -> Street? {
  proved require are_plain(@parcels)
  claim if result is some(street) {
    street.households == @households
      and street.parcels.count(parcel => parcel.label.gossip is not none) >= 2 * level.gossip_pairs
  }

  var parcels = @parcels
  for pair in 0..level.gossip_pairs {
    invariant parcels.size == @parcels.size and 2 * pair <= parcels.size
    invariant every i, parcel in parcels {
      parcel.door == @parcels[i].door
        and if i < 2 * pair {
          parcel.label.turns_on_gossip(@households, parcel.door, @parcels[partner(i)].door)
        } else {
          parcel == @parcels[i]
        }
    }

    invariant parcels.count(parcel => parcel.label.gossip is not none) == 2 * pair

    (door, twin) = (parcels[2 * pair].door, parcels[2 * pair + 1].door)
    parcels[2 * pair].label = try choose_gossip(@households, door, twin, level, edit rng)
    parcels[2 * pair + 1].label = try choose_gossip(@households, twin, door, level, edit rng)
  }

  prove every i in 0..2 * level.gossip_pairs {
    partner(i) < parcels.size and could_swap(parcels[i], parcels[partner(i)], @households)
  }

  rng.shuffle(edit parcels)
  Street { households: @households, parcels }
}

spec fn partner(position: Int) -> Int {
  if position % 2 == 0 { position + 1 } else { position - 1 }
}

// Any one of the labels whose length best suits the level.
fn choose_gossip(
  households: [Household],
  door: Int,
  twin: Int,
  level: Level,
  edit rng: Rng,
) -> Label? {
  claim if result is some(label) { label.turns_on_gossip(households, door, twin) }

  var drafts = write_gossip(households, door, twin, edit rng)
  rng.shuffle(edit drafts)
  drafts.min_by(draft => (draft.line_count() - level.hints).abs())
}

spec fn are_all_different(households: [Household]) -> Bool {
  every door, household in households {
    every other, neighbor in households { other == door or neighbor != household }
  }
}

fn move_in(level: Level, edit rng: Rng) -> List<Household> {
  claim result.size == level.doors and are_all_different(result)

  var households: List<Household> = [Household.random(edit rng)]
  while households.size < level.doors {
    newcomer = households[rng.below(households.size)].relative(level.changes, edit rng)
    if not households.has(newcomer) { households.insert(rng.below(households.size + 1), newcomer) }
  }

  households
}

const label_drafts = 6

// Writes a few labels, and keeps the one whose length best suits the level.
fn choose_label(households: [Household], door: Int, level: Level, edit rng: Rng) -> Label {
  proved require 0 <= door < households.size and are_all_different(households)
  claim result.singles_out(households, door) and result.gossip is none

  var best = write_label(households, door, level.may_deny, edit rng)
  for _ in 1..label_drafts {
    draft = write_label(households, door, level.may_deny, edit rng)
    if (draft.hints.size - level.hints).abs() < (best.hints.size - level.hints).abs() {
      best = draft
    }
  }

  best
}
