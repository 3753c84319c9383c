// What a label's words mean to a player. The game never calls this: claims and tests hold the game
// to it, so it's written from the English alone, and shares no code with the labels.
import ./household { Household }

// Whether this is "the one who…", or none if the words aren't any that she could go by.
pub fn describes(words: Str, household: Household) -> Bool? {
  match words {
    "has horns" => household.head == :horns
    "has antlers" => household.head == :antlers
    "has long ears" => household.head == :long_ears
    "has no horns" => household.head != :horns
    "has no antlers" => household.head != :antlers
    "has no long ears" => household.head != :long_ears

    "has just one eye" => eye_count(household) == 1
    "has three eyes" => eye_count(household) == 3
    "has eye stalks" => household.eyes == :eye_stalks
    "has more than one eye" => eye_count(household) > 1
    "isn't three-eyed" => eye_count(household) != 3
    "has no eye stalks" => household.eyes != :eye_stalks

    "has four arms" => household.body == :four_arms
    "has wings" => household.body == :wings
    "has a tail" => household.body == :tail
    "isn't four-armed" => household.body != :four_arms
    "has no wings" => household.body != :wings
    "has no tail" => household.body != :tail

    "hops on one foot" => leg_count(household) == 1
    "has webbed feet" => household.feet == :webbed_feet
    "has six legs" => leg_count(household) == 6
    "has more than one foot" => leg_count(household) > 1
    "has no webbed feet" => household.feet != :webbed_feet
    "isn't six-legged" => leg_count(household) != 6

    "keeps a bat" => household.pet == :bat
    "keeps a spider" => household.pet == :spider
    "keeps a piranha" => household.pet == :piranha
    "keeps no bat" => household.pet != :bat
    "keeps no spider" => household.pet != :spider
    "keeps no piranha" => household.pet != :piranha
    else => none
  }
}

// The same for a line of gossip, about the one who lives at `door`.
pub fn describes_neighbors(words: Str, households: [Household], door: Int) -> Bool? {
  if words.strip_prefix("lives next to someone who ") is some(rest) {
    is_next_door(rest, households, door)
  } else {
    not is_next_door(try words.strip_prefix("lives next to nobody who "), households, door)
  }
}

fn is_next_door(words: Str, households: [Household], door: Int) -> Bool {
  (door > 0 and describes(words, households[door - 1]) == true)
    or (door + 1 < households.size and describes(words, households[door + 1]) == true)
}

fn eye_count(household: Household) -> Int {
  match household.eyes {
    :one_eye => 1
    :three_eyes => 3
    else => 2
  }
}

fn leg_count(household: Household) -> Int {
  match household.feet {
    :one_foot => 1
    :six_legs => 6
    else => 2
  }
}
