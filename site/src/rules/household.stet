// Who can live behind a door. A household has one quirk for each of five features, and each quirk
// leaves one clue in its hallway.
import random { Rng }

pub table Feature | belongings: Str {
  head            | "Hat"
  eyes            | "Glasses"
  body            | "Coat"
  feet            | "Boots"
  pet             | "Pet"
}

// `has` and `lacks` both finish the phrase "the one who…".
pub table Quirk | feature: Feature | title: Str    | has: Str           | lacks: Str {
  horns         | :head            | "Horns"       | "has horns"        | "has no horns"
  antlers       | :head            | "Antlers"     | "has antlers"      | "has no antlers"
  long_ears     | :head            | "Long ears"   | "has long ears"    | "has no long ears"
  one_eye       | :eyes            | "One eye"     | "has just one eye" | "has more than one eye"
  three_eyes    | :eyes            | "Three eyes"  | "has three eyes"   | "isn't three-eyed"
  eye_stalks    | :eyes            | "Eye stalks"  | "has eye stalks"   | "has no eye stalks"
  four_arms     | :body            | "Four arms"   | "has four arms"    | "isn't four-armed"
  wings         | :body            | "Wings"       | "has wings"        | "has no wings"
  tail          | :body            | "A tail"      | "has a tail"       | "has no tail"
  one_foot      | :feet            | "One foot"    | "hops on one foot" | "has more than one foot"
  webbed_feet   | :feet            | "Webbed feet" | "has webbed feet"  | "has no webbed feet"
  six_legs      | :feet            | "Six legs"    | "has six legs"     | "isn't six-legged"
  bat           | :pet             | "A bat"       | "keeps a bat"      | "keeps no bat"
  spider        | :pet             | "A spider"    | "keeps a spider"   | "keeps no spider"
  piranha       | :pet             | "A piranha"   | "keeps a piranha"  | "keeps no piranha"
}

pub fn Feature.quirks(self) -> List<Quirk> { Quirk.all.filter(quirk => quirk.feature == self) }

pub data Household { head: Quirk, eyes: Quirk, body: Quirk, feet: Quirk, pet: Quirk }
  where head.feature == :head
    and eyes.feature == :eyes
    and body.feature == :body
    and feet.feature == :feet
    and pet.feature == :pet

pub fn Household.quirks(self) -> List<Quirk> { [@head, @eyes, @body, @feet, @pet] }

pub fn Household.has(self, quirk: Quirk) -> Bool { @quirks().has(quirk) }

// The same household, with `quirk` in place of the one that it had for that feature.
fn Household.given(self, quirk: Quirk) -> Household {
  match quirk.feature {
    :head => Household { ..self, head: quirk }
    :eyes => Household { ..self, eyes: quirk }
    :body => Household { ..self, body: quirk }
    :feet => Household { ..self, feet: quirk }
    :pet => Household { ..self, pet: quirk }
  }
}

// A household that differs from this one in at most `changes` features.
pub fn Household.relative(self, changes: Int, edit rng: Rng) -> Household {
  var relative = self
  for _ in 0..changes {
    relative = relative.given(Quirk.all[rng.below(Quirk.all.size)])
  }

  relative
}

pub fn Household.random(edit rng: Rng) -> Household {
  Household {
    head: random_quirk(:head, edit rng),
    eyes: random_quirk(:eyes, edit rng),
    body: random_quirk(:body, edit rng),
    feet: random_quirk(:feet, edit rng),
    pet: random_quirk(:pet, edit rng),
  }
}

fn random_quirk(feature: Feature, edit rng: Rng) -> Quirk {
  rng.choice(feature.quirks()) else panic("every feature has quirks")
}
