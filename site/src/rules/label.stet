// A parcel has no address. Its label only describes whoever it's for.
import random { Rng }
import ./gossip { Gossip, Who, means_what_it_says }
import ./household { Household, Quirk }
import ./reading { describes, describes_neighbors }

pub data Hint { quirk: Quirk, is_denied: Bool = false }

pub fn Hint.words(self) -> Text {
  // A hint fits just those households of which its words are true.
  claim every household: Household { describes(result, household) == @fits(household) }

  if @is_denied { @quirk.lacks } else { @quirk.has }
}

pub fn Hint.fits(self, household: Household) -> Bool { household.has(@quirk) != @is_denied }

// Its ordinary lines come first, and then any gossip.
pub data Label { hints: List<Hint>, gossip: Gossip? = none }

pub fn Label.line_count(self) -> Int {
  @hints.size + (if @gossip is none { 0 } else { 1 })
}

// Whether it fits with its gossip covered.
pub fn Label.looks_like(self, household: Household) -> Bool {
  claim result == every hint in @hints { describes(hint.words(), household) == true }

  @hints.all(hint => hint.fits(household))
}

pub fn Label.fits(self, households: [Household], door: Int) -> Bool {
  require 0 <= door < households.size
  claim result
    == (@looks_like(households[door])
      and if @gossip is some(gossip) {
        describes_neighbors(gossip.words(), households, door) == true
      })

  proof if @gossip is some(gossip) { means_what_it_says(gossip, households, door) }
  @looks_like(households[door]) and @gossip?.fits(households, door) != false
}

// Whether the label fits the household at `door`, and none of the others.
pub fn Label.singles_out(self, households: [Household], door: Int) -> Bool {
  claim result == every other in 0..households.size { @fits(households, other) == (other == door) }

  for other in 0..households.size {
    if @fits(households, other) != (other == door) { return false }
  }

  true
}

fn describe_fully(household: Household) -> Label {
  claim every other: Household { result.looks_like(other) == (other == household) }

  Label { hints: household.quirks().map(quirk => Hint { quirk }) }
}

// Starts from a full description, and makes it vaguer for as long as it fits nobody else.
pub fn write_label(households: [Household], door: Int, may_deny: Bool, edit rng: Rng) -> Label {
  proved require 0 <= door < households.size
  proved require every other, household in households {
    other == door or household != households[door]
  }

  claim result.singles_out(households, door) and result.gossip is none

  label = shorten(describe_fully(households[door]), households, door, edit rng)
  if not may_deny { return label }
  denials(label).first_where(vaguer => vaguer.singles_out(households, door)) else label
}

// It's for `door`, but its ordinary lines fit `twin` too, so only its gossip tells them apart.
pub spec fn Label.turns_on_gossip(self, households: [Household], door: Int, twin: Int) -> Bool {
  @singles_out(households, door)
    and @looks_like(households[twin])
    and @gossip is not none
    and 1 <= @hints.size <= 3
}

// Starts from all that the two have in common, and writes a label for each line of gossip that
// serves.
pub fn write_gossip(households: [Household], door: Int, twin: Int, edit rng: Rng) -> List<Label> {
  claim every label in result { label.turns_on_gossip(households, door, twin) }

  hints = describe_fully(households[door]).hints.filter(hint => hint.fits(households[twin]))
  var labels = List<Label>()
  for who in Who.all {
    for quirk in Quirk.all {
      full = Label { hints, gossip: Gossip { who, quirk } }
      if not full.singles_out(households, door) { continue }
      label = shorten(full, households, door, edit rng)
      if 1 <= label.hints.size <= 3 { labels.push(label) }
    }
  }

  labels
}

// Drops each ordinary line that isn't needed.
fn shorten(take label: Label, households: [Household], door: Int, edit rng: Rng) -> Label {
  proved require label.singles_out(households, door)
  claim result.singles_out(households, door) and result.gossip == old label.gossip
  claim every hint in result.hints { (old label.hints).has(hint) }

  var hints = copy label.hints
  rng.shuffle(edit hints)
  for hint in hints {
    shorter = Label { ..label, hints: label.hints.filter(other => other != hint) }
    if shorter.singles_out(households, door) { label = shorter }
  }

  label
}

// Every way to swap one hint for a denial, such as "has wings" for "has no tail".
fn denials(label: Label) -> List<Label> {
  claim every vaguer in result { vaguer.gossip == label.gossip }

  var labels = List<Label>()
  for hint in label.hints {
    rest = label.hints.filter(other => other != hint)
    for quirk in hint.quirk.feature.quirks() {
      labels.push(Label { ..label, hints: rest + [Hint { quirk, is_denied: true }] })
    }
  }

  labels
}
