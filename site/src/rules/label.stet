// A parcel has no address. Its label only describes whoever it's for.
import random { Rng }
import ./household { Household, Quirk }
import ./reading { describes }

pub data Hint { quirk: Quirk, is_denied: Bool = false }

pub fn Hint.words(self) -> Text {
  // A hint fits just those households of which its words are true.
  claim every household: Household { describes(result, household) == @fits(household) }

  if @is_denied { @quirk.lacks } else { @quirk.has }
}

pub fn Hint.fits(self, household: Household) -> Bool { household.has(@quirk) != @is_denied }

pub data Label { hints: List<Hint> }

pub fn Label.fits(self, household: Household) -> Bool {
  claim result == every hint in @hints { describes(hint.words(), household) == true }

  @hints.all(hint => hint.fits(household))
}

// Whether the label fits the household at `door`, and none of the others.
pub fn Label.singles_out(self, households: [Household], door: Int) -> Bool {
  claim result == every other, household in households { @fits(household) == (other == door) }

  for other, household in households {
    if @fits(household) != (other == door) { return false }
  }

  true
}

fn describe_fully(household: Household) -> Label {
  claim every other: Household { result.fits(other) == (other == household) }

  Label { hints: household.quirks().map(quirk => Hint { quirk }) }
}

// Starts from a full description, and makes it vaguer for as long as it fits nobody else.
pub fn write_label(households: [Household], door: Int, may_deny: Bool, edit rng: Rng) -> Label {
  proved require 0 <= door < households.size
  proved require every other, household in households {
    other == door or household != households[door]
  }

  claim result.singles_out(households, door)

  var label = describe_fully(households[door])
  var hints = copy label.hints
  rng.shuffle(edit hints)
  for hint in hints {
    shorter = Label { hints: label.hints.filter(other => other != hint) }
    if shorter.singles_out(households, door) { label = shorter }
  }

  if not may_deny { return label }
  denials(label).first_where(vaguer => vaguer.singles_out(households, door)) else label
}

// Every way to swap one hint for a denial, such as "has wings" for "has no tail".
fn denials(label: Label) -> List<Label> {
  var labels = List<Label>()
  for hint in label.hints {
    rest = label.hints.filter(other => other != hint)
    for quirk in hint.quirk.feature.quirks() {
      labels.push(Label { hints: rest + [Hint { quirk, is_denied: true }] })
    }
  }

  labels
}
