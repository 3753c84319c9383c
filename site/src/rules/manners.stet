// What the residents are called, and what they say when they see their parcels.
import ./household { Household }
import ./label { Label }
import ./street { Parcel }
import ./wording { house_number }

const titles: List<Text> = ["Granny", "Mr.", "Professor", "Auntie", "Captain", "Dr.", "Madame"]
const starts: List<Text> = ["Snaggle", "Grumble", "Mold", "Squelch", "Gristle", "Drool"]
const endings: List<Text> = ["worth", "gut", "wick", "bottom", "thorpe"]

// Each door has its own start of a surname, so no two neighbors share one.
pub fn resident_name(household: Household, door: Int) -> Text {
  number = household.quirks().sum(quirk => Int(quirk) * Int(quirk))
  "{titles[(number + door) % titles.size]} {starts[door]}{endings[number % endings.size]}"
}

pub fn remark(households: [Household], door: Int, parcel: Parcel) -> Text {
  reason = complaint(households, door, parcel.label) else return parcel.wrapping.thanks
  "{reason} Try No. {house_number(parcel.door)}."
}

fn complaint(households: [Household], door: Int, label: Label) -> Text? {
  require 0 <= door < households.size
  claim (result is none) == label.fits(households, door)

  if label.hints.first_where(hint => not hint.fits(households[door])) is some(misfit) {
    return "Do I look like someone who {misfit.words()}?"
  }

  gossip = try label.gossip
  match (gossip.who, gossip.subject(households, door)) {
    (:someone, none) => "Nobody next door {gossip.quirk.has}."
    (:nobody, some(next)) => "But No. {house_number(next)} {gossip.quirk.has}."
    else => none
  }
}
