// What the residents are called, and what they say when they see their parcels.
import ./household { Household }
import ./round { house_number }
import ./street { Parcel }

const titles: List<Text> = ["Granny", "Mr.", "Professor", "Auntie", "Captain", "Dr.", "Madame"]
const starts: List<Text> = ["Snaggle", "Grumble", "Mold", "Squelch", "Gristle", "Drool"]
const endings: List<Text> = ["worth", "gut", "wick", "bottom", "thorpe"]

// Each door has its own start of a surname, so no two neighbors share one.
pub fn resident_name(household: Household, door: Int) -> Text {
  number = household.quirks().sum(quirk => Int(quirk) * Int(quirk))
  "{titles[(number + door) % titles.size]} {starts[door]}{endings[number % endings.size]}"
}

pub fn remark(household: Household, parcel: Parcel) -> Text {
  misfit = parcel.label.hints.first_where(hint => not hint.fits(household))
    else return parcel.wrapping.thanks
  "Do I look like someone who {misfit.words()}? Try No. {house_number(parcel.door)}."
}
