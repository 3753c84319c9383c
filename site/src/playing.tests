// Steps that the page tests share.
import test_tabs { BrowserTab }

// On the first street of town 1, these are the parcels for No. 1, No. 3 and No. 5.
pub const right_parcels: List<Text> = ["Wriggling sack", "Staring jar", "Ticking box"]
pub const swapped_parcels: List<Text> = ["Wriggling sack", "Ticking box", "Staring jar"]

pub fn leave_parcels(tab: BrowserTab, parcels: [Text]) {
  for door, parcel in parcels {
    tab.click("No. {2 * door + 1}")
    tab.click("Leave here: {parcel}")
  }
}
