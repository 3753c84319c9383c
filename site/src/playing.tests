// Steps that the page tests share.
import json
import test_tabs { BrowserTab, becomes_true, css, open_blank_tab, open_tab }
import ./rules/progress { Progress }
import ./rules/route { Level }

// On the first street of town 1, these are the parcels for No. 1, No. 3 and No. 5.
pub const right_parcels: List<Text> = ["Wriggling sack", "Staring jar", "Ticking box"]
pub const swapped_parcels: List<Text> = ["Wriggling sack", "Ticking box", "Staring jar"]

// The Dead End of this town has the longest label that there can be.
pub const wordy_town = 994

// On Howling Row in this town, only Nos. 1 and 7 keep a bat. No. 1's label says "lives next to
// nobody who keeps a bat", and No. 5's says "someone".
pub const bat_town = 4117

pub fn labels(tab: BrowserTab) -> List<Text> { tab.texts(css(".tag h3, .hints li")) }

pub fn leave_parcels(tab: BrowserTab, parcels: [Text]) {
  for door, parcel in parcels {
    tab.click("No. {2 * door + 1}")
    tab.click("Leave here: {parcel}")
  }
}

// Opens the page for a carrier who has won a stamp on each street before this one.
pub fn open_street(level: Level, town: Int) -> BrowserTab {
  var progress = Progress {}
  for earlier in Level.all[..Int(level)] { progress.record(earlier, 1) }
  tab = open_blank_tab()
  tab.store(:local, "progress", json.encode(progress))
  tab.visit("/?town={town}")
  expect tab.texts(css(".street-sign")) == [level.title]
  tab
}

pub fn at_first_slot() -> BrowserTab {
  tab = open_tab("/?town=1")
  tab.set_frame_rate(10)
  tab.click("Peek into No. 1")
  tab
}

pub fn is_growling(tab: BrowserTab) -> Bool { tab.is_visible("GRRRR! Pull back!") }

// Both of these leave Space down.
pub fn lean_until_growl(tab: BrowserTab, within: Duration = 5s) {
  tab.key_down("space")
  expect becomes_true(within, () => is_growling(tab))
}

pub fn lean_until_bite(tab: BrowserTab) {
  tab.key_down("space")
  expect becomes_true(6s, () => tab.is_visible("CHOMP! It got your cap."))
}

// There's a glint for each of the ten things in the hallway and the thirteen in the mirror, and no
// clue.
pub fn is_in_the_dark(tab: BrowserTab) -> Bool {
  tab.count(css(".glint")) == 23 and tab.count(css("[data-clue], .lantern-light")) == 0
}

pub fn is_lit_by_lantern(tab: BrowserTab) -> Bool {
  tab.count(css(".reflection [data-clue]")) == 5
    and tab.count(css(".lantern-light")) == 2
    and tab.count(css(".gloom")) == 0
}

pub fn has_broken_mirror(tab: BrowserTab) -> Bool {
  [".boards", ".jagged-edge", "#glass > path"].all(part => tab.count(css(part)) == 1)
}
