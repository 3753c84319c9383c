import test_tabs { BrowserTab, css, wait }
import ../playing { is_lit_by_lantern, leave_parcels, open_street }

with test_tabs

// How many flames, halos and glowing faces there are, in the hallway and its mirror together.
fn fires(tab: BrowserTab) -> List<Int> {
  [".flame", ".halo", ".carved-face[fill='{flame}']"].map(part => tab.count(css(part)))
}

test "a dark house's candles and pumpkin are unlit by her lantern, and lit after the knock" {
  set_time_limit(120s)
  tab = open_street(:crooked_crescent, town: 9)
  tab.set_frame_rate(10)
  tab.click("Peek into No. 7, which is dark")
  tab.key_down("space")
  wait(300ms)
  expect is_lit_by_lantern(tab) and fires(tab) == [0, 0, 0]
  expect tab.count(css("[data-spot=low_shelf] .wick")) == 6 and tab.count(css(".carved-face")) == 2

  tab.key_up("space")
  leave_parcels(tab, tab.texts(css(".tag h3")))
  for button in ["Knock on the doors", "No. 7"] { tab.click(button) }
  expect fires(tab) == [6, 2, 2] and tab.count(css(".wick")) == 0
}

test "a lit house's candles and pumpkin burn from the start" {
  tab = open_street(:gristle_lane, town: 3)
  tab.click("No. 7")
  expect fires(tab) == [6, 2, 2]
}
