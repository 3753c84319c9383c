import test_tabs { BrowserTab, css }
import ../playing { leave_parcels, open_street }

with test_tabs

fn unlit_houses(tab: BrowserTab) -> List<Text> { tab.texts(css(".house:not(:has(.lit)) .plate")) }

fn said_to_be_dark(tab: BrowserTab) -> List<Text> {
  tab.texts(css(".house[aria-label*=dark] .plate"))
}

test "each street's sheet explains just what that street has" {
  set_time_limit(120s)
  level = each(Level.all)
  expected = ["", "", "Gossip.", "Dark hallways.", "Gossip. Dark hallways."][Int(level)]
  expect open_street(level, town: 1).texts(css(".news b")).join(" ") == expected
}

test "a dark house has no lit window, and its button says so, until she knocks" {
  set_time_limit(120s)
  tab = open_street(:crooked_crescent, town: 1)
  expect unlit_houses(tab).size == 2 and said_to_be_dark(tab) == unlit_houses(tab)
  expect tab.is_visible("Peek into {unlit_houses(tab)[0]}, which is dark")
  leave_parcels(tab, tab.texts(css(".tag h3")))
  for button in ["Knock on the doors", "Street"] { tab.click(button) }
  expect unlit_houses(tab) == [] and said_to_be_dark(tab) == []
}
