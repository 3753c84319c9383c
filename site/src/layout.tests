// What she needs to see is on the screen, whatever the window's shape.
import test_tabs { BrowserTab, css }
import ./playing { lean_until_growl, leave_parcels, open_street, wordy_town }

with test_tabs

// Phones each way up, half a laptop's screen, a small window, a zoomed one and a large one.
const windows = [
  (320, 568), (390, 800), (740, 280), (700, 800), (900, 600), (980, 420), (1280, 800),
]

fn longest_street(width: Int, height: Int) -> BrowserTab {
  tab = open_street(:dead_end, town: wordy_town)
  tab.resize(width, height)
  tab.set_frame_rate(10)
  tab
}

// A pixel at each edge allows for rounding.
fn is_in_window(tab: BrowserTab, selector: Str, height: Int) -> Bool {
  box = tab.bounding_box(css(selector))
  box.y >= -1.0 and box.y + box.height <= F64(height + 1)
}

test "on a phone that's held sideways, the growl's warning is on the screen" {
  set_time_limit(120s)
  tab = longest_street(740, 280)
  tab.click("No. 1")
  lean_until_growl(tab)
  expect is_in_window(tab, ".caption", 280)
}

test "she sees the growl's warning even if she leans from down in the mailbag" {
  set_time_limit(120s)
  tab = longest_street(900, 600)
  tab.click("No. 1")
  tab.click("Leave here: Ticking box")
  lean_until_growl(tab)
  expect is_in_window(tab, ".caption", 600)
}

test "in any window, the whole picture shows at a new door, at a growl and when a door opens" {
  set_time_limit(300s)
  (width, height) = each(windows)
  tab = longest_street(width, height)
  tab.click("Creep up to No. 1")
  expect is_in_window(tab, ".stage", height)

  leave_parcels(tab, tab.texts(css(".tag h3")))
  lean_until_growl(tab)
  expect is_in_window(tab, ".stage", height)

  tab.key_up("space")
  tab.press_in("Knock on the doors", "enter")
  expect is_in_window(tab, ".stage", height)
  expect not tab.bounding_box("Step aside").overlaps(tab.bounding_box(css(".stage")))
}

test "in a short window, a new door shows with the clock and the row of doors" {
  set_time_limit(120s)
  (width, height) = each((800, 380), (568, 320), (740, 280), (900, 500), (980, 420))
  tab = longest_street(width, height)

  // The first is lit, and the second dark.
  for button in ["Creep up to No. 1", "No. 3"] {
    tab.click(button)
    for part in ["#time", "nav", ".stage", ".opening", ".caption", ".lean"] {
      expect is_in_window(tab, part, height)
    }
  }

  expect not tab.overflows_horizontally(css("html"))
}

fn is_focus_under_picture(tab: BrowserTab) -> Bool {
  tab.bounding_box(css(":focus")).overlaps(tab.bounding_box(css(".stage")))
}

test "in an upright window, going back from the mailbag to the notebook keeps the focus in sight" {
  tab = longest_street(700, 800)
  tab.click("No. 1")
  tab.focus(css(".tag:last-child button"))
  for _ in 0..6 { tab.press("shift+tab") }
  expect tab.is_focused("A piranha") and not is_focus_under_picture(tab)
}

test "in any window, each button of the notebook and the mailbag shows when she tabs to it" {
  set_time_limit(300s)
  (width, height) = each(windows)
  tab = longest_street(width, height)
  tab.click("No. 1")
  tab.focus("Horns")
  for key in ["tab", "shift+tab"] {
    for _ in 1..tab.count(css(".notebook button, .tag button")) {
      tab.press(key)
      expect is_in_window(tab, ":focus", height) and not is_focus_under_picture(tab)
    }
  }

  expect tab.is_focused("Horns")
}

fn is_in_plain_view(tab: BrowserTab, selector: Str, width: Int, height: Int) -> Bool {
  box = tab.bounding_box(css(selector))
  is_in_window(tab, selector, height)
    and box.x >= -1.0
    and box.x + box.width <= F64(width + 1)
    and not box.overlaps(tab.bounding_box(css(".stage")))
}

test "on an upright phone, she can swipe to each label and circle each row, with the slot in view" {
  set_time_limit(300s)
  (width, height) = each((390, 800), (360, 640))
  tab = longest_street(width, height)
  tab.click("No. 1")
  for position in 1..=6 {
    tag = ".tag:nth-child({position})"
    tab.scroll_by(css(".parcels"), tab.bounding_box(css(tag)).x - 8.0, 0.0)
    expect is_in_plain_view(tab, tag, width, height)
    expect is_in_window(tab, ".stage", height) and is_in_window(tab, "#time", height)
  }

  tab.focus("Hold to lean in")
  for _ in 0..15 {
    for key in ["tab", "enter"] { tab.press(key) }
    expect is_in_plain_view(tab, ":focus", width, height) and is_in_window(tab, ".stage", height)
    expect not tab.bounding_box(css(":focus")).overlaps(tab.bounding_box(css(".parcels")))
    expect is_in_plain_view(tab, ".tag:last-child", width, height)
  }

  expect tab.is_focused("A piranha")
  expect tab.texts(css(".tag:last-child .disagrees")) == ["has three eyes", "hops on one foot"]
}

test "on an upright phone, the knock comes into view with the last parcel, and not under her finger" {
  set_time_limit(120s)
  tab = longest_street(390, 800)
  tab.click("No. 1")
  strip = tab.bounding_box(css(".parcels"))
  leave_parcels(tab, tab.texts(css(".tag h3")))
  expect not tab.bounding_box("Knock on the doors").overlaps(strip)
  tab.click("No. 1")
  expect is_in_plain_view(tab, "section header button", 390, 800)
}

test "on a narrow phone, the route shows each street's stamps" {
  tab = longest_street(320, 568)
  tab.click("Route")
  expect not tab.overflows_horizontally(css(".street"))
}

test "nothing spills sideways on any screen" {
  set_time_limit(300s)
  tab = open_street(:crooked_crescent, town: 15)
  tab.resize(each(320, 960), 600)
  boxes = css("html, dialog, aside, button, li, p, h2")
  expect not tab.overflows_horizontally(boxes)
  leave_parcels(tab, tab.texts(css(".tag h3")))
  for button in ["Webbed feet", "Knock on the doors", "Street", "Route"] {
    tab.press_in(button, "enter")
    expect not tab.overflows_horizontally(boxes)
  }
}
