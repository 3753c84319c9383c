// Which mirrors are broken. test/mirror.mjs checks what shows in them.
import test_tabs { BrowserTab, css }
import ../playing { has_broken_mirror, leave_parcels, open_street }
import ../rules/route { Level }

with test_tabs

// Walks to each door, and lists those where she finds a broken mirror.
fn broken_mirrors(tab: BrowserTab, level: Level) -> List<Int> {
  var numbers = List<Int>()
  for number in 1..2 * level.doors by 2 {
    tab.click("No. {number}")
    if has_broken_mirror(tab) {
      numbers.push(number)
    } else {
      expect tab.count(css("#glass > rect")) == 1 and tab.count(css(".boards, .jagged-edge")) == 0
    }
  }

  numbers
}

test "No. 7's mirror is broken and no other, through the slot and at the open door" {
  set_time_limit(120s)
  level = each(Level.all)
  expected: List<Int> = if level == :mildew_mews { [] } else { [7] }
  tab = open_street(level, town: 3)
  expect not tab.screen().contains("broken")
  expect broken_mirrors(tab, level) == expected
  leave_parcels(tab, tab.texts(css(".tag h3")))
  tab.click("Knock on the doors")
  expect broken_mirrors(tab, level) == expected
}
