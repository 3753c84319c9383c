// Which addresses give a town, and what she's told if one doesn't.
import test_tabs { css, open_tab }
import ./playing { labels, leave_parcels }
import ./rules/round { Round }

with test_tabs

const no_such_town = "There's no such town, so these neighbors were picked at random. "
  + "Towns run from 0 to 4294967295."

test "a town that doesn't exist is played as none, and the sheet says so" {
  set_time_limit(120s)
  tab = open_tab("/?town={each("5551234567", "4294967296", "-1", "1.5", "spooky")}")
  expect tab.has_text(css(".paper"), no_such_town)
  for button in ["No. 1", "Horns"] { tab.click(button) }
  tab.reload()
  expect tab.is_visible(no_such_town) and tab.attribute(css(".noted"), "title") == "Horns"
  tab.visit("/")
  expect not tab.is_visible(no_such_town) and tab.attribute(css(".noted"), "title") == "Horns"
}

test "a town from 0 to 4294967295 exists, however many zeros it begins with" {
  set_time_limit(120s)
  (written, number) = each(("0", 0), ("007", 7), ("4294967295", 4294967295))
  tab = open_tab("/?town={written}")
  parcels = Round(:mildew_mews, number).street.parcels
  expect not tab.is_visible(no_such_town)
  expect labels(tab) == parcels.flat_map(parcel => {
    ["{parcel.wrapping.title}"] + parcel.label.hints.map(hint => "{hint.words()}")
  })
}

test "the last town has a next street, which a reload keeps" {
  set_time_limit(120s)
  tab = open_tab("/?town=4294967295")
  for button in ["Route", "Start Mildew Mews"] { tab.click(button) }
  mailbag = labels(tab)
  expect mailbag == [
    "Ticking box", "has a tail", "Staring jar", "has six legs", "Wriggling sack", "has four arms",
  ]

  for button in ["No. 1", "Horns"] { tab.click(button) }
  tab.reload()
  expect labels(tab) == mailbag and tab.attribute(css(".noted"), "title") == "Horns"
  expect not tab.is_visible(no_such_town)
}

test "the sheet says that there's no such town before each knock, and the results don't" {
  set_time_limit(120s)
  tab = open_tab("/?town=")
  expect tab.is_visible(no_such_town)
  leave_parcels(tab, tab.texts(css(".tag h3")))
  for button in ["Knock on the doors", "Street"] { tab.click(button) }
  expect tab.count(css(".stamp")) == 3 and not tab.is_visible(no_such_town)
  for button in ["Route", "Start Mildew Mews"] { tab.click(button) }
  expect tab.is_visible(no_such_town)
}
