import test_tabs { BrowserTab, css, open_tab, wait }
import ../playing {
  at_first_slot, lean_until_bite, leave_parcels, open_street, right_parcels, swapped_parcels,
}
import ../rules/round { Round }

with test_tabs

fn finish(tab: BrowserTab, parcels: [Text]) {
  leave_parcels(tab, parcels)
  tab.click("Knock on the doors")
  tab.click("Street")
}

test "a clean round wins three stamps, and the next street is still open after a reload" {
  tab = open_tab("/?town=1")
  finish(tab, right_parcels)
  expect tab.texts(css(".won h3")) == ["Signed for", "Not a scratch", "Express"]
  tab.reload()
  expect tab.texts(css(".street-sign")) == ["Gristle Lane"]
  tab.click("Route")
  expect tab.texts(css(".street:enabled small")) == ["3 of 3 stamps", "0 of 3 stamps"]
  expect tab.is_disabled("Start Howling Row")
  tab.click("Start Mildew Mews")
  expect tab.texts(css(".street-sign")) == ["Mildew Mews"] and tab.is_visible("3 parcels to leave")
}

test "a bite costs the second stamp" {
  tab = at_first_slot()
  lean_until_bite(tab)
  expect tab.is_visible("1 bite")
  tab.key_up("space")
  finish(tab, right_parcels)
  expect tab.texts(css(".won h3")) == ["Signed for", "Express"]
}

test "dawdling costs the express stamp" {
  set_time_limit(120s)
  tab = at_first_slot()
  wait(76.5s)
  finish(tab, right_parcels)
  expect tab.texts(css(".won h3")) == ["Signed for", "Not a scratch"]
  expect tab.texts(css(".detail"))
    == ["3 of 3 parcels right", "0 bites", "1:16 of 1:15 at the slots"]
}

test "Crooked Crescent wins three stamps at 2:50, and two at 2:51" {
  set_time_limit(120s)
  (ms, time, stamps) = each((170_000, "2:50", 3), (171_000, "2:51", 2))
  tab = open_street(:crooked_crescent, town: 1)
  tab.store(
    :session,
    "street",
    tab.stored(:session, "street")?.replace(`"peeking_ms":0`, "\"peeking_ms\":{ms}"),
  )
  tab.reload()
  parcels = Round(:crooked_crescent, 1).street.parcels.sorted_by(parcel => parcel.door)
  finish(tab, parcels.map(parcel => "{parcel.wrapping.title}"))
  expect tab.is_visible("{time} of 2:50 at the slots") and tab.count(css(".won")) == stamps
}

test "the last street adds up her stamps, and leads back to the first" {
  set_time_limit(120s)
  tab = open_street(:dead_end, town: 1)
  finish(tab, [
    "Dripping crate", "Staring jar", "Humming tube", "Tiny coffin", "Ticking box", "Wriggling sack",
  ])
  expect tab.has_text(css(".paper"), "That's the whole route, with 7 of 15 stamps.")
  tab.click("Walk the route again")
  expect tab.texts(css(".street-sign")) == ["Mildew Mews"] and tab.is_visible("3 parcels to leave")
  tab.click("Route")
  expect tab.texts(css(".street small")) == [1, 1, 1, 1, 3].map(count => "{count} of 3 stamps")
}

test "a mix-up wins nothing, and she tries the same street again" {
  tab = open_tab("/?town=1")
  finish(tab, swapped_parcels)
  expect tab.is_visible("1 of 3 parcels right") and tab.count(css(".won")) == 0
  labels = tab.texts(css(".hints li"))
  tab.click("Try again with new neighbors")
  expect tab.texts(css(".hints li")) != labels and tab.is_visible("3 parcels to leave")
  tab.click("Route")
  expect tab.is_disabled("Start Gristle Lane")
}

test "looking at the route stops the clock, and loses nothing" {
  tab = open_tab("/?town=1")
  leave_parcels(tab, right_parcels[..1])
  tab.click("Route")
  wait(5s)
  tab.click("Carry on here")
  expect tab.texts(css("#time")) == ["0:00 / 1:15"] and tab.is_visible("2 parcels to leave")
}

test "progress that can't be read starts her on the first street" {
  tab = open_tab("/?town=nonsense")
  tab.store(:local, "progress", "[oops")
  tab.reload()
  expect tab.texts(css(".street-sign")) == ["Mildew Mews"]
}

test "a saved count of minus one stamp doesn't open the next street" {
  tab = open_tab("/?town=1")
  tab.store(:local, "progress", `{"best":{"mildew_mews":-1}}`)
  tab.reload()
  expect tab.texts(css(".street-sign")) == ["Mildew Mews"]
}

test "a bad round in one tab doesn't wipe out the stamps that were won in another" {
  (first, second) = (open_tab("/?town=1"), open_tab("/?town=1"))
  leave_parcels(second, swapped_parcels)
  finish(first, right_parcels)
  second.click("Knock on the doors")
  for tab in [first, second] {
    tab.reload()
    tab.click("Route")
    expect tab.texts(css(".street:enabled small")) == ["3 of 3 stamps", "0 of 3 stamps"]
  }
}
