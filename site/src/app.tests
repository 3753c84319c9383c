import test_tabs { css, open_tab, role, wait }
import ./playing { lean_until_bite, leave_parcels }
import ./rules/round { Round }
import ./rules/route { Level }

with test_tabs

test "she can walk from door to door, and the clock runs only at a slot" {
  tab = open_tab("/?town=1")
  tab.set_frame_rate(10)
  expect tab.texts(css(".house")) == ["No. 1", "No. 3", "No. 5"]
  tab.click("Peek into No. 3")
  expect tab.is_visible(role(:img, "The mail slot at No. 3"))
  wait(3.3s)
  tab.click("No. 5")
  expect tab.is_visible(role(:img, "The mail slot at No. 5"))
  wait(4.3s)
  tab.click("Street")
  wait(20s)
  expect tab.texts(css("#time")) == ["0:07 / 1:15"]
}

test "a bite counts once, and the next slot knows nothing of it" {
  tab = open_tab("/?town=1")
  tab.set_frame_rate(10)
  tab.click("Creep up to No. 1")
  lean_until_bite(tab)
  wait(1s)
  tab.click("No. 1")
  expect tab.is_visible("CHOMP! It got your cap.")
  tab.click("No. 3")
  wait(6s)
  expect tab.is_visible("The slot is asleep.") and tab.texts(css("#bites")) == ["1 bite"]
}

test "the sound stays off after a reload" {
  tab = open_tab("/?town=1")
  tab.click("Turn sound off")
  tab.reload()
  tab.click("Turn sound on")
  expect tab.is_visible("Turn sound off")
}

test "README.md's first street plays as it says" {
  set_time_limit(120s)
  tab = open_tab("/?town=1")
  tab.set_frame_rate(10)

  // The mouse's place is in the picture's units, which run from -500 to 500 across.
  for (button, x, y, clue, parcel) in [
    ("Creep up to No. 1", 200.0, -10.0, "antlers", "Wriggling sack"),
    ("No. 3", -200.0, -110.0, "six_legs", "Staring jar"),
    ("No. 5", -340.0, 155.0, "long_ears", "Ticking box"),
  ] {
    tab.click(button)
    tab.point_at(css(".peeking > svg:first-child"), x, y)
    wait(1s)
    drawing = tab.bounding_box(css(".peeking [data-clue={clue}]:not(.reflection *)"))
    expect drawing.overlaps(tab.bounding_box(css(".opening")))
    if clue == "antlers" {
      tab.click("Antlers")
      expect tab.texts(css(".agrees")) == ["has antlers"]
    }

    tab.click("Leave here: {parcel}")
  }

  for button in ["Knock on the doors", "On to No. 3", "On to No. 5", "Finish the round"] {
    tab.click(button)
  }

  expect tab.texts(css(".won h3")) == ["Signed for", "Not a scratch", "Express"]
}

test "she can walk the whole route, and win every stamp" {
  set_time_limit(120s)
  tab = open_tab("/?town=40")
  for level in Level.all {
    expect tab.texts(css(".street-sign")) == [level.title]
    street = Round(level, 40 + Int(level)).street
    parcels = street.parcels.sorted_by(parcel => parcel.door)
    leave_parcels(tab, parcels.map(parcel => "{parcel.wrapping.title}"))
    tab.click("Knock on the doors")
    for door in 1..level.doors { tab.click("On to No. {2 * door + 1}") }

    // A double click mustn't skip the results.
    tab.double_click("Finish the round")
    expect tab.is_visible("{level.doors} of {level.doors} parcels right")
    expect tab.count(css(".tail")) == street.households.count(household => household.has(:tail))
    if level.next() is some(next) { tab.click("On to {next.title}") }
  }

  expect tab.has_text(css(".paper"), "with 15 of 15 stamps")
}

test "clicking at random breaks nothing" {
  set_time_limit(120s)
  tab = open_tab("/")
  tab.set_frame_rate(4)
  tab.run_random_steps(60)
}
