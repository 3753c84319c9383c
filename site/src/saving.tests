// What's saved of a street, and what comes back. test/back.mjs and test/history.mjs try Back and
// Forward.
import test_tabs { BrowserTab, becomes_true, css, open_tab, role, wait }
import ./playing {
  at_first_slot, has_broken_mirror, is_growling, is_in_the_dark, is_lit_by_lantern, labels,
  lean_until_bite, lean_until_growl, leave_parcels, open_street, right_parcels, swapped_parcels,
  wordy_town,
}
import ./rules/household { Quirk }

with test_tabs

// Walks to each door, and lists which clue is in which spot.
fn rooms(tab: BrowserTab) -> List<Text?> {
  var clues = List<Text?>()
  for door in ["No. 1", "No. 3", "No. 5"] {
    tab.click(door)
    for quirk in Quirk.all {
      spot = css(".reflection [data-spot]:has([data-clue={quirk.name}])")
      clues.push(if tab.count(spot) > 0 { tab.attribute(spot, "data-spot") } else { none })
    }
  }

  expect clues.count(spot => spot is not none) == 15
  clues
}

test "a reload keeps her street, her note, her parcel, her bite and her time" {
  set_time_limit(120s)
  tab = at_first_slot()
  for button in ["Horns", "Leave here: Wriggling sack"] { tab.click(button) }
  lean_until_bite(tab)
  tab.key_up("space")
  (mailbag, time) = (labels(tab), tab.texts(css("#time")))
  tab.reload()
  wait(5s)
  expect tab.texts(css(".street-sign")) == ["Mildew Mews"] and labels(tab) == mailbag
  expect tab.is_visible("1 bite") and tab.is_visible("2 parcels to leave")
  expect tab.attribute(css(".house:nth-child(1) .noted"), "title") == "Horns"
  expect tab.texts(css("#time")) == time and time != ["0:00 / 1:15"]

  tab.click("No. 1")
  wait(2.5s)
  expect tab.count(css(".door-chewing")) == 1 and tab.is_visible("1 bite")
  for door in 1..3 {
    tab.click("No. {2 * door + 1}")
    tab.click("Leave here: {right_parcels[door]}")
  }

  for button in ["Knock on the doors", "Street"] { tab.click(button) }
  expect tab.texts(css(".won h3")) == ["Signed for", "Express"]
  tab.reload()
  expect tab.texts(css(".street-sign")) == ["Gristle Lane"]
}

test "a note or a parcel is kept the moment that she makes it, moves it or takes it back" {
  set_time_limit(120s)
  tab = at_first_slot()
  work = css(".notebook [aria-pressed=true], .whereabouts")
  for button in [
    "Horns",
    "Antlers",
    "Antlers",
    "Leave here: Staring jar",
    "Take back: Staring jar",
  ] {
    before = tab.texts(work)
    tab.click(button)
    after = tab.texts(work)
    tab.reload()
    tab.click("No. 1")
    expect tab.texts(work) == after and after != before
  }
}

test "the clock and the tempers are kept while she only leans" {
  tab = at_first_slot()
  tab.key_down("space")
  wait(2.3s)
  expect tab.is_visible("The slot is stirring…")
  tab.reload()
  expect tab.texts(css("#time")) == ["0:02 / 1:15"]
  tab.click("No. 1")
  expect tab.is_visible("The slot is stirring…")
}

test "frames in which nothing happens are saved only once a second" {
  tab = at_first_slot()
  var saves = Set<Text?>()
  for _ in 0..25 {
    wait(100ms)
    saves.add(tab.stored(:session, "street"))
  }

  expect saves.size == 3
}

test "a reload in mid-growl leaves the slot stirring, with a whole growl still to come" {
  set_time_limit(120s)
  tab = at_first_slot()
  lean_until_growl(tab)
  wait(700ms)
  tab.reload()
  tab.key_up("space")
  tab.click("No. 1")
  expect tab.is_visible("The slot is stirring…") and tab.is_visible("0 bites")
  lean_until_growl(tab, within: 500ms)
  wait(900ms)
  expect is_growling(tab) and tab.is_visible("0 bites")
  wait(100ms)
  expect tab.is_visible("1 bite")
}

test "a reload while she leans at a dark door keeps the gossip and the dark, and not the lantern" {
  set_time_limit(120s)
  tab = open_street(:dead_end, town: wordy_town)
  tab.set_frame_rate(10)
  (mailbag, dark_houses) = (labels(tab), css(".house[aria-label*=dark] .plate"))
  expect tab.texts(dark_houses) == ["No. 3", "No. 7", "No. 9"]
  for button in ["No. 1", "One foot", "Leave here: Tiny coffin", "No. 3"] { tab.click(button) }
  tab.key_down("space")
  expect becomes_true(1s, () => is_lit_by_lantern(tab))

  tab.reload()
  expect labels(tab) == mailbag and tab.texts(dark_houses) == ["No. 3", "No. 7", "No. 9"]
  expect tab.count(css(".house:nth-child(1) [data-parcel=coffin]")) == 1
  tab.click("No. 3")
  wait(500ms)
  expect is_in_the_dark(tab)
  expect tab.texts(css(".agrees")) == ["lives next to someone who hops on one foot"]
}

test "a street that she hasn't touched comes back too" {
  tab = open_tab("/")
  mailbag = labels(tab)
  tab.reload()
  expect labels(tab) == mailbag and labels(open_tab("/")) != mailbag
}

test "each tab keeps its own street, and another town starts afresh" {
  set_time_limit(120s)
  first = open_tab("/")
  for button in ["Route", "Start Mildew Mews"] { first.click(button) }
  leave_parcels(first, first.texts(css(".tag h3"))[..1])
  second = open_tab("/")
  expect second.is_visible("3 parcels to leave")
  leave_parcels(second, second.texts(css(".tag h3"))[..2])

  streets = [first, second].map(tab => (labels(tab), rooms(tab)))
  for tab in [first, second] { tab.reload() }
  expect [first, second].map(tab => (labels(tab), rooms(tab))) == streets
    and streets[0] != streets[1]
  expect first.is_visible("2 parcels to leave") and second.is_visible("1 parcel to leave")

  first.visit("/?town=1")
  expect first.texts(css(".hints li")) == ["has six legs", "has long ears", "has antlers"]
  expect first.is_visible("3 parcels to leave")
}

test "after a reload, the Route still gives new neighbors" {
  tab = open_tab("/?town=1")
  var seen = Set.of([labels(tab)])
  for _ in 0..2 {
    for button in ["Route", "Start Mildew Mews"] { tab.click(button) }
    tab.reload()
    seen.add(labels(tab))
  }

  expect seen.size == 3
}

test "a street that she's walking again is kept until she knocks, even if she then wins nothing" {
  set_time_limit(120s)
  tab = open_street(:gristle_lane, town: 0)
  for button in ["Route", "Start Mildew Mews"] { tab.click(button) }
  leave_parcels(tab, swapped_parcels)
  tab.reload()
  expect tab.texts(css(".street-sign")) == ["Mildew Mews"]
  for button in ["Knock on the doors", "Street"] { tab.click(button) }
  expect tab.is_visible("Return to sender")
  tab.reload()
  expect tab.texts(css(".street-sign")) == ["Gristle Lane"]
}

test "a damaged street is dropped whole, and she keeps her stamps" {
  set_time_limit(120s)
  tab = open_street(:gristle_lane, town: 1)
  tab.set_frame_rate(10)
  leave_parcels(tab, tab.texts(css(".tag h3"))[..2])
  tab.click("Horns")
  wait(1.5s)
  tab.click("Street")
  expect tab.texts(css("#time")) == ["0:01 / 2:00"]

  // Howling Row has as many doors, so all that's wrong with it is that she hasn't reached it.
  (sound_part, damaged_part) = each(
    (`"logbook":`, "oops"),
    (`"doorsteps":[0,1,`, `"doorsteps":[0,0,`),
    (`"horns"`, `"horns","antlers"`),
    (`"bites":0`, `"bites":-1`),
    (`"peeking_ms":`, `"peeking_ms":-`),
    ("gristle_lane", "dead_end"),
    ("gristle_lane", "howling_row"),
  )

  tab.store(:session, "street", tab.stored(:session, "street")?.replace(sound_part, damaged_part))
  tab.reload()
  expect tab.texts(css("#time, #bites, .street-sign")) == ["0:00 / 2:00", "0 bites", "Gristle Lane"]
  expect tab.is_visible("4 parcels to leave") and tab.count(css(".noted")) == 0
  tab.click("Route")
  expect tab.texts(css(".street:enabled small")) == ["1 of 3 stamps", "0 of 3 stamps"]
}

fn backup_keys(tab: BrowserTab) -> List<Text> {
  tab.stored_keys(:local).filter(key => key.starts_with("visit/"))
}

test "a backup is cleared away if it's damaged or a day old, and her street is kept" {
  set_time_limit(120s)
  tab = at_first_slot()
  for button in ["Leave here: Staring jar", "Street"] { tab.click(button) }
  own_keys = backup_keys(tab)
  tab.store(:local, "visit/closed/1", tab.stored(:local, own_keys[0]))
  for key in [own_keys[0], "visit/damaged/1"] { tab.store(:local, key, "oops") }
  wait(23h)
  tab.reload()
  expect backup_keys(tab) == (own_keys + ["visit/closed/1"]).sorted()
  wait(2h)
  tab.reload()
  expect backup_keys(tab) == own_keys and tab.is_visible("2 parcels to leave")
}

test "a street that was saved before there was gossip is dropped whole, and she keeps her stamps" {
  tab = open_street(:howling_row, town: 1)
  slot = `{"mood":"calm","growled_ms":0,"temper_ms":0,"patience_ms":3757,"shut_ms":0}`
  old_save = `{"town":1,"logbook":{"level":"LEVEL","seed":1,"doorsteps":[0,null,null,null],`
    + `"notebook":[["horns"],[],[],[]],"peeking_ms":3300,"bites":0},"slots":[`
    + "{slot},{slot},{slot},{slot}]}"

  tab.store(:session, "street", old_save.replace("LEVEL", each("howling_row", "gristle_lane")))
  tab.reload()
  expect tab.texts(css("#time, .street-sign")) == ["0:00 / 2:10", "Howling Row"]
  expect tab.is_visible("4 parcels to leave") and tab.count(css(".noted")) == 0
  tab.click("Route")
  expect tab.texts(css(".street:enabled small"))
    == ["1 of 3 stamps", "1 of 3 stamps", "0 of 3 stamps"]

  // Its age is all that was wrong with it.
  tab.store(
    :session,
    "street",
    old_save.replace("LEVEL", "howling_row").replace(`"town"`, `"edition":2,"town"`),
  )
  tab.reload()
  expect tab.is_visible("3 parcels to leave")
}

test "a street that was saved before No. 7's mirror broke comes back, with the mirror broken" {
  tab = open_street(:howling_row, town: 4)
  slots = [2658, 4278, 3108, 4443].map(patience => {
    `{"mood":"calm","growled_ms":0,"temper_ms":0,"patience_ms":` + "{patience}" + `,"shut_ms":0}`
  })

  old_save = `{"edition":2,"town":4,"logbook":{"level":"howling_row","seed":4,`
    + `"doorsteps":[null,null,null,0],"notebook":[[],[],[],["one_eye"]],"peeking_ms":3300,`
    + `"bites":0},"slots":[`
    + "{slots.join(",")}]}"

  tab.store(:session, "street", old_save)
  tab.reload()
  expect tab.texts(css("#time, .street-sign")) == ["0:03 / 2:10", "Howling Row"]
  expect labels(tab) == [
    "Ticking box",
    "has no webbed feet",
    "Dripping crate",
    "has a tail",
    "has webbed feet",
    "lives next to nobody who has just one eye",
    "Humming tube",
    "isn't three-eyed",
    "Staring jar",
    "has three eyes",
    "has webbed feet",
    "lives next to someone who has webbed feet",
  ]
  expect tab.attribute(css(".house:nth-child(4) .noted"), "title") == "One eye"
  expect tab.count(css(".house:nth-child(4) [data-parcel=box]")) == 1
  tab.click("No. 7")
  expect has_broken_mirror(tab)
}

test "if her street can't be saved, she's told so on the street, and plays on undisturbed" {
  warning = "This browser can't save your street, so don't reload."
  tab = open_tab("/?town=1")
  expect not tab.is_visible(warning)
  tab.set_storage_full(true)
  for button in ["No. 1", "Horns", "Leave here: Staring jar"] { tab.click(button) }
  expect tab.texts(role(:alert)).all(notice => notice.is_empty())
  tab.click("Street")
  expect tab.texts(role(:alert)).has(warning) and tab.is_visible("2 parcels to leave")
}
