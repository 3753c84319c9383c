import test_tabs {
  BoundingBox, BrowserTab, becomes_true, css, open_blank_tab, open_tab, role, wait,
}
import ../playing {
  at_first_slot, is_growling, is_in_the_dark, is_lit_by_lantern, lean_until_bite, lean_until_growl,
  leave_parcels, open_street,
}

with test_tabs

// Where the gauge shows her eye.
fn eye(tab: BrowserTab) -> Text? { tab.attribute(css(".gauge > g"), "transform") }

fn is_leaning(tab: BrowserTab) -> Bool {
  tab.attribute("Hold to lean in", "aria-pressed") == "true"
}

test "what hangs by the door is drawn only in the mirror" {
  tab = at_first_slot()
  expect tab.count(css("[data-spot=door_peg]")) == 1
  expect tab.count(css(".reflection [data-spot=door_peg]")) == 1
  expect tab.count(css("[data-spot=far_peg]")) == 2
}

test "the keys move her eye to each end of its reach" {
  tab = at_first_slot()
  for (key, expected) in [("left", "-40 0"), ("w", "-40 -27"), ("d", "40 -27"), ("down", "40 27")] {
    tab.key_down(key)
    wait(4s)
    tab.key_up(key)
    expect eye(tab) == "translate({expected})"
  }
}

test "the slot growls, and then bites if she keeps leaning" {
  tab = at_first_slot()
  lean_until_growl(tab)
  wait(800ms)
  expect is_growling(tab) and tab.count(css(".door-growling .jaw")) == 2
  wait(300ms)
  expect tab.is_visible("CHOMP! It got your cap.") and tab.count(css(".door-chewing .jaw")) == 2
}

// The jaws slide in real time, and not by the test's clock. Any step, such as a hover, finishes
// that.
fn settled_jaws(tab: BrowserTab) -> List<BoundingBox> {
  tab.hover(css("h1"))
  tab.bounding_boxes(css(".jaw"))
}

fn are_teeth_shut(tab: BrowserTab) -> Bool {
  jaws = settled_jaws(tab)
  jaws[0].overlaps(jaws[1])
}

fn jaws_showing(tab: BrowserTab) -> Int {
  opening = tab.bounding_box(css(".opening"))
  settled_jaws(tab).count(jaw => jaw.overlaps(opening))
}

test "the teeth are hidden until the growl, and don't shut until the snap" {
  tab = at_first_slot()
  expect jaws_showing(tab) == 0
  lean_until_growl(tab)
  expect jaws_showing(tab) == 2 and not are_teeth_shut(tab)
  if each(false, true) { tab.key_up("space") }
  wait(1.1s)
  expect are_teeth_shut(tab)
}

// Waits a frame at a time, so as to stop at the very start of the growl.
fn wait_out_stirring(tab: BrowserTab, frame: Duration, most_frames: Int) {
  for _ in 0..most_frames {
    if not tab.is_visible("The slot is stirring…") { break }
    wait(frame)
  }
}

// Waits until she's bitten, and returns how long the growl showed, to the nearest `tick`.
fn length_of_growl(tab: BrowserTab, tick: Duration) -> Duration {
  var length = 0s
  while is_growling(tab) and length < 20s {
    wait(tick)
    length += tick
  }

  expect tab.is_visible("CHOMP! It got your cap.")
  length
}

test "the growl shows for a whole second" {
  set_time_limit(120s)
  tab = at_first_slot()
  tab.set_frame_rate(20)
  tab.key_down("space")
  wait(2s)
  wait_out_stirring(tab, 50ms, 60)
  expect length_of_growl(tab, 50ms) == 1s
}

test "if each frame stalls for a second, the growl still shows for ten of them" {
  set_time_limit(120s)
  tab = at_first_slot()
  tab.set_frame_rate(1)
  lean_until_growl(tab, within: 60s)
  expect length_of_growl(tab, 1s) == 10s
}

test "the slot misses if she heeds the growl" {
  tab = at_first_slot()
  lean_until_growl(tab)
  wait(700ms)
  tab.key_up("space")
  wait(400ms)
  expect tab.is_visible("SNAP! It missed you.")
  wait(1s)
  expect tab.is_visible("The slot is asleep.")
}

test "letting go and leaning again doesn't start the growl again" {
  set_time_limit(120s)
  tab = at_first_slot()
  tab.key_down("space")
  wait(2s)
  wait_out_stirring(tab, 100ms, 30)
  wait(200ms)
  tab.key_up("space")
  wait(300ms)
  tab.key_down("space")
  expect length_of_growl(tab, 100ms) == 500ms and tab.is_visible("1 bite")
}

test "switching tabs in the middle of a growl ends it, and leaves a whole one to come" {
  set_time_limit(120s)
  tab = at_first_slot()
  lean_until_growl(tab)
  wait(300ms)
  lets_go_first = each(false, true)
  if lets_go_first { tab.key_up("space") }
  tab.hide()
  wait(5s)
  tab.show()
  expect not is_leaning(tab) and tab.is_visible(role(:img, "The mail slot at No. 1"))
  always(() => tab.is_visible("The slot is stirring…"), () => wait(200ms))

  if not lets_go_first { tab.key_up("space") }
  tab.key_down("space")
  wait_out_stirring(tab, 100ms, 5)
  expect tab.is_visible("0 bites") and length_of_growl(tab, 100ms) == 1s
}

fn back_after_a_growl(way_out: Str) -> BrowserTab {
  tab = at_first_slot()
  lean_until_growl(tab)
  wait(700ms)
  tab.click(way_out)
  tab.key_up("space")
  tab.click("No. 1")
  expect tab.is_visible("The slot is stirring…") and tab.is_visible("0 bites")
  tab
}

test "a slot that she left in mid-growl soon growls again if she leans, for a whole second" {
  set_time_limit(120s)
  tab = back_after_a_growl(each("Street", "No. 3"))
  tab.key_down("space")
  wait_out_stirring(tab, 100ms, 5)
  expect tab.is_visible("0 bites") and length_of_growl(tab, 100ms) == 1s
}

test "a slot that she left in mid-growl cools off if she stays back" {
  set_time_limit(120s)
  tab = back_after_a_growl("Street")
  always(() => tab.count(css(".mood-calm")) == 1, () => wait(11s))
  expect tab.is_visible("The slot is asleep.")
}

test "stepping to the street doesn't soothe a slot, and leaning at it doesn't wake the next" {
  set_time_limit(120s)
  tab = at_first_slot()
  var leans = 1
  loop {
    tab.key_down("space")
    if becomes_true(1.5s, () => is_growling(tab)) { break }
    tab.key_up("space")
    for button in ["Street", "No. 1"] { tab.click(button) }
    leans += 1
    expect leans <= 4
  }

  tab.click("No. 3")
  expect tab.is_visible("The slot is asleep.")
}

fn just_bitten() -> BrowserTab {
  tab = at_first_slot()
  lean_until_bite(tab)
  tab.key_up("space")
  tab
}

test "a slot serves none of its time while she's on the street, in the Route or in another tab" {
  set_time_limit(120s)
  tab = just_bitten()
  wait(1s)
  tab.click("Street")
  wait(10s)
  tab.click("Route")
  wait(10s)
  for button in ["Carry on here", "No. 3"] { tab.click(button) }
  tab.hide()
  wait(10s)
  tab.show()
  tab.click("No. 1")
  wait(1.7s)
  expect tab.count(css(".door-chewing")) == 1
  wait(500ms)
  expect tab.is_visible("The slot is asleep.") and tab.is_visible("1 bite")
}

test "a slot serves its time while she's at another" {
  set_time_limit(120s)
  tab = just_bitten()
  tab.click("No. 3")
  wait(4s)
  tab.click("No. 1")
  expect tab.is_visible("The slot is asleep.") and tab.is_visible("1 bite")
}

test "the slots forget her when the street is started afresh" {
  tab = just_bitten()
  for button in ["Route", "Start Mildew Mews", "No. 1"] { tab.click(button) }
  expect tab.is_visible("The slot is asleep.") and tab.is_visible("0 bites")
}

test "she arrives without leaning, even if Space is still down and repeating" {
  tab = at_first_slot()
  tab.key_down("space")
  tab.key_repeat("space")
  expect is_leaning(tab)
  tab.click("No. 3")
  tab.key_repeat("space")
  expect not is_leaning(tab)
  tab.key_up("space")
  tab.key_down("space")
  expect is_leaning(tab)
}

test "the mouse is her eye, and its button leans until it's let go, even outside the picture" {
  tab = at_first_slot()
  tab.point_at(role(:img, "The mail slot at No. 1"), -420.0, -245.0)
  wait(1s)
  expect eye(tab) == "translate(-36 -23)"
  narrow = tab.bounding_box(css(".opening")).width
  tab.pointer_down()
  wait(500ms)
  expect tab.bounding_box(css(".opening")).width > narrow * 1.5
  tab.point_at(css("h1"), 5.0, 5.0)
  tab.pointer_up()
  expect not is_leaning(tab)
}

test "the lean button leans until it's let go, even outside the picture" {
  tab = at_first_slot()
  tab.point_at("Hold to lean in", 10.0, 10.0)
  tab.pointer_down()
  tab.point_at(css("h1"), 5.0, 5.0)
  expect is_leaning(tab)
  tab.pointer_up()
  expect not is_leaning(tab)
}

test "her eye follows the mouse over the lean button" {
  tab = at_first_slot()
  door = tab.bounding_box(css(".peeking"))
  button = tab.bounding_box("Hold to lean in")
  expect door.overlaps(button)
  tab.hover("Hold to lean in")
  wait(1s)
  expect eye(tab) != "translate(0 0)"
}

fn at_first_slot_by_touch(width: Int) -> BrowserTab {
  tab = open_blank_tab()
  tab.add_touch_screen()
  tab.resize(width, 800)
  tab.visit("/?town=1")
  tab.tap("Peek into No. 1")
  tab
}

test "on a phone, one finger drags her eye while another leans, until the touch is canceled" {
  tab = at_first_slot_by_touch(390)
  picture = role(:img, "The mail slot at No. 1")
  tab.finger_down(picture, -100.0, 0.0)
  tab.finger_move(picture, 90.0, 0.0)
  wait(500ms)
  expect eye(tab) == "translate(20 0)" and not is_leaning(tab)
  tab.finger_down("Hold to lean in", 10.0, 10.0, finger: 2)
  tab.finger_up()
  expect is_leaning(tab)
  tab.cancel_touch()
  expect not is_leaning(tab) and not tab.overflows_horizontally(css("html"))
}

fn is_caption_covered(tab: BrowserTab) -> Bool {
  words = tab.bounding_box(css(".caption"))
  tab.bounding_boxes(css(".lean, .gauge")).any(box => box.overlaps(words))
}

test "on a touch screen, the button that she's holding doesn't cover the growl's warning" {
  set_time_limit(120s)
  tab = at_first_slot_by_touch(each(320, 390, 600))
  tab.set_frame_rate(10)
  was_covered_asleep = is_caption_covered(tab)
  tab.finger_down("Hold to lean in", 10.0, 10.0)
  expect becomes_true(5s, () => is_growling(tab))
  expect not is_caption_covered(tab)
  expect not was_covered_asleep
}

// Nos. 1 and 5 are dark here.
fn at_dark_slot() -> BrowserTab {
  tab = open_street(:crooked_crescent, town: 1)
  tab.set_frame_rate(10)
  tab.click("Peek into No. 1, which is dark")
  tab
}

test "a dark door tells her to lean in, and a lit one beside it shows its clues without that" {
  advice = "It's dark. Aim at a glint, and lean in for light."
  tab = at_dark_slot()
  expect tab.is_visible(advice) and is_in_the_dark(tab)
  tab.click("No. 3")
  expect not tab.is_visible(advice) and is_plainly_lit(tab)
}

fn is_plainly_lit(tab: BrowserTab) -> Bool {
  tab.count(css(".reflection [data-clue]")) == 5 and tab.count(css(".gloom, .lantern-light")) == 0
}

test "the lantern goes out when she heeds a growl or goes to another door, and shines when she leans" {
  set_time_limit(120s)
  tab = at_dark_slot()
  tab.key_down("space")
  for _ in 0..50 {
    if is_growling(tab) { break }
    wait(100ms)
  }

  wait(500ms)
  expect is_lit_by_lantern(tab)
  tab.key_up("space")
  wait(400ms)
  expect is_in_the_dark(tab) and is_growling(tab)
  wait(100ms)
  expect tab.is_visible("SNAP! It missed you.") and tab.is_visible("0 bites")

  expect becomes_true(1s, () => tab.is_visible("The slot is asleep."))
  tab.key_down("space")
  wait(200ms)
  expect is_lit_by_lantern(tab)
  always(
    () => tab.is_visible("Who lives at No. 1?") or is_in_the_dark(tab),
    () => {
      tab.click("No. 5")
      tab.key_repeat("space")
      wait(500ms)
    },
  )
  expect is_in_the_dark(tab)
}

test "the keys move her eye while Space holds up the lantern" {
  tab = at_dark_slot()
  for key in ["space", "left"] { tab.key_down(key) }
  wait(1.9s)
  expect eye(tab) == "translate(-40 0)" and is_lit_by_lantern(tab)
}

test "after the knock, each door opens on a lit room" {
  set_time_limit(120s)
  tab = at_dark_slot()
  leave_parcels(tab, tab.texts(css(".tag h3")))
  for button in ["Knock on the doors", "No. 3", "No. 5", "No. 7", "No. 9"] {
    tab.click(button)
    expect is_plainly_lit(tab)
  }
}
