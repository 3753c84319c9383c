import test_tabs { BrowserTab, css, open_blank_tab, open_tab, role }
import ../playing { bat_town, leave_parcels, open_street, right_parcels, swapped_parcels }
import ../rules/household { Quirk }

with test_tabs

test "she can't knock until every doorstep has a parcel" {
  tab = open_tab("/?town=1")
  leave_parcels(tab, right_parcels)
  expect tab.is_enabled("Knock on the doors")
  tab.click("Take back: Ticking box")
  expect tab.is_disabled("Knock on the doors")
}

test "each door opens in turn, and its resident says whether the parcel is right" {
  tab = open_tab("/?town=1")
  leave_parcels(tab, swapped_parcels)
  tab.click("Knock on the doors")
  expect tab.is_visible(role(:img, "The whole hallway at No. 1"))
  expect tab.texts(css(".verdict > *")) == ["Delivered", "Lunch! And it's still lively."]
  expect tab.count(css(".wings")) == 1 and tab.count(css(".tail")) == 0
  expect tab.count(css(".pleased [data-parcel=sack]")) == 1

  tab.click("On to No. 3")
  expect tab.texts(css(".verdict > *"))
    == ["Wrong house", "Do I look like someone who has long ears? Try No. 5."]
  expect tab.count(css(".cross [data-parcel=box]")) == 1
  expect tab.texts(css(".quirks li"))
    == ["has horns", "has eye stalks", "has four arms", "has six legs", "keeps a spider"]
  expect tab.count(css(".reflection [data-clue=four_arms]")) == 1

  tab.click("On to No. 5")
  tab.click("Finish the round")
  expect tab.count(css(".house .pleased")) == 1 and tab.count(css(".house .cross")) == 2
}

test "two residents whose parcels fail only on their gossip say why" {
  set_time_limit(120s)
  tab = open_street(:howling_row, town: bat_town)
  leave_parcels(tab, ["Staring jar", "Tiny coffin", "Wriggling sack", "Dripping crate"])
  tab.click("Knock on the doors")
  expect tab.texts(css(".verdict > *"))
    == ["Wrong house", "Nobody next door keeps a bat. Try No. 5."]
  tab.click("No. 5")
  expect tab.texts(css(".verdict > *")) == ["Wrong house", "But No. 7 keeps a bat. Try No. 1."]
  tab.click("Street")
  expect tab.is_visible("2 of 4 parcels right") and tab.count(css(".won")) == 0
}

test "once she has knocked, the doors stay open and the parcels can't be moved" {
  tab = open_tab("/?town=1")
  leave_parcels(tab, swapped_parcels)
  expect tab.count(css(".tag button")) == 3
  tab.click("Knock on the doors")
  tab.click("No. 5")
  expect tab.is_visible(role(:img, "The whole hallway at No. 5"))
  expect tab.count(css(".tag button")) == 0 and not tab.is_visible("Knock on the doors")
}

fn clues_in(tab: BrowserTab) -> List<Quirk> {
  Quirk.all.filter(quirk => tab.count(css("[data-clue={quirk.name}]")) > 0)
}

test "a door opens on the clues that showed through its slot" {
  tab = open_tab("/?town=1")
  leave_parcels(tab, right_parcels)
  through_slot = clues_in(tab)
  tab.click("Knock on the doors")
  expect clues_in(tab) == [:antlers, :eye_stalks, :wings, :webbed_feet, :spider]
  tab.click("No. 5")
  expect clues_in(tab) == through_slot
}

const whole_hallway = role(:img, "The whole hallway at No. 1")

// Where the nearest thing is drawn, which changes as she sways.
fn viewpoint(tab: BrowserTab) -> Text? {
  tab.attribute(css(".reflection ~ g:last-child"), "transform")
}

fn at_first_open_door() -> BrowserTab {
  tab = open_tab("/?town=1")
  leave_parcels(tab, right_parcels)
  tab.click("Knock on the doors")
  tab
}

test "an arrow key lets her see round the resident" {
  tab = at_first_open_door()
  straight_on = viewpoint(tab)
  tab.press("left")
  expect viewpoint(tab) != straight_on
  tab.press("right")
  expect viewpoint(tab) == straight_on
}

test "each key sways her just as far as the mouse can, and the next door starts straight on" {
  (key, edge) = each(("left", -499.9), ("a", -499.9), ("right", 499.9), ("d", 499.9))
  tab = at_first_open_door()
  straight_on = viewpoint(tab)
  for _ in 0..6 { tab.press(key) }
  by_key = viewpoint(tab)
  for door in ["No. 3", "No. 1"] { tab.click(door) }
  expect viewpoint(tab) == straight_on
  tab.point_at(whole_hallway, edge, 0.0)
  expect viewpoint(tab) == by_key
}

test "Dr. Snagglegut steps aside from his boots with his parcel, and comes back" {
  set_time_limit(120s)
  tab = open_street(:dead_end, town: 880)
  leave_parcels(tab, tab.texts(css(".tag h3")))
  tab.click("Knock on the doors")
  rack = css("[data-clue=six_legs]:not(.reflection *)")
  (boots, verdict) = (tab.bounding_box(rack), tab.texts(css(".verdict > *")))
  expect tab.is_visible("Dr. Snagglegut") and tab.bounding_box(css(".wings")).overlaps(boots)

  tab.click("Step aside")
  in_front_of_room = css("#picture g:has(> .reflection) ~ *")
  expect tab.count(in_front_of_room) == 0 and tab.bounding_box(rack) == boots
  expect tab.texts(css(".verdict > *")) == verdict and not tab.is_visible("Step aside")

  tab.click("Come back")
  expect tab.count(in_front_of_room) == 1 and is_resident_in_place(tab)
}

fn is_resident_in_place(tab: BrowserTab) -> Bool {
  tab.count(css("#picture .pleased [data-parcel], #picture .cross [data-parcel]")) == 1
}

test "whichever way she leaves a door, the next opens with its resident in place" {
  set_time_limit(120s)
  tab = at_first_open_door()
  ways: List<List<Text>> = [["On to No. 3"], ["No. 1"], ["Street", "Visit No. 1"]]
  for buttons in ways {
    tab.click("Step aside")
    expect not is_resident_in_place(tab)
    for button in buttons { tab.click(button) }
    expect is_resident_in_place(tab) and tab.is_visible("Step aside")
  }
}

test "the resident steps aside and comes back by the keys" {
  tab = at_first_open_door()
  for key in ["shift+tab", "enter"] { tab.press(key) }
  expect not is_resident_in_place(tab) and tab.is_focused("Come back")
  tab.press("space")
  expect is_resident_in_place(tab)
}

test "the resident steps aside and comes back by a finger" {
  set_time_limit(120s)
  tab = open_blank_tab()
  tab.add_touch_screen()
  tab.resize(390, 800)
  tab.visit("/?town=1")
  leave_parcels(tab, right_parcels)
  for button in ["Knock on the doors", "Step aside"] { tab.tap(button) }
  expect not is_resident_in_place(tab)
  tab.tap("Come back")
  expect is_resident_in_place(tab)
}
