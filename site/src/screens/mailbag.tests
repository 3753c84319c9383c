import test_tabs { BoundingBox, BrowserTab, css, open_tab, wait }
import ../playing { bat_town, open_street, wordy_town }
import ../rules/household { Feature, Household, Quirk }
import ../rules/reading { describes, describes_neighbors }
import ../rules/route { Level }

with test_tabs

test "the mailbag lists each parcel with its label" {
  tab = open_tab("/?town=1")
  expect tab.texts(css(".tag h3")) == ["Staring jar", "Ticking box", "Wriggling sack"]
  expect tab.texts(css(".hints li")) == ["has six legs", "has long ears", "has antlers"]
  expect tab.is_visible("3 parcels to leave")
}

test "a parcel can be left, moved, replaced and taken back" {
  tab = open_tab("/?town=1")
  for target in ["No. 1", "Leave here: Staring jar", "No. 3", "Move here: Staring jar"] {
    tab.click(target)
  }

  expect tab.texts(css(".whereabouts")) == ["At No. 3", "In the bag", "In the bag"]
  tab.click("Leave here: Ticking box")
  expect tab.texts(css(".whereabouts")) == ["In the bag", "At No. 3", "In the bag"]
  expect tab.is_visible("2 parcels to leave")
  tab.click("Street")
  expect tab.attribute(css(".house:nth-child(2) [data-parcel]"), "data-parcel") == "box"
  expect tab.count(css(".house [data-parcel]")) == 1
  tab.click("No. 3")
  tab.click("Take back: Ticking box")
  expect tab.is_visible("3 parcels to leave")
}

test "labels are checked against her notes for this door, and not against the truth" {
  tab = open_tab("/?town=1")
  tab.click("No. 1")
  tab.click("Long ears")
  expect tab.texts(css(".agrees")) == ["has long ears"]
  expect tab.texts(css(".disagrees")) == ["has antlers"]
  tab.click("No. 3")
  expect tab.count(css(".unknown")) == 3
}

// How the page marks "someone who keeps a bat" and "nobody who keeps a bat".
fn marks_after(tab: BrowserTab, buttons: [Str]) -> List<Text> {
  for button in buttons { tab.click(button) }
  ["someone", "nobody"].map(who => {
    ["unknown", "agrees", "disagrees"]
      .filter(mark => tab.texts(css(".{mark}")).has("lives next to {who} who keeps a bat"))
      .join(" ")
  })
}

test "gossip is checked against her notes next door, and not against the truth" {
  set_time_limit(120s)
  tab = open_street(:howling_row, town: bat_town)
  expect marks_after(tab, ["No. 3"]) == ["unknown", "unknown"]
  expect marks_after(tab, ["A bat", "No. 7", "A bat", "No. 3"]) == ["unknown", "unknown"]
  expect marks_after(tab, ["No. 1", "A spider", "No. 3"]) == ["unknown", "unknown"]
  expect marks_after(tab, ["No. 5", "A piranha", "No. 3"]) == ["disagrees", "agrees"]
  expect marks_after(tab, ["No. 5", "A bat", "No. 3"]) == ["agrees", "disagrees"]
  expect marks_after(tab, ["A spider", "No. 1"]) == ["disagrees", "agrees"]
  expect marks_after(tab, ["Street"]) == ["unknown", "unknown"]
}

test "the street sends her to the first door that has no parcel" {
  tab = open_tab("/?town=1")
  for target in ["Creep up to No. 1", "Leave here: Staring jar", "Street"] { tab.click(target) }
  expect tab.is_visible("Creep up to No. 3")
}

fn clue_in_hallway(tab: BrowserTab, feature: Feature) -> Quirk {
  found = feature.quirks().filter(quirk => tab.count(css("[data-clue={quirk.name}]")) > 0)
  expect found.size == 1
  found[0]
}

fn snoop(tab: BrowserTab, door: Int) -> Household {
  tab.click("No. {2 * door + 1}")
  if tab.has_text(css(".directions"), "lean in for light") {
    tab.key_down("space")
    wait(300ms)
    tab.key_up("space")
  }

  Household {
    head: clue_in_hallway(tab, :head),
    eyes: clue_in_hallway(tab, :eyes),
    body: clue_in_hallway(tab, :body),
    feet: clue_in_hallway(tab, :feet),
    pet: clue_in_hallway(tab, :pet),
  }
}

fn is_true(line: Str, households: [Household], door: Int) -> Bool {
  describes(line, households[door]) == true or describes_neighbors(line, households, door) == true
}

test "going by the page alone, each label describes one house, and its resident accepts the parcel" {
  set_time_limit(120s)
  (level, town) =
    each((Level.gristle_lane, 15), (Level.howling_row, 15), (Level.dead_end, wordy_town))
  tab = open_street(level, town)
  households = List.filled_by(level.doors, door => snoop(tab, door))
  var longest = 0
  for position, title in tab.texts(css(".tag h3")) {
    lines = tab.texts(css(".tag:nth-child({position + 1}) .hints li"))
    longest = max(longest, lines.size)
    owners = List
      .filled_by(level.doors, door => door)
      .filter(door => lines.all(line => is_true(line, households, door)))
    expect owners.size == 1
    tab.click("No. {2 * owners[0] + 1}")
    tab.click("Leave here: {title}")
  }

  expect longest >= level.hints
  tab.click("Knock on the doors")
  tab.click("Street")
  expect tab.is_visible("All delivered!")
}

test "no line of a long label is cut off or covered, on a wide screen or a narrow one" {
  set_time_limit(120s)
  (width, height) = each((1280, 800), (360, 800), (360, 640))
  tab = open_street(:dead_end, town: wordy_town)
  tab.resize(width, height)

  // A line is at its longest when it's ticked, and so bold.
  for button in ["No. 3", "One foot", "No. 1"] { tab.press_in(button, "enter") }
  expect tab.texts(css(".agrees:nth-child(4)")) == ["lives next to someone who hops on one foot"]
  expect not tab.overflows_horizontally(css("html, .hints, .hints li"))
  for position in 1..=6 {
    tag = ".tag:nth-child({position})"
    card = tab.bounding_box(css(tag))
    others = tab.bounding_boxes(css("{tag} > :not(.hints)"))
    for line in tab.bounding_boxes(css("{tag} .hints li")) {
      expect line.y + line.height <= card.y + card.height

      // A pixel less at each edge allows for boxes that only touch.
      words = BoundingBox { ..line, y: line.y + 1.0, height: line.height - 2.0 }
      expect not others.any(other => other.overlaps(words))
    }
  }
}
