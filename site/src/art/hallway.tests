// The proof of visibility is about rectangles. These tests hold the real drawings to them.
import test_tabs { BoundingBox, BrowserTab, css, open_tab, role, wait }
import ../rules/household { Quirk }
import ../rules/round { Round }
import ../rules/sight { Point, vantage }
import ../rules/wording { house_number }

with test_tabs

const opening = ".peeking .opening"

// Where a flat should be on the screen, when her eye is straight in front of the slot.
fn on_screen(flat: Flat, slot: BoundingBox) -> BoundingBox {
  scale = slot.width / 720.0 * 1400.0 / F64(1400 + flat.z)
  BoundingBox {
    x: slot.x + slot.width / 2.0 + F64(flat.left) * scale,
    y: slot.y + slot.height / 2.0 - F64(flat.top) * scale,
    width: F64(flat.right - flat.left) * scale,
    height: F64(flat.top - flat.bottom) * scale,
  }
}

// Half a pixel allows for rounding.
fn encloses(outer: BoundingBox, inner: BoundingBox) -> Bool {
  outer.x - 0.5 <= inner.x
    and inner.x + inner.width <= outer.x + outer.width + 0.5
    and outer.y - 0.5 <= inner.y
    and inner.y + inner.height <= outer.y + outer.height + 0.5
}

// A reflection is drawn first, so the last match is the real thing, if that's drawn at all.
fn drawn(tab: BrowserTab, selector: Str) -> BoundingBox {
  tab.bounding_boxes(css(".peeking {selector}")).last() else panic("{selector} isn't drawn")
}

test "every clue is drawn inside its frame, and all else inside its spot's outline" {
  set_time_limit(120s)
  var checked = Set<Quirk>()

  // The first street of town 1625 happens to have all fifteen clues.
  for town in [1, 1625] {
    tab = open_tab("/?town={town}")
    for door, room in Round(:mildew_mews, town).rooms {
      tab.click("No. {house_number(door)}")
      slot = tab.bounding_box(css(opening))
      for placed in room.things {
        outline = on_screen(placed.spot.outline(room.is_flipped), slot)
        if not placed.spot.is_by_door() {
          expect encloses(outline, drawn(tab, "[data-spot={placed.spot.name}]"))
        }

        twin = on_screen(reflected(placed.spot.outline(room.is_flipped)), slot)
        expect encloses(twin, drawn(tab, ".reflection [data-spot={placed.spot.name}]"))

        :clue(quirk) = placed.thing else continue
        expect encloses(
          on_screen(placed.spot.target(room.is_flipped), slot),
          drawn(tab, "[data-clue={quirk.name}]"),
        )
        checked.add(quirk)
      }
    }

    tab.close()
  }

  expect checked.size == Quirk.all.size
}

test "the mouse can bring every spot to the middle of the slot" {
  set_time_limit(120s)
  tab = open_tab("/?town=1")
  tab.set_frame_rate(10)
  tab.click("No. 1")
  slot = tab.bounding_box(css(opening))
  middle = BoundingBox {
    x: slot.x + slot.width / 2.0,
    y: slot.y + slot.height / 2.0,
    width: 0.0,
    height: 0.0,
  }

  room = Round(:mildew_mews, 1).rooms[0]
  for placed in room.things {
    target = placed.spot.target(room.is_flipped)
    eye = vantage(Point {
      x: (target.left + target.right) / 2,
      y: (target.bottom + target.top) / 2,
      z: target.z,
    })

    // The picture is 1000 by 580 with its middle at (0, -20), and spans 3520 by 2420 millimeters.
    tab.point_at(
      role(:img, "The mail slot at No. 1"),
      F64(eye.x * 1000 / 3520),
      F64(-20 - eye.y * 580 / 2420),
    )
    wait(1s)
    expect encloses(drawn(tab, "[data-spot={placed.spot.name}]"), middle)
  }
}

test "near things are painted over far ones, and the reflection is cut to the glass" {
  tab = open_tab("/?town=1")
  tab.click("No. 1")
  expect tab.attribute(css(".reflection + g > [data-spot]"), "data-spot") == "far_peg"
  expect tab.attribute(css(".reflection ~ g:last-child > [data-spot]"), "data-spot") == "near_mat"
  expect tab.attribute(css(".reflection"), "clip-path") == "url(#glass)"
}
