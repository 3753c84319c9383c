// The proof that nothing in the floor plan is out of sight, but for what a broken mirror has lost.
import ./floor_plan { Glass, Spot, far_wall, mirror, reflected }
import ./sight { Eye, Flat, Point, crosses, leaning_from, slot_opening, standing_back, vantage }

// The line of sight goes through the slot, and through the mirror's glass if the point is a
// reflection. Nothing is in its way on either leg, even if every outline were solid.
spec fn can_see(eye: Eye, x: Int, y: Int, z: Int, is_flipped: Bool, glass: Glass) -> Bool {
  crosses(eye, x, y, z, slot_opening)
    and (z < mirror.z or crosses(eye, x, y, z, glass.pane()))
    and every other: Spot {
      not crosses(eye, x, y, z, other.outline(is_flipped))
        and not crosses(eye, x, y, z, reflected(other.outline(is_flipped)))
    }
}

// Every point of the spot can be seen from somewhere, without the risk of leaning in.
pub spec fn is_in_sight(spot: Spot, is_flipped: Bool, glass: Glass) -> Bool {
  target = spot.target(is_flipped)
  every x in target.left..=target.right {
    every y in target.bottom..=target.top {
      any eye: Eye {
        eye.distance == standing_back and can_see(eye, x, y, target.z, is_flipped, glass)
      }
    }
  }
}

proof fn is_seen_from_vantage(spot: Spot, is_flipped: Bool, glass: Glass, x: Int, y: Int) {
  require not spot.is_lost(is_flipped, glass)
  require spot.target(is_flipped).left <= x <= spot.target(is_flipped).right
  require spot.target(is_flipped).bottom <= y <= spot.target(is_flipped).top

  spec z = spot.target(is_flipped).z
  claim can_see(vantage(Point { x, y, z }), x, y, z, is_flipped, glass)
}

pub proof fn every_spot_is_in_sight(spot: Spot, is_flipped: Bool, glass: Glass) {
  require not spot.is_lost(is_flipped, glass)
  claim is_in_sight(spot, is_flipped, glass)

  target = spot.target(is_flipped)
  prove every x in target.left..=target.right {
    every y in target.bottom..=target.top {
      can_see(vantage(Point { x, y, z: target.z }), x, y, target.z, is_flipped, glass)
    }
  } by {
    is_seen_from_vantage(spot, is_flipped, glass, x, y)
  }
}

// In the dark she has to lean right in, and every point of the spot can be seen that way too.
pub spec fn is_in_sight_leaning(spot: Spot, is_flipped: Bool, glass: Glass) -> Bool {
  target = spot.target(is_flipped)
  every x in target.left..=target.right {
    every y in target.bottom..=target.top { can_lean_to_see(x, y, target.z, is_flipped, glass) }
  }
}

spec fn can_lean_to_see(x: Int, y: Int, z: Int, is_flipped: Bool, glass: Glass) -> Bool {
  any eye: Eye {
    eye.distance == standing_back and can_see(leaning_from(eye), x, y, z, is_flipped, glass)
  }
}

proof fn is_seen_leaning_from_vantage(spot: Spot, is_flipped: Bool, glass: Glass, x: Int, y: Int) {
  require not spot.is_lost(is_flipped, glass)
  require spot.target(is_flipped).left <= x <= spot.target(is_flipped).right
  require spot.target(is_flipped).bottom <= y <= spot.target(is_flipped).top

  spec z = spot.target(is_flipped).z
  claim can_lean_to_see(x, y, z, is_flipped, glass)

  eye = vantage(Point { x, y, z })
  prove eye.distance == standing_back and can_see(leaning_from(eye), x, y, z, is_flipped, glass)
}

pub proof fn every_spot_is_in_sight_leaning(spot: Spot, is_flipped: Bool, glass: Glass) {
  require not spot.is_lost(is_flipped, glass)
  claim is_in_sight_leaning(spot, is_flipped, glass)

  target = spot.target(is_flipped)
  prove every x in target.left..=target.right {
    every y in target.bottom..=target.top { can_lean_to_see(x, y, target.z, is_flipped, glass) }
  } by {
    is_seen_leaning_from_vantage(spot, is_flipped, glass, x, y)
  }
}

// No clue is moved for nothing. From anywhere, a lost spot could show only to the left of the
// break.
pub proof fn lost_spots_never_show(spot: Spot, is_flipped: Bool, eye: Eye, x: Int, y: Int) {
  spec target = spot.target(is_flipped)
  claim if spot.is_lost(is_flipped, :broken)
      and x <= target.right
      and crosses(eye, x, y, target.z, slot_opening) {
    not crosses(eye, x, y, target.z, Flat { ..mirror, left: mirror.left / 10 })
  }
}

spec fn encloses(outer: Flat, inner: Flat) -> Bool {
  outer.left <= inner.left < inner.right <= outer.right
    and outer.bottom <= inner.bottom < inner.top <= outer.top
}

// A line of sight is blocked only by what's nearer, so things at the same depth need their own
// rule.
pub proof fn neighbors_do_not_overlap(spot: Spot, other: Spot, is_flipped: Bool) {
  spec frame = spot.frame(is_flipped)
  spec outline = other.outline(is_flipped)
  claim if other != spot and outline.z == frame.z {
    outline.right < frame.left
      or frame.right < outline.left
      or outline.top < frame.bottom
      or frame.top < outline.bottom
  }
}

// `can_see` knows only of outlines, so nothing may stick out of its own, or be sunk in a wall.
pub proof fn every_spot_is_indoors(spot: Spot, is_flipped: Bool) {
  spec frame = spot.frame(is_flipped)
  claim encloses(spot.outline(is_flipped), frame) and spot.outline(is_flipped).z == frame.z
  claim encloses(far_wall, frame) and 0 < frame.z < far_wall.z
  claim encloses(far_wall, mirror) and mirror.z == far_wall.z
}

// A speck would be in sight too, and so would anything through a pinhole. But each spot looks at
// least a fifth as wide as the slot, which is tall enough for a third of it at once.
pub proof fn every_spot_can_be_made_out(spot: Spot, is_flipped: Bool) {
  spec target = spot.target(is_flipped)
  spec width = (target.right - target.left) * standing_back / (standing_back + target.z)
  spec height = (target.top - target.bottom) * standing_back / (standing_back + target.z)
  claim width <= slot_opening.right - slot_opening.left <= 5 * width
  claim 100 <= height <= 3 * (slot_opening.top - slot_opening.bottom)
}

// She never sees the room whole. Wherever her eye is, and however far she leans, two points of the
// far wall that show at once are less than a third of its height apart.
pub proof fn only_a_slice_shows(eye: Eye, high: Point, low: Point) {
  claim if crosses(eye, high.x, high.y, far_wall.z, slot_opening)
      and crosses(eye, low.x, low.y, far_wall.z, slot_opening) {
    3 * (high.y - low.y) < far_wall.top - far_wall.bottom
  }
}
