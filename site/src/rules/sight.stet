// Lines of sight. Lengths are in millimeters from the middle of the mail slot: x is to the right, y
// is up, and z is into the house.

pub const reach_across = 1600
pub const reach_up = 1100
pub const standing_back = 1400
pub const leaning_in = 880

// The type allows only the places where the carrier may put her eye.
pub data Eye { x: Int = 0, y: Int = 0, distance: Int = standing_back }
  where -reach_across <= x <= reach_across
    and -reach_up <= y <= reach_up
    and leaning_in <= distance <= standing_back

pub data Point { x: Int, y: Int, z: Int }

// An upright rectangle that faces the door, like a flat in a toy theater.
pub data Flat { left: Int, right: Int, bottom: Int, top: Int, z: Int }

pub const slot_opening = Flat { left: -360, right: 360, bottom: -85, top: 85, z: 0 }

// Whether the straight line from the eye to the point (x, y, z) meets the flat on its way. It's
// similar triangles, multiplied out so that nothing is rounded.
pub spec fn crosses(eye: Eye, x: Int, y: Int, z: Int, flat: Flat) -> Bool {
  whole = eye.distance + z
  part = eye.distance + flat.z
  across = eye.x * whole + (x - eye.x) * part
  up = eye.y * whole + (y - eye.y) * part
  flat.z < z
    and flat.left * whole <= across <= flat.right * whole
    and flat.bottom * whole <= up <= flat.top * whole
}

// All that's proved about sight rests on `crosses`, so here it is said another way. A line that
// runs through `hit`, and as far again, meets a flat at that depth just if `hit` is on the flat.
pub proof fn lines_of_sight_are_straight(eye: Eye, hit: Point, flat: Flat) {
  require hit.z == flat.z and hit.z >= 0

  claim crosses(eye, 2 * hit.x - eye.x, 2 * hit.y - eye.y, 2 * hit.z + eye.distance, flat)
    == (flat.left <= hit.x <= flat.right and flat.bottom <= hit.y <= flat.top)
}

// The place to stand, without leaning, that puts the point in the middle of the slot, or as near
// to the middle as she can reach.
pub fn vantage(point: Point) -> Eye {
  require point.z > 0

  Eye {
    x: (-point.x * standing_back / point.z).clamp(-reach_across, reach_across),
    y: (-point.y * standing_back / point.z).clamp(-reach_up, reach_up),
  }
}

// Where her eye gets to if she stands back at `eye`, and then leans right in.
pub fn leaning_from(eye: Eye) -> Eye {
  Eye {
    x: eye.x * leaning_in / standing_back,
    y: eye.y * leaning_in / standing_back,
    distance: leaning_in,
  }
}
