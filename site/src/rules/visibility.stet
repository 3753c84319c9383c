// The proof that nothing in the floor plan is out of sight.
import ./floor_plan { Spot, mirror, reflected }
import ./sight { Eye, Point, crosses, slot_opening, standing_back, vantage }

// The line of sight goes through the slot, and through the mirror's glass if the point is a
// reflection. Nothing is in its way on either leg, even if every outline were solid.
spec fn can_see(eye: Eye, x: Int, y: Int, z: Int, is_flipped: Bool) -> Bool {
  crosses(eye, x, y, z, slot_opening)
    and (z < mirror.z or crosses(eye, x, y, z, mirror))
    and every other: Spot {
      not crosses(eye, x, y, z, other.outline(is_flipped))
        and not crosses(eye, x, y, z, reflected(other.outline(is_flipped)))
    }
}

// Every point of the spot can be seen from somewhere, without the risk of leaning in.
pub spec fn is_in_sight(spot: Spot, is_flipped: Bool) -> Bool {
  target = spot.target(is_flipped)
  every x in target.left..=target.right {
    every y in target.bottom..=target.top {
      any eye: Eye {
        eye.distance == standing_back and can_see(eye, x, y, target.z, is_flipped)
      }
    }
  }
}

proof fn is_seen_from_vantage(spot: Spot, is_flipped: Bool, x: Int, y: Int) {
  require spot.target(is_flipped).left <= x <= spot.target(is_flipped).right
  require spot.target(is_flipped).bottom <= y <= spot.target(is_flipped).top

  spec z = spot.target(is_flipped).z
  claim can_see(vantage(Point { x, y, z }), x, y, z, is_flipped)
}

pub proof fn every_spot_is_in_sight(spot: Spot, is_flipped: Bool) {
  claim is_in_sight(spot, is_flipped)

  target = spot.target(is_flipped)
  prove every x in target.left..=target.right {
    every y in target.bottom..=target.top {
      can_see(vantage(Point { x, y, z: target.z }), x, y, target.z, is_flipped)
    }
  } by {
    is_seen_from_vantage(spot, is_flipped, x, y)
  }
}
