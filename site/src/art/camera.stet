// Perspective. The middle of the slot is always at the picture's origin, and y runs down.
import ../rules/sight { Eye, Flat, Point }

pub data Camera { x: F64 = 0.0, y: F64 = 0.0, distance: F64, focal_length: F64 = 960.0 }
pub data Rect { x: F64, y: F64, width: F64, height: F64 }

pub fn Camera.at(eye: Eye) -> Camera {
  Camera { x: F64(eye.x), y: F64(eye.y), distance: F64(eye.distance) }
}

// How many of the picture's units a millimeter covers at this depth.
pub fn Camera.scale(self, z: Int) -> F64 { @focal_length / (@distance + F64(z)) }

pub fn Camera.project(self, point: Point) -> (F64, F64) {
  parallax = F64(point.z) / @distance
  scale = @scale(point.z)
  ((F64(point.x) + @x * parallax) * scale, -(F64(point.y) + @y * parallax) * scale)
}

pub fn Camera.rect(self, flat: Flat) -> Rect {
  (x, y) = @project(Point { x: flat.left, y: flat.top, z: flat.z })
  scale = @scale(flat.z)
  Rect {
    x,
    y,
    width: F64(flat.right - flat.left) * scale,
    height: F64(flat.top - flat.bottom) * scale,
  }
}

// A transform for drawing at depth z in centimeters, measured from straight behind the slot.
pub fn Camera.plane(self, z: Int) -> Text {
  (x, y) = @project(Point { x: 0, y: 0, z })
  "translate({x.to_fixed(1)} {y.to_fixed(1)}) scale({(@scale(z) * 10.0).to_fixed(4)})"
}

// A path for the surface that the line between two (x, y) points sweeps from one depth to another.
pub fn Camera.strip(self, from: (Int, Int), to: (Int, Int), near: Int, far: Int) -> Text {
  "M{@corner(from, near)}L{@corner(to, near)}L{@corner(to, far)}L{@corner(from, far)}Z"
}

fn Camera.corner(self, place: (Int, Int), z: Int) -> Text {
  (x, y) = @project(Point { x: place.0, y: place.1, z })
  "{x.to_fixed(1)} {y.to_fixed(1)}"
}
