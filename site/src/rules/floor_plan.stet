// The shape of a hallway, and the spots in it where things are kept. Every house is built to this
// plan, or to the same plan flipped from left to right.
import ./sight { Flat }

pub const far_wall = Flat { left: -2200, right: 2200, bottom: -1000, top: 1600, z: 3000 }
pub const mirror = Flat { left: -920, right: 920, bottom: -220, top: 780, z: 3000 }

// A broken mirror has lost its left half, whichever way round the hallway is.
pub type Glass = whole | broken

// The corners of the break, as (x, y).
pub const break_line: List<(Int, Int)> = [
  (30, 780), (-60, 660), (50, 600), (-20, 500), (60, 370), (-70, 290), (20, 220), (-40, 120),
  (60, 50), (-60, -70), (30, -120), (-20, -220),
]

// It runs from the top of the glass to the bottom, within the middle tenth of its width.
pub proof fn the_break_is_down_the_middle() {
  claim break_line.first()?.1 == mirror.top and break_line.last()?.1 == mirror.bottom
  claim every i in 1..break_line.size { break_line[i].1 < break_line[i - 1].1 }
  claim every corner in break_line { mirror.left <= 10 * corner.0 <= mirror.right }
}

// A rectangle that's glass all over, wherever in the middle tenth the break runs.
pub spec fn Glass.pane(self) -> Flat {
  if self == :whole { mirror } else { Flat { ..mirror, left: mirror.right / 10 } }
}

// The things in a hallway are dealt in three piles, and each piece of furniture takes from one.
pub type Pile = hanging | shelved | standing

pub table Furniture | pile: Pile {
  peg               | :hanging
  coat_stand        | :hanging
  shelf             | :shelved
  side_table        | :shelved
  swing             | :shelved
  mat               | :standing
}

// x is the middle of whatever is kept at the spot. The spots by the door are on the same wall as
// the slot, so they show only in the mirror. Spots take from their piles in the order of these
// rows, so moving a row can change every town's rooms.
pub table Spot    | furniture: Furniture | x: Int | bottom: Int | z: Int | width: Int | height: Int {
  far_peg         | :peg                 | 1520   | -300        | 2950   | 960        | 1152
  stand           | :coat_stand          | -1720  | -400        | 1900   | 900        | 1080
  door_peg        | :peg                 | -1230  | -220        | 50     | 1060       | 1272
  low_shelf       | :shelf               | -1450  | -180        | 2900   | 720        | 600
  high_shelf      | :shelf               | -1450  | 720         | 2900   | 720        | 600
  over_mirror     | :shelf               | 100    | 990         | 2900   | 720        | 600
  side_table      | :side_table          | 1760   | -300        | 1850   | 600        | 500
  swing           | :swing               | 1520   | 700         | 1800   | 600        | 500
  low_door_shelf  | :shelf               | 1200   | -230        | 50     | 840        | 700
  high_door_shelf | :shelf               | 1200   | 700         | 50     | 840        | 700
  near_mat        | :mat                 | -680   | -1000       | 1350   | 600        | 500
  middle_mat      | :mat                 | 950    | -1000       | 1950   | 660        | 550
  far_mat         | :mat                 | -1350  | -1000       | 2750   | 720        | 600
}

pub fn Spot.is_by_door(self) -> Bool { self is :door_peg | :low_door_shelf | :high_door_shelf }

// Which thing of its pile this spot takes, counting from 0.
pub fn Spot.turn(self) -> Int {
  Spot.all[..Int(self)].count(earlier => earlier.furniture.pile == @furniture.pile)
}

// Whether this spot would show only in glass that has fallen out.
pub fn Spot.is_lost(self, is_flipped: Bool, glass: Glass) -> Bool {
  glass == :broken and @is_by_door() and @frame(is_flipped).right < 0
}

// The rectangle in which the thing at this spot is drawn.
pub fn Spot.frame(self, is_flipped: Bool) -> Flat {
  middle = if is_flipped { -@x } else { @x }
  Flat {
    left: middle - @width / 2,
    right: middle + @width / 2,
    bottom: @bottom,
    top: @bottom + @height,
    z: @z,
  }
}

// All that this spot could hide from view: its frame, and the furniture that holds it up.
pub fn Spot.outline(self, is_flipped: Bool) -> Flat {
  frame = @frame(is_flipped)
  match @furniture {
    :peg => Flat { ..frame, top: frame.top + 60 }
    :coat_stand => Flat { ..frame, bottom: far_wall.bottom, top: frame.top + 200 }
    :shelf => Flat { ..frame, bottom: frame.bottom - 150 }
    :side_table => Flat { ..frame, bottom: far_wall.bottom }
    :swing => Flat { ..frame, bottom: frame.bottom - 60, top: far_wall.top }
    :mat => Flat { ..frame, bottom: frame.bottom - 60 }
  }
}

// Looking at something in the mirror is the same as looking through the glass at its twin, which
// stands as far behind the mirror as the thing itself is in front.
pub fn reflected(flat: Flat) -> Flat {
  claim result.z - mirror.z == mirror.z - flat.z and Flat { ..result, z: flat.z } == flat

  Flat { ..flat, z: 2 * mirror.z - flat.z }
}

// Where the carrier has to look to see what's at this spot.
pub fn Spot.target(self, is_flipped: Bool) -> Flat {
  if @is_by_door() { reflected(@frame(is_flipped)) } else { @frame(is_flipped) }
}
