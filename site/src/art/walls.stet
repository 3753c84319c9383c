// The bare hallway. All of this lies flat on a wall, the floor or the ceiling, so it hides nothing.
import ../rules/floor_plan { far_wall }
import ./camera { Camera }
import ./shapes { Eyeball, Pair, brass, ink }

const left = far_wall.left
const right = far_wall.right
const floor = far_wall.bottom
const ceiling = far_wall.top
const rail = -420
const tile = 500

// The floor, ceiling and side walls, from the depth `near` for the length of the hallway.
pub view Sides(camera: Camera, near: Int, hue: Int) {
  far = near + far_wall.z

  <g stroke="none">
    <path
      d={camera.strip((left, ceiling), (right, ceiling), near, far)}
      fill="oklch(0.3 0.04 {hue})"
    />
    <path d={beams(camera, near)} fill="#2b1b22"/>
    <path d={camera.strip((left, floor), (right, floor), near, far)} fill="oklch(0.52 0.03 {hue})"/>
    <path d={dark_tiles(camera, near)} fill="oklch(0.38 0.03 {hue})"/>
    <path d={camera.strip((-480, floor), (480, floor), near, far)} fill="#b8863c"/>
    <path d={camera.strip((-420, floor), (420, floor), near, far)} fill="#6e2138"/>
    <path d={on_both_walls(camera, floor, ceiling, near, far)} fill="oklch(0.41 0.07 {hue})"/>
    <path d={stripes(camera, near)} fill="oklch(0.37 0.07 {hue})"/>
    <path d={on_both_walls(camera, floor, rail, near, far)} fill="#3d2624" stroke={ink}/>
  </g>
}

fn on_both_walls(camera: Camera, bottom: Int, top: Int, near: Int, far: Int) -> Text {
  [left, right].map(x => camera.strip((x, bottom), (x, top), near, far)).join("")
}

fn stripes(camera: Camera, near: Int) -> Text {
  var path = ""
  for z in near + 125..near + far_wall.z by 500 {
    path += on_both_walls(camera, rail, ceiling, z, z + 250)
  }

  path
}

fn beams(camera: Camera, near: Int) -> Text {
  var path = ""
  for z in near + 240..near + far_wall.z by 600 {
    path += camera.strip((left, ceiling), (right, ceiling), z, z + 120)
  }

  path
}

fn dark_tiles(camera: Camera, near: Int) -> Text {
  width = (right - left) / 8
  var path = ""
  for z in near..near + far_wall.z by tile {
    for x in left + z / tile % 2 * width..right by 2 * width {
      path += camera.strip((x, floor), (x + width, floor), z, z + tile)
    }
  }

  path
}

// A wall that faces the camera. Its children are drawn on it, in centimeters.
pub view EndWall(camera: Camera, z: Int, hue: Int, children: view()) {
  <g transform={camera.plane(z)} stroke-width="1">
    <path
      d="M{left / 10} {-ceiling / 10} H{right / 10} V{-floor / 10} H{left / 10}Z"
      fill="oklch(0.48 0.075 {hue})"
    />
    <path d={wallpaper} fill="oklch(0.43 0.075 {hue})" stroke="none"/>
    <path d="M{left / 10} {-rail / 10} H{right / 10} V{-floor / 10} H{left / 10}Z" fill="#4f322b"/>
    for i in 0..8 {
      <rect x={i * 55 - 213} y="50" width="41" height="40" fill="#432a26"/>
    }
    children()
  </g>
}

const wallpaper = rows_of_diamonds()

fn rows_of_diamonds() -> Text {
  var path = ""
  for row in 0..10 {
    for x in row % 2 * 14 - 210..215 by 28 { path += "M{x} {row * 20 - 157}l4 7l-4 7l-4 -7Z" }
  }

  path
}

// The front door from indoors. In the mirror, the carrier can catch herself peeking.
pub view DoorFromInside(is_open: Bool) {
  <path
    d="M-62 100 V-80 Q-62 -130 0 -130 Q62 -130 62 -80 V100Z"
    fill={if is_open { "#1d1740" } else { "#6b4030" }}
    stroke-width="4"
  />
  if is_open {
    <circle cx="18" cy="-88" r="15" fill="#fdf3c4" stroke="none"/>
  } else {
    <path d="M-31 100 V-124 M0 100 V-130 M31 100 V-124"/>
    <rect x="-42" y="-14" width="84" height="28" rx="5" fill={brass}/>
    <rect x="-36" y="-9" width="72" height="18" rx="2" fill="#b97a56"/>
    <Pair><Eyeball x={13} y={0} radius={7}/></Pair>
  }
}
