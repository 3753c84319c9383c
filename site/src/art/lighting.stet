// The light in a dark hallway. Her lantern shines where she looks, which is the picture's origin.
import ../rules/floor_plan { Spot, reflected }
import ../rules/peek { Light, full_light }
import ../rules/sight { Flat }
import ./camera { Camera }
import ./furniture { drawing_width }

// A house has its own lights, or else only what her lantern gives it.
pub type Lighting = house_lights | lantern(Light)

fn brightness(light: Light) -> F64 { F64(light) / F64(full_light) }

// Any paler, and a coat wouldn't stand out from the wall as it does in a lit hallway.
pub view LanternLightColors() {
  <radialGradient id="lantern-light">
    <stop offset="0" stop-color="#ee9426" stop-opacity="0.62"/>
    <stop offset="0.45" stop-color="#c46212" stop-opacity="0.6"/>
    <stop offset="1" stop-color="#5a2408" stop-opacity="0.7"/>
  </radialGradient>
  <radialGradient id="shadow">
    <stop offset="0.55" stop-color="#200c04" stop-opacity="0.6"/>
    <stop offset="1" stop-color="#200c04" stop-opacity="0"/>
  </radialGradient>
}

// This goes over the walls and under the things, which keep the colors that the notebook gives
// them.
pub view LanternLight(lighting: Lighting) {
  if lighting is :lantern(light) and light > 0 {
    <ellipse
      class="lantern-light"
      rx="460"
      ry="260"
      fill="url(#lantern-light)"
      stroke="none"
      opacity={brightness(light)}
    />
  }
}

// What a thing casts behind it, in its own units. A brown spider would be lost without it.
pub view Shadow(spot: Spot) {
  half_height = spot.height * drawing_width / spot.width / 2

  <ellipse
    cy={-half_height}
    rx={drawing_width / 2}
    ry={half_height}
    fill="url(#shadow)"
    stroke="none"
  />
}

// This goes over everything. It's never told what's in the spots, so it can't give that away.
pub view Gloom(light: Light, is_flipped: Bool, camera: Camera) {
  if light == full_light { return }

  <g class="gloom" opacity={1.0 - brightness(light)} stroke="none">
    <rect x="-500" y="-150" width="1000" height="300" fill="#070718" opacity="0.7"/>
    <g clip-path="url(#glass)">
      for spot in Spot.all {
        <Glint frame={reflected(spot.frame(is_flipped))} camera={camera}/>
      }
    </g>
    for spot in Spot.all {
      if not spot.is_by_door() { <Glint frame={spot.frame(is_flipped)} camera={camera}/> }
    }
  </g>
}

view Glint(frame: Flat, camera: Camera) {
  <g
    class="glint"
    transform="{camera.plane(frame.z)} translate({(frame.left + frame.right) / 20} {-(frame.bottom + frame.top) / 20})"
    fill="#dfe8ff"
  >
    for radius in [7, 13] { <circle r={radius} opacity="0.1"/> }
    <path d="M0 -13 Q1 -1 10 0 Q1 1 0 13 Q-1 1 -10 0 Q-1 -1 0 -13Z"/>
  </g>
}
