// A front door from outside, in centimeters from the middle of its slot. The slot is its mouth.
import ../rules/sight { slot_opening }
import ../rules/slot { Mood }
import ./shapes { Pair, bone, brass, flame, ink }

const half_width = F64(slot_opening.right) / 10.0
const half_height = F64(slot_opening.top) / 10.0
const opening = "M{-half_width} {-half_height} H{half_width} V{half_height} H{-half_width}Z"

// A door is painted to stand out from the walls of its house.
pub fn door_hue(house_hue: Int) -> Int { house_hue + 120 }

// `annoyance` runs from 0, when the door is asleep, to 100.
pub view Door(hue: Int, mood: Mood, annoyance: Int) {
  <g class="door door-{mood.name}" stroke-width="0.45" fill-rule="evenodd">
    if mood.is_shut() { <path d={opening} fill={ink}/> }
    <Jaw shift={0.0}/>
    <g transform="scale(1 -1)"><Jaw shift={4.0}/></g>
    <path d="M-90 -100 H90 V100 H-90Z {opening}" fill="oklch(0.33 0.06 {hue})"/>
    <Woodwork hue={hue}/>
    <Pair><Knot hue={hue} annoyance={annoyance}/></Pair>
    <Lips/>
  </g>
}

view Woodwork(hue: Int) {
  <g fill="none" stroke="oklch(0.27 0.05 {hue})">
    <path d="M-62 -70 q4 40 -1 56 M-36 20 q3 14 -1 50 M-29 -70 q-3 24 1 38 M-4 22 q-4 12 1 48 M6 -70 q3 22 -1 40 M31 21 q4 12 0 49 M39 -70 q-3 28 1 46 M60 8 q-4 22 1 62"/>
    <ellipse cx="-59" cy="2" rx="2" ry="4.5"/>
    <ellipse cx="22" cy="31" rx="1.5" ry="3"/>
  </g>
  <Pair><path d="M16 -100 V-12 M16 12 V100 M49 -100 V100" opacity="0.7"/></Pair>
  for y in [-32, 19] {
    <g transform="translate(-90 {y})">
      <path d="M0 -2.5 H42 l3 -3 l8 5.5 l-8 5.5 l-3 -3 H0Z" fill="#2c2536"/>
      for x in [23, 34, 46] { <circle cx={x} r="1" fill="#6b6179"/> }
    </g>
  }
  <circle cx="61" cy="19" r="6" fill="#a87a2c"/>
  <circle cx="61" cy="18.4" r="4.2" fill={brass}/>
}

// A knot in the wood, which turns out to be an eye.
view Knot(hue: Int, annoyance: Int) {
  lid = 7.0 - F64(annoyance) * 0.15

  <g transform="translate(16 -21)">
    <ellipse rx="10.5" ry="6.5" fill="oklch(0.39 0.06 {hue})" stroke="oklch(0.25 0.05 {hue})"/>
    <path d="M-8 0 Q0 7 8 0 Q0 {lid} -8 0Z" fill={flame} stroke-width="0.7"/>
    <ellipse cy={(7.0 + lid) / 4.0} rx="1.1" ry={(7.0 - lid) / 4.0} fill={ink} stroke="none"/>
    <path
      d="M-9 -5 Q0 -8 10 -4"
      transform="rotate({-annoyance / 5} 8 -5)"
      fill="none"
      stroke-width="1.4"
    />
  </g>
}

view Lips() {
  outline = "M-45 0 C-45 -16 -36 -15 -12 -16 Q-4 -17 0 -14.5 Q4 -17 12 -16 C36 -15 45 -16 45 0 C45 17 34 16 0 17 C-34 16 -45 17 -45 0Z"

  <path d="{outline} {opening}" fill={brass}/>
  <path
    d="M-36 -11.5 H36 q3 0 3 3 V8.5 q0 3 -3 3 H-36 q-3 0 -3 -3 V-8.5 q0 -3 3 -3Z {opening}"
    fill="#7c2440"
  />
  for x in -36..36 by 8 {
    <path
      d="M{x + 1} -11.5 l3 2.7 l3 -2.7Z M{x + 1} 11.5 l3 -2.7 l3 2.7Z"
      fill={bone}
      stroke-width="0.25"
    />
  }
  <path
    d="M-34 -13.3 Q-22 -14 -9 -14.5 M-14 14.6 Q6 15.2 26 14.2"
    fill="none"
    stroke="#fff0b8"
    stroke-width="0.8"
  />
  <Pair><circle cx="42" r="1.3" fill="#a87a2c"/></Pair>
  <path class="opening" d={opening} fill="none" stroke="none"/>
}

// A row of teeth that waits behind the door. The style sheet slides it into the opening.
view Jaw(shift: F64) {
  <g class="jaw">
    <path d="M-44 -26 H44 V-19 H-44Z" fill="#7c2440" stroke="none"/>
    <path d="M{shift - 44.0} -19 {"l4 10 l4 -10 ".repeat(11)}Z" fill={bone}/>
  </g>
}
