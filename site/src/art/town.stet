// The street at night.
import ./door { door_hue }
import ./shapes { Eyeball, Pair, Tube, Wings, bone, brass, flame, ink }

pub view Sky() {
  <svg viewBox="0 0 1000 580" preserveAspectRatio="xMidYMax slice" aria-hidden="true">
    <linearGradient id="dusk" x2="0" y2="1">
      <stop offset="0" stop-color="#171238"/>
      <stop offset="0.6" stop-color="#4a2a63"/>
      <stop offset="1" stop-color="#b0566a"/>
    </linearGradient>
    <rect width="1000" height="580" fill="url(#dusk)"/>
    for i in 1..46 {
      <circle
        cx={i * i * 53 % 997}
        cy={i * 89 % 290}
        r={1.0 + F64(i % 3) * 0.4}
        fill={bone}
        opacity="0.7"
      />
    }
    <Moon/>
    for i in 0..3 {
      <g
        transform="translate({735 + i * 44} {70 + i * i * 31 % 50}) rotate({i * 14 - 16}) scale(0.3 0.2)"
        color={ink}
      >
        <Wings/><circle cy="18" r="16" fill={ink}/>
      </g>
    }
    <path
      d="M-20 580 V400 {"l35 -60 l35 60 h20 v-70 l18 -64 l18 64 v90 h24 l30 -44 v-24 h12 v36 l26 12 ".repeat(5)}V580Z"
      fill="#2c1b45"
    />
    <path d="M0 520 H1000 V580 H0Z" fill="#2a2238"/>
    for i in 0..51 {
      <rect
        x={i % 17 * 62 - i / 17 % 2 * 31}
        y={526 + i / 17 * 19}
        width="54"
        height="13"
        rx="6"
        fill="#352c47"
      />
    }
  </svg>
}

view Moon() {
  <g transform="translate(830 92)" fill="#fdf3c4">
    for radius in [96, 72] { <circle r={radius} opacity="0.06"/> }
    <circle r="52"/>
    <g fill="#e9dba4">
      <circle cx="18" cy="-18" r="10"/>
      <circle cx="-14" cy="26" r="7"/>
      <circle cx="28" cy="18" r="5"/>
    </g>
  </g>
}

// A house that stands on the origin. Its children stand in its doorway.
pub view House(door: Int, hue: Int, floors: Int, is_open: Bool, is_dark: Bool, children: view()) {
  eaves = -135 - floors * 66 - door * 17 % 30

  <svg class="inked" viewBox="-100 {eaves - 104} 200 {112 - eaves}" aria-hidden="true">
    <g transform="skewX({door * 3 % 5 - 2})" stroke-width="3">
      <path d="M-76 0 L-84 {eaves} H84 L76 0Z" fill="oklch(0.46 0.07 {hue})"/>
      <path
        d="M-70 -30 h16 m-10 -10 h14 M54 -60 h16 m-22 -64 h18 m-8 -10 h14 M-72 -128 h18"
        stroke="oklch(0.38 0.07 {hue})"
        stroke-width="5"
      />
      <g transform="translate(0 {eaves})" fill="oklch(0.3 0.06 {hue + 40})">
        <Roof style={door % 3}/>
      </g>
      for floor in 0..floors {
        for side in [-1, 1] {
          <g transform="translate({side * 38} {eaves + 66 + floor * 66})">
            <Casement
              is_lit={not is_dark and (door + floor + side + 1) % 3 != 0}
              eyes={if is_dark { "#6b6179" } else { flame }}
            />
          </g>
        }
      }
    </g>
    <Doorway hue={door_hue(hue)} is_open={is_open}/>
    children()
  </svg>
}

view Roof(style: Int) {
  <path d="M44 -20 L50 -76 h20 L64 -10Z" fill="#5a3340"/>
  match style {
    0 => <path d="M-95 4 Q-30 -30 -8 -98 Q30 -30 95 4Z"/>
    1 => <path d="M-95 4 Q-66 -16 -62 -58 Q-80 -76 -70 -96 Q-62 -70 -40 -66 H40 Q62 -70 70 -96 Q80 -76 62 -58 Q66 -16 95 4Z"/>
    else => <path d="M-94 4 Q-80 -50 -24 -60 Q-6 -66 -22 -98 Q20 -86 26 -58 Q80 -46 94 4Z"/>
  }
  <Eyeball x={0} y={-28} radius={14}/>
}

view Casement(is_lit: Bool, eyes: Literal) {
  <path
    class.lit={is_lit}
    d="M-18 0 V-28 Q-18 -44 0 -50 Q18 -44 18 -28 V0Z"
    fill={if is_lit { "#ffd95e" } else { "#241733" }}
  />
  if is_lit {
    <path d="M0 0 V-50 M-18 -22 H18"/>
  } else {
    <Pair><path d="M3 -18 l10 -6 q0 9 -10 6Z" fill={eyes} stroke="none"/></Pair>
  }
  <Tube d="M-21 2 H21" width={3} color={bone}/>
}

view Doorway(hue: Int, is_open: Bool) {
  arch = "M-38 -6 V-86 Q-38 -120 0 -120 Q38 -120 38 -86 V-6Z"

  <path d="M-45 -6 V-86 Q-45 -127 0 -127 Q45 -127 45 -86 V-6Z" fill="#8a8098"/>
  if is_open {
    <path d={arch} fill={flame}/>
  } else {
    <path d={arch} fill="oklch(0.42 0.1 {hue})"/>
    <Pair><path d="M13 -6 V-44 M6 -82 q7 7 14 0" fill="none"/></Pair>
    <rect x="-27" y="-70" width="54" height="21" rx="9" fill={brass}/>
    <rect x="-20" y="-64" width="40" height="9" fill={ink}/>
    <path d="M-20 -64 {"l4 6 l4 -6 ".repeat(5)}Z" fill={bone} stroke="none"/>
    <circle cx="28" cy="-38" r="4" fill={brass}/>
  }
  <rect x="-56" y="-7" width="112" height="13" rx="3" fill="#8a8098"/>
}
