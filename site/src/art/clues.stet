// The clues. Each stands on the origin, and is 120 wide and 100 high, or 144 high if it's a coat.
import ../rules/household { Quirk }
import ./shapes { Eyeball, Headpiece, Pair, Tail, Tube, Wings, blood, bone, brass, glass, wood }

pub view Clue(quirk: Quirk) {
  match quirk {
    :horns | :antlers | :long_ears => <Hat quirk={quirk}/>
    :one_eye => <Goggle/>
    :three_eyes | :eye_stalks => <Glasses quirk={quirk}/>
    :four_arms | :wings | :tail => <Coat quirk={quirk}/>
    :one_foot => <SpringBoot/>
    :webbed_feet => <Flippers/>
    :six_legs => <SixBoots/>
    :bat => <Bat/>
    :spider => <Spider/>
    :piranha => <Piranha/>
  }
}

pub view ClueIcon(quirk: Quirk) {
  height = if quirk.feature == :body { 144 } else { 100 }

  <svg class="inked" viewBox="-60 {-height} 120 {height}" color="#c9a27a" aria-hidden="true">
    <Clue quirk={quirk}/>
  </svg>
}

view Hat(quirk: Quirk) {
  <path d="M-4 -24 V-8 L-18 -2 H18 L4 -8 V-24Z" fill={wood}/>
  <g transform="translate(0 -58)" color={bone}><Headpiece quirk={quirk}/></g>
  <path d="M-27 -28 Q-29 -60 0 -60 Q29 -60 27 -28Z" fill="currentColor"/>
  <path d="M-27 -37 H27 V-27 H-27Z" fill="#3a2547"/>
  <path d="M-42 -30 Q0 -24 42 -30 Q42 -19 0 -19 Q-42 -19 -42 -30Z" fill="currentColor"/>
}

// One lens with a notch for the nose, on a strap that buckles round the head. On a cushion, it
// would pass for a table mirror.
view Goggle() {
  <Tube d="M-32 -34 C-70 -48 -48 -86 0 -86 C48 -86 70 -48 32 -34" width={9} color={bone}/>
  <rect x="-9" y="-95" width="18" height="18" rx="4" fill={brass}/>
  <path d="M-4 -90 h8 v8 h-8Z M0 -86 h12 M20 -84 h0.5 M29 -81 h0.5" fill={bone}/>
  <Pair><rect x="30" y="-47" width="13" height="20" rx="4" fill={brass}/></Pair>
  <path
    d="M0 -68 C44 -68 44 -3 20 -3 C8 -3 9 -16 0 -16 C-9 -16 -8 -3 -20 -3 C-44 -3 -44 -68 0 -68Z"
    fill="currentColor"
  />
  <path
    d="M0 -60 C33 -60 35 -12 20 -12 C13 -12 13 -24 0 -24 C-13 -24 -13 -12 -20 -12 C-35 -12 -33 -60 0 -60Z"
    fill={glass}
  />
  <path d="M-17 -36 L-3 -50" stroke="white" stroke-width="3"/>
}

view Glasses(quirk: Quirk) {
  <path d="M-46 -2 Q-40 -9 -46 -16 Q0 -22 46 -16 Q40 -9 46 -2Z" fill="#8d2f55"/>
  match quirk {
    :three_eyes => {
      <Pair><Tube d="M38 -40 L51 -48 Q57 -44 54 -32" width={3}/></Pair>
      <Pair><Lens x={21} y={-37} radius={17}/></Pair>
      <Lens x={0} y={-71} radius={17}/>
    }
    else => {
      <Pair>
        <Tube d="M0 -22 H14 Q4 -38 18 -46 Q32 -54 28 -68" width={3}/>
        <Lens x={28} y={-81} radius={13}/>
      </Pair>
    }
  }
}

view Lens(x: Int, y: Int, radius: Int) {
  <circle cx={x} cy={y} r={radius + 3} fill="currentColor"/>
  <circle cx={x} cy={y} r={radius - 2} fill={glass}/>
  <path d="M{x - radius / 2} {y} L{x} {y - radius / 2}" stroke="white" stroke-width="3"/>
}

view Coat(quirk: Quirk) {
  if quirk == :wings { <g transform="translate(0 -112)" color={bone}><Wings/></g> }
  if quirk == :tail { <g transform="translate(0 -36)"><Tail/></g> }
  <Tube d="M0 -122 V-131 Q8 -134 4 -139 Q0 -142 -4 -138" width={2} color={brass}/>
  <Pair>
    if quirk == :four_arms {
      <Sleeve x={17} y={-110} angle={-72} length={32}/>
      <Sleeve x={18} y={-80} angle={-54} length={34}/>
    } else {
      <Sleeve x={20} y={-112} angle={-16} length={36}/>
    }
  </Pair>
  <path
    d="M-8 -124 L-24 -116 L-21 -74 L-30 -28 Q0 -20 30 -28 L21 -74 L24 -116 L8 -124Z"
    fill="currentColor"
  />
  <Pair>
    <path d="M0 -96 L7 -125 L17 -117 L11 -110 L14 -106Z" fill={bone}/>
    <path d="M11 -52 h11 M0 -96 V-24"/>
  </Pair>
  <rect x="-22" y="-75" width="44" height="8" fill="#3a2547"/>
  <rect x="-5" y="-76" width="10" height="10" rx="2" fill={brass}/>
}

view Sleeve(x: Int, y: Int, angle: Int, length: Int) {
  <g transform="translate({x} {y}) rotate({angle})">
    <rect x="-7" y="-4" width="14" height={length + 6} rx="4" fill="currentColor"/>
    <rect x="-9" y={length} width="18" height="8" rx="3" fill={bone}/>
  </g>
}

// One boot, with its sole on the origin and its toe to the right.
view Boot() {
  <path d="M-12 -32 H4 V-17 Q18 -16 18 -4 H-12Z" fill="currentColor"/>
  <path d="M-13 -5 H19 V0 H-13Z" fill="#3a2547"/>
  <rect x="-14" y="-37" width="20" height="7" rx="3" fill={bone}/>
}

view SpringBoot() {
  <Tube d="M-14 -24 L18 -19 L-16 -14 L18 -9 L-16 -4 H18" width={2} color={glass}/>
  <g transform="translate(-5 -23) scale(2.5 2)" stroke-width="1">
    <Boot/>
    <path d="M4 -26 h-6 M4 -22 h-6 M4 -18 h-6"/>
  </g>
}

view Flippers() {
  <Pair>
    <path
      d="M13 -62 H33 Q34 -38 57 -6 Q46 -13 40 -2 Q31 -12 22 -2 Q14 -12 4 -4 Q14 -36 13 -62Z"
      fill="currentColor"
    />
    <path d="M26 -40 L40 -2 M21 -40 L22 -2" fill="none"/>
    <rect x="10" y="-71" width="26" height="11" rx="4" fill={bone}/>
  </Pair>
}

view SixBoots() {
  <Tube d="M-55 -4 V-48 H55 V-4" width={3} color={wood}/>
  for i in 0..6 {
    <g transform="translate({i % 3 * 34 - 36} {-2 - i / 3 * 50}) scale(0.92)"><Boot/></g>
  }
}

view Bat() {
  <Tube d="M-30 -5 H-54 V-94 H14" width={3} color={brass}/>
  <g transform="translate(4 -58) scale(0.82 -0.66)" color="#8268ad"><Wings/></g>
  <g transform="translate(4 0)" fill="#5c4682">
    <Pair><path d="M4 -78 V-93 M3 -26 L15 -8 L17 -32Z"/></Pair>
    <ellipse cy="-62" rx="13" ry="20"/>
    <circle cy="-38" r="17"/>
    <Pair>
      <Eyeball x={7} y={-34} radius={6}/>
      <path d="M2 -45 l3 -7 l3 7Z" fill="white" stroke-width="1"/>
    </Pair>
  </g>
}

view Spider() {
  <Pair>
    <Tube
      d="M14 -52 L30 -88 L42 -70 M18 -46 L44 -66 L55 -46 M20 -38 L44 -46 L53 -24 M18 -30 L36 -31 L40 -16"
      width={3}
      color="#b06a3c"
    />
  </Pair>
  <circle cy="-42" r="26" fill="#b06a3c"/>
  <Pair>
    <Eyeball x={9} y={-44} radius={8}/>
    <path d="M3 -31 l3 8 l4 -8Z" fill="white" stroke-width="1"/>
    <path d="M0 -68 l14 -9 v16Z" fill={blood}/>
  </Pair>
  <path d="M-48 -18 Q0 -12 48 -18 L42 -2 H-42Z" fill="currentColor"/>
}

view Piranha() {
  <path d="M-28 -90 C-66 -66 -54 -10 -24 -2 H24 C54 -10 66 -66 28 -90Z" fill={glass}/>
  <path
    d="M-44 -70 C-58 -44 -46 -10 -23 -4 H23 C46 -10 58 -44 44 -70 Q20 -76 0 -70 T-44 -70Z"
    fill="#58b9d4"
    stroke="none"
  />
  <rect x="-33" y="-96" width="66" height="7" rx="3" fill={glass}/>
  <path d="M-18 -40 L-38 -55 L-33 -40 L-38 -25Z M-8 -56 L0 -70 L12 -58Z" fill={blood}/>
  <path d="M-22 -40 C-10 -68 24 -64 32 -44 L8 -38 L34 -30 C22 -12 -12 -16 -22 -40Z" fill="#f28a3c"/>
  <path d="M12 -37 l5 -6 l2 8 l5 -7 l2 9 l6 -7 l1 10Z" fill="white" stroke-width="1"/>
  <Eyeball x={12} y={-50} radius={6}/>
}
