// Whoever answers the door, put together from the household's quirks. It stands on the origin, and
// is about 150 wide and 170 high.
import ../rules/household { Household, Quirk }
import ./shapes { Eyeball, Headpiece, Pair, Tail, Tube, Wings, blood, bone, ink }

// Its children are drawn in its hands.
pub view Monster(household: Household, hue: Int, is_pleased: Bool, children: view()) {
  <g
    class={if is_pleased { "pleased" } else { "cross" }}
    style.color="oklch(0.76 0.15 {hue + 250})"
  >
    if household.body == :wings {
      <g class="wings" transform="translate(0 -92) scale(1.5 1.1)" color="#8268ad"><Wings/></g>
    }
    if household.body == :tail { <g class="tail" transform="translate(26 -50)"><Tail/></g> }
    <Legs quirk={household.feet}/>
    <g
      transform="translate(0 -124)"
      color={if household.head == :long_ears { "currentColor" } else { "#f6ecd2" }}
    >
      <Headpiece quirk={household.head}/>
    </g>
    <path
      d="M0 -128 C30 -128 38 -106 39 -90 l6 6 l-5 2 l7 12 l-5 0 C50 -34 28 -26 0 -26 C-28 -26 -50 -34 -42 -70 l-5 0 l7 -12 l-5 -2 l6 -6 C-38 -106 -30 -128 0 -128Z"
      fill="currentColor"
    />
    <ellipse cy="-48" rx="25" ry="18" fill="white" opacity="0.35" stroke="none"/>
    <Eyes quirk={household.eyes}/>
    <Mouth is_pleased={is_pleased}/>
    <g transform="translate(0 -25) scale(0.72)">children()</g>
    <Arms has_four={household.body == :four_arms}/>
  </g>
}

view Eyes(quirk: Quirk) {
  match quirk {
    :one_eye => <Eyeball x={0} y={-107} radius={15}/>
    :three_eyes => {
      <Pair><Eyeball x={18} y={-101} radius={9}/></Pair>
      <Eyeball x={0} y={-113} radius={9}/>
    }
    else => {
      <Pair>
        <Tube d="M18 -104 Q40 -92 54 -110" width={5}/>
        <circle cx="17" cy="-104" r="6" fill="currentColor" stroke="none"/>
        <Eyeball x={58} y={-114} radius={10}/>
        <circle cx="4" cy="-98" r="1" fill={ink}/>
      </Pair>
    }
  }
}

view Mouth(is_pleased: Bool) {
  if is_pleased {
    <path d="M-24 -88 Q0 -83 24 -88 Q20 -68 0 -68 Q-20 -68 -24 -88Z" fill={ink}/>
    <path d="M-9 -70 Q0 -81 9 -70 Q0 -67 -9 -70Z" fill={blood} stroke="none"/>
    <Pair><path d="M8 -86 l4 9 l5 -10Z" fill="white" stroke="none"/></Pair>
  } else {
    <path d="M-20 -73 Q0 -88 20 -73" fill="none" stroke-width="3"/>
    <Pair><path d="M8 -79 l6 -9 l2 12Z" fill="white" stroke-width="1"/></Pair>
  }
}

view Arms(has_four: Bool) {
  <Pair>
    if has_four {
      <Tube d="M40 -78 Q62 -68 71 -82" width={8}/>
      <Paw x={73} y={-85} angle={35}/>
    }
    <Tube d="M42 -64 Q58 -42 26 -42" width={8}/>
    <Paw x={23} y={-42} angle={-90}/>
  </Pair>
}

view Paw(x: Int, y: Int, angle: Int) {
  <g transform="translate({x} {y}) rotate({angle})">
    <path d="M-7 -2 l0 -9 l5 5 l2 -7 l2 7 l5 -5 l0 9Z" fill={bone} stroke-width="1"/>
    <circle r="7" fill="currentColor"/>
  </g>
}

view Legs(quirk: Quirk) {
  <g fill="currentColor">
    match quirk {
      :one_foot => {
        <path d="M-10 -34 V-18 Q-32 -16 -30 -1 H30 Q32 -16 10 -18 V-34Z"/>
        for x in [-23, -6, 11] { <path d="M{x} -1 q6 -14 12 0Z" fill={bone}/> }
      }
      :webbed_feet => {
        <Pair>
          <path d="M12 -34 V-18 L4 -1 Q13 -6 20 0 Q28 -6 36 0 Q40 -6 50 -3 L22 -19 V-34Z"/>
          <path d="M17 -14 L20 0 M21 -14 L36 0"/>
        </Pair>
      }
      else => {
        <Pair>
          <Tube
            d="M8 -32 Q14 -18 9 -5 h6 M20 -34 Q36 -24 31 -5 h6 M32 -40 Q58 -32 54 -5 h6"
            width={7}
          />
        </Pair>
      }
    }
  </g>
}
