// Colors and shapes that several drawings share. A monster and its clothes are cut from the same
// shapes, so that one can be recognized from the other.
import ../rules/household { Quirk }

pub const ink = "#1c1124"
pub const bone = "#f6ecd2"
pub const brass = "#e6b450"
pub const wood = "#8a5433"
pub const glass = "#c9f1f2"
pub const blood = "#d8434e"
pub const slime = "#8fd14f"
pub const flame = "#ffd95e"

// Draws its children, and then draws them again flipped from left to right.
pub view Pair(children: view()) {
  <g>children()</g>
  <g transform="scale(-1 1)">children()</g>
}

// A thick line with an ink outline, for a limb, a stalk or a pole.
pub view Tube(d: Str, width: Int, color: Literal = "currentColor") {
  <path d={d} fill="none" stroke-width={width + 4}/>
  <path d={d} fill="none" stroke={color} stroke-width={width}/>
}

// What grows from a head whose crown is at the origin.
pub view Headpiece(quirk: Quirk) {
  <Pair>
    match quirk {
      :horns => {
        <path d="M14 18 Q56 16 48 -34 Q38 -4 10 2Z" fill="currentColor"/>
        <path d="M25 -3 l6 17 M36 -11 l10 11" fill="none"/>
      }
      :antlers => <Tube
        d="M12 8 Q22 -14 50 -26 M21 -7 Q12 -18 13 -30 M33 -17 Q28 -25 31 -35 M30 -14 Q42 -6 52 -9"
        width={6}
      />
      else => {
        <path d="M5 8 Q-2 -34 20 -39 Q36 -24 19 10Z" fill="currentColor"/>
        <path d="M13 0 Q9 -22 19 -30 Q25 -18 13 0Z" fill="#f7a8b8" stroke="none"/>
      }
    }
  </Pair>
}

// Wings, for shoulders that are at the origin.
pub view Wings() {
  <Pair>
    <path
      d="M8 6 Q20 -20 44 -27 Q58 -6 57 34 Q50 20 42 32 Q34 22 26 36 L10 36Z"
      fill="currentColor"
    />
    <path d="M44 -27 Q46 4 42 32 M44 -27 Q30 2 26 36" fill="none"/>
  </Pair>
}

// A tail that starts at the origin, and curls up to the right.
pub view Tail() {
  <Tube d="M0 0 Q14 34 36 26 Q52 18 46 -10" width={10}/>
  <path d="M33 -4 L43 -32 L58 -8 L46 -11Z" fill={blood}/>
}

pub view Eyeball(x: Int, y: Int, radius: Int) {
  <g transform="translate({x} {y})">
    <g class="blinks">
      <circle r={radius} fill="#fffbea"/>
      <circle r={F64(radius) * 0.45} fill={ink} stroke="none"/>
      <circle
        cx={F64(radius) * 0.2}
        cy={F64(radius) * -0.2}
        r={F64(radius) * 0.14}
        fill="white"
        stroke="none"
      />
    </g>
  </g>
}
