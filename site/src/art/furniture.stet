// Whatever holds a thing up, drawn in the thing's own units and inside its spot's outline.
import ../rules/floor_plan { Spot, far_wall }
import ./shapes { Pair, Tube, brass, wood }

pub const drawing_width = 120

pub view Furniture(spot: Spot) {
  floor = (spot.bottom - far_wall.bottom) * drawing_width / spot.width
  ceiling = (spot.bottom - far_wall.top) * drawing_width / spot.width

  match spot.furniture {
    :peg => {
      <rect x="-40" y="-146" width="80" height="14" rx="5" fill={wood}/>
      for x in [-28, 0, 28] { <circle cx={x} cy="-139" r="3" fill={brass}/> }
    }
    :coat_stand => {
      <Tube
        d="M0 -158 V{floor - 26} L-30 {floor - 5} M0 {floor - 26} L30 {floor - 5} M-22 -152 Q0 -124 22 -152"
        width={5}
        color={wood}
      />
      <circle cy="-161" r="6" fill={brass}/>
    }
    :shelf => {
      <Pair><path d="M32 6 H46 V19 Q34 18 32 6Z" fill={brass}/></Pair>
      <rect x="-59" y="-1" width="118" height="8" rx="2" fill={wood}/>
    }
    :side_table => {
      <Pair>
        <Tube
          d="M38 20 Q60 44 42 {floor - 40} Q36 {floor - 12} 48 {floor - 6}"
          width={7}
          color={wood}
        />
      </Pair>
      <rect x="-48" y="6" width="96" height="22" fill="#6b4030"/>
      <rect x="-59" y="-1" width="118" height="9" rx="3" fill={wood}/>
      <circle cy="18" r="4" fill={brass}/>
    }
    :swing => {
      <Pair>
        <path d="M57 0 V{ceiling + 2}" stroke={brass} stroke-width="3" stroke-dasharray="5 5"/>
      </Pair>
      <rect x="-59" y="-1" width="118" height="9" rx="3" fill={wood}/>
    }
    :mat => <ellipse cy="-2" rx="59" ry="10" fill="black" opacity="0.35" stroke="none"/>
  }
}
