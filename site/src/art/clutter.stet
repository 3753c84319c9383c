// Things that every monster owns, and so say nothing. They're the same size as the clues.
import ../rules/room { Clutter }
import ./shapes { Pair, Tube, blood, bone, brass, flame, glass, ink, slime, wood }

pub view Oddment(item: Clutter, is_lit: Bool) {
  match item {
    :broom => <Broom/>
    :umbrella => <Umbrella/>
    :skull => <Skull/>
    :candles => <Candles is_lit={is_lit}/>
    :potions => <Potions/>
    :clock => <MantelClock/>
    :pumpkin => <Pumpkin is_lit={is_lit}/>
    :flytrap => <Flytrap/>
  }
}

view Broom() {
  <Tube d="M0 -138 Q6 -116 -2 -98 T0 -56" width={5} color={wood}/>
  <path d="M-8 -60 Q-26 -36 -26 -4 l10 -6 l6 8 l9 -7 l9 7 l7 -8 l13 5 Q26 -36 8 -60Z" fill={brass}/>
  <path d="M-6 -46 L-14 -16 M0 -46 V-18 M6 -46 L14 -18"/>
  <rect x="-12" y="-60" width="24" height="8" rx="3" fill={blood}/>
}

view Umbrella() {
  <Tube d="M0 -6 V-128 Q0 -139 -9 -139 Q-18 -139 -18 -128" width={4} color={bone}/>
  <path d="M0 -14 L-24 -104 Q-15 -94 -9 -106 Q0 -94 9 -106 Q15 -94 24 -104Z" fill="#5c4682"/>
  <path d="M-9 -106 L0 -14 L9 -106" fill="none"/>
}

view Skull() {
  <rect x="-40" y="-15" width="80" height="13" rx="3" fill="#3f7f6b"/>
  <rect x="-34" y="-27" width="72" height="12" rx="3" fill="#8d2f55"/>
  <path d="M-14 -27 V-40 C-42 -50 -30 -88 0 -88 C30 -88 42 -50 14 -40 V-27Z" fill={bone}/>
  <Pair>
    <ellipse cx="12" cy="-60" rx="7" ry="8" fill={ink}/>
    <path d="M0 -51 l4 8 h-4 M5 -27 v-8" fill={ink}/>
  </Pair>
}

view Candles(is_lit: Bool) {
  if is_lit {
    <circle class="halo" cy="-62" r="37" fill={flame} opacity="0.18" stroke="none"/>
  }
  <Tube d="M-16 -5 H16 M0 -5 V-44 M-30 -36 Q-30 -20 0 -20 Q30 -20 30 -36" width={4} color={brass}/>
  for i in -1..=1 {
    <g transform="translate({i * 30} {i.abs() * 9 - 44})">
      <rect x="-6" y="-28" width="12" height="28" rx="2" fill={bone}/>
      if is_lit {
        <path class="flame" d="M0 -30 Q-10 -36 0 -51 Q10 -36 0 -30Z" fill={flame} stroke="#f28a3c"/>
      } else {
        <path class="wick" d="M0 -28 q0 -5 3 -7" fill="none"/>
      }
    </g>
  }
}

view Potions() {
  <path d="M-31 -68 h10 v10 h-10Z M7 -92 h10 v10 h-10Z M36 -52 h9 v10 h-9Z" fill={wood}/>
  <path d="M5 -83 H19 V-66 L26 -58 V-2 H-2 V-58 L5 -66Z" fill="#b76be0"/>
  <path d="M-33 -60 H-19 V-46 C4 -36 -2 -2 -18 -2 H-34 C-50 -2 -56 -36 -33 -46Z" fill={slime}/>
  <path d="M35 -43 H46 V-30 L56 -2 H24 L35 -30Z" fill={blood}/>
  <rect x="3" y="-46" width="18" height="20" fill={bone}/>
  <circle cx="-32" cy="-28" r="4" fill={glass} stroke="none"/>
}

view MantelClock() {
  <path d="M-44 -2 V-12 Q-30 -14 -30 -34 V-68 L0 -96 L30 -68 V-34 Q30 -14 44 -12 V-2Z" fill={wood}/>
  <rect x="-20" y="-66" width="40" height="42" rx="8" fill={bone}/>
  <path d="M0 -60 V-45 L11 -38" fill="none" stroke-width="3"/>
}

view Pumpkin(is_lit: Bool) {
  <Tube d="M0 -64 Q-2 -78 9 -81" width={6} color="#3f7f6b"/>
  <ellipse cy="-35" rx="46" ry="33" fill="#e8772e"/>
  <ellipse cy="-35" rx="24" ry="33" fill="#f28a3c" stroke="#b5511c"/>
  <path
    class="carved-face"
    d="M-26 -40 l10 -14 l9 14Z M26 -40 l-10 -14 l-9 14Z M-28 -29 l12 4 l6 -4 l10 6 l10 -6 l6 4 l12 -4 Q0 6 -28 -29Z"
    fill={if is_lit { flame } else { "#3a1a12" }}
  />
}

view Flytrap() {
  <Tube d="M0 -28 Q-18 -46 -8 -64" width={4} color={slime}/>
  <Pair><path d="M0 -30 Q14 -54 40 -42 Q22 -26 0 -30Z" fill="#3f9f5b"/></Pair>
  <path d="M-8 -70 L24 -90 Q18 -76 28 -62Z" fill={blood}/>
  <path d="M-8 -70 L24 -90 C0 -104 -24 -86 -16 -68 C-10 -52 16 -48 28 -62Z" fill={slime}/>
  <path d="M-22 -30 H22 L16 -2 H-16Z" fill="#b5583c"/>
}
