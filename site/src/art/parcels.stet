// The parcels. Each stands on the origin, and is at most 60 wide and 60 high.
import ../rules/street { Wrapping }
import ./shapes { Eyeball, blood, bone, brass, flame, slime, wood }

pub view ParcelIcon(wrapping: Wrapping) {
  <svg class="inked" viewBox="-30 -58 60 60" aria-hidden="true"><Wrapped wrapping={wrapping}/></svg>
}

pub view Wrapped(wrapping: Wrapping) {
  <g data-parcel={wrapping.name}>
    match wrapping {
      :box => {
        <rect x="-23" y="-40" width="46" height="39" rx="2" fill="#d9a866"/>
        <path d="M-4 -40 h8 v39 h-8Z M0 -40 Q-24 -62 -16 -40Z M0 -40 Q24 -62 16 -40Z" fill={blood}/>
        <circle cy="-20" r="10" fill={bone}/>
        <path d="M0 -26 v6 l4 3" fill="none"/>
      }
      :crate => {
        <rect x="-25" y="-42" width="50" height="41" fill={wood}/>
        <path d="M-19 -36 h38 v29 h-38Z l38 29" fill="#a86f45"/>
        <path
          d="M-27 -44 H27 V-30 q-4 8 -7 -3 q-4 -4 -6 12 q-4 6 -7 0 q0 -16 -12 -14 q-4 12 -9 2 q-6 -5 -13 -2Z"
          fill={slime}
        />
      }
      :sack => {
        <path d="M0 -44 q10 -14 20 -6 q6 4 7 -4 q2 16 -9 10 q-6 -4 -10 4Z" fill="#e58bc4"/>
        <path
          d="M-6 -38 L-14 -52 L0 -47 L10 -52 L6 -38 Q34 -20 22 -1 H-20 Q-34 -14 -22 -22 Q-22 -34 -6 -38Z"
          fill="#c2a878"
        />
        <path d="M-8 -38 H8" stroke={blood} stroke-width="4"/>
        <path d="M2 -20 h12 v11 h-12Z" fill="#8d7a58"/>
      }
      :tube => {
        <g transform="translate(0 -27) rotate(35)">
          <rect x="-9" y="-25" width="18" height="50" fill={flame}/>
          <path
            d="M-9 -13 h18 v7 h-18Z M-9 3 h18 v7 h-18Z M-10 -27 h20 v7 h-20Z M-10 19 h20 v7 h-20Z"
            fill="#3a2547"
          />
        </g>
      }
      :jar => {
        <rect x="-19" y="-45" width="38" height="44" rx="9" fill="#8fd8b8"/>
        <rect x="-16" y="-53" width="32" height="9" rx="2" fill={brass}/>
        <Eyeball x={0} y={-22} radius={12}/>
      }
      :coffin => {
        <path d="M-10 -56 H10 L20 -39 L11 -1 H-11 L-20 -39Z" fill="#6d4f9c"/>
        <path d="M0 -26 C-18 -38 -4 -47 0 -39 C4 -47 18 -38 0 -26Z" fill={bone}/>
      }
    }
  </g>
}
