// The mirror on the far wall, in centimeters. Its reflection is drawn by the hallway.
import ../rules/floor_plan { Glass, break_line, mirror }
import ./camera { Camera }
import ./shapes { Pair, brass, ink }

const left = mirror.left / 10
const right = mirror.right / 10
const top = -mirror.top / 10
const bottom = -mirror.bottom / 10
const jagged_edge = "M" + break_line.map(((x, y)) => "{x / 10} {-y / 10}").join(" L")

// This is part of the wall, so it's lit and dimmed as the wall is.
pub view MirrorFrame(glass: Glass) {
  (side, head, foot) = (right + 4, top - 4, bottom + 4)

  <g class="mirror-frame" fill={brass}>
    <path d="M{-side} {head} H{side} V{foot} H24 Q8 {foot} 0 {foot + 11} Q-8 {foot} -24 {foot} H{-side}Z"/>
    <Pair>
      for y in [head, foot] { <circle cx={side - 1} cy={y} r="6"/> }
    </Pair>
  </g>
  if glass == :broken { <Boards/> }
}

// The front door's planks are upright and red-brown, so these lie flat and are weathered gray. They
// run on a little way under the glass, to leave no gap at the break.
view Boards() {
  <g class="boards">
    for i in 0..5 {
      <g transform="translate({left} {top + 20 * i})">
        <rect width="104" height="20" fill={if i % 2 == 0 { "#6f6553" } else { "#635a4a" }}/>
        <path
          d={
            if i % 2 == 0 {
              "M12 6 q16 -2 34 0 t40 0 M26 14 q20 2 44 -1"
            } else {
              "M10 13 q14 2 30 0 M34 6 q22 -2 56 1 M58 14 q14 -2 34 0"
            }
          }
          fill="none"
          stroke="#4b4337"
          stroke-width="0.7"
        />
        for y in [6, 14] {
          <circle cx="5" cy={y} r="1.1" fill="#2c2536" stroke="none"/>
        }
      </g>
    }
    // The pitch that held the glass.
    for i, (x, y) in [(-66, -57), (-30, -36), (-62, -4)] key i {
      <path d="M{x} {y} q-2 -7 6 -7 q7 -2 8 4 q3 7 -5 8 q-7 2 -9 -5Z" fill="#38302c" stroke="none"/>
    }
  </g>
}

// All that's reflected, and every glint in the mirror, is cut to this.
pub view GlassOutline(glass: Glass, camera: Camera) {
  <clipPath id="glass">
    if glass == :broken {
      <path transform={camera.plane(mirror.z)} d="{jagged_edge} H{right} V{top}Z"/>
    } else {
      pane = camera.rect(mirror)
      <rect x={pane.x} y={pane.y} width={pane.width} height={pane.height}/>
    }
  </clipPath>
}

// This goes over the reflection, and is cut to the glass with it.
pub view Sheen(glass: Glass, camera: Camera) {
  <g transform={camera.plane(mirror.z)} fill="#d5f3ff" stroke="none">
    <rect x="-100" y="-100" width="200" height="200" opacity="0.13"/>
    <path
      d="M-40 -80 h22 l-56 110 h-22Z M-10 -80 h6 l-56 110 h-6Z M80 -80 h10 l-56 110 h-10Z"
      opacity="0.12"
    />
    if glass == :broken {
      <g class="jagged-edge" fill="none">
        <path d={jagged_edge} stroke="#a9cfd6" stroke-width="4"/>
        <path d={jagged_edge} stroke={ink} stroke-width="1.6"/>
      </g>
    }
  </g>
}
