// A furnished hallway, as a camera sees it. The slot and the open door both show this one drawing.
import ../rules/floor_plan { far_wall, mirror, reflected }
import ../rules/room { Placed, Room }
import ../rules/sight { Flat }
import ./camera { Camera }
import ./clues { Clue }
import ./clutter { Oddment }
import ./furniture { Furniture, drawing_width }
import ./lighting { Gloom, LanternLight, LanternLightColors, Lighting, Shadow }
import ./looking_glass { GlassOutline, MirrorFrame, Sheen }
import ./walls { DoorFromInside, EndWall, Sides }

pub view Hallway(
  room: Room,
  camera: Camera,
  hue: Int,
  is_door_open: Bool = false,
  lighting: Lighting = :house_lights,
) {
  live far_to_near = room.things.sorted_by(placed => -placed.spot.z)

  // Clothes take the opposite color to the wallpaper, so that they stand out.
  <g style.color="oklch(0.74 0.15 {hue + 180})">
    <Sides camera={camera} near={0} hue={hue}/>
    <EndWall camera={camera} z={far_wall.z} hue={hue}><MirrorFrame glass={room.glass}/></EndWall>
    <LanternLight lighting={lighting}/>
    <Reflection
      room={room}
      camera={camera}
      hue={hue}
      is_door_open={is_door_open}
      lighting={lighting}
    />
    for placed in @far_to_near {
      if not placed.spot.is_by_door() {
        <Belonging
          placed={placed}
          frame={placed.spot.frame(room.is_flipped)}
          camera={camera}
          lighting={lighting}
        />
      }
    }
    if lighting is :lantern(light) {
      <LanternLightColors/>
      <Gloom light={light} is_flipped={room.is_flipped} camera={camera}/>
    }
  </g>
}

// The hallway's twin behind the glass, which ends at the wall that the front door is in.
view Reflection(room: Room, camera: Camera, hue: Int, is_door_open: Bool, lighting: Lighting) {
  live far_to_near = room.things.sorted_by(placed => placed.spot.z)

  <GlassOutline glass={room.glass} camera={camera}/>
  <g class="reflection" clip-path="url(#glass)">
    <Sides camera={camera} near={mirror.z} hue={hue}/>
    <EndWall camera={camera} z={2 * mirror.z} hue={hue}>
      <DoorFromInside is_open={is_door_open}/>
    </EndWall>
    <LanternLight lighting={lighting}/>
    for placed in @far_to_near {
      <Belonging
        placed={placed}
        frame={reflected(placed.spot.frame(room.is_flipped))}
        camera={camera}
        lighting={lighting}
      />
    }
    <Sheen glass={room.glass} camera={camera}/>
  </g>
}

// In the dark a thing isn't drawn at all, since even its dim outline would tell her what it is.
view Belonging(placed: Placed, frame: Flat, camera: Camera, lighting: Lighting) {
  scale = F64(frame.right - frame.left) / F64(10 * drawing_width)

  <g transform={camera.plane(frame.z)}>
    <g
      data-spot={placed.spot.name}
      transform="translate({(frame.left + frame.right) / 20} {-frame.bottom / 10}) scale({scale})"
    >
      <Furniture spot={placed.spot}/>
      if lighting != :lantern(0) {
        if lighting != :house_lights { <Shadow spot={placed.spot}/> }
        match placed.thing {
          :clue(quirk) => <g data-clue={quirk.name}><Clue quirk={quirk}/></g>
          :clutter(item) => <Oddment item={item} is_lit={lighting == :house_lights}/>
        }
      }
    </g>
  </g>
}
