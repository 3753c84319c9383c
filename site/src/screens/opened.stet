// After the knock: the door swings open on the whole room, and on whoever lives there.
import ../art/camera { Camera }
import ../art/clues { ClueIcon }
import ../art/door { Door, door_hue }
import ../art/hallway { Hallway }
import ../art/monster { Monster }
import ../art/parcels { Wrapped }
import ../game
import ../rules/manners { remark, resident_name }
import ../rules/wording { house_number }

const resident_depth = 1340
const furthest_sway = 130.0

pub view Opened(door: Int) {
  live camera = Camera { x: game.sway * furthest_sway, distance: 600.0, focal_length: 540.0 }
  live household = game.round.street.households[door]
  live room = game.round.rooms[door]
  live hue = game.hue_of(door)

  <div id="picture" class="stage">
    <svg
      class="inked"
      viewBox="-500 -290 1000 580"
      role="img"
      aria-label="The whole hallway at No. {house_number(door)}"
      on.pointermove={game.sway_to(2.0 * event.x / event.width - 1.0)}
    >
      <g transform="translate({@camera.x * -0.65} 0)">
        <Hallway room={@room} camera={@camera} hue={@hue} is_door_open={true}/>
        if not game.is_resident_aside {
          <g transform="{@camera.plane(resident_depth)} translate({if @room.is_flipped { -8 } else { 8 }} 100) scale(0.66)">
            <ellipse rx="58" ry="6" fill="black" opacity="0.35" stroke="none"/>
            <Monster household={@household} hue={@hue} is_pleased={game.round.is_right(door)}>
              if game.round.parcel_at(door) is some(parcel) {
                <Wrapped wrapping={parcel.wrapping}/>
              }
            </Monster>
          </g>
        }
      </g>
    </svg>
    <SwingingDoor hue={@hue}/>
  </div>
}

view SwingingDoor(hue: Int) {
  <div class="doorway" style.color="oklch(0.36 0.06 {hue})" aria-hidden="true">
    <div class="leaf">
      <svg class="inked" viewBox="-70 -99 140 198" preserveAspectRatio="none">
        <Door hue={door_hue(hue)} mood={:sulking} annoyance={60}/>
      </svg>
    </div>
  </div>
}

pub view Verdict(door: Int) {
  live household = game.round.street.households[door]
  live is_right = game.round.is_right(door)

  <aside class="paper">
    <header>
      <h2>{resident_name(@household, door)}</h2>
      <button on.click={game.toggle_resident()}>
        if game.is_resident_aside { "Come back" } else { "Step aside" }
      </button>
    </header>
    <div class="verdict" role="status">
      <p class="postmark" class.wrong={not @is_right}>
        if @is_right { "Delivered" } else { "Wrong house" }
      </p>
      if game.round.parcel_at(door) is some(parcel) {
        <q>{remark(game.round.street.households, door, parcel)}</q>
      }
    </div>
    <ul class="quirks">
      for quirk in @household.quirks() { <li><ClueIcon quirk={quirk}/>{quirk.has}</li> }
    </ul>
    if door + 1 < game.round.level.doors {
      <button class="primary" autofocus on.click={game.walk_to(door + 1)}>
        "On to No. {house_number(door + 1)}"
      </button>
    } else {
      <button class="primary" autofocus on.click={game.step_outside()}>"Finish the round"</button>
    }
  </aside>
}
