// On the pavement, choosing a door.
import ../address
import ../art/clues { ClueIcon }
import ../art/monster { Monster }
import ../art/parcels { Wrapped }
import ../art/town { House, Sky }
import ../game
import ../rules/route { Level }
import ../rules/wording { clock_time, house_number }
import ../saving

pub view Outside() {
  <div class="stage">
    <Sky/>
    <h2 class="street-sign">{game.round.level.title}</h2>
    <div class="houses">
      for door in 0..game.round.level.doors { <Address door={door}/> }
    </div>
  </div>
}

view Address(door: Int) {
  live hue = game.hue_of(door)
  live is_dark = game.round.is_dark(door)
  live verb = if game.round.has_knocked { "Visit" } else { "Peek into" }

  <button
    class="plain house"
    aria-label="{@verb} No. {house_number(door)}{if @is_dark { ", which is dark" } else { "" }}"
    on.click={game.walk_to(door)}
  >
    if not game.round.has_knocked { <Noted door={door}/> }
    <House
      door={door}
      hue={@hue}
      floors={max(1, game.round.level.doors - 3)}
      is_open={game.round.has_knocked}
      is_dark={@is_dark}
    >
      if game.round.has_knocked {
        <g transform="translate(0 -5) scale(0.8)">
          <Monster
            household={game.round.street.households[door]}
            hue={@hue}
            is_pleased={game.round.is_right(door)}
          />
        </g>
      } else if game.round.parcel_at(door) is some(parcel) {
        <g transform="translate(-44 4)"><Wrapped wrapping={parcel.wrapping}/></g>
      }
    </House>
    <span class="plate">"No. {house_number(door)}"</span>
  </button>
}

view Noted(door: Int) {
  notes = game.round.notes(door)

  if not notes.is_empty() {
    <span class="noted" title={notes.map(quirk => quirk.title).join(", ")}>
      for quirk in notes { <ClueIcon quirk={quirk}/> }
    </span>
  }
}

pub view Orders() {
  live next_door = game.round.first_bare_doorstep() else 0

  <aside class="paper">
    <h2>"Tonight's round"</h2>
    if address.is_town_unknown {
      <p class="news">
        <b>"There's no such town,"</b>
        " so these neighbors were picked at random. Towns run from 0 to {u32.max_value()}."
      </p>
    }
    <Briefing level={game.round.level}/>
    <ol class="steps">
      <li>
        <b>"Pick a door"</b>
        " and peer through its slot. Hats, coats and boots give away who lives there. Check the mirror, too."
      </li>
      <li><b>"Lean in"</b>" to see more. When the slot growls, pull back."</li>
      <li><b>"Leave each parcel"</b>" at the one house that fits its label. Then knock."</li>
    </ol>
    <p class="bonus">
      "You win a stamp for getting them all right. Then there's one more if you weren't bitten, and one if you peeked for no longer than {clock_time(game.round.level.par_seconds)}."
    </p>
    if saving.is_street_unsaved {
      <p role="alert"><b>"This browser can't save your street, so don't reload."</b></p>
    }
    <button class="primary" on.click={game.walk_to(@next_door)}>
      "Creep up to No. {house_number(@next_door)}"
    </button>
  </aside>
}

// By the later streets she knows why she's snooping, so their own rules take that space.
view Briefing(level: Level) {
  if level.gossip_pairs == 0 and level.dark_houses == 0 {
    <p>
      "Monsters don't put names on their doors, or addresses on their parcels. You'll have to snoop."
    </p>
  }
  if level.gossip_pairs > 0 {
    <p class="news">
      <b>"Gossip."</b>
      " “Lives next to…” speaks of the houses on either side, never of the resident. It's ticked from your notes next door."
    </p>
  }
  if level.dark_houses > 0 {
    <p class="news">
      <b>"Dark hallways."</b>
      " {level.dark_houses} houses are unlit. Aim at a glint, and lean in to raise your lantern."
    </p>
  }
}
