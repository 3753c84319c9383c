// The parcels and their labels. At a door, each label is checked against the notes for that door.
import icons { Icon }
import ../art/parcels { ParcelIcon }
import ../game
import ../rules/street { Parcel }
import ../rules/tally { Tally, tally_gossip, tally_hint }
import ../rules/wording { house_number }

pub view Mailbag() {
  live left = game.round.parcels_in_bag()

  <section aria-label="Mailbag" class.at-slot={game.place is :at_slot(_)}>
    <header>
      <h2>"Mailbag"</h2>
      <p>
        if @left == 0 {
          "Every doorstep has a parcel."
        } else {
          "{@left.with_noun("parcel", "parcels")} to leave"
        }
      </p>
      if not game.round.has_knocked {
        <button class="primary end" disabled={@left > 0} on.click={game.knock()}>
          <Icon name={icons.door_open}/>"Knock on the doors"
        </button>
      }
    </header>
    <ul class="parcels">
      for position, parcel in game.round.street.parcels key position {
        <Tag position={position} parcel={parcel}/>
      }
    </ul>
  </section>
}

view Tag(position: Int, parcel: Parcel) {
  live peeked: Int? = if game.place is :at_slot(door) { door } else { none }
  live doorstep = game.round.doorstep_of(position)
  live is_here = @doorstep is not none and @doorstep == game.place.door()
  live verb = if @is_here {
    "Take back"
  } else if @doorstep is none {
    "Leave here"
  } else {
    "Move here"
  }

  <li class="tag" class.here={@is_here} class.elsewhere={@doorstep is not none and not @is_here}>
    <ParcelIcon wrapping={parcel.wrapping}/>
    <h3>{parcel.wrapping.title}</h3>
    <p>"For the one who…"</p>
    <ul class="hints">
      for i, hint in parcel.label.hints key i {
        <Line
          words={hint.words()}
          tally={@peeked.map(door => tally_hint(game.round, hint, door)) else :unknown}
        />
      }
      if parcel.label.gossip is some(gossip) {
        <Line
          words={gossip.words()}
          tally={@peeked.map(door => tally_gossip(game.round, gossip, door)) else :unknown}
        />
      }
    </ul>
    <footer>
      <span class="whereabouts">
        if @doorstep is some(door) { "At No. {house_number(door)}" } else { "In the bag" }
      </span>
      if game.place is :at_slot(door) {
        <button
          class="small"
          aria-label="{@verb}: {parcel.wrapping.title}"
          on.click={game.toggle_parcel(position, door)}
        >
          {@verb}
        </button>
      }
    </footer>
  </li>
}

view Line(words: Str, tally: Tally) {
  <li class={tally.name}>
    match tally {
      :unknown => <Icon name={icons.dot}/>
      :agrees => <span role="img" aria-label="Your notes agree:"><Icon name={icons.check}/></span>
      :disagrees => <span role="img" aria-label="Your notes disagree:"><Icon name={icons.x}/></span>
    }
    {words}
  </li>
}
