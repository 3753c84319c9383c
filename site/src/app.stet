// The frame of the page, and which screen goes in it.
import icons { Icon }
import ./game
import ./rules/slot { Slot }
import ./rules/wording { clock_time, house_number }
import ./saving
import ./screens/controls
import ./screens/mailbag { Mailbag }
import ./screens/notebook { Notebook }
import ./screens/opened { Opened, Verdict }
import ./screens/outside { Orders, Outside }
import ./screens/peeking { Peeking }
import ./screens/results { Results }
import ./screens/route_map { RouteButton }
import ./sound

// No handler or task can move the slot on, or make its sounds, except by the proved way.
claim never uses Slot.advance except [game.play_frame]
claim never uses game.play_frame except [game.keep_peeking]
claim never uses game.keep_peeking except [controls.advance]
claim never uses sound.growl except [game.play_frame]
claim never uses sound.snap except [game.play_frame]

view Page() {
  // On a small screen, the button that she pressed may be a long way below the picture.
  task show_picture {
    restart on game.place, game.round.has_knocked

    await next_draw()
    Window.scroll_into_view("top")

    // If there isn't room for both, a door matters more than the header.
    if game.place != :outside { Window.scroll_into_view("picture") }
  }

  <div
    class="page dark"
    on.keydown={
      sound.wake()
      controls.key_down(event)
    }
    on.keyup={controls.key_up(event)}
    on.pointerdown={sound.wake()}
    on.pointerup={sound.wake()}
  >
    <header id="top">
      <h1>"Through the Mail Slot"</h1>
      <Signpost/>
      <Score/>
      <div class="tools"><RouteButton key={saving.catch_ups}/><SoundButton/></div>
    </header>
    <main>
      match game.place {
        :outside => {
          <Outside/>
          if game.round.has_knocked { <Results/> } else { <Orders/> }
        }
        :at_slot(door) => {
          <Peeking key={door} door={door}/>
          <Notebook door={door}/>
        }
        :at_open_door(door) => {
          <Opened key={door} door={door}/>
          <Verdict key={door} door={door}/>
        }
      }
      <Mailbag/>
    </main>
  </div>
}

view Signpost() {
  <nav class="segmented" aria-label="Walk to">
    <button aria-pressed={game.place == :outside} on.click={game.step_outside()}>"Street"</button>
    for door in 0..game.round.level.doors {
      <button
        aria-label="No. {house_number(door)}"
        aria-pressed={game.place.door() == door}
        on.click={game.walk_to(door)}
      >
        <span class="wide-only">"No."</span>"{house_number(door)}"
      </button>
    }
  </nav>
}

view Score() {
  <p class="score">
    <span id="time">
      <Icon name={icons.timer}/>
      "{clock_time(game.round.seconds())} / {clock_time(game.round.level.par_seconds)}"
    </span>
    <span id="bites">
      <Icon name={icons.bandage}/>{game.round.bites.with_noun("bite", "bites")}
    </span>
  </p>
}

view SoundButton() {
  <button
    class="ghost icon"
    aria-label={if sound.is_muted { "Turn sound on" } else { "Turn sound off" }}
    on.click={sound.toggle()}
  >
    <Icon name={if sound.is_muted { icons.volume_x } else { icons.volume_2 }}/>
  </button>
}
