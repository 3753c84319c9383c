// At a door, with one eye to the slot.
import icons { Icon }
import ../art/camera { Camera }
import ../art/door { Door, door_hue }
import ../art/hallway { Hallway }
import ../art/shapes { Eyeball, brass }
import ../game
import ../rules/slot { Mood, longest_step }
import ../rules/wording { house_number }
import ./controls

table caption(mood: Mood, is_stirring: Bool) -> Str {
  :calm     | false => "The slot is asleep."
  :calm     | true  => "The slot is stirring…"
  :growling | _     => "GRRRR! Pull back!"
  :sulking  | _     => "SNAP! It missed you."
  :chewing  | _     => "CHOMP! It got your cap."
}

pub view Peeking(door: Int) {
  // A slot that was shut when she came mustn't jolt, as if it had snapped again.
  var has_growled = false
  live camera = Camera.at(game.peek.eye())
  live room = game.round.rooms[door]
  live is_dark = game.round.is_dark(door)
  live hue = game.hue_of(door)
  live mood = game.peek.slot().mood
  live annoyance = game.peek.slot().annoyance()

  task animate {
    controls.release_all()
    var last_frame = (await Window.next_frame()).round()
    loop {
      now = (await Window.next_frame()).round()
      controls.advance((now - last_frame).to_int_clamped(0, longest_step))
      last_frame = now
    }
  }

  // Space leans even if she has scrolled away, and she may have the sound off.
  task show_growl {
    run while @mood == :growling

    @has_growled = true
    Window.scroll_into_view("picture")
  }

  // Whatever is let go in another window is never reported. She can still see this one, so a growl
  // runs its course.
  task let_go_when_unfocused {
    loop {
      await Window.wait_for(["blur"])
      controls.release_all()
    }
  }

  // In another tab or page she can't see a growl, and its sound would run out without her.
  task let_go_and_end_growl_when_hidden {
    loop {
      await Window.wait_for(["visibilitychange", "pagehide"])
      controls.release_all()
      game.end_lean_and_growl()
    }
  }

  // The mouse is followed even over the lean button. A finger or a pen only goes there to lean, so
  // they're followed just on the door.
  <div
    id="picture"
    class="stage peeking mood-{@mood.name}"
    class.snapped={@has_growled and @mood.is_shut()}
    on.pointermove={controls.follow_mouse(event)}
    on.mouseup={controls.release_mouse(event)}
  >
    <svg
      class="inked"
      viewBox="-500 -310 1000 580"
      preserveAspectRatio="xMidYMid slice"
      role="img"
      aria-label="The mail slot at No. {house_number(door)}"
      on.pointermove={controls.follow_finger_or_pen(event)}
      on.pointerdown={controls.press_door(event)}
      on.pointerup={controls.release_door(event)}
      on.pointercancel={controls.cancel_door_press()}
      on.contextmenu.prevent={}
    >
      <Hallway
        room={@room}
        camera={@camera}
        hue={@hue}
        lighting={if @is_dark { :lantern(game.peek.lantern()) } else { :house_lights }}
      />
      <g transform={@camera.plane(0)}>
        <Door hue={door_hue(@hue)} mood={@mood} annoyance={@annoyance}/>
      </g>
    </svg>
    <Directions is_dark={@is_dark}/>
    <EyeGauge/>
    <p class="caption" role="status">{caption(@mood, @annoyance > 25)}</p>
    <LeanButton/>
  </div>
}

view Directions(is_dark: Bool) {
  <p class="directions" class.faded={game.peek.lean > 0 or game.peek.slot().mood == :growling}>
    <b class="for-mouse">
      "Move your eye with the mouse or the arrow keys. Hold a click or Space to lean in."
    </b>
    <b class="for-touch">"Drag on the door to move your eye."</b>
    if is_dark {
      <b class="for-dark">"It's dark. Aim at a glint, and lean in for light."</b>
    } else {
      "Go high to see the floor, and left to see the right."
    }
  </p>
}

// A small map of where her eye is, with the slot in the middle.
view EyeGauge() {
  <svg class="gauge inked" viewBox="-52 -40 104 80" aria-hidden="true">
    <rect x="-14" y="-4" width="28" height="8" rx="2" fill={brass}/>
    <Eyeball
      x={game.peek.stance.x / 40}
      y={-game.peek.stance.y / 40}
      radius={9 + game.peek.lean / 60}
    />
  </svg>
}

// Stet keeps a pressed pointer on an element that also has `on.pointermove`. So the empty handler
// lets this hear her let go, even if she has slid off the button.
view LeanButton() {
  <button
    class="lean"
    aria-pressed={controls.is_leaning}
    on.pointerdown={controls.press_lean_button()}
    on.pointermove={}
    on.pointerup={controls.release_lean_button()}
    on.pointercancel={controls.release_lean_button()}
    on.contextmenu.prevent={}
  >
    <Icon name={icons.scan_eye}/>"Hold to lean in"
  </button>
}
