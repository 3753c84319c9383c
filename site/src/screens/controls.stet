// Turns the keys, the mouse, fingers and pens into the movement of the carrier's eye, and her lean.
import ../game
import ../rules/peek { Stance }
import ../rules/sight { reach_across, reach_up }
import ../rules/slot { Step }

const sway_per_press = 0.25

type Control = left | right | up | down | lean

table control_for(key: Str) -> Control? {
  "ArrowLeft" or "a" or "A"  => :left
  "ArrowRight" or "d" or "D" => :right
  "ArrowUp" or "w" or "W"    => :up
  "ArrowDown" or "s" or "S"  => :down
  " "                        => :lean
  else                       => none
}

// Keys are kept by their place on the keyboard, since what one types can change while it's down.
var held_keys = Map<Text, Control>()
var is_pointer_leaning = false
var is_pen_on_door = false

pub live is_leaning = @is_pointer_leaning or is_held(:lean)

fn is_held(control: Control) -> Bool { @held_keys.any((_, held) => held == control) }

// She stands back at once, so that an interruption doesn't annoy the slot.
pub fn release_all() {
  @held_keys.clear()
  @is_pointer_leaning = false
  @is_pen_on_door = false
  game.end_lean()
}

pub fn key_down(event: KeyEvent) {
  // A Mac doesn't report a key that's let go while Command is down.
  if event.meta { @held_keys.clear() }
  if event.ctrl or event.alt or event.meta { return }
  control = control_for(event.key) else return
  match (game.place, control) {
    // Space may still be down from the last door, and she has to arrive without leaning.
    (:at_slot(_), :lean) if event.repeat => {}
    (:at_slot(_), _) => @held_keys[event.code] = control
    (:at_open_door(_), :left) => game.sway_to(game.sway - sway_per_press)
    (:at_open_door(_), :right) => game.sway_to(game.sway + sway_per_press)
    else => return
  }

  event.prevent_default()
}

pub fn key_up(event: KeyEvent) {
  // Otherwise, letting go of Space would press whichever button has the focus.
  if @held_keys.swap_remove(event.code) is not none { event.prevent_default() }
}

// Any pointer leans for as long as it holds the lean button.
pub fn press_lean_button() { @is_pointer_leaning = true }

pub fn release_lean_button() { @is_pointer_leaning = false }

// Only a mouse can be counted on to move without being pressed, so only its press on the door
// leans.
pub fn press_door(event: PointerEvent) {
  if is_mouse(event) and event.button == 0 { @is_pointer_leaning = true }
  @is_pen_on_door = event.pen
  if event.pen and is_door_dark() { follow_pointer(event) }
}

pub fn release_door(event: PointerEvent) {
  if is_mouse(event) { @is_pointer_leaning = false }
  @is_pen_on_door = false
}

pub fn cancel_door_press() {
  @is_pointer_leaning = false
  @is_pen_on_door = false
}

// A mouse sends no pointerup while another of its buttons is down, so its mouseup lets go too.
pub fn release_mouse(event: PointerEvent) {
  if event.button == 0 { @is_pointer_leaning = false }
}

pub fn follow_mouse(event: PointerEvent) {
  if is_mouse(event) { follow_pointer(event) }
}

// In the dark, a pen has to keep her aim as it hovers across the door to the lean button.
pub fn follow_finger_or_pen(event: PointerEvent) {
  if event.pen and not @is_pen_on_door and is_door_dark() { return }
  if not is_mouse(event) { follow_pointer(event) }
}

fn is_mouse(event: PointerEvent) -> Bool { not event.touch and not event.pen }

fn is_door_dark() -> Bool { game.place is :at_slot(door) and game.round.is_dark(door) }

// The mouse is the eye. A finger drags the eye instead, so that it needn't cover the slot.
fn follow_pointer(event: PointerEvent) {
  if event.touch {
    game.nudge_eye(
      span(event.dx / event.width, reach_across),
      span(-event.dy / event.height, reach_up),
    )
  } else {
    across = span(event.x / event.width - 0.5, reach_across)
    game.aim_eye(Stance.nearest(across, span(0.5 - event.y / event.height, reach_up)))
  }
}

// The picture spans a little more than her reach, so the pointer can stay clear of its edges.
fn span(fraction: F64, reach: Int) -> Int {
  (fraction * 2.2 * F64(reach)).round().to_int_clamped(-2 * reach, 2 * reach)
}

pub fn advance(ms: Step) {
  // A frame's time is counted once, so the growl can't run fast.
  claim game.keep_peeking.calls.size == 1
  claim before game.keep_peeking(step, _) { step == ms }

  game.nudge_eye(axis(:left, :right) * ms * 3 / 2, axis(:down, :up) * ms * 3 / 4)
  game.keep_peeking(ms, @is_leaning)
}

fn axis(backward: Control, forward: Control) -> Int {
  (if is_held(forward) { 1 } else { 0 }) - (if is_held(backward) { 1 } else { 0 })
}
