// Peeking along one street: where the carrier's eye is, how far she leans, and how each slot feels.
import random { Rng }
import ./sight { Eye, leaning_from, leaning_in, reach_across, reach_up, standing_back }
import ./slot { Slot, Step, gives_fair_warning, is_left_in_peace }

// A lean is measured by the milliseconds that it takes, in or out.
const full_lean = 200
const safe_lean = 100
type Lean = Int where 0 <= it <= full_lean

pub const full_light = 100
pub type Light = Int where 0 <= it <= full_light

const glide_ms = 70

// Where the eye would be if she weren't leaning.
pub data Stance { x: Int = 0, y: Int = 0 }
  where -reach_across <= x <= reach_across and -reach_up <= y <= reach_up

pub fn Stance.nearest(x: Int, y: Int) -> Stance {
  // She can stand wherever the proof of visibility may put her eye.
  claim every eye: Eye {
    if (eye.x, eye.y) == (x, y) { (result.x, result.y) == (x, y) }
  }

  Stance { x: x.clamp(-reach_across, reach_across), y: y.clamp(-reach_up, reach_up) }
}

pub type Peek {
  pub aim: Stance = Stance {},
  pub readonly stance: Stance = Stance {},
  pub readonly lean: Lean = 0,
  // The door that she's at, or was at last.
  pub readonly door: Int = 0,
  pub readonly slots: List<Slot>,
}
  claim 0 <= @door < @slots.size
  // No slot growls but the one where she stands, so no other can snap.
  claim every other, slot in @slots { other == @door or slot.mood != :growling }

pub fn Peek.new(doors: Size, edit rng: Rng) -> Peek {
  require doors > 0
  claim result.is_at_ease() and result.slots.size == doors
  claim every slot in result.slots { slot.mood == :calm }

  var slots = List<Slot>()
  for _ in 0..doors { slots.push(Slot(edit rng)) }

  Peek { slots }
}

// She comes back on the street, so this returns none if a slot is growling.
pub fn Peek.resume(slots: [Slot]) -> Peek? {
  claim if result is some(peek) {
    peek.lean == 0 and peek.slots == slots and peek.slot().mood != :growling
  }

  if slots.is_empty() or slots.any(slot => slot.mood == :growling) { return none }
  Peek { slots }
}

pub fn Peek.slot(self) -> Slot { @slots[@door] }

// She stands back at once, and any growl goes on.
pub fn Peek.end_lean(edit self) {
  claim @lean == 0 and @slots == old @slots and @door == old @door

  @lean = 0
}

// This is what walking away does to a slot.
pub fn Peek.end_lean_and_growl(edit self) {
  claim @lean == 0 and only_ends_growls(old @slots, @slots)

  @lean = 0
  @slots[@door].end_growl()
}

pub fn Peek.walk_to(edit self, door: Int) {
  require 0 <= door < @slots.size
  claim @door == door and @lean == 0 and only_ends_growls(old @slots, @slots)

  @end_lean_and_growl()
  self = Peek { door, slots: @slots }
}

// Coming and going neither soothes a slot, nor shuts or opens one. After a growl that's cut short,
// a moment's crowding brings another, which has its whole second to run.
pub spec fn only_ends_growls(before: [Slot], after: [Slot]) -> Bool {
  after.size == before.size and every door, slot in before {
    if slot.mood == :growling {
      after[door].mood == :calm and after[door].ms_until_snap() == 1001
    } else {
      after[door] == slot
    }
  }
}

pub spec fn Peek.is_at_ease(self) -> Bool { @lean == 0 and @slot().mood == :calm }

// Leaning carries the eye straight toward the slot, so what's in the middle of the view stays
// there.
pub fn Peek.eye(self) -> Eye {
  claim if @lean == 0 {
    result == Eye { x: @stance.x, y: @stance.y, distance: standing_back }
  }

  claim if @lean == full_lean { result == leaning_from(Eye { x: @stance.x, y: @stance.y }) }

  // Any lean widens the view, and a full one makes the slot look half as wide again.
  claim if @lean > 0 { result.distance < standing_back }
  claim if @lean == full_lean { 3 * result.distance <= 2 * standing_back }

  distance = standing_back - (standing_back - leaning_in) * @lean / full_lean
  Eye { x: @stance.x * distance / standing_back, y: @stance.y * distance / standing_back, distance }
}

// How brightly her lantern shines into the hallway.
pub fn Peek.lantern(self) -> Light {
  claim if @lean == 0 or @slot().mood is :sulking | :chewing { result == 0 }
  claim (result == full_light) == (@lean == full_lean and @slot().mood is :calm | :growling)

  if @lean <= safe_lean or @slot().mood.is_shut() { return 0 }
  full_light * (@lean - safe_lean) / (full_lean - safe_lean)
}

// Whether she's on her way in, and any growl is one that began since she set out.
spec fn Peek.is_raising_lantern(self) -> Bool {
  @lean < full_lean and @slot().mood is :calm | :growling and @slot().growled_ms <= @lean
}

pub fn Peek.nudge(edit self, across: Int, up: Int) {
  @aim = Stance.nearest(@aim.x + across, @aim.y + up)
}

pub fn Peek.advance(edit self, ms: Step, is_leaning: Bool, edit rng: Rng) {
  claim gives_fair_warning(old @slot(), @slot(), ms)

  // Leaning at one door never annoys another.
  claim @door == old @door and @slots.size == old @slots.size
  claim every other, slot in old @slots {
    other == @door or is_left_in_peace(slot, @slots[other], ms)
  }

  // She's bitten only while she holds a lean, and always if she's right in when the growl ends.
  claim if old @slot().mood != :chewing and @slot().mood == :chewing { is_leaning }
  claim if old @slot().mood == :growling and is_leaning and @lean == full_lean {
    @slot().mood != :sulking
  }

  // If she never leans, the slot stays open for as long as she likes.
  claim if old @is_at_ease() and not is_leaning { @is_at_ease() }

  // She can lean right in within a quarter of a second, and staying there brings the snap nearer.
  claim if is_leaning and old @slot().mood != :chewing {
    @lean == full_lean or (@lean - old @lean) * 250 >= full_lean * ms
  }

  claim if @lean == full_lean
      and @slot().mood == old @slot().mood
      and @slot().mood is :calm | :growling {
    @slot().ms_until_snap() <= old @slot().ms_until_snap() - ms
  }

  // There's no free look. Any frame that ends with light has brought the snap nearer, unless it's
  // the very one in which the slot opens or begins to growl.
  claim if @lantern() > 0 and @slot().mood == old @slot().mood {
    @slot().ms_until_snap() <= old @slot().ms_until_snap() - ms
  }

  // However cross a calm slot is, leaning in gives her full light with 0.6 seconds still to let go.
  claim if is_leaning and (old @slot().mood == :calm or old @is_raising_lantern()) {
    @is_raising_lantern() or (@lantern() == full_light and @slot().growled_ms <= 300)
  }

  // Whatever she does, a slot that has snapped counts down to opening again.
  claim if old @slot().mood is :sulking | :chewing and @slot().mood != :calm {
    @slot().ms_until_open() == old @slot().ms_until_open() - ms
  }

  // Each frame brings her eye nearer to where she's aiming it, until it's there.
  claim @aim == old @aim
  claim if ms > 0 {
    closes_in(old @stance.x, @stance.x, @aim.x) and closes_in(old @stance.y, @stance.y, @aim.y)
  }

  @stance = Stance.nearest(glide(@stance.x, @aim.x, ms), glide(@stance.y, @aim.y, ms))
  @lean = if is_leaning and @slot().mood != :chewing {
    min(full_lean, @lean + ms)
  } else {
    max(0, @lean - ms)
  }

  // Once she has let go, a snap misses her, even if she's still drawing back.
  is_crowding = @lean > safe_lean and (is_leaning or @slot().mood != :growling)
  for door in 0..@slots.size {
    @slots[door].advance(ms, door == @door and is_crowding, edit rng)
  }
}

spec fn closes_in(before: Int, after: Int, goal: Int) -> Bool {
  after == goal or before < after < goal or goal < after < before
}

// Covers part of the gap, and rounds up so as to arrive in the end.
fn glide(from: Int, to: Int, ms: Step) -> Int {
  stride = ((to - from).abs() * ms).ceil_div(glide_ms + ms)
  if to < from { from - stride } else { from + stride }
}
