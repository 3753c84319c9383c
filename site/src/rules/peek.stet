// Peeking along one street: where the carrier's eye is, how far she leans, and how each slot feels.
import random { Rng }
import ./sight { Eye, leaning_from, leaning_in, reach_across, reach_up, standing_back }
import ./slot { Slot, Step, gives_fair_warning, is_left_in_peace }

// A lean is measured by the milliseconds that it takes, in or out.
const full_lean = 200
const safe_lean = 100
type Lean = Int where 0 <= it <= full_lean

pub const full_light = 100
pub type Light = Int where 0 <= it <= full_light

const glide_ms = 70

// Where the eye would be if she weren't leaning.
pub data Stance { x: Int = 0, y: Int = 0 }
  where -reach_across <= x <= reach_across and -reach_up <= y <= reach_up

pub fn Stance.nearest(x: Int, y: Int) -> Stance {
  // She can stand wherever the proof of visibility may put her eye.
  claim every eye: Eye {
    if (eye.x, eye.y) == (x, y) { (result.x, result.y) == (x, y) }
  }

  Stance { x: x.clamp(-reach_across, reach_across), y: y.clamp(-reach_up, reach_up) }
}

pub type Peek {
  pub aim: Stance = Stance {},
  pub readonly stance: Stance = Stance {},
  pub readonly lean: Lean = 0,
  // The door that she's at, or was at last.
  pub readonly door: Int = 0,
  pub readonly slots: List<Slot>,
}
  claim 0 <= @door < @slots.size
  // No slot growls but the one where she stands, so no other can snap.
  claim every other, slot in @slots { other == @door or slot.mood != :growling }

pub fn Peek.new(doors: Size, edit rng: Rng) -> Peek {
  require doors > 0
  claim result.is_at_ease() and result.slots.size == doors
  claim every slot in result.slots { slot.mood == :calm }

  var slots = List<Slot>()
  for _ in 0..doors { slots.push(Slot(edit rng)) }

  Peek { slots }
}

// She comes back on the street, so this returns none if a slot is growling.
pub fn Peek.resume(slots: [Slot]) -> Peek? {
  claim if result is some(peek) {
    peek.lean == 0 and peek.slots == slots and peek.slot().mood != :growling
  }

  if slots.is_empty() or slots.any(slot => slot.mood == :growling) { return none }
  Peek { slots }
}

pub fn Peek.slot(self) -> Slot { @slots[@door] }

// She stands back at once, and any growl goes on.
pub fn Peek.end_lean(edit self) {
  claim @lean == 0 and @slots == old @slots and @door == old @door

  @lean = 0
}

// This is what walking away does to a slot.
pub fn Peek.end_lean_and_growl(edit self) {
  claim @lean == 0 and only_ends_growls(old @slots, @slots)

  @lean = 0
  @slots[@door].end_growl()
}

pub fn Peek.walk_to(edit self, door: Int) {
  require 0 <= door < @slots.size
  claim @door == door and @lean == 0 and only_ends_growls(old @slots, @slots)

  @end_lean_and_growl()
  self = Peek { door, slots: @slots }
}

// Coming and going neither soothes a slot, nor shuts or opens one. After a growl that's cut short,
// a moment's crowding brings another, which has its whole second to run.
pub spec fn only_ends_growls(before: [Slot], after: [Slot]) -> Bool {
  after.size == before.size and every door, slot in before {
    if slot.mood == :growling {
      after[door].mood == :calm and after[door].ms_until_snap() == 1001
    } else {
      after[door] == slot
    }
  }
}

pub spec fn Peek.is_at_ease(self) -> Bool { @lean == 0 and @slot().mood == :calm }

// Leaning carries the eye straight toward the slot, so what's in the middle of the view stays
// there.
pub fn Peek.eye(self) -> Eye {
  claim if @lean == 0 {
    result == Eye { x: @stance.x, y: @stance.y, distance: standing_back }
  }

  claim if @lean == full_lean { result == leaning_from(Eye { x: @stance.x, y: @stance.y }) }

  // Any lean widens the view, and a full one makes the slot look half as wide again.
  claim if @lean > 0 { result.distance < standing_back }
  claim if @lean == full_lean { 3 * result.distance <= 2 * standing_back }

  distance = standing_back - (standing_back - leaning_in) * @lean / full_lean
  Eye { x: @stance.x * distance / standing_back, y: @stance.y * distance / standing_back, distance }
}

// How brightly her lantern shines into the hallway.
pub fn Peek.lantern(self) -> Light {
  claim if @lean == 0 or @slot().mood is :sulking | :chewing { result == 0 }
  claim (result == full_light) == (@lean == full_lean and @slot().mood is :calm | :growling)

  if @lean <= safe_lean or @slot().mood.is_shut() { return 0 }
  full_light * (@lean - safe_lean) / (full_lean - safe_lean)
}

pub fn Peek.nudge(edit self, across: Int, up: Int) {
  @aim = Stance.nearest(@aim.x + across, @aim.y + up)
}

pub fn Peek.advance(edit self, ms: Step, is_leaning: Bool, edit rng: Rng) {
  claim bites_fairly(old self, self, ms, is_leaning)
  claim leaves_other_slots_in_peace(old self, self, ms)
  claim gives_light_at_a_price(old self, self, ms, is_leaning)
  claim glides_to_her_aim(old self, self, ms)

  @stance = Stance.nearest(glide(@stance.x, @aim.x, ms), glide(@stance.y, @aim.y, ms))
  @lean = if is_leaning and @slot().mood != :chewing {
    min(full_lean, @lean + ms)
  } else {
    max(0, @lean - ms)
  }

  // Once she has let go, a snap misses her, even if she's still drawing back.
  is_crowding = @lean > safe_lean and (is_leaning or @slot().mood != :growling)
  for door in 0..@slots.size {
    // A growl runs on, whether or not she's crowding the slot.
    invariant if door > @door and old @slot().mood == :growling and @slot().mood == :growling {
      @slot().growled_ms == old @slot().growled_ms + ms
    }

    @slots[door].advance(ms, door == @door and is_crowding, edit rng)
  }
}

// Covers part of the gap, and rounds up so as to arrive in the end.
fn glide(from: Int, to: Int, ms: Step) -> Int {
  stride = ((to - from).abs() * ms).ceil_div(glide_ms + ms)
  if to < from { from - stride } else { from + stride }
}

// What one frame may do to the slot where she stands.
spec fn bites_fairly(before: Peek, after: Peek, ms: Int, is_leaning: Bool) -> Bool {
  (was, mood) = (before.slot().mood, after.slot().mood)
  bites_only_a_held_lean = if was != :chewing and mood == :chewing { is_leaning }
  never_misses_a_full_lean = if was == :growling and is_leaning and after.lean == full_lean {
    mood != :sulking
  }

  stays_open_if_she_never_leans = if before.is_at_ease() and not is_leaning { after.is_at_ease() }
  counts_down_to_opening = if was is :sulking | :chewing and mood != :calm {
    after.slot().ms_until_open() == before.slot().ms_until_open() - ms
  }

  gives_fair_warning(before.slot(), after.slot(), ms)
    and bites_only_a_held_lean
    and never_misses_a_full_lean
    and stays_open_if_she_never_leans
    and counts_down_to_opening
}

// Leaning at one door never annoys another.
spec fn leaves_other_slots_in_peace(before: Peek, after: Peek, ms: Int) -> Bool {
  after.door == before.door
    and after.slots.size == before.slots.size
    and every other, slot in before.slots {
      other == after.door or is_left_in_peace(slot, after.slots[other], ms)
    }
}

spec fn gives_light_at_a_price(before: Peek, after: Peek, ms: Int, is_leaning: Bool) -> Bool {
  // She can lean right in within a quarter of a second.
  is_quick = if is_leaning and before.slot().mood != :chewing {
    after.lean == full_lean or (after.lean - before.lean) * 250 >= full_lean * ms
  }

  // Any frame that ends with light, as one at full lean does, has brought the snap nearer, unless
  // it's the very one in which the slot opens or begins to growl.
  is_never_free = if after.lantern() > 0 and after.slot().mood == before.slot().mood {
    after.slot().ms_until_snap() <= before.slot().ms_until_snap() - ms
  }

  // However cross a calm slot is, leaning in gives her full light by 0.3 seconds into any growl,
  // which leaves her 0.7 to let go.
  comes_in_time = if is_leaning and (before.slot().mood == :calm or before.is_raising_lantern()) {
    after.is_raising_lantern() or (after.lantern() == full_light and after.slot().growled_ms <= 300)
  }

  is_quick and is_never_free and comes_in_time
}

// Whether she's on her way in, and any growl is one that began since she set out.
spec fn Peek.is_raising_lantern(self) -> Bool {
  @lean < full_lean and @slot().mood is :calm | :growling and @slot().growled_ms <= @lean
}

// Each frame brings her eye nearer to where she's aiming it, until it's there.
spec fn glides_to_her_aim(before: Peek, after: Peek, ms: Int) -> Bool {
  after.aim == before.aim
    and if ms > 0 {
      closes_in(before.stance.x, after.stance.x, after.aim.x)
        and closes_in(before.stance.y, after.stance.y, after.aim.y)
    }
}

spec fn closes_in(before: Int, after: Int, goal: Int) -> Bool {
  after == goal or before < after < goal or goal < after < before
}
