// The mail slot's temper. Crowd it for long enough and it growls, and then it snaps.
import json { Json }
import random { Rng }

pub const growl_ms = 1000
const sulk_ms = 800
const chew_ms = 3000

// A frame that took longer counts as this long, so a stall can't swallow the warning.
pub const longest_step = 100
pub type Step = Int where 0 <= it <= longest_step

pub type Mood = calm | growling | sulking | chewing

// A slot that has snapped sulks if it missed, and chews if it didn't.
pub fn Mood.is_shut(self) -> Bool { self is :sulking | :chewing }

pub type Slot {
  pub readonly mood: Mood,
  pub readonly growled_ms: Int,
  temper_ms: Int,
  patience_ms: Int,
  shut_ms: Int,
}
  // Every snap has a full second's growl of its own before it. Promises to the player are written
  // in plain numbers, so that they don't change along with the constants above.
  claim if @mood is :sulking | :chewing { @growled_ms >= growl_ms and @growled_ms >= 1000 }
  claim if @mood == :calm { @growled_ms == 0 }
  claim if @mood == :growling { 0 <= @growled_ms < growl_ms }
  claim 2000 <= @patience_ms <= 4500 and @temper_ms >= 0 and 0 <= @shut_ms < 3000
  claim (@mood == :calm) == (@temper_ms < @patience_ms)
  claim @temper_ms < @patience_ms + longest_step and @growled_ms < growl_ms + longest_step
  claim if @mood is :calm | :growling { @shut_ms == 0 }
  claim if @mood == :sulking { @shut_ms < sulk_ms }

// A saved slot can't be read if it lacks a field, or breaks one of those claims.
pub Slot is Json

// How much more crowding it will take before it snaps.
pub spec fn Slot.ms_until_snap(self) -> Int {
  if @mood == :calm { @patience_ms - @temper_ms + growl_ms } else { growl_ms - @growled_ms }
}

// The longest that it can go on hiding the hallway.
pub spec fn Slot.ms_until_open(self) -> Int { 3000 - @shut_ms }

pub proof fn waits_are_short(slot: Slot) {
  claim if slot.mood is :calm | :growling { 0 < slot.ms_until_snap() <= 5500 }
  claim 0 < slot.ms_until_open() <= 3000
}

// What one frame, which took `ms`, may do to a slot without cheating her of her warning.
pub spec fn gives_fair_warning(before: Slot, after: Slot, ms: Int) -> Bool {
  match before.mood {
    :calm => after.mood is :calm | :growling and after.growled_ms == 0

    // However long a frame stalls, it uses up no more than a tenth of the growl.
    :growling => after.mood != :calm and after.growled_ms <= before.growled_ms + min(ms, 100)
    :sulking | :chewing => after.mood == before.mood or after.mood == :calm
  }
}

// What one frame may do to a slot that she isn't at. It gets no nearer to snapping, and if it's
// shut it serves that much of its time.
pub spec fn is_left_in_peace(before: Slot, after: Slot, ms: Int) -> Bool {
  match (before.mood, after.mood) {
    (:calm, :calm) => after.ms_until_snap() >= before.ms_until_snap()
    (:sulking, :sulking) | (:chewing, :chewing) => after.shut_ms == before.shut_ms + ms
    (:sulking, :calm) => before.shut_ms + ms >= 800
    (:chewing, :calm) => before.shut_ms + ms >= 3000
    else => false
  }
}

// Its patience varies, so that she has to listen for the growl and can't just count.
pub fn Slot.new(edit rng: Rng) -> Slot {
  claim result.mood == :calm

  Slot { mood: :calm, growled_ms: 0, temper_ms: 0, patience_ms: 2000 + rng.below(2500), shut_ms: 0 }
}

// How near it is to growling, from 0 to 100.
pub fn Slot.annoyance(self) -> Int { min(100, @temper_ms * 100 / @patience_ms) }

// A growl that she walks away from comes to nothing, and leaves the slot on the brink of another.
pub fn Slot.end_growl(edit self) {
  claim if old @mood == :growling {
    @mood == :calm and @ms_until_snap() == 1001
  } else {
    self == old self
  }

  if @mood != :growling { return }
  self = Slot { ..self, mood: :calm, growled_ms: 0, temper_ms: @patience_ms - 1 }
}

pub fn Slot.advance(edit self, ms: Step, is_crowded: Bool, edit rng: Rng) {
  claim gives_fair_warning(old self, self, ms)

  // Only time that was spent growling counts as a warning.
  claim @growled_ms <= old @growled_ms + (if old @mood == :growling { ms } else { 0 })
  claim if @mood.is_shut() and @mood != old @mood {
    old @mood == :growling and (@mood == :chewing) == is_crowded
  }

  // It has to calm down after a snap, so an old growl is never used again.
  claim if (old @mood).is_shut() { @mood == old @mood or @mood == :calm }
  claim if old @mood == :calm and not is_crowded { @mood == :calm }
  claim if old @mood != :growling and not is_crowded { is_left_in_peace(old self, self, ms) }

  // It never gets stuck: crowding it leads to a snap, and after a snap it opens again.
  claim if is_crowded and old @mood is :calm | :growling and @mood is :calm | :growling {
    @ms_until_snap() <= old @ms_until_snap() - ms or (old @mood, @mood) == (:calm, :growling)
  }

  claim if old @mood is :sulking | :chewing and @mood != :calm {
    @ms_until_open() == old @ms_until_open() - ms
  }

  match @mood {
    :calm if is_crowded => {
      @temper_ms += ms
      if @temper_ms >= @patience_ms { @mood = :growling }
    }
    :calm => @temper_ms = max(0, @temper_ms - ms.ceil_div(3))
    :growling => {
      @growled_ms += ms
      if @growled_ms >= growl_ms {
        @mood = if is_crowded { :chewing } else { :sulking }
      }
    }
    :sulking | :chewing => {
      @shut_ms += ms
      if @shut_ms >= (if @mood == :chewing { chew_ms } else { sulk_ms }) { self = Slot(edit rng) }
    }
  }
}
