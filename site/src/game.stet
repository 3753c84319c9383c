// The state of the game: the street that she's on, and how its slots feel.
import random { Rng }
import ./rules/household { Quirk }
import ./rules/peek { Peek, Stance }
import ./rules/round { Round }
import ./rules/route { Level }
import ./rules/save { Resumed }
import ./rules/slot { Step, gives_fair_warning }
import ./rules/stamps { Stamps }
import ./saving
import ./sound

pub type Place = outside | at_slot(door: Int) | at_open_door(door: Int)

pub fn Place.door(self) -> Int? {
  match self {
    :outside => none
    :at_slot(door) | :at_open_door(door) => door
  }
}

var opening = saving.opening_street()
pub var round = @opening.round
pub var place = Place.outside
pub var peek = @opening.peek

// This gives a slot new patience after a snap. It has its own stream, so as not to repeat the old.
var rng = random.stream(@round.seed, 1)

// At an open door she can sway, from -1 on the left to 1 on the right, to see round the resident.
pub var sway = 0.0
pub var is_resident_aside = false

pub fn fresh_street(level: Level, seed: Int) -> Resumed {
  var dice = random.new(seed)
  Resumed { round: Round(level, seed), peek: Peek(level.doors, edit dice) }
}

pub fn take_up(take street: Resumed) {
  @place = :outside
  @round = street.round
  @peek = street.peek
}

pub fn start(level: Level) { take_up(fresh_street(level, @round.seed + 1)) }

// A house's color depends only on where it stands, so it's never a clue.
pub fn hue_of(door: Int) -> Int { (190 + 137 * door + 47 * Int(@round.level)) % 360 }

pub fn end_lean() { @peek.end_lean() }

// The growl falls silent, and comes to nothing.
pub fn end_lean_and_growl() {
  if @peek.slot().mood == :growling { sound.cut_off() }
  @peek.end_lean_and_growl()
}

pub fn step_outside() {
  end_lean_and_growl()
  @place = :outside
}

pub fn walk_to(door: Int) {
  if @place.door() == door { return }
  if @round.has_knocked { return open_door(door) }
  step_outside()
  @peek.walk_to(door)
  @place = :at_slot(door)
}

pub fn knock() {
  if not @round.knock() { return }
  saving.save_stamps(@round.level, Stamps.won_in(@round).count())
  step_outside()
  open_door(0)
}

fn open_door(door: Int) {
  @place = :at_open_door(door)
  @sway = 0.0
  @is_resident_aside = false
  sound.answer_door(@round.is_right(door))
}

pub fn toggle_note(quirk: Quirk, door: Int) { @round.toggle_note(quirk, door) }

pub fn toggle_parcel(parcel: Int, door: Int) {
  @round.toggle_parcel(parcel, door)
  sound.thud()
}

pub fn aim_eye(aim: Stance) { @peek.aim = aim }

pub fn nudge_eye(across: Int, up: Int) { @peek.nudge(across, up) }

pub fn sway_to(side: F64) { @sway = side.clamp(-1.0, 1.0) }

pub fn toggle_resident() { @is_resident_aside = not @is_resident_aside }

pub fn keep_peeking(ms: Step, is_leaning: Bool) {
  claim play_frame.calls.size == 1
  claim before play_frame(_, step, leans, _) { step == ms and leans == is_leaning }

  @round.peeking_ms += ms
  if play_frame(edit @peek, ms, is_leaning, edit @rng) { @round.bites += 1 }
}

// Moves her peeking on by a frame, with its sounds, and returns whether she was bitten. It's given
// the vars that it changes, since a claim about a var can't be proved.
fn play_frame(edit state: Peek, ms: Step, is_leaning: Bool, edit dice: Rng) -> Bool {
  spec was = old state.slot().mood
  claim gives_fair_warning(old state.slot(), state.slot(), ms)
  claim result == (was == :growling and state.slot().mood == :chewing)

  // No bite is counted once she has let go, and never leaning never wakes the slot.
  claim if result { is_leaning }
  claim if (old state).is_at_ease() and not is_leaning { state.is_at_ease() }

  // She hears a growl just when one begins, and a snap or a bite just when one ends.
  claim (sound.growl called) == (was == :calm and state.slot().mood != :calm)
  claim (sound.snap called) == (was == :growling and state.slot().mood != :growling)
  claim (sound.bite called) == result

  before = state.slot().mood
  state.advance(ms, is_leaning, edit dice)
  if state.slot().mood == before { return false }

  match state.slot().mood {
    :calm => {}
    :growling => sound.growl()
    :sulking => sound.snap()
    :chewing => sound.bite()
  }

  state.slot().mood == :chewing
}
