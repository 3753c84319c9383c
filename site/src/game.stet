// The state of the game: the street that she's on, and how its slots feel.
import random { Rng }
import router
import storage
import ./rules/household { Quirk }
import ./rules/peek { Peek, Stance }
import ./rules/progress { Progress }
import ./rules/round { Round }
import ./rules/route { Level }
import ./rules/save { Logbook, Resumed, Save }
import ./rules/slot { Step, gives_fair_warning }
import ./rules/stamps { Stamps }
import ./sound
import ./visits

pub type Place = outside | at_slot(door: Int) | at_open_door(door: Int)

pub fn Place.door(self) -> Int? {
  match self {
    :outside => none
    :at_slot(door) | :at_open_door(door) => door
  }
}

live saved = storage.slot("progress", Progress {})
pub live progress = @saved.value

// An address such as /?town=7 always starts with the same households.
var town = town_in_address()
pub live is_town_unknown = @town is none and router.query("town") is not none

// Each tab keeps its own street, and takes it up again when the page opens.
live saved_street = storage.slot<Save?>("street", none, area: :session, shows_notice: false)

// The street shows this. The usual notice would come each second, and could cover a growl.
pub live is_street_unsaved = @saved_street.has_failed

var opening = resume_or_deal(
  if visits.missed_visit(@town) is some(missed) { missed.save } else { @saved_street.value }
)

pub var round = @opening.round
pub var place = Place.outside
pub var peek = @opening.peek

// A view that a reload would reset, such as the Route, takes this as its key.
pub var catch_ups = 0

// This gives a slot new patience after a snap. It has its own stream, so as not to repeat the old.
var rng = random.stream(@round.seed, 1)

// At an open door she can sway, from -1 on the left to 1 on the right, to see round the resident.
pub var sway = 0.0
pub var is_resident_aside = false

// The clock and the tempers change at each frame, so they wait for the next second, or for a growl,
// a snap or a step away. All else is saved at once.
task keep_street {
  restart on Logbook { ..Logbook.of_round(@round), peeking_ms: 0 },
    @round.seconds(),
    @peek.slot().mood,
    @place

  save_street()
}

// Back or Forward can bring this page to life again, just as she left it.
task come_back {
  loop {
    await Window.wait_for(["pageshow"])
    if visits.later_visit(@town) is some(later) { catch_up(later.save) }

    // Another town may have taken this one's place in the save.
    save_street()
  }
}

fn save_street() {
  save = Save.of_street(@town, @round, @peek)
  @saved_street.set(save)
  visits.record(@town, save)
}

// Takes the street up where another page left it, as a reload would.
fn catch_up(save: Save?) {
  sound.cut_off()
  @saved.read_again()
  latest = resume_or_deal(save)
  @place = :outside
  @round = latest.round
  @peek = latest.peek
  @catch_ups += 1
}

fn resume_or_deal(save: Save?) -> Resumed {
  if save?.resume(@town, @progress) is some(resumed) { return resumed }
  fresh = Round(@progress.furthest(), @town else Random.below(1_000_000_000))
  Resumed { round: fresh, peek: first_peek(fresh) }
}

fn town_in_address() -> Int? { Int(try u32.of(try router.query("town")?.to_int())) }

fn first_peek(fresh: Round) -> Peek {
  var dice = random.new(fresh.seed)
  Peek(fresh.level.doors, edit dice)
}

pub fn start(level: Level) {
  @place = :outside
  @round = Round(level, @round.seed + 1)
  @peek = first_peek(@round)
}

// A house's color depends only on where it stands, so it's never a clue.
pub fn hue_of(door: Int) -> Int { (190 + 137 * door + 47 * Int(@round.level)) % 360 }

// Ends her lean, and silences any growl, which comes to nothing.
pub fn leave_slot_alone() {
  if @peek.slot().mood == :growling { sound.cut_off() }
  @peek.walk_away()
}

pub fn step_outside() {
  leave_slot_alone()
  @place = :outside
}

pub fn visit(door: Int) {
  if @place.door() == door { return }
  if @round.has_knocked { return open_door(door) }
  step_outside()
  @peek.walk_to(door)
  @place = :at_slot(door)
}

pub fn knock() {
  if not @round.knock() { return }
  (level, stamps) = (@round.level, Stamps.won_in(@round).count())
  @saved.change(it => it.record(level, stamps))
  step_outside()
  open_door(0)
}

fn open_door(door: Int) {
  @place = :at_open_door(door)
  @sway = 0.0
  @is_resident_aside = false
  sound.answer_door(@round.is_right(door))
}

pub fn toggle_note(quirk: Quirk, door: Int) { @round.toggle_note(quirk, door) }

pub fn toggle_parcel(parcel: Int, door: Int) {
  @round.toggle_parcel(parcel, door)
  sound.thud()
}

pub fn aim_eye(aim: Stance) { @peek.aim = aim }

pub fn nudge_eye(across: Int, up: Int) { @peek.nudge(across, up) }

pub fn sway_to(side: F64) { @sway = side.clamp(-1.0, 1.0) }

pub fn toggle_resident() { @is_resident_aside = not @is_resident_aside }

pub fn jump_back() { @peek.jump_back() }

pub fn keep_peeking(ms: Step, is_leaning: Bool) {
  claim play_frame.calls.size == 1
  claim before play_frame(_, step, leans, _) { step == ms and leans == is_leaning }

  @round.peeking_ms += ms
  if play_frame(edit @peek, ms, is_leaning, edit @rng) { @round.bites += 1 }
}

// Moves a visit on by one frame, with its sounds, and returns whether she was bitten. It's given
// the vars that it changes, since a claim about a var can't be proved.
fn play_frame(edit state: Peek, ms: Step, is_leaning: Bool, edit dice: Rng) -> Bool {
  spec was = old state.slot().mood
  claim gives_fair_warning(old state.slot(), state.slot(), ms)
  claim result == (was == :growling and state.slot().mood == :chewing)

  // No bite is counted once she has let go, and never leaning never wakes the slot.
  claim if result { is_leaning }
  claim if (old state).is_at_ease() and not is_leaning { state.is_at_ease() }

  // She hears a growl just when one begins, and a snap or a bite just when one ends.
  claim (sound.growl called) == (was == :calm and state.slot().mood != :calm)
  claim (sound.snap called) == (was == :growling and state.slot().mood != :growling)
  claim (sound.bite called) == result

  before = state.slot().mood
  state.advance(ms, is_leaning, edit dice)
  if state.slot().mood == before { return false }

  match state.slot().mood {
    :calm => {}
    :growling => sound.growl()
    :sulking => sound.snap()
    :chewing => sound.bite()
  }

  state.slot().mood == :chewing
}
