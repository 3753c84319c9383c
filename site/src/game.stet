// The state of the game: the street that she's on, and the slot that she's at.
import random
import router
import storage
import ./rules/household { Quirk }
import ./rules/peek { Peek, Stance }
import ./rules/progress { Progress }
import ./rules/round { Round }
import ./rules/route { Level }
import ./rules/slot { Step }
import ./sound

pub type Place = outside | at_slot(door: Int) | at_open_door(door: Int)

pub fn Place.door(self) -> Int? {
  match self {
    :outside => none
    :at_slot(door) | :at_open_door(door) => door
  }
}

live saved = storage.slot("progress", Progress {})
pub live progress = @saved.value

// An address such as /?town=7 always starts with the same households.
var seed = town_in_address() else Random.below(1_000_000_000)
var rng = random.new(@seed)

pub var round = Round(@progress.furthest(), @seed)
pub var place = Place.outside
pub var peek = first_peek(@seed)

fn town_in_address() -> Int? { Int(try u32.of(try router.query("town")?.to_int())) }

fn first_peek(town: Int) -> Peek {
  var dice = random.new(town)
  Peek(edit dice)
}

pub fn start(level: Level) {
  @seed += 1
  @place = :outside
  @round = Round(level, @seed)
}

// A house's color depends only on where it stands, so it's never a clue.
pub fn hue_of(door: Int) -> Int { (190 + 137 * door + 47 * Int(@round.level)) % 360 }

pub fn step_outside() { @place = :outside }

pub fn visit(door: Int) {
  if @place.door() == door { return }
  if @round.has_knocked { return open_door(door) }
  @peek = Peek(edit @rng)
  @place = :at_slot(door)
}

pub fn knock() {
  if not @round.knock() { return }
  (level, stamps) = (@round.level, @round.stamps().count())
  @saved.change(it => it.record(level, stamps))
  open_door(0)
}

fn open_door(door: Int) {
  @place = :at_open_door(door)
  sound.answer_door(@round.is_right(door))
}

pub fn toggle_note(quirk: Quirk, door: Int) { @round.toggle_note(quirk, door) }

pub fn toggle_parcel(parcel: Int, door: Int) {
  @round.toggle_parcel(parcel, door)
  sound.thud()
}

pub fn aim_eye(aim: Stance) { @peek.aim = aim }

pub fn nudge_eye(across: Int, up: Int) { @peek.nudge(across, up) }

pub fn jump_back() { @peek.jump_back() }

pub fn keep_peeking(ms: Step, is_leaning: Bool) {
  before = @peek.slot.mood
  @peek.advance(ms, is_leaning, edit @rng)
  @round.peeking_ms += ms
  if @peek.slot.mood == before { return }

  match @peek.slot.mood {
    :calm => {}
    :growling => sound.growl()
    :sulking => sound.snap()
    :chewing => {
      @round.bites += 1
      sound.bite()
    }
  }
}
