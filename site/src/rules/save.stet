// What a tab keeps of a street that's half done, so that a reload brings it back.
import json { Json }
import ./household { Quirk }
import ./peek { Peek, only_ends_growls }
import ./progress { Progress }
import ./round { Round }
import ./route { Level }
import ./slot { Slot }

// A save holds only its street's seed, so this has to go up whenever a seed gives other households,
// labels or dark houses. Moving things within a room spoils no note, and needs no new edition.
const current_edition = 2

// `town` is the one in the address, if any. The first edition's saves didn't give their number.
pub data Save { edition: Int = 1, town: Int?, logbook: Logbook, slots: List<Slot> }
pub Save is Json

// What's written down of a round that's half done. The street itself is dealt again from the seed,
// so no damage to this can hide a clue or spoil a label.
pub data Logbook {
  level: Level,
  seed: Int,
  doorsteps: List<Int?>,
  notebook: List<List<Quirk>>,
  peeking_ms: Int,
  bites: Int,
}

pub data Resumed { round: Round, peek: Peek }

// There's nothing to keep after the knock.
pub fn Save.of_street(town: Int?, round: Round, take peek: Peek) -> Save? {
  claim (result is none) == round.has_knocked

  if round.has_knocked { return none }
  peek.end_lean_and_growl()
  Save { edition: current_edition, town, logbook: Logbook.of_round(round), slots: peek.slots }
}

// Returns none if it's for another edition or town, or breaks a rule.
pub fn Save.resume(self, town: Int?, progress: Progress) -> Resumed? {
  claim if result is some(Resumed { round, peek }) {
    @edition == current_edition
      and @town == town
      and progress.has_reached(round.level)
      and Logbook.of_round(round) == @logbook
      and peek.slots == @slots
      and belong_together(round, peek.slots)
  }

  if @edition != current_edition { return none }
  if @town != town or not progress.has_reached(@logbook.level) { return none }
  round = try @logbook.resume()
  if not belong_together(round, @slots) { return none }
  Resumed { round, peek: try Peek.resume(@slots) }
}

// Each door has a slot, and each slot that's chewing has had its bite counted.
fn belong_together(round: Round, slots: [Slot]) -> Bool {
  slots.size == round.level.doors and slots.count(slot => slot.mood == :chewing) <= round.bites
}

pub fn Logbook.of_round(round: Round) -> Logbook {
  Logbook {
    level: round.level,
    seed: round.seed,
    doorsteps: round.doorsteps,
    notebook: round.notebook,
    peeking_ms: round.peeking_ms,
    bites: round.bites,
  }
}

// Returns none if the logbook breaks a rule.
fn Logbook.resume(self) -> Round? {
  // It's taken whole or not at all.
  claim if result is some(round) { Logbook.of_round(round) == self and not round.has_knocked }

  if not @keeps_the_rules() { return none }
  var round = Round.with_work(@level, @seed, @doorsteps, @notebook)
  round.peeking_ms = @peeking_ms
  round.bites = @bites
  round
}

fn Logbook.keeps_the_rules(self) -> Bool {
  for door, left in @doorsteps {
    parcel = left else continue
    if not (0 <= parcel < @level.doors) or @doorsteps.find(left) != door { return false }
  }

  for notes in @notebook {
    for i, note in notes {
      if notes[..i].any(earlier => earlier.feature == note.feature) { return false }
    }
  }

  @doorsteps.size == @level.doors and @notebook.size == @level.doors and @has_possible_counts()
}

// No game gets near this, and counting on from a far larger number could overflow.
const largest_count = 1_000_000_000_000_000

fn Logbook.has_possible_counts(self) -> Bool {
  [@seed, @peeking_ms, @bites].all(count => 0 <= count <= largest_count)
}

// Every round that's half done comes back just as it was. This and the next say `returns`, since
// dealing a street isn't proved to finish.
pub proof fn logbook_loses_nothing(round: Round) {
  spec logbook = Logbook.of_round(round)
  claim if not round.has_knocked
      and logbook.has_possible_counts()
      and logbook.resume() returns found {
    found == round
  }
}

// A reload takes back no bite and no time, and loses no note or parcel's place. To the slots, it's
// the same as walking away.
pub proof fn reload_loses_nothing(town: Int?, round: Round, peek: Peek, progress: Progress) {
  require progress.has_reached(round.level) and belong_together(round, peek.slots)
  require Logbook.of_round(round).has_possible_counts()
  claim if Save.of_street(town, round, peek) is some(save)
      and save.resume(town, progress) returns found {
    found is some(resumed)
      and resumed.round == round
      and only_ends_growls(peek.slots, resumed.peek.slots)
  }
}

pub proof fn reads_back(save: Save) { claim json.try_decode<Save>(json.encode(save)) == save }
