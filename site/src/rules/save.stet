// What a tab keeps of a street that's half done, so that a reload brings it back.
import json { Json }
import ./peek { Peek, only_ends_growls }
import ./progress { Progress }
import ./round { Logbook, Round }
import ./slot { Slot }

// A save holds only its street's seed, so this has to go up whenever a seed gives other households,
// labels or dark houses. Moving things within a room spoils no note, and needs no new edition.
const current_edition = 2

// `town` is the one in the address, if any. The first edition's saves didn't give their number.
pub data Save { edition: Int = 1, town: Int?, logbook: Logbook, slots: List<Slot> }
pub Save is Json

pub data Resumed { round: Round, peek: Peek }

// There's nothing to keep after the knock.
pub fn Save.of_street(town: Int?, round: Round, take peek: Peek) -> Save? {
  claim (result is none) == round.has_knocked

  if round.has_knocked { return none }
  peek.walk_away()
  Save { edition: current_edition, town, logbook: round.logbook(), slots: peek.slots }
}

// Returns none if it's for another edition or town, or breaks a rule.
pub fn Save.resume(self, town: Int?, progress: Progress) -> Resumed? {
  claim if result is some(Resumed { round, peek }) {
    @edition == current_edition
      and @town == town
      and progress.has_reached(round.level)
      and round.logbook() == @logbook
      and peek.slots == @slots
      and belong_together(round, peek.slots)
  }

  if @edition != current_edition { return none }
  if @town != town or not progress.has_reached(@logbook.level) { return none }
  round = try Round.resume(@logbook)
  if not belong_together(round, @slots) { return none }
  Resumed { round, peek: try Peek.resume(@slots) }
}

// Each door has a slot, and each slot that's chewing has had its bite counted.
fn belong_together(round: Round, slots: [Slot]) -> Bool {
  slots.size == round.level.doors and slots.count(slot => slot.mood == :chewing) <= round.bites
}

// A reload takes back no bite and no time, and loses no note or parcel's place. To the slots, it's
// the same as walking away.
pub proof fn reload_loses_nothing(town: Int?, round: Round, peek: Peek, progress: Progress) {
  require progress.has_reached(round.level) and belong_together(round, peek.slots)
  require round.logbook().has_possible_counts()
  claim if Save.of_street(town, round, peek) is some(save) {
    save.resume(town, progress) is some(resumed)
      and resumed.round == round
      and only_ends_growls(peek.slots, resumed.peek.slots)
  }
}

pub proof fn reads_back(save: Save) { claim json.try_decode<Save>(json.encode(save)) == save }
