// The work on one street: what she has noted, where she has left each parcel, and her knock.
import ./dealing { deal, deal_darkness }
import ./household { Quirk }
import ./room { Room }
import ./route { Level }
import ./street { Parcel, Street }
import ./wording { house_number }

type Count = Int where it >= 0

pub type Round {
  pub readonly level: Level,
  pub readonly seed: Int,
  pub readonly street: Street,
  pub readonly rooms: List<Room>,
  darkness: List<Bool>,
  // For each door, the position in the mailbag of the parcel that's been left there.
  pub readonly doorsteps: List<Int?>,
  pub readonly notebook: List<List<Quirk>>,
  pub readonly has_knocked: Bool = false,
  pub peeking_ms: Count = 0,
  pub bites: Count = 0,
}
  // The level and the seed are enough to bring back the same households, labels and rooms.
  claim (@street, @rooms) == deal(@level, @seed)
  claim @street.suits(@level)
  claim @darkness == deal_darkness(@level, @seed)
  // The room behind each door has the clues of the household that lives there.
  claim @rooms.size == @street.households.size and @rooms.size == @level.doors
  claim every door, room in @rooms {
    every quirk: Quirk {
      room.things.any(placed => placed.thing == :clue(quirk)) == @street.households[door].has(quirk)
    }
  }
  // No. 7's mirror is broken, and no other.
  claim every door, room in @rooms { (room.glass == :broken) == (house_number(door) == 7) }
  claim are_sound_doorsteps(@doorsteps, @level)
  claim is_sound_notebook(@notebook, @level)
  // No door opens until every doorstep has a parcel.
  claim if @has_knocked {
    every left in @doorsteps { left is not none }
  }

// Each door has a doorstep, which holds only a parcel of the mailbag's, and no parcel is on two.
spec fn are_sound_doorsteps(doorsteps: [Int?], level: Level) -> Bool {
  doorsteps.size == level.doors
    and every left in doorsteps {
      if left is some(parcel) { 0 <= parcel < level.doors }
    }
    and every door, left in doorsteps {
      every other in 0..door { left is none or doorsteps[other] != left }
    }
}

// Each door has a page, and no row of it has two notes.
spec fn is_sound_notebook(notebook: [List<Quirk>], level: Level) -> Bool {
  notebook.size == level.doors and every notes in notebook {
    every i, note in notes {
      every j in 0..i { notes[j].feature != note.feature }
    }
  }
}

pub fn Round.new(level: Level, seed: Int) -> Round {
  claim result.level == level and not result.has_knocked
  claim result.bites == 0 and result.peeking_ms == 0
  claim every left in result.doorsteps { left is none }

  (street, rooms) = deal(level, seed)
  Round {
    level,
    seed,
    street,
    rooms,
    darkness: deal_darkness(level, seed),
    doorsteps: List.filled(level.doors, none),
    notebook: List.filled(level.doors, []),
  }
}

pub fn Round.is_dark(self, door: Int) -> Bool {
  claim if @has_knocked { not result }

  @darkness[door] and not @has_knocked
}

// A round that begins with some parcels left and some notes made.
pub fn Round.with_work(
  level: Level,
  seed: Int,
  doorsteps: List<Int?>,
  notebook: List<List<Quirk>>,
) -> Round {
  proved require are_sound_doorsteps(doorsteps, level) and is_sound_notebook(notebook, level)

  Round { ..Round(level, seed), doorsteps, notebook }
}

pub fn Round.seconds(self) -> Int { @peeking_ms / 1000 }

pub fn Round.parcel_at(self, door: Int) -> Parcel? {
  // The parcel that she's marked on is the one that she left.
  claim every position, parcel in @street.parcels {
    if @doorsteps[door] == position { result == parcel }
  }

  claim (result is none) == (@doorsteps[door] is none)

  @street.parcels[try @doorsteps[door]]
}

pub fn Round.doorstep_of(self, parcel: Int) -> Int? { @doorsteps.find(parcel) }

pub fn Round.first_bare_doorstep(self) -> Int? { @doorsteps.find_where(left => left is none) }

pub fn Round.parcels_in_bag(self) -> Int { @doorsteps.count(left => left is none) }

// Leaves the parcel at the door, or picks it up if it's there already. A parcel that was in its way
// goes back in the bag.
pub fn Round.toggle_parcel(edit self, parcel: Int, door: Int) {
  require 0 <= parcel < @street.parcels.size
  claim if @has_knocked { identical(self, old self) }
  claim identical(self, Round { ..old self, doorsteps: @doorsteps })
  claim if not @has_knocked {
    every other, left in old @doorsteps {
      @doorsteps[other] == if left == parcel { none } else if other == door { parcel } else { left }
    }
  }

  if @has_knocked { return }
  was_here = @doorsteps[door] == parcel
  for edit left in @doorsteps {
    if left == parcel { left = none }
  }

  if not was_here { @doorsteps[door] = parcel }
}

// Returns false if there's still a parcel in the bag.
pub fn Round.knock(edit self) -> Bool {
  claim result == every left in @doorsteps { left is not none }
  claim identical(self, Round { ..old self, has_knocked: result })

  @has_knocked = @parcels_in_bag() == 0
  @has_knocked
}

pub fn Round.notes(self, door: Int) -> List<Quirk> {
  Quirk.all.filter(quirk => @notebook[door].has(quirk))
}

// A household has one quirk for each feature, so a new note replaces its rivals.
pub fn Round.toggle_note(edit self, quirk: Quirk, door: Int) {
  claim identical(self, Round { ..old self, notebook: @notebook })
  claim every rival: Quirk {
    if rival.feature == quirk.feature {
      @notebook[door].has(rival) == (rival == quirk and not (old @notebook)[door].has(quirk))
    }
  }

  // No note is lost or made in another row, or for another door.
  claim every other: Quirk {
    other.feature == quirk.feature or @notebook[door].has(other) == (old @notebook)[door].has(other)
  }

  claim every other, notes in old @notebook { other == door or @notebook[other] == notes }

  was_noted = @notebook[door].has(quirk)
  @notebook[door].retain(noted => noted.feature != quirk.feature)
  if not was_noted { @notebook[door].push(quirk) }
}

pub fn Round.is_right(self, door: Int) -> Bool {
  require 0 <= door < @rooms.size

  // She's never marked wrong for a parcel whose label fits, or right for one whose label doesn't.
  claim result == (@parcel_at(door) is some(parcel) and parcel.label.fits(@street.households, door))

  @parcel_at(door)?.door == door
}

pub fn Round.right_count(self) -> Int {
  claim (result == @rooms.size) == every door in 0..@rooms.size { @is_right(door) }

  var count = 0
  for door in 0..@rooms.size {
    if @is_right(door) { count += 1 }
  }

  count
}
