import json
import random

// She has been bitten at No. 1, and No. 3 is growling.
fn sample() -> Text {
  var round = Round(:mildew_mews, 1), rng = random.new(1)
  var peek = Peek(3, edit rng)
  round.toggle_parcel(2, 0)
  round.toggle_note(:horns, 0)
  round.bites = 1
  peek.walk_to(1)
  while peek.slot().mood != :growling { peek.advance(100, true, edit rng) }
  peek.walk_to(0)
  while peek.slot().mood != :chewing { peek.advance(100, true, edit rng) }
  peek.walk_to(1)
  while peek.slot().mood != :growling { peek.advance(100, true, edit rng) }
  json.encode(Save.of_street(1, round, peek))
}

fn load(text: Str, town: Int? = 1) -> Resumed? {
  (try json.try_decode<Save>(text)).resume(town, Progress {})
}

test "a shut slot comes back shut, and a growling one on the brink" {
  resumed = load(sample()) else panic("the sample is sound")
  expect resumed.peek.slots.map(slot => slot.mood) == [:chewing, :calm, :calm]
  expect resumed.peek.slots.map(slot => slot.annoyance()) == [100, 99, 0]
}

test "a save is for one town" {
  expect load(sample(), town: 2) is none and load(sample(), town: none) is none
}

test "a slot can't be chewing if she has had no bite" {
  expect load(sample().replace(`"bites":1`, `"bites":0`)) is none
}

// A save of Mildew Mews, with this slot in place of the last. Its patience is three seconds.
fn with_slot(mood: Str, temper: Int, growled: Int, shut: Int) -> Text {
  slot = json.fill(
    `{"mood": ?, "temper_ms": ?, "growled_ms": ?, "shut_ms": ?, "patience_ms": 3000}`,
    mood,
    temper,
    growled,
    shut,
  )

  "{sample().cut_last('{').0}{slot}]}"
}

test "a slot that play couldn't have left spoils the whole save" {
  expect load(with_slot("calm", 2999, 0, 0)) is not none
  expect load(with_slot("sulking", 3000, 1000, 799)) is not none
  damaged = each(
    with_slot("growling", 3000, 999, 0),
    with_slot("calm", 2999, 999, 0),
    with_slot("calm", -1, 0, 0),
    with_slot("calm", 3000, 0, 0),
    with_slot("calm", 0, 0, 2999),
    with_slot("sulking", 3000, 1000, 800),
    with_slot("sulking", 3000, 1000, -1),
    with_slot("sulking", 3000, 0, 0),
    with_slot("sulking", Int.max_value(), 1000, 0),
  )

  expect load(damaged) is none
}

test "a save with any one byte missing is dropped, or else comes back whole" {
  text = sample()
  for at in 0..text.size {
    damaged = "{text[..at]}{text[at + 1..]}"
    resumed = load(damaged) else continue
    expect json.encode(Save.of_street(1, resumed.round, resumed.peek)) == damaged
  }
}

fn half_done() -> Round {
  var round = Round(:mildew_mews, 1)
  round.toggle_parcel(2, 0)
  for quirk in [Quirk.bat, :horns] { round.toggle_note(quirk, 1) }
  round.peeking_ms = 12_345
  round.bites = 2
  round
}

test "a round comes back from its logbook" {
  expect Logbook.of_round(half_done()).resume() == half_done()
}

test "a logbook that breaks a rule gives no round" {
  sound = Logbook.of_round(half_done())
  damaged = each(
    Logbook { ..sound, doorsteps: [2, none, 2] },
    Logbook { ..sound, doorsteps: [3, none, none] },
    Logbook { ..sound, doorsteps: [-1, none, none] },
    Logbook { ..sound, doorsteps: [2, none] },
    Logbook { ..sound, notebook: [[], [:horns, :bat, :antlers], []] },
    Logbook { ..sound, notebook: [[:bat, :bat], [], []] },
    Logbook { ..sound, notebook: [] },
    Logbook { ..sound, level: :gristle_lane },
    Logbook { ..sound, peeking_ms: -1 },
    Logbook { ..sound, peeking_ms: Int.max_value() },
    Logbook { ..sound, bites: -1 },
    Logbook { ..sound, bites: Int.max_value() },
    Logbook { ..sound, seed: Int.max_value() },
  )

  expect damaged.resume() is none
}
