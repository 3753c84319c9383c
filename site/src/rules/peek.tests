import random

fn play(edit peek: Peek, ms: Int, is_leaning: Bool) {
  var rng = random.new(1)
  for _ in 0..ms / 10 { peek.advance(10, is_leaning, edit rng) }
}

fn arrive(seed: u32) -> Peek {
  var rng = random.new(seed)
  Peek(3, edit rng)
}

fn provoke(seed: u32) -> Peek {
  var peek = arrive(seed), waited = 0
  while peek.slot().mood == :calm {
    play(edit peek, 10, true)
    waited += 10
    expect waited <= 4700
  }

  expect waited >= 2000 and peek.slot().mood == :growling
  peek
}

test "a slot that's ignored bites after a second, and chews for three" (seed: u32) {
  var peek = provoke(seed)
  play(edit peek, 990, true)
  expect peek.slot().mood == :growling
  play(edit peek, 3000, true)
  expect peek.slot().mood == :chewing and peek.lean == 0
  play(edit peek, 10, false)
  expect peek.slot().mood == :calm and peek.slot().annoyance() == 0
}

test "she can pull back at the last moment" (seed: u32) {
  var peek = provoke(seed)
  play(edit peek, 900, true)
  play(edit peek, 100, false)
  expect peek.slot().mood == :sulking
}

test "she isn't bitten once she has let go, even if she's still drawing back" (seed: u32) {
  var peek = provoke(seed)
  play(edit peek, 990, true)
  play(edit peek, 10, false)
  expect peek.slot().mood == :sulking and peek.lean == 190
}

test "a slot calms down when she stands back" {
  var peek = arrive(1)
  play(edit peek, 1500, true)
  expect peek.slot().annoyance() > 30
  play(edit peek, 6000, false)
  expect peek.slot().annoyance() == 0
}

test "the eye arrives where it's aimed, and leans along its line of sight" {
  var peek = arrive(1)
  peek.nudge(700, -9000)
  play(edit peek, 1000, false)
  expect peek.eye() == Eye { x: 700, y: -1100, distance: 1400 }
  play(edit peek, 200, true)
  expect peek.eye() == Eye { x: 440, y: -691, distance: 880 }
}

test "a slot that she isn't at cools, and serves its time, just as if she stood back from it" (
  seed: u32,
  tenths: u8,
) {
  var here = arrive(seed)
  play(edit here, each(1500, 5600), true)
  here.end_lean_and_growl()
  var away = copy here
  away.walk_to(1)
  play(edit here, 100 * Int(tenths), false)
  play(edit away, 100 * Int(tenths), false)
  expect away.slots == here.slots
}

test "the lantern shines from the moment that she annoys the slot, and is brightest at full lean" {
  var peek = arrive(1)
  untouched = copy peek.slots
  play(edit peek, 100, true)
  expect peek.lantern() == 0 and peek.slots == untouched
  play(edit peek, 10, true)
  expect peek.lantern() == 10 and peek.slots != untouched
  play(edit peek, 90, true)
  expect peek.lantern() == 100
  play(edit peek, 100, false)
  expect peek.lantern() == 0
}

test "the lantern doesn't shine through a shut slot" (seed: u32) {
  var peek = provoke(seed)
  play(edit peek, 1000, false)
  play(edit peek, 790, true)
  expect peek.slot().mood == :sulking and peek.lean == 200 and peek.lantern() == 0
  play(edit peek, 10, true)
  expect peek.lantern() == 100
}

type Move = lean(frames: u8) | stand_back(frames: u8) | walk_to(door: u8)

test "however she comes and goes, each snap is at her door, after a second of growling there" (
  seed: u32,
  moves: List<Move>,
) {
  var peek = arrive(seed), rng = random.new(seed), heard_ms = 0
  for move in moves {
    match move {
      :walk_to(door) => {
        peek.walk_to(door % 3)
        heard_ms = 0
      }
      :lean(frames) | :stand_back(frames) => for _ in 0..frames {
        before = peek.slots.map(slot => slot.mood)
        heard_ms = if before[peek.door] == :growling { heard_ms + 70 } else { 0 }
        peek.advance(70, move is :lean(_), edit rng)
        for door, slot in peek.slots {
          if slot.mood.is_shut() and slot.mood != before[door] {
            expect door == peek.door and heard_ms == 1050
          }
        }
      }
    }
  }
}
