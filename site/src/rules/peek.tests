import random

fn play(edit peek: Peek, ms: Int, is_leaning: Bool) {
  var rng = random.new(1)
  for _ in 0..ms / 10 { peek.advance(10, is_leaning, edit rng) }
}

fn arrive(seed: u32) -> Peek {
  var rng = random.new(seed)
  Peek(edit rng)
}

fn provoke(seed: u32) -> Peek {
  var peek = arrive(seed), waited = 0
  while peek.slot.mood == :calm {
    play(edit peek, 10, true)
    waited += 10
    expect waited <= 4700
  }

  expect waited >= 2000 and peek.slot.mood == :growling
  peek
}

test "a slot that's ignored bites after a second, and chews for three" (seed: u32) {
  var peek = provoke(seed)
  play(edit peek, 990, true)
  expect peek.slot.mood == :growling
  play(edit peek, 3000, true)
  expect peek.slot.mood == :chewing and peek.lean == 0
  play(edit peek, 10, false)
  expect peek.slot.mood == :calm and peek.slot.annoyance() == 0
}

test "she can pull back at the last moment" (seed: u32) {
  var peek = provoke(seed)
  play(edit peek, 900, true)
  play(edit peek, 100, false)
  expect peek.slot.mood == :sulking
}

test "a slot calms down when she stands back" {
  var peek = arrive(1)
  play(edit peek, 1500, true)
  expect peek.slot.annoyance() > 30
  play(edit peek, 6000, false)
  expect peek.slot.annoyance() == 0
}

test "the eye arrives where it's aimed, and leans along its line of sight" {
  var peek = arrive(1)
  peek.nudge(700, -9000)
  play(edit peek, 1000, false)
  expect peek.eye() == Eye { x: 700, y: -1100, distance: 1400 }
  play(edit peek, 200, true)
  expect peek.eye() == Eye { x: 440, y: -691, distance: 880 }
}
