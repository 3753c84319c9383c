import ./gossip { Who }
import ./household { Quirk }

test "a hint is ticked or struck out by her note in its row" {
  var round = Round(:mildew_mews, 1)
  for quirk in [Quirk.bat, :wings, :tail, :horns, :horns] { round.toggle_note(quirk, 1) }
  expect tally_hint(round, Hint { quirk: :tail }, 1) == :agrees
  expect tally_hint(round, Hint { quirk: :wings }, 1) == :disagrees
  expect tally_hint(round, Hint { quirk: :wings, is_denied: true }, 1) == :agrees
  expect tally_hint(round, Hint { quirk: :bat, is_denied: true }, 1) == :disagrees
  expect tally_hint(round, Hint { quirk: :horns }, 1) == :unknown
}

// How "someone who keeps a bat" and "nobody who keeps a bat" are marked at this door.
fn bat_gossip(round: Round, door: Int) -> List<Tally> {
  Who.all.map(who => tally_gossip(round, Gossip { who, quirk: :bat }, door))
}

test "gossip is ticked from her notes next door, right or wrong" {
  var round = Round(:howling_row, 1)
  expect bat_gossip(round, 1) == [:unknown, :unknown]
  for (quirk, door) in [(Quirk.bat, 1), (Quirk.bat, 3), (Quirk.spider, 0), (Quirk.horns, 2)] {
    round.toggle_note(quirk, door)
    expect bat_gossip(round, 1) == [:unknown, :unknown]
  }

  round.toggle_note(:piranha, 2)
  expect bat_gossip(round, 1) == [:disagrees, :agrees]
  round.toggle_note(:bat, 2)
  expect bat_gossip(round, 1) == [:agrees, :disagrees]
  round.toggle_note(:spider, 0)
  expect bat_gossip(round, 1) == [:agrees, :disagrees]
}

test "at an end house, one note settles the gossip" {
  (door, next) = each((0, 1), (3, 2))
  var round = Round(:howling_row, 1)
  round.toggle_note(:spider, next)
  expect bat_gossip(round, door) == [:disagrees, :agrees]
}
