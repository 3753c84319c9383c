import ./label { Hint, Label }
import ./manners { remark }
import ./samples { imp }
import ./street { Parcel }

const row = [
  imp,
  Household { ..imp, head: :antlers, pet: :spider },
  Household { ..imp, pet: :piranha },
  Household { ..imp, head: :antlers },
]

const by_a_bat = Gossip { who: :someone, quirk: :bat }
const by_no_bat = Gossip { who: :nobody, quirk: :bat }

fn horns_and(gossip: Gossip?) -> Label { Label { hints: [Hint { quirk: :horns }], gossip } }

fn numbers_fitted(label: Label) -> List<Int> {
  [1, 3, 5, 7].filter(number => label.fits(row, number / 2))
}

test "gossip speaks of the houses on either side, and never of the resident or the far end" {
  expect by_a_bat.words() == "lives next to someone who keeps a bat"
  expect by_no_bat.words() == "lives next to nobody who keeps a bat"
  expect numbers_fitted(Label { hints: [], gossip: by_a_bat }) == [3, 5]
  expect numbers_fitted(Label { hints: [], gossip: by_no_bat }) == [1, 7]
}

test "gossip tells apart two households that both have horns" {
  expect numbers_fitted(horns_and(by_a_bat)) == [5]
  expect numbers_fitted(horns_and(by_no_bat)) == [1]
  expect numbers_fitted(horns_and(none)) == [1, 5]
}

test "gossip's words are true of just the doors that it fits" (
  gossip: Gossip,
  households: List<Household>,
) {
  for door in 0..households.size {
    expect describes_neighbors(gossip.words(), households, door) == gossip.fits(households, door)
  }
}

test "a resident speaks of the gossip only if nothing else is wrong" {
  for_five = Parcel { wrapping: :jar, label: horns_and(by_a_bat), door: 2 }
  for_one = Parcel { wrapping: :box, label: horns_and(by_no_bat), door: 0 }
  expect remark(row, 0, for_five) == "Nobody next door keeps a bat. Try No. 5."
  expect remark(row, 2, for_one) == "But No. 7 keeps a bat. Try No. 1."
  expect remark(row, 1, for_one) == "Do I look like someone who has horns? Try No. 1."
  expect remark(row, 2, for_five) == "I've been keeping an eye out for that."

  between_bats = [row[0], row[3], row[2], row[3]]
  expect remark(between_bats, 2, for_one) == "But No. 3 keeps a bat. Try No. 1."
}
