import random
import ./samples { imp }

const neighbors = [imp, Household { ..imp, body: :tail }, Household { ..imp, pet: :spider }]

test "a label fits only if every one of its hints does" {
  label = Label { hints: [Hint { quirk: :wings }, Hint { quirk: :spider, is_denied: true }] }
  expect [0, 1, 2].map(door => label.fits(neighbors, door)) == [true, false, false]
  expect label.hints.map(hint => hint.words()) == ["has wings", "keeps no spider"]
}

test "a label keeps just the hints that tell the neighbors apart" (seed: u32) {
  var rng = random.new(seed)
  expect write_label(neighbors, 0, false, edit rng).hints
    == [Hint { quirk: :wings }, Hint { quirk: :bat }]
  expect write_label(neighbors, 1, false, edit rng).hints == [Hint { quirk: :tail }]
}

test "a label may say what its owner lacks" (seed: u32) {
  var rng = random.new(seed)
  label = write_label(neighbors, 0, true, edit rng)
  expect label.hints.map(hint => hint.words()) == ["keeps a bat", "has no tail"]
}

test "each hint's words are true of just the households that it fits" (household: Household) {
  for quirk in Quirk.all {
    expect describes(Hint { quirk }.words(), household) == household.has(quirk)
    expect describes(Hint { quirk, is_denied: true }.words(), household) == not household.has(quirk)
  }
}
