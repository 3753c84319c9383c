import test_tabs { css, open_tab }

with test_tabs

const circled = ".notebook [aria-pressed=true]"

test "each door keeps its own notes, one to a row, and the street shows them" {
  tab = open_tab("/?town=1")
  for target in ["No. 1", "Horns", "Antlers", "A bat", "Wings", "Wings"] { tab.click(target) }
  expect tab.texts(css(circled)) == ["Antlers", "A bat"]
  tab.click("No. 3")
  expect tab.count(css(circled)) == 0
  tab.click("Six legs")
  tab.click("No. 1")
  expect tab.texts(css(circled)) == ["Antlers", "A bat"]
  tab.click("Street")
  expect tab.attribute(css(".house:nth-child(1) .noted"), "title") == "Antlers, A bat"
  expect tab.attribute(css(".house:nth-child(2) .noted"), "title") == "Six legs"
  expect tab.count(css(".noted")) == 2
}

test "no two clues are drawn with the same shapes" {
  tab = open_tab("/?town=1")
  tab.click("No. 1")
  var drawings = Set<List<Int>>()
  for feature in Feature.all {
    for column in 1..=3 {
      clue = "[aria-label={feature.belongings}] button:nth-of-type({column})"
      drawings.add(
        ["path", "circle", "rect", "[fill=none]"].map(shape => tab.count(css("{clue} {shape}")))
      )
    }
  }

  expect drawings.size == 15
}
