import test_tabs { css, open_tab }

test "what hangs by the door is drawn only in the mirror" with test_tabs {
  tab = open_tab("/")
  expect tab.count(css("[data-spot=door_peg]")) == 1
  expect tab.count(css(".reflection [data-spot=door_peg]")) == 1
  expect tab.count(css("[data-spot=far_peg]")) == 2
}
