import test_tabs { css, open_tab }

test "every clue and every piece of clutter is drawn" with test_tabs {
  expect open_tab("/").count(css("svg")) == 23
}
