import test_tabs { css, open_tab }

test "every thing has a drawing" with test_tabs {
  expect open_tab("/").count(css(".drawing:has(.shape)")) == 18
}
