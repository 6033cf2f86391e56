import test_tabs { open_tab, role }

test "the page draws some faces" with test_tabs {
  expect open_tab("/").count(role(:img, "A face")) == 15
}
