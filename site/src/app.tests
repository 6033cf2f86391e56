import test_tabs { css }
import ./helpers { open_pairs, open_sitting, send_sheet, take_portrait }

with test_tabs

test "every screen fits a small phone" {
  tab = open_sitting(42)
  tab.resize(340, 700)
  send_sheet(tab)
  expect not tab.overflows_horizontally(css("html, .panel"))
  open_pairs(tab)
  expect not tab.overflows_horizontally(css("html, .panel"))
  take_portrait(tab)
  expect not tab.overflows_horizontally(css("html, .panel"))
}

test "random use never breaks the page" {
  set_time_limit(120s)
  open_sitting(3).run_random_steps(80)
}
