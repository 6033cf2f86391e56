import test_tabs { BrowserTab, css, role, wait }
import ./helpers { open_on_phone, open_sitting, send_sheet }

with test_tabs

fn saved_in(tab: BrowserTab) -> Text? { tab.stored(:local, "perfect-smile") }

test "Enter twice on New sitting keeps the sitting, and Enter a second later begins another" {
  tab = open_sitting(8)
  for _ in 0..3 { send_sheet(tab) }
  tab.press_in("New sitting", "enter")
  wait(150ms)
  tab.press("enter")
  expect tab.count(role(:dialog)) == 1 and tab.is_visible("72 faces judged")
  wait(1s)
  tab.press("enter")
  expect tab.count(role(:dialog)) == 0 and tab.is_visible("0 faces judged")
}

test "a second tap doesn't press the shutter, and a tap a second later does" {
  tab = open_on_phone(8)
  for _ in 0..3 { send_sheet(tab) }
  tab.tap("Take the portrait")
  wait(450ms)
  tab.tap("Press the shutter")
  expect tab.count(role(:dialog)) == 1 and tab.count(css("#verdict")) == 0
  wait(1s)
  tab.tap("Press the shutter")
  expect tab.count(role(:dialog)) == 0 and tab.count(css("#verdict")) == 1
}

test "a double click on Not yet closes the last look, and leaves the slider behind it" {
  tab = open_sitting(8)
  tab.resize(720, 450)
  for _ in 0..3 { send_sheet(tab) }
  saved = saved_in(tab)
  tab.click("Take the portrait")

  // This brings a slider under the button.
  button = tab.bounding_box("Not yet")
  (x, y) = (button.x + button.width / 2.0, button.y + button.height / 2.0)
  tab.press("escape")
  tab.scroll_by(css("html"), 0.0, tab.bounding_box("Brow slant pose").y + 16.0 - y)
  wait(1s)
  tab.click("Take the portrait")
  slider = tab.bounding_box("Brow slant pose")
  expect slider.x < x < slider.x + slider.width and slider.y < y < slider.y + slider.height

  tab.double_click("Not yet")
  expect tab.count(role(:dialog)) == 0 and saved_in(tab) == saved
}
