import test_tabs { BrowserTab, css, role, wait }
import ./helpers {
  open_on_phone, open_pairs, open_sitting, save_unheard, saved_in, send_sheet, send_sheets,
  slider_values,
}

with test_tabs

test "Enter twice on New sitting keeps the sitting, and Enter a second later begins another" {
  tab = open_sitting(8)
  send_sheets(tab, 3)
  tab.press_in("New sitting", "enter")
  wait(150ms)
  tab.press("enter")
  expect tab.count(role(:dialog)) == 1 and tab.is_visible("72 faces judged")
  wait(1s)
  tab.press("enter")
  expect tab.count(role(:dialog)) == 0 and tab.is_visible("0 faces judged")
}

test "a second tap doesn't press the shutter, and a tap a second later does" {
  tab = open_on_phone(8)
  send_sheets(tab, 3)
  tab.tap("Take the portrait")
  wait(450ms)
  tab.tap("Press the shutter")
  expect tab.count(role(:dialog)) == 1 and tab.count(css("#verdict")) == 0
  wait(1s)
  tab.tap("Press the shutter")
  expect tab.count(role(:dialog)) == 0 and tab.count(css("#verdict")) == 1
}

test "a double click on Not yet closes the last look, and leaves the slider behind it" {
  tab = open_sitting(8)
  tab.resize(720, 450)
  send_sheets(tab, 3)
  saved = saved_in(tab)
  tab.click("Take the portrait")

  // This brings a slider under the button.
  button = tab.bounding_box("Not yet")
  (x, y) = (button.x + button.width / 2.0, button.y + button.height / 2.0)
  tab.press("escape")
  tab.scroll_by(css("html"), 0.0, tab.bounding_box("Brow slant pose").y + 16.0 - y)
  wait(1s)
  tab.click("Take the portrait")
  slider = tab.bounding_box("Brow slant pose")
  expect slider.x < x < slider.x + slider.width and slider.y < y < slider.y + slider.height

  tab.double_click("Not yet")
  expect tab.count(role(:dialog)) == 0 and saved_in(tab) == saved
}

// Each way to come to a button that can't be undone.
table Warning | button: Str {
  new_sitting | "Begin"
  link        | "Begin"
  last_look   | "Press the shutter"
}

type Press = click | tap | enter | space | held_click | held_enter | held_space

// A held press is let go a second later, and a held key has begun to repeat by then.
fn press(tab: BrowserTab, button: Str, how: Press) {
  match how {
    :click => tab.click(button)
    :tap => tab.tap(button)
    :enter => tab.press_in(button, "enter")
    :space => tab.press_in(button, "space")
    :held_click => {
      tab.hover(button)
      tab.pointer_down()
      wait(1s)
      tab.pointer_up()
    }
    :held_enter | :held_space => {
      key = if how == :held_enter { "enter" } else { "space" }
      tab.focus(button)
      tab.key_down(key)
      wait(1s)
      tab.key_repeat(key)
      tab.key_up(key)
    }
  }
}

test "no press in a dialog's first 0.6 s ends the sitting, and any press after that does" {
  set_time_limit(120s)
  (warning, how) = (each(Warning.all), each(Press.all))
  tab = open_sitting(8)
  tab.type("Smile pose", "7")
  saved = saved_in(tab)
  for delay in [590ms, 600ms] {
    match warning {
      :new_sitting => tab.click("New sitting")
      :link => tab.visit("/?sitting=5")
      :last_look => tab.click("Take the portrait")
    }

    wait(delay)
    press(tab, warning.button, how)
    is_early = delay < 600ms
    expect (saved_in(tab) == saved) == is_early and (tab.count(role(:dialog)) == 1) == is_early
    if is_early { tab.press("escape") }
  }
}

test "a double click on Begin doesn't abandon a sitting that the tab has only just heard of" {
  tab = open_sitting(8)
  newest = saved_in(tab).replace(`"number":8`, `"number":7`)
  tab.click("New sitting")
  wait(1s)
  save_unheard(tab, newest)
  tab.double_click("Begin")
  expect saved_in(tab) == newest and tab.count(role(:dialog)) == 1
  wait(1s)
  tab.click("Begin")
  expect saved_in(tab) != newest
}

// Presses wherever there's a slider or a button, apart from those that send, ask or turn a page.
fn press_everywhere(tab: BrowserTab, is_by_finger: Bool) {
  for box in tab.bounding_boxes(
    css("[type=range], main button:not([role=tab], .orders *), .toast button")
  ) {
    (x, y) = (box.x + 0.3 * box.width, box.y + 0.5 * box.height)
    if is_by_finger {
      tab.finger_down(css("html"), x, y)
      tab.finger_up()
    } else {
      tab.point_at(css("html"), x, y)
      tab.pointer_down()
      tab.pointer_up()
    }
  }
}

test "for 0.6 s after any dialog closes, no click or tap moves a slider, though a key does" {
  set_time_limit(120s)
  (opener, closer, is_by_finger) = each(
    ("Take the portrait", "Not yet", false),
    ("Take the portrait", "escape", true),
    ("New sitting", "Cancel", true),
    ("New sitting", "Begin", false),
    ("How to play", "Back to the studio", false),
  )

  // This leaves Undo, the print and the corners each with something to move.
  tab = open_sitting(8)
  tab.resize(1280, 1100)
  send_sheet(tab)
  open_pairs(tab)
  tab.click("Jiggle all")
  tab.type("Smile pose", "-7")
  tab.type("Smile jiggle", "7")

  tab.click(opener)
  if closer == "Begin" { wait(1s) }
  if closer == "escape" { tab.press(closer) } else { tab.click(closer) }
  expect tab.count(role(:dialog)) == 0
  before = slider_values(tab)
  wait(590ms)
  press_everywhere(tab, is_by_finger)
  expect slider_values(tab) == before

  tab.press_in("Gaze pose", "right")
  expect tab.value("Gaze pose") == "1"
  wait(10ms)
  tab.click("Gaze jiggle")
  expect tab.value("Gaze jiggle") == "5"
}
