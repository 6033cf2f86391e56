import test_tabs { BrowserTab, css }
import ../helpers {
  open_on_phone, send_wide_sheets, slider_labels, slider_values, take_portrait, verdict_mark,
}

with test_tabs

fn page_top(tab: BrowserTab) -> F64 { tab.bounding_box(css("h1")).y }

// Puts a finger on the slider, this share of the way along, and gives the point. There's room to
// swipe and to scroll both ways, though not much below Contrast, which is at the foot of the page.
fn touch(tab: BrowserTab, slider: Str, along: F64) -> (F64, F64) {
  tab.scroll_by(css("html"), 0.0, tab.bounding_box(slider).y - 400.0)
  tab.scroll_by(css("html"), 0.0, -10.0)
  box = tab.bounding_box(slider)
  (x, y) = (1.0 + along * (box.width - 2.0), box.height / 2.0)
  tab.finger_down(slider, x, y)
  (x, y)
}

// Gives whether the page scrolled.
fn swipe(tab: BrowserTab, slider: Str, along: F64, right: F64, down: F64) -> Bool {
  (x, y) = touch(tab, slider, along)
  top = page_top(tab)
  tab.finger_move(slider, x + right, y + down)
  tab.finger_up()
  page_top(tab) != top
}

test "scrolling from Smile's bars, Lips' jiggle or Contrast doesn't spoil the portrait" {
  set_time_limit(120s)
  tab = open_on_phone(8)
  send_wide_sheets(tab, 8)
  tab.click("Pose like the print")
  swiped = [("Smile pose", 0.2, "7"), ("Lips jiggle", 0.0, "10"), ("Contrast", 1.0, "2")]
  for (slider, along, level) in swiped {
    expect swipe(tab, slider, along, 0.0, if slider == "Contrast" { 50.0 } else { 120.0 })
    expect tab.value(slider) == level
  }

  tab.reload()
  for (slider, _, level) in swiped { expect tab.value(slider) == level }
  take_portrait(tab)
  expect verdict_mark(tab) == "85 out of 100"
}

// Where every slider is, and all that's saved.
fn settings(tab: BrowserTab) -> List<Text> {
  expect tab.count(css("input[type=range]")) == slider_labels.size
  slider_values(tab).map(value => "{value}")
    + tab.stored_keys(:local).filter_map(key => tab.stored(:local, key))
}

// Storage is full, so the page would warn of a save that was made and then taken back.
test "no swipe that scrolls moves or saves a slider, wherever it starts and however it slants" {
  set_time_limit(120s)
  (right, down) = each((0.0, 50.0), (0.0, -40.0), (20.0, 50.0), (-40.0, 40.0))
  tab = open_on_phone(8)
  before = settings(tab)
  tab.set_storage_full(true)
  warning = "Your changes couldn't be saved on this device."
  for i, slider in slider_labels {
    expect swipe(tab, slider, F64(i % 5) / 4.0, right, down)
    expect tab.value(slider) == before[i]
  }

  expect settings(tab) == before and not tab.is_visible(warning)
  _ = touch(tab, "Smile pose", 0.0)
  tab.finger_up()
  expect tab.is_visible(warning)
}

// A page that's still coasting from a flick goes a little further after a finger lands to stop it.
test "a touch sets nothing if the page moves under it, or if the browser cuts it short" {
  slider = each("Smile pose", "Lips jiggle", "Contrast")
  tab = open_on_phone(8)
  before = settings(tab)
  _ = touch(tab, slider, 0.9)
  tab.scroll_by(css("html"), 0.0, -8.0)
  tab.finger_up()
  expect settings(tab) == before

  _ = touch(tab, slider, 0.9)
  tab.cancel_touch()
  expect settings(tab) == before
}

test "a sideways drag that the browser takes over is put back" {
  tab = open_on_phone(8)
  before = settings(tab)
  (x, y) = touch(tab, "Smile pose", 0.5)
  tab.finger_move("Smile pose", x + 40.0, y)
  expect settings(tab) != before
  tab.cancel_touch()
  expect settings(tab) == before
}

test "a tap, a sideways drag, the keys and the mouse each set a slider, even after a scroll" {
  set_time_limit(120s)
  (slider, low, high) = each(("Smile pose", -10, 10), ("Smile jiggle", 0, 10), ("Contrast", 1, 4))
  tab = open_on_phone(8)
  expect swipe(tab, slider, 0.5, 0.0, 50.0)
  _ = touch(tab, slider, 0.0)
  tab.finger_up()
  tab.reload()
  expect tab.value(slider) == "{low}"

  // The level follows the finger, and doesn't wait for it to lift.
  (x, y) = touch(tab, slider, 0.0)
  width = tab.bounding_box(slider).width
  tab.finger_move(slider, x + width, y + 10.0)
  dragged = settings(tab)
  tab.finger_up()
  tab.reload()
  expect tab.value(slider) == "{high}" and settings(tab) == dragged

  expect swipe(tab, slider, 0.5, 0.0, 50.0)
  tab.press_in(slider, "left")
  expect tab.value(slider) == "{high - 1}"

  expect swipe(tab, slider, 0.5, 0.0, 50.0)
  tab.point_at(slider, width - 1.0, y)
  tab.pointer_down()
  expect tab.value(slider) == "{high}"
  tab.point_at(slider, 1.0, y - 40.0)
  tab.pointer_up()
  tab.reload()
  expect tab.value(slider) == "{low}"
}
