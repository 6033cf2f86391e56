import test_tabs { BrowserTab, css }
import ../helpers { open_on_phone, take_portrait, use_all_film }

with test_tabs

fn page_top(tab: BrowserTab) -> F64 { tab.bounding_box(css("h1")).y }

// Puts a finger on the slider, this share of the way along, and gives the point.
fn touch(tab: BrowserTab, slider: Str, along: F64) -> (F64, F64) {
  tab.focus(slider)
  box = tab.bounding_box(slider)
  (x, y) = (1.0 + along * (box.width - 2.0), box.height / 2.0)
  tab.finger_down(slider, x, y)
  (x, y)
}

// Gives whether the page scrolled.
fn swipe(tab: BrowserTab, slider: Str, along: F64, right: F64, down: F64) -> Bool {
  (x, y) = touch(tab, slider, along)
  top = page_top(tab)
  tab.finger_move(slider, x + right, y + down)
  tab.finger_up()
  page_top(tab) != top
}

test "scrolling from Smile's bars, Lips' jiggle or Contrast doesn't spoil the portrait" {
  set_time_limit(120s)
  tab = open_on_phone(8)
  use_all_film(tab)
  tab.click("Pose like the print")
  sliders = [("Smile pose", 0.2, "7"), ("Lips jiggle", 0.0, "10"), ("Contrast", 1.0, "2")]
  for (slider, along, level) in sliders {
    expect swipe(tab, slider, along, 0.0, 120.0)
    expect tab.value(slider) == level
  }

  tab.reload()
  for (slider, _, level) in sliders { expect tab.value(slider) == level }
  take_portrait(tab)
  expect tab.texts(css("#verdict h2")) == ["85 out of 100"]
}
