import test_tabs { BrowserTab, css }
import ../helpers {
  ask_levels, circled_numbers, circled_on_strip, level_under, open_sitting, open_words, print_label,
  printed_face, send_sheet, send_strip, send_wide_sheets,
}

with test_tabs

// The first and the last level that the slider's green box covers.
fn boxed_levels(tab: BrowserTab, feature: Feature) -> (F64, F64) {
  box = tab.bounding_box(css("[data-feature={feature.name}] .open"))
  (level_under(tab, feature, box.x) + 0.5, level_under(tab, feature, box.x + box.width) - 0.5)
}

test "each strip narrows its own slider, and the next sheet is as it would have been" {
  tab = open_sitting(8)
  send_wide_sheets(tab, 4)
  expect tab.count(css(".scale .open, .open-words")) == 0
  ask_levels(tab, :smile, [-10, -9, -8, -7])
  expect circled_on_strip(tab) == ["Smile −7"] and boxed_levels(tab, :smile) == (-7.0, 10.0)
  expect open_words(tab, :smile) == "If she wants Smile by itself, it’s from −7 to +10."
  expect printed_face(tab).level(:smile) == 7

  ask_levels(tab, :smile, [3, 5, 7, 9])
  expect boxed_levels(tab, :smile) == (-7.0, 4.0) and tab.count(css(".scale .open")) == 1
  expect tab.texts(css(".open-words")) == ["If she wants Smile by itself, it’s from −7 to +4."]
  expect tab.attribute("Smile pose", "aria-describedby") == tab.attribute(css(".open-words"), "id")

  send_sheet(tab)
  expect circled_numbers(tab) == [3, 7, 19, 20, 22, 24]
}

test "half of a pair is left with no open level, and keeps its corner in the print" {
  tab = open_sitting(8)
  send_wide_sheets(tab, 4)
  tab.type("Lips pose", "-6")
  ask_levels(tab, :gaze, [-6, -2, 2, 6])
  expect circled_on_strip(tab) == ["Gaze +6"]
  expect open_words(tab, :gaze) == "If she wants Gaze by itself, it’s from +5 to +10."

  tab.type("Lips pose", "6")
  send_strip(tab)
  expect circled_on_strip(tab) == ["Gaze −6"] and tab.count(css(".scale .open")) == 0
  expect open_words(tab, :gaze) == "She doesn’t want Gaze by itself."
  expect print_label(tab).ends_with("1 pair may be reversed")
  printed = printed_face(tab)
  expect printed.level(:gaze) == 6 and printed.level(:lips) == -6
}
