import test_tabs { css, role }
import ../helpers {
  circled_numbers, face_in, jiggle_only, open_pairs, open_sitting, send_sheet, sheet_faces,
}

with test_tabs

test "the pair that she likes lights up, with the right counts, and can be posed" {
  tab = open_sitting(42)
  jiggle_only(tab, [:brow_height, :smirk, :gaze])
  var shown = 0, circled = 0
  for _ in 0..3 {
    send_sheet(tab)
    numbers = circled_numbers(tab)
    for i, frame in sheet_faces(tab) {
      if frame.level(:brow_height) <= 0 or frame.level(:smirk) <= 0 { continue }
      shown += 1
      if numbers.has(i + 1) { circled += 1 }
    }
  }

  expect tab.is_visible("1 found")
  expect tab.count(css(".lean"), showing: "in a pair!") == 2
  printed = face_in(tab.name_of(css(".tray canvas")))
  expect printed.level(:brow_height) == 6 and printed.level(:smirk) == 6

  open_pairs(tab)
  expect tab.is_checked("Brow height and Smirk: clear")
  expect tab.is_visible(
    "These go together! She circles raised brows with a smirk right most often."
  )
  expect tab.texts(css(".favorite strong")) == ["{circled} of {shown}"]
  expect tab.count(css(".map [data-state=untested]")) == 33

  tab.type("Smile pose", "4")
  tab.click(css(".favorite"))
  expect tab.name_of(css(".mirror canvas")).ends_with("Brow height +6, Smile +4, Smirk +6")
}

test "a pair that never varied together is shown as untested" {
  tab = open_sitting(42)
  open_pairs(tab)
  expect tab.count(css(".map [data-state=untested]")) == 36
  for feature in [face.Feature.eyes, :gaze] {
    jiggle_only(tab, [feature])
    send_sheet(tab)
  }

  tab.click(role(:radio, "Eyes and Gaze: untested"))
  expect tab.has_text(css(".detail"), "Eyes and Gaze are untested as a pair.")
  expect tab.count(css(".corners")) == 0
}
