import test_tabs { BrowserTab, css, role }
import ../helpers {
  circled_numbers, color_in_portrait, corner_counts, jiggle_only, meter_reading, open_pairs,
  open_sitting, print_caption, print_label, printed_face, send_sheet, send_sheets, send_wide_sheets,
  sheet_faces, take_portrait, tip_text,
}

with test_tabs

test "the pair that she likes lights up, with the right counts, and can be posed" {
  tab = open_sitting(42)
  jiggle_only(tab, [:brow_height, :smirk, :gaze])
  var shown = 0, circled = 0
  for _ in 0..3 {
    send_sheet(tab)
    numbers = circled_numbers(tab)
    for i, frame in sheet_faces(tab) {
      if frame.level(:brow_height) <= 0 or frame.level(:smirk) <= 0 { continue }
      shown += 1
      if numbers.has(i + 1) { circled += 1 }
    }
  }

  expect tab.is_visible("1 found")
  expect tab.count(css(".lean"), showing: "in a pair!") == 2
  printed = printed_face(tab)
  expect printed.level(:brow_height) == 6 and printed.level(:smirk) == 6

  open_pairs(tab)
  expect tab.is_checked("Brow height and Smirk: clear")
  expect tab.is_visible(
    "These go together! She circles raised brows with a smirk right most often."
  )
  expect tab.texts(css(".favorite strong")) == ["{circled} of {shown}"]
  expect tab.count(css(".map [data-state=untested]")) == 33

  tab.type("Smile pose", "4")
  tab.click(css(".favorite"))
  expect tab.name_of(css(".mirror canvas")).ends_with("Brow height +6, Smile +4, Smirk +6")
}

test "each corner has its own picture, meter and pose, until the portrait is taken" {
  tab = open_sitting(42)
  jiggle_only(tab, [:brow_height, :smirk, :gaze])
  send_sheets(tab, 3)
  open_pairs(tab)
  expect tab.attribute(role(:radio, "Brow height and Smirk: clear"), "style")
    == "background-color: rgb(255, 97, 82);"

  for i, (brows, smirk) in [(-6, 6), (6, 6), (-6, -6), (6, -6)] {
    button = ".corners button:nth-child({i + 1})"

    // The middle of a brow is at -32 when it's raised by 6, and at -23.6 when it's lowered.
    raised = color_in_portrait(tab, "{button} canvas", 22.0, -32.0)
    lowered = color_in_portrait(tab, "{button} canvas", 22.0, -23.6)
    expect (raised.r < lowered.r - 40) == (brows > 0) and (lowered.r < raised.r - 40) == (brows < 0)

    (circled, some(shown)) =
      tab.texts(css("{button} strong"))[0].cut_text(" of ") else panic("no count")
    rate = (circled.to_float() else panic("no number")) / (shown.to_float() else panic("no number"))
    expect meter_reading(tab, "{button} .meter").is_near(rate, 0.01)

    tab.click(css(button))
    expect tab.value("Brow height pose") == "{brows}" and tab.value("Smirk pose") == "{smirk}"
  }

  take_portrait(tab)
  expect tab.count(css(".corners button:disabled")) == 4
}

test "a double click on a corner can be undone" {
  tab = open_sitting(42)
  jiggle_only(tab, [:brow_height, :smirk])
  send_sheet(tab)
  open_pairs(tab)
  tab.type("Smirk pose", "2")
  tab.double_click(css(".corners button:first-child"))
  tab.click("Undo")
  expect tab.name_of(css(".mirror canvas")) == "The sitter, posed with Smirk +2"
}

test "a hunch is called one, and isn't counted as found or printed" {
  tab = open_sitting(5)
  send_wide_sheets(tab, 2)
  expect tab.count(css(".baths .badge")) == 0 and tab.count(css(".lean.paired")) == 0

  // Its strength is 3.1, which would be clear for one feature.
  open_pairs(tab)
  expect tab.is_checked("Blush and Head tilt: hunch")
  expect tab.is_visible(
    "A hunch, which may be chance: she circles pale cheeks with a head tilt right most often."
  )
}

test "a square that's picked shows its own four corners" {
  tab = open_sitting(42)
  jiggle_only(tab, [:brow_height, :smirk, :gaze])
  send_sheet(tab)
  (faces, numbers) = (sheet_faces(tab), circled_numbers(tab))
  open_pairs(tab)
  tab.click(role(:radio, "Gaze and Smirk: unclear"))
  expect tab.is_visible("There’s no sign yet that Gaze and Smirk go together.")
  expect tab.count(css(".favorite")) == 0

  expected = [(-1, 1), (1, 1), (-1, -1), (1, -1)].map(((gaze, smirk)) => {
    shown = List.filled_by(24, i => i).filter(i => {
      gaze * faces[i].level(:gaze) > 0 and smirk * faces[i].level(:smirk) > 0
    })

    glance = if gaze < 0 { "left" } else { "right" }
    side = if smirk < 0 { "left" } else { "right" }
    "{shown.count(i => numbers.has(i + 1))} of {shown.size} a glance {glance} with a smirk {side}"
  })

  expect tab.texts(css(".corners button")) == expected
}

test "a pair that never varied together is shown as untested" {
  tab = open_sitting(42)
  open_pairs(tab)
  expect tab.count(css(".map [data-state=untested]")) == 36
  for feature in [face.Feature.eyes, :gaze] {
    jiggle_only(tab, [feature])
    send_sheet(tab)
  }

  tab.click(role(:radio, "Eyes and Gaze: untested"))
  expect tab.has_text(css(".detail"), "Eyes and Gaze are untested as a pair.")
  expect tab.count(css(".corners")) == 0
}

fn sentence(tab: BrowserTab) -> Text { tab.texts(css(".detail p"))[0] }

// The print's caption and its spoken label both end with this.
fn is_print_warning(tab: BrowserTab, warning: Str) -> Bool {
  print_caption(tab) == "The print · {warning}" and print_label(tab).ends_with(". {warning}")
}

test "a pair that's printed the wrong way round is warned of" {
  tab = open_sitting(8)
  send_wide_sheets(tab, 4)
  expect is_print_warning(tab, "1 pair may be reversed")
  open_pairs(tab)
  expect tab.is_checked("Gaze and Lips: clear")
  expect corner_counts(tab) == ["11 of 26", "2 of 26", "1 of 22", "7 of 16"]
  expect sentence(tab)
    == "These go together! She circles a glance right with tight lips most often. It may be the other way round."
}

test "a pair with a lead of 0.263, where 0.251 is needed, has no warning anywhere" {
  tab = open_sitting(14)
  send_wide_sheets(tab, 4)
  tab.click("Jiggle none")
  expect tip_text(tab).starts_with("To fine-tune")
  expect print_caption(tab) == "The print"
  expect not print_label(tab).contains("reversed")
  open_pairs(tab)
  expect tab.is_checked("Smirk and Head tilt: clear")
  expect corner_counts(tab) == ["17 of 35", "3 of 20", "0 of 16", "4 of 18"]
  expect sentence(tab)
    == "These go together! She circles a smirk left with a head tilt right most often."
}

test "a pair with a lead of 0.250, where 0.271 is needed, is warned of although it's right" {
  tab = open_sitting(38)
  send_wide_sheets(tab, 4)
  tab.click("Jiggle none")
  expect tip_text(tab).starts_with("Send her a corner strip of Brow height and Head tilt.")
  expect is_print_warning(tab, "1 pair may be reversed")
  open_pairs(tab)
  expect corner_counts(tab) == ["14 of 28", "4 of 26", "0 of 18", "4 of 16"]
  expect sentence(tab).ends_with("It may be the other way round.")

  // Her taste, once it's revealed, changes nothing.
  tab.click("Pose like the print")
  take_portrait(tab)
  expect tab.texts(css("#verdict li:last-child .number")) == ["100%"]
  expect is_print_warning(tab, "1 pair may be reversed")
}

test "the print counts each pair that may be reversed, and the tip names the strongest" {
  tab = open_sitting(30)
  send_wide_sheets(tab, 4)
  tab.click("Jiggle none")
  expect is_print_warning(tab, "2 pairs may be reversed")
  expect tip_text(tab).starts_with("Send her a corner strip of Blush and Head tilt.")
}
