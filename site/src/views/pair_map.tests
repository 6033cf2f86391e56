import test_tabs { css, role }
import ../helpers {
  circled_numbers, color_in_portrait, face_in, jiggle_only, meter_reading, open_pairs, open_sitting,
  send_sheet, sheet_faces, take_portrait,
}

with test_tabs

test "the pair that she likes lights up, with the right counts, and can be posed" {
  tab = open_sitting(42)
  jiggle_only(tab, [:brow_height, :smirk, :gaze])
  var shown = 0, circled = 0
  for _ in 0..3 {
    send_sheet(tab)
    numbers = circled_numbers(tab)
    for i, frame in sheet_faces(tab) {
      if frame.level(:brow_height) <= 0 or frame.level(:smirk) <= 0 { continue }
      shown += 1
      if numbers.has(i + 1) { circled += 1 }
    }
  }

  expect tab.is_visible("1 found")
  expect tab.count(css(".lean"), showing: "in a pair!") == 2
  printed = face_in(tab.name_of(css(".tray canvas")))
  expect printed.level(:brow_height) == 6 and printed.level(:smirk) == 6

  open_pairs(tab)
  expect tab.is_checked("Brow height and Smirk: clear")
  expect tab.is_visible(
    "These go together! She circles raised brows with a smirk right most often."
  )
  expect tab.texts(css(".favorite strong")) == ["{circled} of {shown}"]
  expect tab.count(css(".map [data-state=untested]")) == 33

  tab.type("Smile pose", "4")
  tab.click(css(".favorite"))
  expect tab.name_of(css(".mirror canvas")).ends_with("Brow height +6, Smile +4, Smirk +6")
}

test "each corner has its own picture, meter and pose, until the portrait is taken" {
  tab = open_sitting(42)
  jiggle_only(tab, [:brow_height, :smirk, :gaze])
  for _ in 0..3 { send_sheet(tab) }
  open_pairs(tab)
  expect tab.attribute(role(:radio, "Brow height and Smirk: clear"), "style")
    == "background-color: rgb(255, 97, 82);"

  for i, (brows, smirk) in [(-6, 6), (6, 6), (-6, -6), (6, -6)] {
    button = ".corners button:nth-child({i + 1})"

    // The middle of a brow is at -32 when it's raised by 6, and at -23.6 when it's lowered.
    raised = color_in_portrait(tab, "{button} canvas", 22.0, -32.0)
    lowered = color_in_portrait(tab, "{button} canvas", 22.0, -23.6)
    expect (raised.r < lowered.r - 40) == (brows > 0) and (lowered.r < raised.r - 40) == (brows < 0)

    (circled, some(shown)) =
      tab.texts(css("{button} strong"))[0].cut_text(" of ") else panic("no count")
    rate = (circled.to_float() else panic("no number")) / (shown.to_float() else panic("no number"))
    expect meter_reading(tab, "{button} .meter").is_near(rate, 0.01)

    tab.click(css(button))
    expect tab.value("Brow height pose") == "{brows}" and tab.value("Smirk pose") == "{smirk}"
  }

  take_portrait(tab)
  expect tab.count(css(".corners button:disabled")) == 4
}

test "a double click on a corner can be undone" {
  tab = open_sitting(42)
  jiggle_only(tab, [:brow_height, :smirk])
  send_sheet(tab)
  open_pairs(tab)
  tab.type("Smirk pose", "2")
  tab.double_click(css(".corners button:first-child"))
  tab.click("Undo")
  expect tab.name_of(css(".mirror canvas")) == "The sitter, posed with Smirk +2"
}

test "a hunch is called one, and isn't counted as found or printed" {
  tab = open_sitting(5)
  tab.click("Jiggle all")
  for _ in 0..2 { send_sheet(tab) }
  expect tab.count(css(".baths .badge")) == 0 and tab.count(css(".lean.paired")) == 0

  // Its strength is 3.1, which would be clear for one feature.
  open_pairs(tab)
  expect tab.is_checked("Blush and Head tilt: hunch")
  expect tab.is_visible(
    "A hunch, which may be chance: she circles pale cheeks with a head tilt right most often."
  )
}

test "a square that's picked shows its own four corners" {
  tab = open_sitting(42)
  jiggle_only(tab, [:brow_height, :smirk, :gaze])
  send_sheet(tab)
  (faces, numbers) = (sheet_faces(tab), circled_numbers(tab))
  open_pairs(tab)
  tab.click(role(:radio, "Gaze and Smirk: unclear"))
  expect tab.is_visible("There’s no sign yet that Gaze and Smirk go together.")
  expect tab.count(css(".favorite")) == 0

  expected = [(-1, 1), (1, 1), (-1, -1), (1, -1)].map(((gaze, smirk)) => {
    shown = List.filled_by(24, i => i).filter(i => {
      gaze * faces[i].level(:gaze) > 0 and smirk * faces[i].level(:smirk) > 0
    })

    glance = if gaze < 0 { "left" } else { "right" }
    side = if smirk < 0 { "left" } else { "right" }
    "{shown.count(i => numbers.has(i + 1))} of {shown.size} a glance {glance} with a smirk {side}"
  })

  expect tab.texts(css(".corners button")) == expected
}

test "a pair that never varied together is shown as untested" {
  tab = open_sitting(42)
  open_pairs(tab)
  expect tab.count(css(".map [data-state=untested]")) == 36
  for feature in [face.Feature.eyes, :gaze] {
    jiggle_only(tab, [feature])
    send_sheet(tab)
  }

  tab.click(role(:radio, "Eyes and Gaze: untested"))
  expect tab.has_text(css(".detail"), "Eyes and Gaze are untested as a pair.")
  expect tab.count(css(".corners")) == 0
}
