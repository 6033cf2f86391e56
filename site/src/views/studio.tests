import test_tabs { BrowserTab, css, wait }
import ../helpers {
  circled_numbers, color_in_portrait, jiggle_only, lean, level_under, mouth_colors, new_tab,
  open_pairs, open_sitting, send_sheet, sheet_faces, slider_values,
}

with test_tabs

const mirror = ".mirror canvas"

test "the sliders pose the sitter, who can be relaxed again" {
  tab = open_sitting(42)
  at_rest = mouth_colors(tab, mirror)
  tab.type("Lips pose", "10")
  tab.type("Eyes pose", "-3")
  expect tab.name_of(css(mirror)) == "The sitter, posed with Eyes −3, Lips +10"
  expect mouth_colors(tab, mirror) != at_rest

  tab.click("Relax the face")
  expect tab.value("Lips pose") == "0" and mouth_colors(tab, mirror) == at_rest
}

test "Undo leaves alone a slider that has been moved since" {
  tab = open_sitting(42)
  tab.type("Smile pose", "7")
  tab.click("Relax the face")
  tab.type("Gaze pose", "3")
  tab.click("Undo")
  expect tab.name_of(css(mirror)) == "The sitter, posed with Gaze +3, Smile +7"
}

test "Undo is still offered after five seconds, and has gone after seven" {
  tab = open_sitting(42)
  tab.type("Smile pose", "7")
  tab.click("Relax the face")
  wait(5s)
  expect tab.is_visible("Undo")
  wait(2s)
  expect not tab.is_visible("Undo") and tab.value("Smile pose") == "0"
}

// Each button that poses several features at once.
const posing_buttons: [Str] = [
  ".studio footer button:first-child",
  ".tray button",
  ".corners button:first-child",
]

test "Undo takes back just what a button did to the pose, however often it was pressed" {
  button = css(each(posing_buttons))
  tab = open_sitting(42)
  jiggle_only(tab, [:brow_height, :smirk])
  send_sheet(tab)
  open_pairs(tab)
  for presses in 1..=3 {
    tab.type("Smirk pose", "-1")
    tab.type("Gaze pose", "0")
    for _ in 0..presses {
      if tab.is_enabled(button) { tab.click(button) }
    }

    expect tab.value("Smirk pose") != "-1"
    tab.type("Gaze pose", "{presses}")
    tab.click("Undo")
    expect tab.name_of(css(mirror)) == "The sitter, posed with Gaze +{presses}, Smirk −1"
  }
}

test "Undo puts back the jiggles that Jiggle none moved, and no other slider" {
  tab = open_sitting(42)
  tab.type("Smile jiggle", "3")
  for _ in 0..2 { tab.click("Jiggle none") }
  tab.type("Gaze jiggle", "2")
  tab.type("Gaze pose", "5")
  tab.click("Undo")
  expect slider_values(tab, kind: "jiggle") == [10, 10, 10, 2, 0, 3, 0, 0, 10]
  expect slider_values(tab, kind: "pose") == [0, 0, 0, 5, 0, 0, 0, 0, 0]
}

test "Undo puts back the jiggles that Jiggle all moved, even one that has been moved again" {
  tab = open_sitting(42)
  tab.type("Smile jiggle", "3")
  tab.double_click("Jiggle all")
  tab.type("Eyes jiggle", "4")
  tab.type("Gaze jiggle", "2")
  tab.click("Undo")
  expect slider_values(tab, kind: "jiggle") == [10, 10, 4, 0, 0, 3, 0, 0, 10]
}

test "the offer of Undo covers none of the studio's buttons, on a desk or a phone" {
  (width, height) = each((1280, 800), (1100, 640), (390, 800))
  tab = open_sitting(42)
  tab.resize(width, height)
  tab.type("Smile pose", "7")
  for button in ["Jiggle none", "Jiggle none", "Relax the face", "Jiggle all", "Jiggle all"] {
    tab.click(button)
    expect tab.is_visible("Undo")
  }

  tab.click("Send her a sheet")
  expect slider_values(tab, kind: "jiggle") == [10; 9] and tab.is_visible("7 sheets left")
}

test "the posing and jiggling buttons share one offer, of the last press that moved something" {
  tab = open_sitting(42)
  tab.type("Smile pose", "7")
  tab.click("Jiggle none")
  tab.click("Relax the face")
  tab.click("Jiggle none")
  tab.type("Gaze jiggle", "2")
  tab.click("Undo")
  expect tab.value("Smile pose") == "7"
    and slider_values(tab, kind: "jiggle") == [0, 0, 0, 2, 0, 0, 0, 0, 0]

  tab.click("Relax the face")
  tab.click("Jiggle all")
  tab.click("Undo")
  expect tab.value("Smile pose") == "0"
    and slider_values(tab, kind: "jiggle") == [0, 0, 0, 2, 0, 0, 0, 0, 0]
  expect not tab.is_visible("Undo")
}

test "the sitter twitches only while something jiggles and the twitching isn't stopped" {
  tab = open_sitting(42)
  at_rest = mouth_colors(tab, mirror)
  tab.click("Jiggle all")
  wait(2s)
  expect mouth_colors(tab, mirror) != at_rest

  tab.click("Stop the twitching")
  expect mouth_colors(tab, mirror) == at_rest
  tab.click("Stop the twitching")
  tab.click("Jiggle none")
  wait(2s)
  expect mouth_colors(tab, mirror) == at_rest
  expect tab.count(css(".jiggle span", text: "still")) == 9
}

test "the twitching starts out stopped in a browser that asks for reduced motion" {
  tab = new_tab()
  tab.set_reduced_motion(true)
  tab.visit("/")
  expect tab.attribute("Stop the twitching", "aria-pressed") == "true"
  tab.click("Stop the twitching")
  expect tab.attribute("Stop the twitching", "aria-pressed") == "false"
}

// The smile's levels on the open sheet, in the circled frames or else in the others.
fn smiles(tab: BrowserTab, is_circled: Bool) -> List<Int> {
  circled = circled_numbers(tab)
  var levels = List<Int>()
  for i, shown in sheet_faces(tab) {
    if circled.has(i + 1) == is_circled { levels.push(shown.level(:smile)) }
  }

  levels
}

fn bar_height(tab: BrowserTab, kind: Str, level: Int) -> Int? {
  tab.attribute(css("[data-feature=smile] rect.{kind}[x='{level + 10}.1']"), "height")?.to_int()
}

test "a row shows the circled average minus the rejected one, from the sheets that varied it" {
  tab = open_sitting(42)
  var circled = List<Int>(), rejected = List<Int>()
  for _ in 0..2 {
    send_sheet(tab)
    circled += smiles(tab, true)
    rejected += smiles(tab, false)
  }

  jiggle_only(tab, [:brow_slant])
  send_sheet(tab)
  difference = F64(circled.sum()) / 12.0 - F64(rejected.sum()) / 36.0
  expect lean(tab, :smile) == "happier! +{difference.to_fixed(1)}"
  expect lean(tab, :brow_slant).starts_with("sterner! −")
    and lean(tab, :eyes).starts_with("unclear")
  for level in -10..=10 {
    expect bar_height(tab, "circled", level) == circled.count(other => other == level)
    expect bar_height(tab, "shown", level) == (circled + rejected).count(other => other == level)
  }
}

test "a lean is unclear, then a hunch, and then clear, as the evidence grows" {
  tab = open_sitting(42)

  // The slant's strength is 1.7 after one sheet, 2.4 after two and 3.4 after three.
  for (word, class) in [("unclear", "unclear"), ("sterner?", "hunch"), ("sterner!", "clear")] {
    send_sheet(tab)
    expect lean(tab, :brow_slant).cut(' ').0 == word
    expect tab.count(css("[data-feature=brow_slant] .lean.{class}")) == 1
  }
}

test "a feature is untested until she has finished judging a sheet on which it varied" {
  tab = open_sitting(42)
  jiggle_only(tab, [:smile])
  tab.click("Send her a sheet")
  expect tab.count(css(".lean", text: "untested")) == 9
  wait(2s)
  expect lean(tab, :smile) != "untested"

  // Neither a new pose nor a jiggle that's never sent is a test.
  tab.type("Eyes pose", "8")
  send_sheet(tab)
  tab.type("Gaze jiggle", "10")
  wait(2s)
  expect tab.count(css(".lean", text: "untested")) == 8
}

test "the amber band covers the levels that a feature can reach" {
  tab = open_sitting(42)
  tab.type("Eyes pose", "7")
  tab.type("Eyes jiggle", "5")
  band = tab.bounding_box(css("[data-feature=eyes] .range"))
  expect level_under(tab, :eyes, band.x) == 1.5
    and level_under(tab, :eyes, band.x + band.width) == 10.5
}

test "the head tilts the way that its slider goes" {
  tab = open_sitting(42)
  tab.type("Head tilt pose", "10")

  // The backdrop is greener than it is red, and skin and hair are the reverse.
  (left, right) =
    (color_in_portrait(tab, mirror, -55.0, -15.0), color_in_portrait(tab, mirror, 62.0, -15.0))
  expect left.g > left.r and right.r > right.g
}
