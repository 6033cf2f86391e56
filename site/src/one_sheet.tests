import test_tabs { BrowserTab, css, role, wait }
import ./helpers {
  ask_levels, begin_sitting, circled_numbers, circled_on_strip, color_on_plate, confirm, has_bars,
  jiggle_only, lean, open_address, open_another_tab, open_pairs, open_sitting, open_strips,
  print_caption, print_label, printed_face, save_unheard, saved_in, send_sheet, send_sheets,
  send_strip, send_wide_sheets, sheet_faces, take_portrait, tip_text, turn_to,
}
import ./rules/face { Feature }

with test_tabs

const switch = "This sheet only"

// Four wide sheets, and then a narrow one on which she circles the six smallest smiles.
fn open_five_sheets() -> BrowserTab {
  tab = open_sitting(8)
  send_wide_sheets(tab, 4)
  for (feature, level, jiggle) in [
    (Feature.smile, 7, 3),
    (Feature.smirk, -7, 1),
    (Feature.gaze, -8, 1),
    (Feature.lips, 8, 1),
  ] {
    tab.type("{feature.label} pose", "{level}")
    tab.type("{feature.label} jiggle", "{jiggle}")
  }

  send_sheet(tab)
  expect circled_numbers(tab) == [5, 12, 13, 15, 16, 18]
  tab
}

fn has_plates(tab: BrowserTab, circled: Int, rejected: Int) -> Bool {
  tab.texts(css(".sum figcaption"))[..2]
    == ["{circled} circled, averaged", "{rejected} rejected, averaged"]
}

// The studio and the darkroom each say this, once.
fn both_say(tab: BrowserTab, said: Text) -> Bool {
  ["Studio", "Darkroom"].all(room => tab.texts(css("[aria-label={room}] .going-by")) == [said])
}

fn is_off(tab: BrowserTab) -> Bool {
  not tab.is_checked(switch) and not tab.has_text(css("body"), "Going by")
}

fn expect_all_five_sheets(tab: BrowserTab) {
  expect is_off(tab) and has_plates(tab, 30, 90)
  expect lean(tab, :smile) == "happier? +2.8" and lean(tab, :smirk) == "left! −4.5"
}

test "with the switch on, the plates and the sliders go by the sheet on show, and say so" {
  tab = open_five_sheets()
  expect_all_five_sheets(tab)
  tab.click(role(:switch, switch))
  expect both_say(tab, "Going by sheet 5 only") and has_plates(tab, 6, 18)
  expect [Feature.smile, :smirk, :gaze].map(feature => lean(tab, feature))
    == ["sadder! −3.7", "unclear −0.3", "in a pair! +0.7"]
  expect tab.count(css("[data-feature=smile] .lean.clear, [data-feature=smirk] .lean.unclear")) == 2

  smiles = sheet_faces(tab).map(shown => Int(shown.level(:smile)))
  expect smiles.min() == 4 and smiles.max() == 10
  expect smiles.sorted()[..6] == [4, 4, 4, 5, 5, 5] and smiles.sorted()[6] == 6
  tallest = smiles.map(level => smiles.count(other => other == level)).max() else 0
  expect has_bars(tab, :smile, "shown", smiles, tallest)
  expect has_bars(tab, :smile, "circled", [4, 4, 4, 5, 5, 5], tallest)

  // The sliders are still narrowed while the switch is out of sight.
  open_pairs(tab)
  expect tab.texts(css(".studio .going-by")) == ["Going by sheet 5 only"]
}

test "they follow along as the sheets are turned, until the switch is off" {
  tab = open_five_sheets()
  tab.click(switch)
  turn_to(tab, 4)
  expect both_say(tab, "Going by sheet 4 only")
  expect lean(tab, :eyes) == "sleepier! −9.4" and lean(tab, :smile) == "unclear +4.2"
  turn_to(tab, 2)
  expect both_say(tab, "Going by sheet 2 only")
  expect lean(tab, :brow_height) == "lower? −6.9" and lean(tab, :smile) == "happier? +6.3"

  tab.click(switch)
  expect_all_five_sheets(tab)
  expect tab.attribute(role(:tab, "Sheet 2"), "aria-selected") == "true"
}

test "the plates have the ink of just the sheet on show" {
  tab = open_sitting(42)
  tab.click("Jiggle none")
  for level in ["-10", "10"] {
    tab.type("Brow height pose", level)
    send_sheet(tab)
  }

  // The middle of a brow is at -21 on the first sheet, and at -35 on the second.
  tab.click(switch)
  for number in [1, 2] {
    turn_to(tab, number)
    for label in ["The circled faces, averaged", "The rejected faces, averaged"] {
      expect (color_on_plate(tab, label, 22.0, -21.0).g > 30) == (number == 1)
      expect (color_on_plate(tab, label, 22.0, -35.0).g > 30) == (number == 2)
    }

    expect (color_on_plate(tab, "The difference", 22.0, -35.0).g > 30) == (number == 2)
  }
}

test "a feature that was held still on this sheet has no figure, even in a printed pair" {
  tab = open_sitting(8)
  send_wide_sheets(tab, 4)
  jiggle_only(tab, [:smile])
  send_sheet(tab)
  tab.click(switch)
  expect lean(tab, :smirk) == "not tried here" and has_bars(tab, :smirk, "shown", [], 1)
  expect lean(tab, :gaze) == "in a pair!"
  expect print_caption(tab) == "The print · 1 pair may be reversed"
}

test "a feature that she has judged on another sheet isn't called untested" {
  tab = open_sitting(8)
  send_wide_sheets(tab, 4)
  for label in ["Smile", "Gaze"] { tab.type("{label} jiggle", "0") }
  send_sheet(tab)
  tab.click(switch)
  expect [Feature.smile, :gaze, :lips].map(feature => lean(tab, feature))
    == ["not tried here", "in a pair!", "in a pair! +0.6"]
  tab.click(role(:tab, "Next"))
  expect tab.texts(css(".lean")) == Feature.all.map(
    it => Text(if it is :gaze | :lips { "in a pair!" } else { "not tried here" })
  )
}

test "on Next, only a feature that never varied is untested" {
  tab = open_sitting(8)
  jiggle_only(tab, [:smile])
  send_sheet(tab)
  tab.click(switch)
  tab.click(role(:tab, "Next"))
  expect lean(tab, :smile) == "not tried here" and tab.count(css(".lean", text: "untested")) == 8
}

fn expect_no_faces(tab: BrowserTab, tested: [Feature]) {
  expect has_plates(tab, 0, 0) and tab.count(css(".blank", text: "Not judged yet")) == 3
  expect tab.texts(css(".lean"))
    == Feature.all.map(it => Text(if tested.has(it) { "not tried here" } else { "untested" }))
  expect tab.count(css(".histogram rect:not([height='0'])")) == 0
}

test "neither the preview nor a sheet that she's still circling is read" {
  tab = open_sitting(42)
  tab.click(switch)
  expect both_say(tab, "Going by the next sheet only, which she hasn’t seen")
  expect_no_faces(tab, [])
  send_sheet(tab)
  tested = [Feature.brow_height, :brow_slant, :eyes, :smile, :tilt]
  first = tab.texts(css(".lean"))
  tab.click(role(:tab, "Next"))
  expect both_say(tab, "Going by the next sheet only, which she hasn’t seen")
  expect_no_faces(tab, tested)

  tab.click("Send her a sheet")
  expect both_say(tab, "Going by sheet 2 only, which she’s still circling")
  expect_no_faces(tab, tested)
  turn_to(tab, 1)
  expect both_say(tab, "Going by sheet 1 only") and tab.texts(css(".lean")) == first
  turn_to(tab, 2)
  wait(2s)
  expect both_say(tab, "Going by sheet 2 only") and has_plates(tab, 6, 18)
  expect tab.count(css(".blank")) == 0 and tab.texts(css(".lean")) != first
}

// `judged` has the features that varied on each judged sheet, and `read` those being gone by.
fn expect_leans(tab: BrowserTab, judged: [List<Feature>], read: [List<Feature>]) {
  for i, said in tab.texts(css(".lean")) {
    feature = Feature.all[i]
    is_tested = judged.any(varied => varied.has(feature))
    has_figure = read.any(varied => varied.has(feature))
    expect said.contains("untested") == not is_tested
    expect (said is "not tried here" | "in a pair!") == (is_tested and not has_figure)
  }
}

// Between them, the features vary on every choice of the three sheets.
test "a slider says untested exactly when its feature varied on no judged sheet, on or off" {
  set_time_limit(120s)
  is_switched = each(true, false)
  tab = open_sitting(8)
  if is_switched { tab.click(switch) }
  var judged = List<List<Feature>>()
  for bit in [1, 2, 4] {
    varied = Feature.all.filter(feature => (Int(feature) & bit) != 0)
    jiggle_only(tab, varied)
    tab.click("Send her a sheet")
    expect_leans(tab, judged, if is_switched { judged[..0] } else { judged })
    wait(2s)
    judged.push(varied)
    for index in 0..judged.size {
      turn_to(tab, index + 1)
      expect_leans(tab, judged, if is_switched { judged[index..index + 1] } else { judged })
    }

    tab.click(role(:tab, "Next"))
    expect_leans(tab, judged, if is_switched { judged[..0] } else { judged })
  }
}

test "another tab doesn't follow the switch, and a reload turns it off" {
  first = open_five_sheets()
  first.click(switch)
  second = open_another_tab()
  expect_all_five_sheets(second)
  expect both_say(first, "Going by sheet 5 only")
  first.reload()
  expect_all_five_sheets(first)
}

test "the switch works after the portrait, and is off in the next sitting" {
  tab = open_five_sheets()
  tab.click("Take the portrait")
  expect tab.has_text(role(:dialog), "You still have 3 sheets of film. 6 strips are unused.")
  confirm(tab, "Press the shutter")
  tab.click(switch)
  expect lean(tab, :smile) == "sadder! −3.7" and both_say(tab, "Going by sheet 5 only")
  begin_sitting(tab, 9)
  expect is_off(tab)
}

test "the switch isn't work, so nothing is saved and nothing warns of it" {
  tab = open_sitting(42)
  stored = tab.stored_keys(:local).map(key => (key, tab.stored(:local, key)))
  tab.click(switch)
  expect tab.stored_keys(:local).map(key => (key, tab.stored(:local, key))) == stored
  tab.click("New sitting")
  expect tab.count(css("dialog .warning")) == 0
  tab.click("Cancel")
  expect tab.is_checked(switch)

  // This leaves what's saved just as it was, and is still a new sitting.
  begin_sitting(tab, 42)
  expect is_off(tab)

  tab.click(switch)
  tab.visit("/?sitting=5")
  expect tab.count(role(:dialog)) == 0 and tab.has_text(css(".terms"), "Sitting 5,") and is_off(tab)
}

test "the switch stays on through each move of either tab, until a new sitting starts" {
  set_time_limit(120s)
  first = open_sitting(42)
  second = open_another_tab()
  mover = if each(true, false) { first } else { second }
  first.click(switch)
  mover.type("Smile pose", "7")
  send_sheets(mover, 2)
  ask_levels(mover, :smile, [3, 5, 7, 9])
  take_portrait(mover)
  first.click("The average")
  expect first.is_checked(switch) and both_say(first, "Going by sheet 2 only")

  begin_sitting(mover, each(42, 7))
  expect is_off(first)
  send_sheets(mover, 2)
  expect is_off(first) and has_plates(first, 12, 36)
}

test "a tab that catches up turns the switch off only if it had missed a new sitting" {
  tab = open_sitting(42)
  send_sheet(tab)
  tab.click(switch)
  saved = saved_in(tab)
  is_new = each(true, false)
  newest = if is_new {
    saved.replace(`"number":42`, `"number":7`)
  } else {
    saved.replace(`"setup":{"pose":{"levels":[0,`, `"setup":{"pose":{"levels":[-9,`)
  }

  save_unheard(tab, newest)
  begin_sitting(tab, 5)
  tab.click("Cancel")
  expect saved_in(tab) == newest and is_off(tab) == is_new
}

test "on any sheet, the count, the tip and the print go by all five" {
  set_time_limit(120s)
  tab = open_five_sheets()
  if each(true, false) { tab.click(switch) }
  for number in 1..=5 {
    turn_to(tab, number)
    expect tab.is_visible("120 faces judged")
    expect tip_text(tab).contains("Send her a corner strip of Gaze and Lips.")
    printed = printed_face(tab)
    tab.click("Pose like the print")
    for (feature, level) in [
      (Feature.gaze, 6),
      (Feature.smile, 6),
      (Feature.lips, -6),
      (Feature.smirk, -9),
    ] {
      expect printed.level(feature) == level and tab.value("{feature.label} pose") == "{level}"
    }

    tab.click("Undo")
  }
}

// Plays a whole sitting, and notes all that the switch must leave alone. Each look is taken on the
// first sheet, which tests only the brows.
fn play_through(is_on: Bool) -> List<Text> {
  tab = open_address("/?sitting=8", browser: "switched {is_on}")
  if is_on { tab.click(switch) }
  tab.click("Jiggle none")
  tab.type("Brow height jiggle", "10")
  var seen = List<Text>()
  for _ in 0..8 {
    send_sheet(tab)
    seen.push(circled_numbers(tab).map(number => "{number}").join(" "))
    turn_to(tab, 1)
    seen.extend(tab.texts(css(".work > header, .tip")))
    seen.push(print_label(tab))
    tab.click("Jiggle all")
  }

  open_pairs(tab)
  seen.extend(tab.texts(css(".detail")))
  open_strips(tab)
  for _ in 0..3 {
    send_strip(tab)
    seen.extend(circled_on_strip(tab) + tab.texts(css(".strip li, .tip, .open-words")))
    tab.click(role(:tab, "Next strip"))
  }

  expect tab.count(css(".open-words")) > 0
  tab.click("Pose like the print")
  tab.click("Take the portrait")
  seen.extend(tab.texts(css(".viewfinder p")))
  expect tab.count(css(".going-by")) == (if is_on { 1 } else { 0 })
  confirm(tab, "Press the shutter")
  seen.extend(tab.texts(css("#verdict h2, #verdict li")))
  seen.push(saved_in(tab))
  tab.close()
  seen
}

test "her circles, the print, Pairs, the strips, the tips and the mark are the same on or off" {
  set_time_limit(120s)
  expect play_through(true) == play_through(false)
}

test "on a small phone the notice fits, and stays in sight above the slider that's in use" {
  tab = open_sitting(42)
  tab.resize(340, 700)
  tab.click(switch)
  expect not tab.overflows_horizontally(css("html, .panel"))
  for feature in Feature.all.reversed() {
    tab.focus("{feature.label} pose")
    box = tab.bounding_box(css(".studio .going-by"))
    expect box.y >= 0.0 and box.y + box.height <= tab.bounding_box("{feature.label} pose").y
  }
}
