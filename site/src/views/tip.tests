import test_tabs { BrowserTab, css, role }
import ../helpers {
  ask_corners, ask_levels, choose_corners, choose_levels, circled_on_strip, jiggle_only,
  open_address, open_pairs, open_sitting, open_strips, open_words, printed_face, printed_levels,
  send_sheet, send_sheets, send_strip, send_wide_sheets, take_portrait, tip_text, verdict_mark,
}
import ../rules/face { Feature }
import ../rules/sitting { Mood }

with test_tabs

test "the tip follows the evidence and the sliders" {
  tab = open_sitting(42)
  expect tip_text(tab).contains("Choose what to jiggle")
  send_sheet(tab)
  expect tip_text(tab).contains("Still untested: Gaze, Blush, Lips, Smirk.")
  send_wide_sheets(tab, 1)
  expect tip_text(tab).contains("Smile: she clearly cares")
  jiggle_only(tab, [:brow_height, :smirk])
  expect tip_text(tab).contains("A pair is still hiding.")

  // The pair's two best corners have 9 of 15 and 8 of 16, and later 18 of 26 and 11 of 26.
  send_sheets(tab, 2)
  expect tip_text(tab).contains("Send her a corner strip of Brow height and Smirk.")
  send_sheets(tab, 2)
  expect tip_text(tab).contains("To fine-tune")
  send_sheets(tab, 2)
  expect tip_text(tab).contains("Send her a level strip of Smile,")
}

// In sitting 8 she wants the gaze at -6 and the lips at 6. That corner has 11 circles in 26, and
// its reverse has 7 in 16.
test "the tip doesn't say to hold still a pair whose corners are too close to call" {
  tab = open_sitting(8)
  send_wide_sheets(tab, 4)
  tab.click("Jiggle none")
  printed = printed_face(tab)
  expect printed.level(:gaze) == 6 and printed.level(:lips) == -6
  expect tip_text(tab)
    == "Send her a corner strip of Gaze and Lips. They go together, but it may be the other way round."
}

test "once the film is gone, the tip names each strip, under Pairs too, and Next has it ready" {
  tab = open_sitting(8)
  send_wide_sheets(tab, 8)
  open_pairs(tab)
  expect tip_text(tab).contains("Send her a corner strip of Gaze and Lips.")
  open_strips(tab)
  send_strip(tab)
  expect circled_on_strip(tab) == ["Gaze −6 Lips +6"]

  // The smile and the blush have 21 open levels too.
  expect tip_text(tab).contains("Send her a level strip of Smirk,")
  tab.click(role(:tab, "Next strip"))
  expect tab.value("Feature to test") == "smirk"
  ask_levels(tab, :smirk, [-9, -7, -5, -3])
  expect tip_text(tab).contains("Send her a level strip of Smile,")

  for _ in 0..4 { send_strip(tab) }
  expect tip_text(tab).contains("That’s all the film.")
}

const last_tip = "That’s all the film. Pose like the print, nudge each feature toward its red bars, and take the portrait."

const nudge_limit = "Keep a nudge within the open levels, in the green boxes, for Smile."

test "after level strips, the last tip keeps a nudge within the open levels, and still warns" {
  tab = open_sitting(8)
  send_wide_sheets(tab, 8)
  choose_levels(tab, :smile, [1, 3, 5, 7])
  for _ in 0..6 { send_strip(tab) }
  expect tip_text(tab) == "{last_tip} {nudge_limit} Gaze and Lips may be reversed."
}

test "corner strips add nothing to the last tip, and nor does a level strip that may have tied" {
  tab = open_sitting(8)
  send_wide_sheets(tab, 8)
  tied = each(0, 1)
  for _ in 0..tied { ask_levels(tab, :smile, [3, 5, 7, 9]) }
  choose_corners(tab, "Gaze and Lips")
  for _ in tied..6 { send_strip(tab) }
  expect tip_text(tab) == last_tip
}

test "one level strip among corner strips is enough for the last tip to mention open levels" {
  tab = open_sitting(8)
  send_wide_sheets(tab, 8)
  ask_levels(tab, :smile, [1, 3, 5, 7])
  choose_corners(tab, "Gaze and Lips")
  for _ in 0..5 { send_strip(tab) }
  expect tip_text(tab) == "{last_tip} {nudge_limit}"
}

// The features that the tip's sentence on green boxes names.
fn boxes_named(tab: BrowserTab) -> List<Feature> {
  sentences = tip_text(tab).split('.').list().filter(it => it.contains("green box"))
  Feature.all.filter(feature => sentences.any(it => it.contains(feature.label)))
}

fn send_next_strip(tab: BrowserTab) {
  if tab.count(css(".sent")) > 0 { tab.click(role(:tab, "Next strip")) }
  send_strip(tab)
}

fn verdict_on_print(tab: BrowserTab) -> Text {
  tab.click("Pose like the print")
  take_portrait(tab)
  verdict_mark(tab)
}

// Plays a whole roll, and sends the six strips that the tip names.
fn follow_the_tips(number: Int, mood: Mood) -> BrowserTab {
  tab = open_address("/?sitting={number}&mood={mood.name}")
  send_wide_sheets(tab, mood.film)
  open_strips(tab)
  for _ in 0..6 { send_next_strip(tab) }
  tab
}

// The README walks through this sitting.
test "a whole roll of sitting 8, and the six strips that the tip names, earn 98" {
  set_time_limit(120s)
  tab = follow_the_tips(8, :patient)
  asked = [1, 2, 3, 4, 5, 6].map(number => {
    tab.click(role(:tab, "Strip {number}"))
    caption = circled_on_strip(tab).join("\n")
    Feature.all.filter(feature => caption.contains(feature.label))
  })

  expect asked == [[:gaze, :lips], [:smirk], [:smile], [:blush], [:blush], [:smirk]]
  expect printed_levels(tab, [:gaze, :smile, :lips, :smirk]) == [-6, 5, 6, -7]
  expect tip_text(tab)
    .ends_with("Keep a nudge within the open levels, in the green boxes, for Smile and Smirk.")
  expect verdict_on_print(tab) == "98 out of 100"
}

// She wants Lips only in a pair that hasn't been found, so both of its strips tie.
test "strips that tie don't ruin the print, and the last tip leaves out their boxes" {
  set_time_limit(120s)
  tab = follow_the_tips(173, :fussy)
  expect printed_levels(tab, [:eyes, :gaze, :smile, :lips, :smirk]) == [5, -4, 8, 8, -5]
  expect open_words(tab, :lips).ends_with("from −10 to −7.")
  expect boxes_named(tab) == [:eyes, :gaze, :smile]
  expect verdict_on_print(tab) == "88 out of 100"
}

test "nor do they when she's patient" {
  set_time_limit(120s)
  tab = follow_the_tips(328, :patient)
  expect printed_levels(tab, [:blush]) == [4] and verdict_on_print(tab) == "71 out of 100"
}

test "the last tip doesn't send half of a printed pair to its green box" {
  set_time_limit(120s)
  tab = open_sitting(8)
  send_wide_sheets(tab, 8)
  ask_corners(tab, "Gaze and Lips")
  for feature in [Feature.gaze, :lips] { ask_levels(tab, feature, []) }
  for _ in 0..3 { send_next_strip(tab) }
  expect printed_levels(tab, [:gaze, :blush, :smile, :lips, :smirk]) == [-6, -3, 5, 6, -7]
  expect boxes_named(tab) == [:smile, :smirk]
  expect verdict_on_print(tab) == "98 out of 100"
}
