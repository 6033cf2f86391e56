import test_tabs { BrowserTab, css, role, wait }
import ../helpers {
  ask_corners, ask_levels, choose_levels, circled_on_strip, color_in_portrait, corner_counts,
  open_pairs, open_sitting, open_strips, open_words, print_caption, print_label, printed_levels,
  send_sheet, send_strip, send_wide_sheets, take_portrait, tip_text, verdict_mark,
}

with test_tabs

// In sitting 8 she wants the smile at 4 and the smirk at -7. She likes a glance left only with an
// open mouth.

// The studio and the bench both say this.
fn has_left(tab: BrowserTab, left: Str) -> Bool {
  tab.texts(css(".orders .strips, .sending p")) == [left, left]
}

fn captions(tab: BrowserTab) -> List<Text> { tab.texts(css(".strip li")) }

fn remark(tab: BrowserTab) -> Text { tab.texts(css(".answer .speech p"))[0] }

fn chosen_levels(tab: BrowserTab) -> List<Text> { [1, 2, 3, 4].map(i => tab.value("Level {i}")) }

test "three strips turn a print that's reversed and overshoots into a perfect portrait" {
  set_time_limit(120s)
  tab = open_sitting(8)
  send_wide_sheets(tab, 4)
  expect printed_levels(tab, [:gaze, :smile, :lips, :smirk]) == [6, 7, -6, -9]
  open_strips(tab)
  send_strip(tab)
  expect circled_on_strip(tab) == ["Gaze −6 Lips +6"]
  expect printed_levels(tab, [:gaze, :lips]) == [-6, 6] and print_caption(tab) == "The print"
  expect tab.is_visible("96 faces judged") and tab.is_visible("4 sheets left")
  expect has_left(tab, "5 strips left")

  open_pairs(tab)
  expect tab.texts(css(".detail p"))
    == ["These go together! On a test strip she chose a glance left with an open mouth."]
  expect corner_counts(tab) == ["11 of 26", "2 of 26", "1 of 22", "7 of 16"]
  expect tab.texts(css(".favorite strong")) == ["11 of 26"]

  ask_levels(tab, :smile, [1, 3, 7, 5])
  expect circled_on_strip(tab) == ["Smile +3"] and remark(tab).contains("The second")
  tab.type("Contrast", "1")
  expect printed_levels(tab, [:smile]) == [3]
  tab.type("Contrast", "2")
  ask_levels(tab, :smirk, [-9, -7, -5, -3])
  for _ in 0..2 {
    expect circled_on_strip(tab) == ["Smirk −7"] and has_left(tab, "3 strips left")
    expect open_words(tab, :smile).ends_with("from +3 to +4.")
    expect open_words(tab, :smirk).ends_with("from −7 to −6.")
    expect printed_levels(tab, [:gaze, :smile, :lips, :smirk]) == [-6, 4, 6, -7]
    expect print_caption(tab) == "The print"
    tab.reload()
    open_strips(tab)
  }

  tab.click("Pose like the print")
  take_portrait(tab)
  expect verdict_mark(tab) == "100 out of 100"
  expect tab.is_disabled("Send her the strip")
}

test "a corner strip makes no pair clear, and there's no seventh strip" {
  set_time_limit(120s)
  tab = open_sitting(8)
  send_wide_sheets(tab, 4)
  tab.click("Jiggle none")
  before = print_label(tab)
  ask_corners(tab, "Smile and Smirk")
  expect tab.name_of(css(".strip li:nth-child(4) canvas")) == "Circled: Smile +6, Smirk −6"
  open_pairs(tab)
  tab.click(role(:radio, "Smile and Smirk: unclear"))
  expect tab.has_text(css(".detail"), "On a test strip she chose a smile with a smirk left.")
  expect print_label(tab) == before

  choose_levels(tab, :smile, [3, 5, 7, 9])
  for _ in 0..5 { send_strip(tab) }
  expect has_left(tab, "No strips left") and tab.count(css(".sent [role=tab]")) == 6
  expect tab.is_disabled("Send her the strip")
  expect tip_text(tab).starts_with("Gaze and Lips go together")
  send_sheet(tab)
  expect tab.is_visible("120 faces judged")
}

test "a corner strip settles one of two pairs that may be reversed" {
  tab = open_sitting(30)
  send_wide_sheets(tab, 4)
  expect print_caption(tab) == "The print · 2 pairs may be reversed"
  ask_corners(tab, "Blush and Head tilt")
  expect tab.count(css(".strip li:nth-child(3) .pencil")) == 1
  expect printed_levels(tab, [:blush, :tilt]) == [-6, -6]
  expect print_caption(tab) == "The print · 1 pair may be reversed"
}

test "a refusal says why and spends nothing, and a double click sends one strip" {
  tab = open_sitting(8)
  ask_levels(tab, :smile, [2, 4, 6, 8])
  expect tab.texts(css("#strip-bench [role=alert]"))
    == ["Smile is untested. Jiggle it on a sheet first."]
  ask_corners(tab, "Eyes and Smile")
  expect tab.has_text(css("#strip-bench [role=alert]"), "Eyes and Smile are untested as a pair.")

  send_sheet(tab)
  ask_levels(tab, :gaze, [2, 4, 6, 8])
  expect tab.is_visible("Gaze is untested. Jiggle it on a sheet first.")
  ask_corners(tab, "Gaze and Smile")
  expect tab.has_text(css("#strip-bench [role=alert]"), "Gaze and Smile are untested as a pair.")
  ask_levels(tab, :smile, [4, 4, 6, 8])
  expect tab.is_visible("+4 is repeated. Choose four different levels.")
  expect has_left(tab, "6 strips left") and circled_on_strip(tab) == []

  choose_levels(tab, :smile, [2, 4, 6, 8])
  expect tab.count(css("#strip-bench [role=alert]")) == 0
  tab.double_click("Send her the strip")
  expect remark(tab) == "“Hush. I’m looking.”"
  wait(5s)
  expect has_left(tab, "5 strips left") and tab.count(css(".strips .unused")) == 5
  expect circled_on_strip(tab) == ["Smile +4"] and remark(tab) == "“The second, if I must choose.”"
}

test "a feature is untested for a strip while she's still circling its first sheet" {
  tab = open_sitting(8)
  choose_levels(tab, :smile, [2, 4, 6, 8])
  tab.click("Send her a sheet")
  tab.click("Send her the strip")
  expect tab.is_visible("Smile is untested. Jiggle it on a sheet first.")
  wait(2s)
  expect has_left(tab, "6 strips left") and tab.count(css("#strip-bench [role=alert]")) == 0
}

test "she circles a sheet and a strip at once, and each counts as soon as it's done" {
  tab = open_sitting(8)
  send_sheet(tab)
  choose_levels(tab, :smile, [2, 4, 6, 8])
  tab.click("Send her a sheet")
  wait(1s)
  tab.click("Send her the strip")
  hush = "“Hush. I’m looking.”"
  expect tab.texts(css(".speech p")) == [hush, hush] and tab.is_visible("24 faces judged")

  wait(1s)
  expect tab.is_visible("48 faces judged") and remark(tab) == hush
  expect tab.count(css(".speech p", text: hush)) == 1 and tab.count(css(".scale .open")) == 0

  wait(1s)
  expect circled_on_strip(tab) == ["Smile +4"] and remark(tab) != hush
  expect open_words(tab, :smile).ends_with("from +4 to +5.") and tab.count(css(".scale .open")) == 1
  expect tab.is_visible("6 sheets left") and has_left(tab, "5 strips left")
}

test "a strip is four faces in the pose with no jiggle, lowest first, each painted as it's named" {
  tab = open_sitting(8)
  send_wide_sheets(tab, 1)
  tab.type("Eyes pose", "-2")
  ask_levels(tab, :blush, [10, -10, 5, -4])
  expect [1, 2, 3, 4].map(i => tab.name_of(css(".strip li:nth-child({i}) canvas"))) == [
    "Circled: Eyes −2, Blush −10",
    "Rejected: Eyes −2, Blush −4",
    "Rejected: Eyes −2, Blush +5",
    "Rejected: Eyes −2, Blush +10",
  ]

  greens =
    [1, 2, 3, 4].map(i => color_in_portrait(tab, ".strip li:nth-child({i}) canvas", -31.0, 17.0).g)
  expect greens[0] > greens[1] > greens[2] > greens[3]
}

test "each strip can be looked at again, with its choices, after a reload and after the portrait" {
  tab = open_sitting(8)
  send_wide_sheets(tab, 4)
  ask_corners(tab, "Gaze and Lips")
  ask_levels(tab, :smile, [9, 3, 7, 5])
  tab.type("Eyes pose", "5")
  tab.click(role(:tab, "Next strip"))
  expect circled_on_strip(tab) == []
    and tab.name_of(css(".strip li:first-child canvas")).starts_with("Unseen: Eyes +5")

  tab.reload()
  if each(false, true) { take_portrait(tab) }
  open_strips(tab)
  expect captions(tab) == ["Smile +3", "Smile +5", "Smile +7", "Smile +9"]
  expect tab.name_of(css(".strip li:has(.pencil) canvas")) == "Circled: Smile +3"
  expect chosen_levels(tab) == ["9", "3", "7", "5"] and has_left(tab, "4 strips left")
  expect remark(tab) == "“The first. Or perhaps it’s all the same to me, darling.”"

  tab.click(role(:tab, "Strip 1"))
  expect captions(tab)
    == ["Gaze −6 Lips +6", "Gaze +6 Lips +6", "Gaze −6 Lips −6", "Gaze +6 Lips −6"]
  expect circled_on_strip(tab) == ["Gaze −6 Lips +6"]
    and remark(tab) == "“The first, if I must choose.”"
}

test "before any sheet, the strip that's ready is of the smile, or else of the first pair" {
  tab = open_sitting(8)
  open_strips(tab)
  expect tab.value("Kind of strip") == "levels" and tab.value("Feature to test") == "smile"
  expect captions(tab) == ["Smile −8", "Smile −3", "Smile +3", "Smile +8"]
  tab.type("Kind of strip", "Corner strip")
  expect captions(tab)[0] == "Brow height −6 Brow slant +6"
}

test "the page suggests levels, and a draft outlasts a look at Pairs" {
  tab = open_sitting(8)
  send_wide_sheets(tab, 4)
  choose_levels(tab, :smirk, [])
  expect chosen_levels(tab) == ["-9", "-7", "-4", "-2"]
  send_strip(tab)
  expect tab.is_visible("Ask the same again")
  tab.click("Suggest levels")
  expect tab.is_visible("Send her the strip")
  open_pairs(tab)
  open_strips(tab)
  expect captions(tab) == ["Smirk −7", "Smirk −6", "Smirk −5", "Smirk −4"]
  expect circled_on_strip(tab) == []
}

// Whether all of the element is in a window of this height.
fn is_on_screen(tab: BrowserTab, selector: Str, height: Int) -> Bool {
  box = tab.bounding_box(css(selector))
  box.y >= 0.0 and box.y + box.height <= F64(height)
}

test "on a phone, a strip's choices and her answer share one screen" {
  (width, height) = each((390, 800), (340, 560))
  tab = open_sitting(8)
  tab.resize(width, height)
  send_sheet(tab)
  choose_levels(tab, :smile, [3, 5, 7, 9])

  // The player has scrolled only just far enough to reach the button.
  button = tab.bounding_box(css(".sending > button"))
  tab.scroll_by(css("html"), 0.0, button.y + button.height - F64(height))
  expect not is_on_screen(tab, ".strip", height)
  send_strip(tab)
  expect ["#strip-bench fieldset", ".strip", ".answer .speech"].all(
    part => is_on_screen(tab, part, height)
  )
  expect not tab.overflows_horizontally(css("html, .panel, #strip-bench"))

  for _ in 0..4 { send_strip(tab) }
  ask_corners(tab, "Brow height and Head tilt")
  expect is_on_screen(tab, "#strip-bench", height)
  expect not tab.overflows_horizontally(css("html, .panel, #strip-bench"))
}
