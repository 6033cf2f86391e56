import test_tabs { css, role, wait }
import ./helpers {
  ask_levels, begin_sitting, choose_levels, circled_numbers, circled_on_strip, confirm, heading,
  open_another_tab, open_sitting, open_strips, open_words, send_sheet, send_sheets, sheet_faces,
  take_portrait, turn_to, verdict_mark,
}

with test_tabs

test "a new sitting starts clean, even while she's circling" {
  tab = open_sitting(42)
  tab.type("Smile pose", "7")
  tab.click("Relax the face")
  tab.click("Send her a sheet")
  tab.click("New sitting")
  expect tab.is_visible("This abandons sitting 42, which isn’t finished.")
  tab.click(role(:radio, "Impossible"))
  tab.type("Sitting number", "7")
  confirm(tab, "Begin")
  expect heading(tab) == "Sitting 7, impossible: 4 features and 2 pairs to find, in 6 sheets"
  expect tab.count(css(".toast")) == 0 and tab.is_visible("0 faces judged")

  send_sheet(tab)
  tab.reload()
  expect heading(tab).starts_with("Sitting 7,") and tab.is_visible("5 sheets left")
}

test "starting the same sitting again gives six strips, even while she's circling one" {
  tab = open_sitting(42)
  send_sheet(tab)
  ask_levels(tab, :smile, [3, 5, 7, 9])
  tab.click("Ask the same again")
  tab.click(role(:tab, "Strip 2"))
  begin_sitting(tab, 42)
  expect tab.texts(css(".orders .strips")) == ["6 strips left"]
  expect circled_on_strip(tab) == [] and open_words(tab, :smile) == ""
  expect not tab.has_text(css(".answer"), "Hush.")
}

test "a sitting that another tab starts isn't touched by what this one was doing" {
  first = open_sitting(42)
  second = open_another_tab()
  send_sheet(first)
  first.type("Smile pose", "7")
  first.click("Relax the face")
  first.click("Send her a sheet")
  first.click(role(:tab, "Next"))
  expect first.is_visible("Undo") and first.is_visible("24 faces judged")

  second.click("New sitting")
  confirm(second, "Begin")
  second.click("Send her a sheet")
  expect not first.is_visible("Undo") and first.is_visible("24 faces judged")
  expect heading(first) == heading(second) and sheet_faces(first) == sheet_faces(second)
  expect not first.has_text(css(".speech"), "Hush.")
}

test "the portrait doesn't wait for her to finish circling, and the sheet then counts at once" {
  tab = open_sitting(42)
  tab.type("Smile pose", "7")
  tab.click("Send her a sheet")
  tab.click("Take the portrait")
  expect tab.has_text(role(:dialog), "You still have 7 sheets of film.")
  expect tab.has_text(
    role(:dialog),
    "Untested: Brow height, Brow slant, Eyes, Gaze, Blush, Smile, Lips, Smirk, Head tilt.",
  )

  wait(700ms)
  expect tab.has_text(css(".speech"), "Hush.")
  tab.click("Press the shutter")
  expect verdict_mark(tab) == "37 out of 100"
  expect circled_numbers(tab).size == 6 and tab.is_visible("24 faces judged")
}

test "any move in another tab turns this one back to the latest sheet, and takes away its Undo" {
  first = open_sitting(42)
  send_sheets(first, 2)
  second = open_another_tab()
  turn_to(first, 1)
  first.click("Jiggle none")
  expect first.is_visible("Undo")
  second.type("Gaze pose", "3")
  expect first.attribute(role(:tab, "Sheet 2"), "aria-selected") == "true"
  expect not first.is_visible("Undo")
}

// The README gives this and the next as limits.
test "an unsent strip is dropped for another sitting, but not for the same one again" {
  number = each(8, 9)
  tab = open_sitting(8)
  send_sheet(tab)
  choose_levels(tab, :tilt, [])
  begin_sitting(tab, number)
  open_strips(tab)
  expect tab.value("Feature to test") == (if number == 8 { "tilt" } else { "smile" })
}

test "a last look that another tab's portrait closed comes back only in the same sitting" {
  number = each(8, 9)
  first = open_sitting(8)
  send_sheet(first)
  first.click("Take the portrait")
  take_portrait(open_another_tab())
  expect first.count(role(:dialog)) == 0
  begin_sitting(first, number)
  expect first.is_visible("Hold it right there") == (number == 8)
}
