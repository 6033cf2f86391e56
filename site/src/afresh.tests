import test_tabs { css, role }
import ./helpers {
  ask_levels, begin_sitting, circled_on_strip, confirm, heading, open_another_tab, open_sitting,
  open_words, send_sheet, sheet_faces,
}

with test_tabs

test "a new sitting starts clean, even while she's circling" {
  tab = open_sitting(42)
  tab.type("Smile pose", "7")
  tab.click("Relax the face")
  tab.click("Send her a sheet")
  tab.click("New sitting")
  expect tab.is_visible("This abandons sitting 42, which isn’t finished.")
  tab.click(role(:radio, "Impossible"))
  tab.type("Sitting number", "7")
  confirm(tab, "Begin")
  expect heading(tab) == "Sitting 7, impossible: 4 features and 2 pairs to find, in 6 sheets"
  expect tab.count(css(".toast")) == 0 and tab.is_visible("0 faces judged")

  send_sheet(tab)
  tab.reload()
  expect heading(tab).starts_with("Sitting 7,") and tab.is_visible("5 sheets left")
}

test "starting the same sitting again gives six strips, even while she's circling one" {
  tab = open_sitting(42)
  send_sheet(tab)
  ask_levels(tab, :smile, [3, 5, 7, 9])
  tab.click("Ask the same again")
  tab.click(role(:tab, "Strip 2"))
  begin_sitting(tab, 42)
  expect tab.texts(css(".orders .strips")) == ["6 strips left"]
  expect circled_on_strip(tab) == [] and open_words(tab, :smile) == ""
  expect not tab.has_text(css(".answer"), "Hush.")
}

test "a sitting that another tab starts isn't touched by what this one was doing" {
  first = open_sitting(42)
  second = open_another_tab()
  send_sheet(first)
  first.type("Smile pose", "7")
  first.click("Relax the face")
  first.click("Send her a sheet")
  first.click(role(:tab, "Next"))
  expect first.is_visible("Undo") and first.is_visible("24 faces judged")

  second.click("New sitting")
  confirm(second, "Begin")
  second.click("Send her a sheet")
  expect not first.is_visible("Undo") and first.is_visible("24 faces judged")
  expect heading(first) == heading(second) and sheet_faces(first) == sheet_faces(second)
  expect not first.has_text(css(".speech"), "Hush.")
}
