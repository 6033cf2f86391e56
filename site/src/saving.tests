// What game.stet saves, and what earlier versions have left in players' browsers.
import test_tabs { css }
import ./helpers {
  circled_numbers, new_tab, open_sitting, open_strips, open_words, save, saved_corner_strip,
  saved_level_strip, saved_text, send_sheet, sheet_faces, take_portrait, turn_to, verdict_mark,
  with_strips,
}

with test_tabs

test "a reload keeps the sheets, the sliders and the verdict" {
  tab = open_sitting(42)
  send_sheet(tab)
  tab.type("Smile pose", "7")
  (faces, circled) = (sheet_faces(tab), circled_numbers(tab))
  tab.reload()
  expect sheet_faces(tab) == faces and circled_numbers(tab) == circled
  expect tab.value("Smile pose") == "7" and tab.is_visible("7 sheets left")

  take_portrait(tab)
  tab.reload()
  expect verdict_mark(tab) == "37 out of 100"
}

test "a sitting that an earlier version saved comes back with the same faces and circles" {
  tab = new_tab()
  save(tab, saved_text(2))
  tab.visit("/")
  turn_to(tab, 1)
  expect circled_numbers(tab) == [1, 4, 5, 7, 13, 19]
  expect sheet_faces(tab)[23].levels == [2, 8, -9, 0, 0, 8, 0, 0, 1]
  expect tab.is_visible("48 faces judged") and tab.is_visible("6 strips left")
}

test "strips that were saved come back with the same faces and circles" {
  tab = new_tab()
  save(tab, with_strips(saved_text(1), [saved_level_strip, saved_corner_strip]))
  tab.visit("/")
  open_strips(tab)
  expect tab.name_of(css(".strip li:has(.pencil) canvas")) == "Circled: Eyes −6, Gaze +2, Smile +6"
  expect open_words(tab, :smile).ends_with("from +7 to +8.")
}
