import test_tabs { css }
import ../helpers {
  ask_levels, circled_numbers, circled_on_strip, color_on_plate, is_painted_smiling, jiggle_only,
  mouth_colors, open_sitting, open_words, print_canvas, print_caption, print_label, printed_face,
  printed_levels, send_sheet, send_sheets, send_wide_sheets, sheet_faces, tip_text,
}

with test_tabs

test "the difference is red where she wants the mouth, blue where she doesn't, and gray elsewhere" {
  tab = open_sitting(42)
  expect tab.count(css(".blank", text: "Nothing judged yet")) == 3
  jiggle_only(tab, [:smile])
  send_sheets(tab, 3)
  expect tab.is_visible("72 faces judged") and tab.count(css(".blank")) == 0
  expect tab.texts(css("figcaption"))[..2] == ["18 circled, averaged", "54 rejected, averaged"]

  // The middle of the mouth is at 37 in the smile that she wants, and at 31 in a frown.
  (smile, frown) = (
    color_on_plate(tab, "The difference", 0.0, 37.0),
    color_on_plate(tab, "The difference", 0.0, 31.0),
  )
  expect smile.r > smile.b + 60 and frown.b > frown.r + 60
  brow = color_on_plate(tab, "The difference", 22.0, -28.0)
  expect 50 < brow.r < 80 and 40 < brow.b < 60

  expect color_on_plate(tab, "The circled faces, averaged", 0.0, 31.0).r < 20
  expect color_on_plate(tab, "The rejected faces, averaged", 0.0, 31.0).b > 100
}

test "the plates have every judged face, from the first sheet of the roll to the last" {
  tab = open_sitting(42)
  tab.click("Jiggle none")

  // The middle of a brow is at -21 on the first sheet, at -35 on the last, and at -28 in between.
  for sent in 1..=8 {
    tab.type("Brow height pose", if sent == 1 { "-10" } else if sent == 8 { "10" } else { "0" })
    send_sheet(tab)
    expect tab.texts(css(".sum figcaption"))[..2]
      == ["{6 * sent} circled, averaged", "{18 * sent} rejected, averaged"]
    for label in ["The circled faces, averaged", "The rejected faces, averaged"] {
      expect color_on_plate(tab, label, 22.0, -21.0).g > 30
      expect (color_on_plate(tab, label, 22.0, -35.0).g > 30) == (sent == 8)
    }
  }
}

test "the print starts at the circled average, and contrast adds the difference" {
  tab = open_sitting(42)
  jiggle_only(tab, [:brow_slant])
  send_sheet(tab)
  levels = sheet_faces(tab).map(shown => Int(shown.level(:brow_slant)))
  circled_total = circled_numbers(tab).sum(number => levels[number - 1])
  (circled, rejected) = (F64(circled_total) / 6.0, F64(levels.sum() - circled_total) / 18.0)

  tab.type("Contrast", "1")
  expect F64(printed_face(tab).level(:brow_slant)) == circled.round()
  tab.type("Contrast", "2")
  expect F64(printed_face(tab).level(:brow_slant)) == (2.0 * circled - rejected).round()
}

test "the print is painted with the face that it describes, at each contrast" {
  tab = open_sitting(42)
  jiggle_only(tab, [:smile])

  // Of these frowns she circles the mildest, so contrast turns the print into a smile.
  tab.type("Smile pose", "-10")
  send_sheet(tab)
  var smiles = List<Int>()
  for contrast in 1..=4 {
    tab.type("Contrast", "{contrast}")
    smile = printed_face(tab).level(:smile)
    expect is_painted_smiling(tab, print_canvas, smile)
      and not is_painted_smiling(tab, print_canvas, smile - 4)
    smiles.push(smile)
  }

  expect smiles[0] < 0 and smiles[3] == 10
}

test "the print leaves out what's untested, and says so" {
  tab = open_sitting(42)
  expect print_caption(tab) == "The print · 9 untested"
  expect not is_painted_smiling(tab, print_canvas, 0)
  sketched = mouth_colors(tab, print_canvas)
  jiggle_only(tab, [:brow_slant, :eyes])
  send_sheet(tab)
  expect print_label(tab)
    .ends_with("Untested: Brow height, Gaze, Blush, Smile, Lips, Smirk, Head tilt")
  expect mouth_colors(tab, print_canvas) == sketched

  send_wide_sheets(tab, 1)
  expect print_caption(tab) == "The print" and mouth_colors(tab, print_canvas) != sketched
}

test "the print can warn of an untested feature and of a pair at once, and the tip takes the first" {
  tab = open_sitting(8)
  tab.click("Jiggle all")
  tab.type("Head tilt jiggle", "0")
  send_sheets(tab, 4)
  expect print_caption(tab) == "The print · 1 untested · 1 pair may be reversed"
  expect print_label(tab).ends_with("Untested: Head tilt. 1 pair may be reversed")
  expect tip_text(tab) == "Still untested: Head tilt. She can only judge what you jiggle."
}

test "posing like the print keeps untested features, and can be undone" {
  tab = open_sitting(42)
  expect tab.is_disabled("Pose like the print")
  jiggle_only(tab, [:smile])
  send_sheet(tab)
  tab.type("Smile pose", "-2")
  tab.type("Gaze pose", "3")
  tab.click("Pose like the print")
  expect tab.value("Smile pose") == "{printed_face(tab).level(:smile)}"
  expect tab.value("Gaze pose") == "3"
  tab.click("Undo")
  expect tab.value("Smile pose") == "-2"
}

test "a strip with the first face circled counts once she has circled another face" {
  set_time_limit(120s)
  tab = open_sitting(8)
  send_wide_sheets(tab, 8)
  expect printed_levels(tab, [:smile]) == [7]
  ask_levels(tab, :smile, [4, 6, 8, 10])
  expect circled_on_strip(tab) == ["Smile +4"] and printed_levels(tab, [:smile]) == [7]
  expect open_words(tab, :smile).ends_with("from −10 to +5.")
  ask_levels(tab, :smile, [-10, -5, 0, 5])
  expect circled_on_strip(tab) == ["Smile +5"] and printed_levels(tab, [:smile]) == [5]
  expect open_words(tab, :smile).ends_with("from +3 to +5.")
}
