import test_tabs { css, role, wait }
import ../helpers {
  circled_numbers, color_in_portrait, jiggle_only, open_sitting, send_sheet, send_sheets,
  sheet_faces, turn_to,
}

with test_tabs

// In sitting 42 she wants the smile at 7 and the brows' slant at -4. She likes raised brows only
// with a smirk to the right.

test "the circles are on the six smiles nearest to hers, and the earlier of two that tie" {
  tab = open_sitting(42)
  jiggle_only(tab, [:smile, :gaze])
  send_sheet(tab)
  faces = sheet_faces(tab)
  numbers = List.filled_by(24, i => i + 1)
  ranking = numbers.sorted_by(number => ((faces[number - 1].level(:smile) - 7).abs(), number))
  expect circled_numbers(tab) == ranking[..6].sorted()

  // A screen reader is told the same, and the frames that are dimmed are the rest.
  expect numbers.filter(number => {
    tab.name_of(css(".frames li:nth-child({number}) canvas")).starts_with("Circled:")
  }) == ranking[..6].sorted()

  expect tab.count(css(".frames .rejected")) == 18 and tab.count(css(".rejected .pencil")) == 0
}

test "a sheet varies only what jiggles, around the pose" {
  tab = open_sitting(42)
  tab.click("Jiggle none")
  tab.type("Eyes pose", "5")
  tab.type("Eyes jiggle", "2")
  tab.type("Smirk pose", "-4")
  expect tab.is_visible("1 of 9 features jiggling")
  send_sheet(tab)
  faces = sheet_faces(tab)
  expect Set.of(faces.map(shown => shown.level(:eyes))) == Set.of([3, 4, 5, 6, 7])
  expect faces.all(shown => shown.level(:smirk) == -4 and shown.level(:smile) == 0)
  expect tab.has_text(css(".speech"), "The first six. Perhaps it’s all the same to me")
}

// In sitting 35 she cares about the smile more than anything. The first six faces just happen to
// have the best ones.
test "she doesn't say that it's all the same to her when the first six were luck" {
  tab = open_sitting(35)
  tab.click("Jiggle none")
  tab.type("Smile pose", "10")
  tab.type("Smile jiggle", "1")
  send_sheet(tab)
  expect circled_numbers(tab) == [1, 2, 3, 4, 5, 6]
  expect tab.texts(css(".speech p"))
    == ["“The first six. Perhaps it’s all the same to me, darling, or perhaps that’s luck.”"]
}

test "a sheet of identical faces is warned about, and she circles its first six" {
  tab = open_sitting(42)
  tab.click("Jiggle none")
  expect tab.is_visible("Nothing jiggles: all 24 will match.")
  send_sheet(tab)
  expect circled_numbers(tab) == [1, 2, 3, 4, 5, 6]
  expect tab.has_text(css(".speech"), "one face, twenty-four times")
}

test "a double click sends one sheet" {
  tab = open_sitting(42)
  tab.double_click("Send her a sheet")
  expect tab.has_text(css(".speech"), "Hush.")
  wait(5s)
  expect tab.is_visible("7 sheets left") and tab.has_text(css(".speech"), "These six.")
}

test "an earlier sheet can be looked at again, and the preview has no circles" {
  tab = open_sitting(42)
  send_sheet(tab)
  (faces, circled) = (sheet_faces(tab), circled_numbers(tab))
  send_sheet(tab)
  expect sheet_faces(tab) != faces
  turn_to(tab, 1)
  expect sheet_faces(tab) == faces and circled_numbers(tab) == circled
  tab.click(role(:tab, "Next"))
  expect circled_numbers(tab) == [] and tab.count(css(".preview canvas")) == 24

  // Sending a sheet brings it up, whichever one was open.
  turn_to(tab, 1)
  send_sheet(tab)
  expect tab.attribute(role(:tab, "Sheet 3"), "aria-selected") == "true"
  expect tab.count(css(".film .roll .unused")) == 5
}

test "the film runs out after eight sheets" {
  tab = open_sitting(42)
  send_sheets(tab, 8)
  expect tab.is_visible("No film left") and tab.is_disabled("Send her a sheet")
  expect tab.count(css(".picker [role=tab]")) == 8
}

test "each frame is painted with its own face" {
  tab = open_sitting(42)
  jiggle_only(tab, [:blush])
  send_sheet(tab)
  blushes = sheet_faces(tab).map(shown => shown.level(:blush))
  greens = List.filled_by(
    24,
    i => color_in_portrait(tab, ".frames li:nth-child({i + 1}) canvas", -31.0, 17.0).g,
  )
  for i, blush in blushes {
    for j, other in blushes { expect blush < other + 3 or greens[i] < greens[j] }
  }
}
