import test_tabs { BrowserTab, TestColor, css, role }
import ../helpers { jiggle_only, open_sitting, send_sheet }

with test_tabs

// A plate's color at a point of the face, which is given in anatomy's units.
fn color_on(tab: BrowserTab, label: Str, x: F64, y: F64) -> TestColor {
  scale = tab.bounding_box(role(:img, label)).width / 156.0
  tab.color_at(role(:img, label), (x + 78.0) * scale, (y + 70.0) * scale)
}

test "the difference is red where she wants the mouth, blue where she doesn't, and gray elsewhere" {
  tab = open_sitting(42)
  expect tab.count(css(".blank", text: "Nothing judged yet")) == 3
  jiggle_only(tab, [:smile])
  for _ in 0..3 { send_sheet(tab) }
  expect tab.is_visible("72 faces judged") and tab.count(css(".blank")) == 0
  expect tab.texts(css("figcaption"))[..2] == ["18 circled, averaged", "54 rejected, averaged"]

  // The middle of the mouth is at 37 in the smile that she wants, and at 31 in a frown.
  (smile, frown) =
    (color_on(tab, "The difference", 0.0, 37.0), color_on(tab, "The difference", 0.0, 31.0))
  expect smile.r > smile.b + 60 and frown.b > frown.r + 60
  brow = color_on(tab, "The difference", 22.0, -28.0)
  expect 50 < brow.r < 80 and 40 < brow.b < 60

  expect color_on(tab, "The circled faces, averaged", 0.0, 31.0).r < 20
  expect color_on(tab, "The rejected faces, averaged", 0.0, 31.0).b > 100
}
