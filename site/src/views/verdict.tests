import test_tabs { BrowserTab, becomes_true, css, role }
import ../helpers {
  choose_levels, color_in_portrait, confirm, is_painted_smiling, level_under, meter_reading,
  open_address, open_sitting, send_sheet, send_strip, send_wide_sheets, take_portrait, verdict_mark,
}

with test_tabs

fn pose(tab: BrowserTab, smile: Int, slant: Int, brows: Int, smirk: Int) {
  tab.type("Smile pose", "{smile}")
  tab.type("Brow slant pose", "{slant}")
  tab.type("Brow height pose", "{brows}")
  tab.type("Smirk pose", "{smirk}")
}

test "the verdict marks the portrait, wish by wish" {
  tab = open_sitting(42)
  pose(tab, 5, -4, 6, 0)
  take_portrait(tab)

  // A blank face costs 5 × 33 + 4 × 15 + 6 × 36 = 441. This one costs 5 × 4 + 0 + 6 × 36 = 236.
  expect verdict_mark(tab) == "46 out of 100"
  expect tab.texts(css("#verdict li")) == [
    "A smile She wanted +7. You posed +5. 87%",
    "Stern brows She wanted −4. You posed −4. 100%",
    "A smirk right, but only with raised brows She wanted Smirk +6 and Brow height +6, or beyond. You posed Smirk 0 and Brow height +6. 0%",
  ]
  expect [1, 2, 3].map(line => meter_reading(tab, "#verdict li:nth-child({line}) .meter"))
    == [0.87, 1.0, 0.0]
  expect tab.is_visible("She never cared about: Eyes, Gaze, Blush, Lips, Head tilt.")
  expect tab.has_text(css("#verdict"), "It would do for a passport.")
  expect tab.name_of(css(".yours canvas"))
    == "Your portrait: Brow height +6, Brow slant −4, Smile +5"
  expect tab.name_of(css(".hers canvas"))
    == "What she wanted: Brow height +6, Brow slant −4, Smile +7, Smirk +6"
  expect tab.is_focused(css("#verdict"))
}

test "a pair that was posed the wrong way round has each level named" {
  tab = open_sitting(8)
  send_wide_sheets(tab, 4)
  tab.click("Pose like the print")
  take_portrait(tab)
  expect verdict_mark(tab) == "60 out of 100"
  expect tab.texts(css("#verdict li:last-child small"))
    == ["She wanted Gaze −6 and Lips +6, or beyond. You posed Gaze +6 and Lips −6."]
}

test "her ideal is perfect, whatever is done with the features that she ignores" {
  tab = open_sitting(42)
  pose(tab, 7, -4, 6, 6)
  tab.type("Gaze pose", "-9")
  take_portrait(tab)
  expect verdict_mark(tab) == "100 out of 100"

  tab.click("Save the portrait")
  expect becomes_true(10s, () => not tab.downloads().is_empty())
  [saved] = tab.downloads() else panic("there should be one download")
  expect saved.name == "portrait-42.png" and saved.body[1..4] == "PNG".bytes
}

test "the portrait that's saved is the player's own" {
  pictures = ["-8", "8"].map(smile => {
    tab = open_address("/?sitting=42", browser: "smile {smile}")
    tab.type("Smile pose", smile)
    take_portrait(tab)
    tab.click("Save the portrait")
    expect becomes_true(10s, () => not tab.downloads().is_empty())
    tab.downloads()[0].body
  })

  expect pictures[0] != pictures[1]
}

test "the viewfinder shows the pose that will count" {
  tab = open_sitting(42)
  send_sheet(tab)
  tab.type("Smile pose", "-8")
  tab.click("Take the portrait")
  expect tab.name_of(css(".viewfinder canvas")) == "The pose: Smile −8"
  expect is_painted_smiling(tab, ".viewfinder canvas", -8)
  confirm(tab, "Press the shutter")
  expect is_painted_smiling(tab, ".yours canvas", -8) and is_painted_smiling(tab, ".hers canvas", 7)
}

test "backing out of the portrait gives nothing away" {
  tab = open_sitting(42)
  send_sheet(tab)
  tab.click("Take the portrait")
  expect tab.has_text(
    role(:dialog),
    "You still have 7 sheets of film. 6 strips are unused. Untested: Gaze, Blush, Lips, Smirk.",
  )
  tab.press("escape")
  expect tab.count(css("#verdict, .ideal, dialog")) == 0 and tab.is_enabled("Send her a sheet")
}

fn last_look(tab: BrowserTab) -> Text {
  tab.click("Take the portrait")
  said = tab.texts(css(".viewfinder p")).join("\n")
  tab.click("Not yet")
  said
}

test "the last look counts the unused strips, until there are none" {
  opening = "You get one portrait, and it ends the sitting."
  tab = open_sitting(8)
  send_wide_sheets(tab, 8)
  expect last_look(tab) == "{opening} 6 strips are unused."
  choose_levels(tab, :smile, [3, 5, 7, 9])
  for _ in 0..5 { send_strip(tab) }
  expect last_look(tab) == "{opening} 1 strip is unused."
  send_strip(tab)
  expect last_look(tab) == opening
}

test "afterward the evidence stays, with stars for what she wanted, and nothing can be changed" {
  tab = open_sitting(42)
  send_sheet(tab)
  tab.click("Pose like the print")
  tab.click(role(:tab, "Next"))
  take_portrait(tab)
  expect tab.count(css(".pencil")) == 6 and tab.count(css(".ideal")) == 4
  expect tab.name_of(css("[data-feature=brow_slant] .ideal")) == "She wanted −4"
  star = tab.bounding_box(css("[data-feature=brow_slant] .ideal"))
  expect level_under(tab, :brow_slant, star.x + star.width / 2.0) == -4.0
  for control in [
    "Send her a sheet", "Take the portrait", "Smile pose", "Smile jiggle", "Relax the face",
  ] {
    expect tab.is_disabled(control)
  }

  expect tab.count(css(".toast")) == 0
}

test "a portrait with no sheet leaves nothing to look back over, and the next keeps her mood" {
  tab = open_address("/?sitting=9&mood=fussy")
  expect tab.count(css(".benches .panel")) == 3
  take_portrait(tab)
  expect verdict_mark(tab) == "0 out of 100"
  expect tab.has_text(css("#verdict"), "Did you look at my circles at all?")
  expect tab.count(css(".benches .panel")) == 0

  tab.click("Another sitting")
  expect tab.is_checked(role(:radio, "Fussy"))
  expect tab.is_visible("This replaces sitting 9 and its portrait.")
}

test "each of the two prints is painted with its own face" {
  tab = open_sitting(42)
  tab.type("Blush pose", "10")
  take_portrait(tab)
  expect color_in_portrait(tab, ".yours canvas", -31.0, 17.0).g < 120
  expect color_in_portrait(tab, ".hers canvas", -31.0, 17.0).g > 160
}
