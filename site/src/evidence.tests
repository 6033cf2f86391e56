import test_tabs { BrowserTab, css, wait }
import ./helpers { color_on_plate, jiggle_only, open_pairs, open_sitting, send_sheet }

with test_tabs

// Each thing that the page makes of her choices, by name.
fn conclusions(tab: BrowserTab) -> Map<Text, Text> {
  var seen = Map<Text, Text>()
  seen["count"] = tab.texts(css(".work > header p")).join("\n")
  seen["badge"] = tab.texts(css(".baths .badge")).join("\n")
  seen["leans"] = tab.texts(css(".lean")).join("\n")
  seen["bars"] = "{tab.count(css(".histogram rect[height='0']"))}"
  seen["print"] = tab.name_of(css(".tray canvas"))
  seen["tip"] = tab.texts(css(".tip")).join("\n")
  seen["captions"] = tab.texts(css(".sum figcaption")).join("\n")
  seen["plate"] = "{color_on_plate(tab, "The rejected faces, averaged", 22.0, -32.0).b}"

  open_pairs(tab)
  seen["map"] = "{tab.count(css(".map [data-state=untested]"))}"
  seen["corners"] = tab.texts(css(".detail")).join("\n")
  tab.click("The average")

  tab.click("Take the portrait")
  seen["warning"] = tab.texts(css(".viewfinder p")).join("\n").cut_text("Untested").1 else ""
  tab.click("Not yet")
  seen
}

test "a sheet counts for nothing until she has finished circling it, and then counts everywhere" {
  tab = open_sitting(42)
  jiggle_only(tab, [:brow_height, :smirk])
  send_sheet(tab)
  before = conclusions(tab)

  // The second sheet shows up her pair, and is the first to vary the gaze.
  tab.type("Gaze jiggle", "10")
  tab.click("Send her a sheet")
  tab.type("Gaze jiggle", "0")
  during = conclusions(tab)
  expect tab.has_text(css(".speech"), "Hush.")
  wait(2s)
  after = conclusions(tab)
  expect during == before
  expect before.keys().filter(name => after[name] == before[name]) == []
}
