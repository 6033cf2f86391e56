import test_tabs { BrowserTab, css, wait }
import ./helpers {
  choose_corners, choose_levels, circled_numbers, color_on_plate, corner_counts, has_bars,
  jiggle_only, lean, open_pairs, open_sitting, print_caption, print_label, printed_face, send_sheet,
  send_wide_sheets, sheet_faces, tip_text,
}
import ./rules/face { Face, Feature }
import ./words

with test_tabs

// Each thing that the page makes of her choices, by name.
fn conclusions(tab: BrowserTab) -> Map<Text, Text> {
  var seen = Map<Text, Text>()
  seen["count"] = tab.texts(css(".work > header p")).join("\n")
  seen["badge"] = tab.texts(css(".baths .badge")).join("\n")
  seen["leans"] = tab.texts(css(".lean")).join("\n")
  seen["open"] = tab.texts(css(".open-words")).join("\n")
  seen["bars"] = "{tab.count(css(".histogram rect[height='0']"))}"
  seen["print"] = print_label(tab)
  seen["caption"] = print_caption(tab)
  seen["tip"] = tip_text(tab)
  seen["captions"] = tab.texts(css(".sum figcaption")).join("\n")
  seen["plate"] = "{color_on_plate(tab, "The rejected faces, averaged", 22.0, -32.0).b}"

  open_pairs(tab)
  seen["map"] = "{tab.count(css(".map [data-state=untested]"))}"
  seen["corners"] = tab.texts(css(".detail")).join("\n")
  tab.click("The average")

  tab.click("Take the portrait")
  seen["warning"] = tab.texts(css(".viewfinder p")).join("\n").cut_text("Untested").1 else ""
  tab.click("Not yet")
  seen
}

test "a sheet counts for nothing until she has finished circling it, and then counts everywhere" {
  tab = open_sitting(42)
  jiggle_only(tab, [:brow_height, :smirk])
  send_sheet(tab)
  before = conclusions(tab)

  // The second sheet shows up her pair, and is the first to vary the gaze.
  tab.type("Gaze jiggle", "10")
  tab.click("Send her a sheet")
  tab.type("Gaze jiggle", "0")
  during = conclusions(tab)
  expect tab.has_text(css(".speech"), "Hush.")
  wait(2s)
  after = conclusions(tab)
  expect during == before
  expect before.keys().filter(name => after[name] == before[name]) == ["open"]
}

test "a strip counts for nothing until she has circled it, and then stays out of the averages" {
  is_of_corners = each(true, false)
  tab = open_sitting(8)
  send_wide_sheets(tab, 4)
  tab.click("Jiggle none")
  before = conclusions(tab)
  open_pairs(tab)
  counts = corner_counts(tab)
  if is_of_corners {
    choose_corners(tab, "Gaze and Lips")
  } else {
    choose_levels(tab, :smile, [1, 3, 5, 7])
  }

  tab.click("Send her the strip")
  tab.click("The average")
  expect conclusions(tab) == before
  wait(2s)
  after = conclusions(tab)
  expect before.keys().filter(name => after[name] != before[name])
    == if is_of_corners { ["print", "caption", "tip", "corners"] } else { ["open", "print"] }
  open_pairs(tab)
  expect corner_counts(tab) == counts
}

test "the tip doesn't take the first sheet as judged while she's circling it" {
  tab = open_sitting(42)
  tab.click("Send her a sheet")
  expect tip_text(tab).contains("Choose what to jiggle")
}

// A frame as it's read from the contact sheet, with the features that were jiggled for it.
data Seen { shown: Face, is_circled: Bool, jiggled: List<Feature> }

// Every sheet holds the head tilt still, and one other feature.
fn send_whole_roll(tab: BrowserTab) -> List<Seen> {
  var roll = List<Seen>()
  for still in Feature.all[..8] {
    jiggled = Feature.all.filter(feature => feature != still and feature != :tilt)
    tab.click("Jiggle all")
    for feature in [still, :tilt] { tab.type("{feature.label} jiggle", "0") }
    send_sheet(tab)
    numbers = circled_numbers(tab)
    for i, shown in sheet_faces(tab) {
      roll.push(Seen { shown, is_circled: numbers.has(i + 1), jiggled })
    }
  }

  roll
}

test "after a whole roll, every figure is what the contact sheets add up to" {
  set_time_limit(120s)
  tab = open_sitting(42)
  roll = send_whole_roll(tab)
  printed = printed_face(tab)
  for feature in Feature.all[..8] {
    tests = roll.filter(seen => seen.jiggled.has(feature))
    levels = tests.map(seen => Int(seen.shown.level(feature)))
    chosen = tests.filter(seen => seen.is_circled).map(seen => Int(seen.shown.level(feature)))
    (circled, rejected) = (F64(chosen.sum()) / 42.0, F64(levels.sum() - chosen.sum()) / 126.0)
    expect lean(tab, feature).cut_last(' ').1 == words.signed_tenths(circled - rejected)

    tallest = levels.map(level => levels.count(other => other == level)).max() else 0
    expect has_bars(tab, feature, "shown", levels, tallest)
    expect has_bars(tab, feature, "circled", chosen, tallest)

    is_paired = feature == :brow_height or feature == :smirk
    expect F64(printed.level(feature))
      == if is_paired { 6.0 } else { (2.0 * circled - rejected).round().clamp(-10.0, 10.0) }
  }

  expect lean(tab, :tilt) == "untested"
  expect has_bars(tab, :tilt, "shown", [], 1) and printed.level(:tilt) == 0

  open_pairs(tab)
  expect tab.is_checked("Brow height and Smirk: clear")
  corners = [(-1, 1), (1, 1), (-1, -1), (1, -1)].map(((brows, smirk)) => {
    inside = roll.filter(seen => {
      brows * seen.shown.level(:brow_height) > 0 and smirk * seen.shown.level(:smirk) > 0
    })

    "{inside.count(seen => seen.is_circled)} of {inside.size}"
  })

  expect corner_counts(tab) == corners
}
