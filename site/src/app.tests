import test_tabs { BrowserTab, css, role, wait }
import ./helpers {
  ask_levels, begin_sitting, choose_levels, circled_numbers, circled_on_strip, confirm, heading,
  new_tab, open_another_tab, open_pairs, open_sitting, open_strips, open_words, save, save_unheard,
  saved_in, saved_text, send_sheet, sheet_faces, take_portrait, turn_to, verdict_mark,
}

with test_tabs

test "a reload keeps the sheets, the sliders and the verdict" {
  tab = open_sitting(42)
  send_sheet(tab)
  tab.type("Smile pose", "7")
  (faces, circled) = (sheet_faces(tab), circled_numbers(tab))
  tab.reload()
  expect sheet_faces(tab) == faces and circled_numbers(tab) == circled
  expect tab.value("Smile pose") == "7" and tab.is_visible("7 sheets left")

  take_portrait(tab)
  tab.reload()
  expect verdict_mark(tab) == "37 out of 100"
}

test "a new sitting starts clean, even while she's circling" {
  tab = open_sitting(42)
  tab.type("Smile pose", "7")
  tab.click("Relax the face")
  tab.click("Send her a sheet")
  tab.click("New sitting")
  expect tab.is_visible("This abandons sitting 42, which isn’t finished.")
  tab.click(role(:radio, "Impossible"))
  tab.type("Sitting number", "7")
  confirm(tab, "Begin")
  expect heading(tab) == "Sitting 7, impossible: 4 features and 2 pairs to find, in 6 sheets"
  expect tab.count(css(".toast")) == 0 and tab.is_visible("0 faces judged")

  send_sheet(tab)
  tab.reload()
  expect heading(tab).starts_with("Sitting 7,") and tab.is_visible("5 sheets left")
}

test "a sitting that another tab starts isn't touched by what this one was doing" {
  first = open_sitting(42)
  second = open_another_tab()
  send_sheet(first)
  first.type("Smile pose", "7")
  first.click("Relax the face")
  first.click("Send her a sheet")
  first.click(role(:tab, "Next"))
  expect first.is_visible("Undo") and first.is_visible("24 faces judged")

  second.click("New sitting")
  confirm(second, "Begin")
  second.click("Send her a sheet")
  expect not first.is_visible("Undo") and first.is_visible("24 faces judged")
  expect heading(first) == heading(second) and sheet_faces(first) == sheet_faces(second)
  expect not first.has_text(css(".speech"), "Hush.")
}

test "two tabs that send at once play one sitting" {
  first = open_sitting(42)
  second = open_another_tab()
  first.click("Send her a sheet")
  second.click("Send her a sheet")
  wait(2s)
  expect first.is_visible("48 faces judged") and sheet_faces(first) == sheet_faces(second)

  first.click("Take the portrait")
  take_portrait(second)
  expect first.count(role(:dialog)) == 0 and first.count(css("#verdict")) == 1
}

test "a sitting that an earlier version saved comes back with the same faces and circles" {
  tab = new_tab()
  save(tab, saved_text(2))
  tab.visit("/")
  turn_to(tab, 1)
  expect circled_numbers(tab) == [1, 4, 5, 7, 13, 19]
  expect sheet_faces(tab)[23].levels == [2, 8, -9, 0, 0, 8, 0, 0, 1]
  expect tab.is_visible("48 faces judged") and tab.is_visible("6 strips left")
}

// Players have these saved too. In sitting 42 she wants the smile at 7.
const saved_level_strip =
  `{"question":{"levels":["smile",[9,3,7,5]]},"pose":{"levels":[0,0,0,0,0,0,0,0,0]}}`

const saved_corner_strip =
  `{"question":{"corners":{"first":"eyes","second":"smile"}},"pose":{"levels":[0,0,0,2,0,0,0,0,0]}}`

fn with_strips(saved: Str, strips: [Str]) -> Text {
  saved.replace(`]},"setup"`, "],\"strips\":[{strips.join(",")}]},\"setup\"")
}

test "strips that were saved come back with the same faces and circles" {
  tab = new_tab()
  save(tab, with_strips(saved_text(1), [saved_level_strip, saved_corner_strip]))
  tab.visit("/")
  open_strips(tab)
  expect tab.name_of(css(".strip li:has(.pencil) canvas")) == "Circled: Eyes −6, Gaze +2, Smile +6"
  expect open_words(tab, :smile).ends_with("from +7 to +8.")
}

test "a tab that hasn't heard of a strip can't send another, or hide the last" {
  tab = open_sitting(42)
  send_sheet(tab)
  choose_levels(tab, :eyes, [1, 2, 3, 4])
  newest = with_strips(saved_text(1), List.filled(each(1, 6), saved_level_strip))
  save_unheard(tab, newest)
  tab.click("Send her the strip")
  expect saved_in(tab) == newest and tab.has_text(css("body"), "moved on in another tab")
  expect open_words(tab, :smile).ends_with("from +7 to +8.") and open_words(tab, :eyes) == ""
}

test "two tabs that send strips at once share the six" {
  first = open_sitting(42)
  send_sheet(first)
  second = open_another_tab()
  choose_levels(first, :smile, [3, 5, 7, 9])
  choose_levels(second, :brow_slant, [-6, -4, -2, 0])
  first.click("Send her the strip")
  second.click("Send her the strip")
  expect open_words(first, :smile) != "" and open_words(second, :brow_slant) == ""
  wait(2s)
  for tab in [first, second] {
    expect tab.texts(css(".orders .strips")) == ["4 strips left"]
    expect open_words(tab, :smile).ends_with("from +7 to +8.")
    expect open_words(tab, :brow_slant).ends_with("from −4 to −3.")
  }
}

test "starting the same sitting again gives six strips, even while she's circling one" {
  tab = open_sitting(42)
  send_sheet(tab)
  ask_levels(tab, :smile, [3, 5, 7, 9])
  tab.click("Ask the same again")
  tab.click(role(:tab, "Strip 2"))
  begin_sitting(tab, 42)
  expect tab.texts(css(".orders .strips")) == ["6 strips left"]
  expect circled_on_strip(tab) == [] and open_words(tab, :smile) == ""
  expect not tab.has_text(css(".answer"), "Hush.")
}

test "a tab that hasn't heard that the film ran out can't send another sheet, or hide the last" {
  tab = open_sitting(42)
  save_unheard(tab, saved_text(8))
  tab.click("Send her a sheet")
  expect tab.is_visible("No film left") and saved_in(tab) == saved_text(8)
  expect tab.is_visible("192 faces judged")
}

test "a tab that's out of date catches up even if the press would move nothing that it shows" {
  tab = open_sitting(42)
  tab.click("Jiggle none")
  save_unheard(tab, saved_text(2))
  tab.click("Jiggle none")
  expect saved_in(tab) == saved_text(2) and tab.value("Smile jiggle") == "10"
  expect tab.has_text(css("body"), "moved on in another tab") and not tab.is_visible("Undo")
}

test "a tab that hasn't heard of the portrait can't take another" {
  tab = open_sitting(42)
  perfect = saved_text(1, portrait: `,"portrait":{"levels":[6,-4,0,0,0,7,0,6,0]}`)
  save_unheard(tab, perfect)
  take_portrait(tab)
  expect verdict_mark(tab) == "100 out of 100"
}

test "a tab that still shows an old sitting can't take the portrait in the new one" {
  tab = open_sitting(7)
  tab.type("Smile pose", "7")
  save_unheard(tab, saved_text(2))
  take_portrait(tab)
  expect saved_in(tab) == saved_text(2)
  expect heading(tab).starts_with("Sitting 42,") and tab.count(css("#verdict")) == 0
}

// Each way that the page has to change what's saved, up to its last press.
type Change =
  | pose
  | jiggle
  | jiggle_all
  | relax
  | undo
  | copy_print
  | corner
  | send
  | send_strip
  | shutter
  | begin

fn make_change(tab: BrowserTab, change: Change, before_last_press: fn()) {
  match change {
    :undo => tab.click("Relax the face")
    :corner => open_pairs(tab)
    :send_strip => open_strips(tab)
    :shutter => tab.click("Take the portrait")
    :begin => tab.click("New sitting")
    else => {}
  }

  before_last_press()
  match change {
    :pose => tab.type("Gaze pose", "3")
    :jiggle => tab.type("Gaze jiggle", "3")
    :jiggle_all => tab.click("Jiggle all")
    :relax => tab.click("Relax the face")
    :undo => tab.click("Undo")
    :copy_print => tab.click("Pose like the print")
    :corner => tab.click(css(".corners button:first-child"))
    :send => tab.click("Send her a sheet")
    :send_strip => tab.click("Send her the strip")
    :shutter => confirm(tab, "Press the shutter")
    :begin => confirm(tab, "Begin")
  }
}

// What another tab has changed, without this one's hearing of it.
type Missed = nothing | sitting | sheet | slider

fn after(missed: Missed, saved: Str) -> Text {
  still = `{"pose":{"levels":[0,0,0,0,0,0,0,0,0]},"jiggles":[0,0,0,0,0,0,0,0,0]}`
  match missed {
    :nothing => saved
    :sitting => saved.replace(`"number":42`, `"number":7`)
    :sheet => saved.replace(`"sent":[`, "\"sent\":[{still},")
    :slider => saved.replace(`"setup":{"pose":{"levels":[0,`, `"setup":{"pose":{"levels":[-9,`)
  }
}

test "a tab changes only the sitting that it shows, and otherwise catches up and says so" {
  set_time_limit(120s)
  change = each(Change.all)
  tab = new_tab()
  for missed in Missed.all {
    save(tab, saved_text(1))
    tab.visit("/")
    tab.type("Smile pose", "7")

    var newest = ""
    make_change(tab, change, () => {
      newest = after(missed, saved_in(tab))
      save_unheard(tab, newest)
    })

    expect (saved_in(tab) == newest) == (missed != :nothing)
    expect tab.has_text(css("body"), "moved on in another tab") == (missed != :nothing)
    expect heading(tab).starts_with("Sitting 7,") == (missed == :sitting)
    expect tab.is_visible("48 faces judged") == (missed == :sheet)
    expect (tab.value("Brow height pose") == "-9") == (missed == :slider)
  }
}

test "every screen fits a small phone" {
  tab = open_sitting(42)
  tab.resize(340, 700)
  send_sheet(tab)
  expect not tab.overflows_horizontally(css("html, .panel"))
  open_pairs(tab)
  expect not tab.overflows_horizontally(css("html, .panel"))
  take_portrait(tab)
  expect not tab.overflows_horizontally(css("html, .panel"))
}

test "random use never breaks the page" {
  set_time_limit(120s)
  open_sitting(3).run_random_steps(80)
}
