// Tabs share one sitting, and one that has missed another's moves mustn't overwrite them.
import test_tabs { BrowserTab, css, role, wait }
import ./helpers {
  choose_levels, confirm, heading, new_tab, open_another_tab, open_pairs, open_sitting, open_strips,
  open_words, save, save_unheard, saved_in, saved_level_strip, saved_text, send_sheet, sheet_faces,
  take_portrait, verdict_mark, with_strips,
}

with test_tabs

test "two tabs that send at once play one sitting" {
  first = open_sitting(42)
  second = open_another_tab()
  first.click("Send her a sheet")
  second.click("Send her a sheet")
  wait(2s)
  expect first.is_visible("48 faces judged") and sheet_faces(first) == sheet_faces(second)

  first.click("Take the portrait")
  take_portrait(second)
  expect first.count(role(:dialog)) == 0 and first.count(css("#verdict")) == 1
}

test "two tabs that send strips at once share the six" {
  first = open_sitting(42)
  send_sheet(first)
  second = open_another_tab()
  choose_levels(first, :smile, [3, 5, 7, 9])
  choose_levels(second, :brow_slant, [-6, -4, -2, 0])
  first.click("Send her the strip")
  second.click("Send her the strip")
  expect open_words(first, :smile) != "" and open_words(second, :brow_slant) == ""
  wait(2s)
  for tab in [first, second] {
    expect tab.texts(css(".orders .strips")) == ["4 strips left"]
    expect open_words(tab, :smile).ends_with("from +7 to +8.")
    expect open_words(tab, :brow_slant).ends_with("from −4 to −3.")
  }
}

test "a tab that hasn't heard of a strip can't send another, or hide the last" {
  tab = open_sitting(42)
  send_sheet(tab)
  choose_levels(tab, :eyes, [1, 2, 3, 4])
  newest = with_strips(saved_text(1), List.filled(each(1, 6), saved_level_strip))
  save_unheard(tab, newest)
  tab.click("Send her the strip")
  expect saved_in(tab) == newest and tab.has_text(css("body"), "moved on in another tab")
  expect open_words(tab, :smile).ends_with("from +7 to +8.") and open_words(tab, :eyes) == ""
}

test "a tab that hasn't heard that the film ran out can't send another sheet, or hide the last" {
  tab = open_sitting(42)
  save_unheard(tab, saved_text(8))
  tab.click("Send her a sheet")
  expect tab.is_visible("No film left") and saved_in(tab) == saved_text(8)
  expect tab.is_visible("192 faces judged")
}

test "a tab that's out of date catches up even if the press would move nothing that it shows" {
  tab = open_sitting(42)
  tab.click("Jiggle none")
  save_unheard(tab, saved_text(2))
  tab.click("Jiggle none")
  expect saved_in(tab) == saved_text(2) and tab.value("Smile jiggle") == "10"
  expect tab.has_text(css("body"), "moved on in another tab") and not tab.is_visible("Undo")
}

test "a tab that hasn't heard of the portrait can't take another" {
  tab = open_sitting(42)
  perfect = saved_text(1, portrait: `,"portrait":{"levels":[6,-4,0,0,0,7,0,6,0]}`)
  save_unheard(tab, perfect)
  take_portrait(tab)
  expect verdict_mark(tab) == "100 out of 100"
}

test "a tab that still shows an old sitting can't take the portrait in the new one" {
  tab = open_sitting(7)
  tab.type("Smile pose", "7")
  save_unheard(tab, saved_text(2))
  take_portrait(tab)
  expect saved_in(tab) == saved_text(2)
  expect heading(tab).starts_with("Sitting 42,") and tab.count(css("#verdict")) == 0
}

// Each way that the page has to change what's saved, up to its last press.
type Change =
  | pose
  | jiggle
  | jiggle_all
  | relax
  | undo
  | copy_print
  | corner
  | send
  | send_strip
  | shutter
  | begin

fn make_change(tab: BrowserTab, change: Change, before_last_press: fn()) {
  match change {
    :undo => tab.click("Relax the face")
    :corner => open_pairs(tab)
    :send_strip => open_strips(tab)
    :shutter => tab.click("Take the portrait")
    :begin => tab.click("New sitting")
    else => {}
  }

  before_last_press()
  match change {
    :pose => tab.type("Gaze pose", "3")
    :jiggle => tab.type("Gaze jiggle", "3")
    :jiggle_all => tab.click("Jiggle all")
    :relax => tab.click("Relax the face")
    :undo => tab.click("Undo")
    :copy_print => tab.click("Pose like the print")
    :corner => tab.click(css(".corners button:first-child"))
    :send => tab.click("Send her a sheet")
    :send_strip => tab.click("Send her the strip")
    :shutter => confirm(tab, "Press the shutter")
    :begin => confirm(tab, "Begin")
  }
}

// What another tab has changed, without this one's hearing of it.
type Missed = nothing | sitting | sheet | slider

fn after(missed: Missed, saved: Str) -> Text {
  still = `{"pose":{"levels":[0,0,0,0,0,0,0,0,0]},"jiggles":[0,0,0,0,0,0,0,0,0]}`
  match missed {
    :nothing => saved
    :sitting => saved.replace(`"number":42`, `"number":7`)
    :sheet => saved.replace(`"sent":[`, "\"sent\":[{still},")
    :slider => saved.replace(`"setup":{"pose":{"levels":[0,`, `"setup":{"pose":{"levels":[-9,`)
  }
}

test "a tab changes only the sitting that it shows, and otherwise catches up and says so" {
  set_time_limit(120s)
  change = each(Change.all)
  tab = new_tab()
  for missed in Missed.all {
    save(tab, saved_text(1))
    tab.visit("/")
    tab.type("Smile pose", "7")

    var newest = ""
    make_change(tab, change, () => {
      newest = after(missed, saved_in(tab))
      save_unheard(tab, newest)
    })

    expect (saved_in(tab) == newest) == (missed != :nothing)
    expect tab.has_text(css("body"), "moved on in another tab") == (missed != :nothing)
    expect heading(tab).starts_with("Sitting 7,") == (missed == :sitting)
    expect tab.is_visible("48 faces judged") == (missed == :sheet)
    expect (tab.value("Brow height pose") == "-9") == (missed == :slider)
  }
}
