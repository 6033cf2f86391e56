import test_tabs { BrowserTab, css, role, wait }
import ./helpers {
  confirm, heading, new_tab, open_another_tab, open_sitting, print_label, save, save_unheard,
  saved_in, saved_text, send_sheet,
}

with test_tabs

// The slider and the number beside it both have this contrast.
fn shows_contrast(tab: BrowserTab, contrast: Int) -> Bool {
  tab.value("Contrast") == "{contrast}" and tab.texts(css(".tray label span")) == ["{contrast}"]
}

test "the contrast is kept over a reload and into the next sitting, and isn't work to warn of" {
  tab = open_sitting(42)
  expect shows_contrast(tab, 2)
  tab.type("Contrast", "4")
  tab.reload()
  expect heading(tab).starts_with("Sitting 42,") and shows_contrast(tab, 4)

  tab.visit("/?sitting=43")
  expect tab.count(role(:dialog)) == 0
  expect heading(tab).starts_with("Sitting 43,") and shows_contrast(tab, 4)

  tab.type("Contrast", "1")
  tab.click("New sitting")
  expect tab.count(css("dialog .warning")) == 0
  tab.type("Sitting number", "7")
  confirm(tab, "Begin")
  expect heading(tab).starts_with("Sitting 7,") and shows_contrast(tab, 1)
}

test "an old save has contrast 2, as does one whose contrast is damaged" {
  tab = new_tab()
  save(tab, saved_text(2))
  damaged = each("", "0", "5", "high")
  if not damaged.is_empty() { tab.store(:local, "perfect-smile-contrast", damaged) }
  tab.visit("/")
  expect shows_contrast(tab, 2) and tab.is_visible("48 faces judged")
  expect saved_in(tab) == saved_text(2)
}

test "the contrast that was kept develops the print" {
  tab = open_sitting(42)
  send_sheet(tab)
  usual = print_label(tab)
  tab.type("Contrast", "4")
  stretched = print_label(tab)
  tab.reload()
  expect stretched != usual and print_label(tab) == stretched
}

test "the contrast disturbs no sitting, in another tab or from one that's out of date" {
  first = open_sitting(42)
  second = open_another_tab()
  first.type("Smile pose", "7")
  first.click("Relax the face")
  first.click("Send her a sheet")
  second.type("Contrast", "3")
  expect shows_contrast(first, 3) and first.has_text(css(".speech"), "Hush.")
  first.click("Undo")
  expect first.value("Smile pose") == "7"

  save_unheard(first, saved_text(2))
  first.type("Contrast", "4")
  expect shows_contrast(first, 4) and saved_in(first) == saved_text(2)
}

test "damaged or full storage doesn't stop the game" {
  tab = new_tab()
  save(tab, `{"diary":{"number":-3}}`)
  tab.set_storage_full(true)
  tab.visit("/")
  send_sheet(tab)
  send_sheet(tab)
  expect tab.is_visible("48 faces judged")
  tab.type("Contrast", "3")
  expect shows_contrast(tab, 3)
}

test "a contrast that can't be saved is warned of, and holds until this tab saves another" {
  warning = "Your changes couldn't be saved on this device."
  tab = open_sitting(42)
  tab.set_storage_full(true)
  for contrast in [4, 3] { tab.type("Contrast", "{contrast}") }
  wait(30s)
  expect shows_contrast(tab, 3) and tab.is_visible(warning)

  tab.set_storage_full(false)
  tab.store(:local, "perfect-smile-contrast", "4")
  wait(30s)
  expect shows_contrast(tab, 3)

  tab.type("Contrast", "1")
  expect shows_contrast(tab, 1) and not tab.is_visible(warning)
  expect tab.stored(:local, "perfect-smile-contrast") == "1"
  tab.store(:local, "perfect-smile-contrast", "4")
  expect shows_contrast(tab, 4)
}
