import test_tabs { css, role }
import ./helpers {
  confirm, heading, open_address, open_sitting, saved_in, send_sheet, take_portrait, verdict_mark,
}

with test_tabs

test "a bad number or a change of mind leaves the sitting alone" {
  tab = open_sitting(42)
  tab.click("New sitting")
  for text in ["", "0", "10000", "seven"] {
    tab.type("Sitting number", text)
    confirm(tab, "Begin")
    expect tab.count(role(:dialog)) == 1
  }

  tab.click("Cancel")
  expect tab.count(role(:dialog)) == 0 and heading(tab).starts_with("Sitting 42,")
}

test "a friend who opens the link faces the same taste" {
  tab = open_address("/?sitting=9&mood=fussy")
  take_portrait(tab)
  tab.click("Challenge a friend")
  (_, some(query)) = (tab.copied() else "").cut('?') else panic("no link was copied")

  friend = open_address("/?{query}", browser: "friend")
  expect heading(friend).starts_with("Sitting 9, fussy:") and friend.count(css("#verdict")) == 0
  take_portrait(friend)
  expect friend.name_of(css(".hers canvas")) == tab.name_of(css(".hers canvas"))
}

test "a link asks before it replaces a sitting that's under way" {
  tab = open_sitting(42)
  send_sheet(tab)
  tab.visit("/?sitting=42")
  expect tab.count(role(:dialog)) == 0 and tab.is_visible("7 sheets left")
  tab.visit("/?sitting=5&mood=fussy")
  expect tab.value("Sitting number") == "5" and tab.is_checked(role(:radio, "Fussy"))
  tab.click("Cancel")
  tab.visit("/?sitting=soon")
  expect tab.is_visible("That link doesn’t name a sitting.") and tab.is_visible("7 sheets left")
}

test "a link with a damaged mood doesn't start a sitting with another taste" {
  tab = open_sitting(42)
  tab.visit("/?sitting=9&mood=fussy.")
  expect heading(tab).starts_with("Sitting 42,")
}

test "a link that's cut short or run on starts just the sitting that it names, or else warns" {
  whole = "sitting=12&mood=fussy."
  query = whole[..each("sitting=".size..=whole.size)]
  named = match query {
    "sitting=1" => "Sitting 1, patient:"
    "sitting=12" | "sitting=12&" => "Sitting 12, patient:"
    "sitting=12&m" | "sitting=12&mo" | "sitting=12&moo" => "Sitting 12, patient:"
    "sitting=12&mood=fussy" => "Sitting 12, fussy:"
    else => ""
  }

  tab = open_sitting(42)
  tab.visit("/?{query}")
  expect tab.is_visible("That link doesn’t name a sitting.") == named.is_empty()
  expect heading(tab).starts_with(if named.is_empty() { "Sitting 42, patient:" } else { named })
}

test "a link is followed once, and asks if only the mood differs" {
  tab = open_sitting(42)
  tab.type("Smile pose", "7")
  tab.reload()
  expect tab.value("Smile pose") == "7"

  send_sheet(tab)
  tab.visit("/?sitting=42&mood=fussy")
  expect tab.count(role(:dialog)) == 1 and heading(tab).starts_with("Sitting 42, patient:")
}

test "opening one's own challenge keeps a portrait that was taken without a sheet" {
  tab = open_sitting(42)
  tab.type("Smile pose", "7")
  take_portrait(tab)
  tab.visit("/?sitting=42&mood=patient")
  expect verdict_mark(tab) == "37 out of 100"
}

test "no link erases anything that the player has made, until they agree" {
  tab = open_sitting(42)
  (has_posed, has_jiggled) = each((false, false), (true, false), (false, true))
  (has_sent, has_finished) = (each(false, true), each(false, true))
  if has_posed { tab.type("Smile pose", "7") }
  if has_jiggled { tab.type("Gaze jiggle", "3") }
  if has_sent { send_sheet(tab) }
  if has_finished { take_portrait(tab) }
  made = saved_in(tab)

  tab.visit("/?sitting=42&mood=patient")
  expect saved_in(tab) == made and tab.count(role(:dialog)) == 0

  tab.visit("/?sitting=5&mood=fussy")
  if has_posed or has_jiggled or has_sent or has_finished {
    expect saved_in(tab) == made and tab.has_text(css("dialog .warning"), "sitting 42")
    confirm(tab, "Begin")
  }

  expect tab.count(role(:dialog)) == 0 and heading(tab).starts_with("Sitting 5, fussy:")
}
