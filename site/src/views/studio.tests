import test_tabs { css, wait }
import ../helpers { mouth_colors, open_sitting }

with test_tabs

const mirror = ".mirror canvas"

test "the sliders pose the sitter, who can be relaxed again" {
  tab = open_sitting(42)
  at_rest = mouth_colors(tab, mirror)
  tab.type("Lips pose", "10")
  tab.type("Eyes pose", "-3")
  expect tab.name_of(css(mirror)) == "The sitter, posed with Eyes −3, Lips +10"
  expect mouth_colors(tab, mirror) != at_rest

  tab.click("Relax the face")
  expect tab.value("Lips pose") == "0" and mouth_colors(tab, mirror) == at_rest
}

test "the sitter twitches only while something jiggles and the twitching isn't stopped" {
  tab = open_sitting(42)
  at_rest = mouth_colors(tab, mirror)
  tab.click("Jiggle all")
  wait(2s)
  expect mouth_colors(tab, mirror) != at_rest

  tab.click("Stop the twitching")
  expect mouth_colors(tab, mirror) == at_rest
  tab.click("Stop the twitching")
  tab.click("Jiggle none")
  wait(2s)
  expect mouth_colors(tab, mirror) == at_rest
  expect tab.count(css(".jiggle span", text: "still")) == 9
}
