import test_tabs { role }
import ../helpers { open_sitting }

with test_tabs

test "the help opens and closes" {
  tab = open_sitting(42)
  tab.click("How to play")
  expect tab.has_text(role(:dialog), "She circles exactly her best six.")
  expect tab.has_text(role(:dialog), "You have six test strips")
  expect tab.has_text(role(:dialog), "turn on “This sheet only” in the darkroom")
  tab.click("Back to the studio")
  expect tab.count(role(:dialog)) == 0
}
