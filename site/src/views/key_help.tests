import test_tabs { role }
import ../steps { open_console }

with test_tabs

test "the list of keys says when Enter hands them back" {
  tab = open_console()
  tab.press("?")
  expect tab.has_text(role(:dialog), "by N or P, an Enter that saves hands the keys back")
}
