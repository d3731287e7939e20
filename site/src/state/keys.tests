import test_tabs { css }
import ../steps { open_console }

with test_tabs

test "a task can be logged from the keyboard, and a note's letters aren't shortcuts" {
  tab = open_console()
  for key in ["2", "h", "n"] { tab.press(key) }
  expect tab.is_focused("Note or quote") and tab.value("Note or quote") == ""
  tab.type("Note or quote", "1 cough")
  for key in ["enter", "escape", "g", "ctrl+z", "c"] { tab.press(key) }
  expect tab.texts(css(".log .entry"))
    == ["Started: Buy a day pass", "Hint: Buy a day pass", "1 cough", "Completed: Buy a day pass"]
}

test "a held key logs once, and the keys log nothing away from the console" {
  tab = open_console()
  tab.key_down("t")
  tab.key_repeat("t")
  tab.key_up("t")
  tab.click("Sessions")
  tab.press("t")
  expect tab.texts(css(".log .entry")) == ["Had trouble"]
}

test "a problem can be typed before any screen is reached, and waits for one" {
  tab = open_console()
  for key in ["p", "t", "enter"] { tab.press(key) }
  expect tab.value("New problem") == "t" and tab.count(css(".log .entry")) == 0
  expect tab.is_visible("Choose the screen where the problem happens.")
}

test "a hint that's keyed before any task isn't dropped in silence" {
  tab = open_console()
  tab.press("h")
  expect tab.is_visible("That wasn't logged. Start a task first.")
}
