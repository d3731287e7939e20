import test_tabs { BrowserTab, css, in_row, role }
import ../steps { click_all, open_console, run_in_finder }

with test_tabs

test "a key that follows a note or a problem is a shortcut again, with no Escape" {
  tab = open_console()
  for key in ["2", "n"] { tab.press(key) }
  tab.paste("Note or quote", "Reads the map")
  for key in ["enter", "h", "c"] { tab.press(key) }
  expect tab.texts(css(".log .entry")) == [
    "Started: Buy a day pass",
    "Reads the map",
    "Hint: Buy a day pass",
    "Completed: Buy a day pass",
  ]
  expect tab.value("Note or quote") == "" and tab.is_visible("With a hint")
  tab.click("Report")
  expect tab.has_text(in_row("Buy a day pass", css("td")), "3 of 6")

  click_all(tab, ["Console", role(:button, "Payment")])
  tab.press("p")
  tab.paste("New problem", "Card form is long")
  for key in ["enter", "g"] { tab.press(key) }
  expect tab.texts(css(".log .entry"))[4..]
    == ["Reached Payment", "Had trouble Card form is long", "Gave up: Buy a day pass"]
}

test "the cursor stays in a field that was clicked, and in one whose text is refused" {
  tab = open_console()
  click_all(tab, ["Buy a day pass", "Note or quote"])
  tab.paste("Note or quote", "Frowns")
  for key in ["enter", "h", "u", "h", "enter", "escape", "p"] { tab.press(key) }
  tab.paste("New problem", "Lost")
  tab.press("enter")
  expect tab.texts(css(".log .entry")) == ["Started: Buy a day pass", "Frowns", "huh"]
  expect tab.is_focused("New problem") and tab.value("New problem") == "Lost"
}

fn take_step(tab: BrowserTab, step: Str, field: Str, key: Str) {
  match step {
    "key" => tab.press(key)
    "click" => tab.click(field)
    "tap" => tab.click("Confused")
    "find" => run_in_finder(tab, if key == "n" { "Type a note" } else { "Name a new" })
    "type" => tab.press("y")
    "back" => {
      tab.back()
      tab.forward()
    }
    // Going to another window blurs the field, which is still the page's active element.
    "window" => for event in ["blur", "focus"] { tab.fire_event(field, event) }
    else => tab.press(step)
  }
}

test "Enter hands the keys back just when the field was last reached by its key" {
  set_time_limit(5m)
  (field, key, opening) =
    each(("Note or quote", "n", "x"), ("Note or quote", "n", "\""), ("New problem", "p", "x"))
  tab = open_console()
  tab.click(role(:button, "Map"))
  for (steps, is_by_key) in [
    ("key", true),
    ("click", false),
    ("find", false),
    ("key enter", true),
    ("key click", true),
    ("key window", true),
    ("click escape key", true),
    ("key escape click", false),
    ("key tap click", false),
    ("key tab shift+tab", false),
    ("key type enter click", false),
    ("key back click", false),
  ] {
    for step in steps.words() { take_step(tab, step, field, key) }
    before = tab.count(css(".log li"))
    for typed in [opening, "x", "enter"] { tab.press(typed) }
    expect tab.count(css(".log li")) == before + 1

    tab.press("t")
    outcome = (steps, tab.count(css(".log li")) - before, tab.value(field))
    expect outcome == if is_by_key { (steps, 2, "") } else { (steps, 1, "t") }
    if not is_by_key {
      for typed in ["backspace", "escape"] { tab.press(typed) }
    }
  }
}

test "Quote puts the cursor back in the field, and Enter then leaves it there" {
  tab = open_console()
  for key in ["2", "n"] { tab.press(key) }
  tab.paste("Note or quote", "Too dear")
  tab.click("Quote")
  expect tab.is_focused("Note or quote")
  for key in ["S", "i", "g", "h", "s", "enter", "h"] { tab.press(key) }
  expect tab.texts(css(".log .entry")) == ["Started: Buy a day pass", "“Too dear”", "Sighs"]
  expect tab.value("Note or quote") == "h"
}
