import test_tabs { BrowserTab, css, in_row, role, wait }
import unicode
import ../steps { click_all, open_console, reported_rate }

with test_tabs

test "a task can be logged from the keyboard, and a note's letters aren't shortcuts" {
  tab = open_console()
  for key in ["2", "h", "n"] { tab.press(key) }
  expect tab.is_focused("Note or quote") and tab.value("Note or quote") == ""
  tab.type("Note or quote", "1 cough")
  for key in ["enter", "escape", "g", "ctrl+z", "c"] { tab.press(key) }
  expect tab.texts(css(".log .entry"))
    == ["Started: Buy a day pass", "Hint: Buy a day pass", "1 cough", "Completed: Buy a day pass"]
}

test "a screen is found by its name" {
  tab = open_console()
  tab.press("/")
  tab.type(css("dialog input"), "reached rece")
  tab.press("enter")
  expect tab.texts(css(".log .entry")) == ["Reached Receipts"]
}

test "a held key logs once, and the keys log nothing away from the console" {
  tab = open_console()
  tab.key_down("t")
  tab.key_repeat("t")
  tab.key_up("t")
  tab.click("Sessions")
  tab.press("t")
  expect tab.texts(css(".log .entry")) == ["Had trouble"]
}

test "a problem can be typed before any screen is reached, and waits for one" {
  tab = open_console()
  for key in ["p", "t", "enter"] { tab.press(key) }
  expect tab.value("New problem") == "t" and tab.count(css(".log .entry")) == 0
  expect tab.is_visible("Choose the screen where the problem happens.")
}

test "a hint that's keyed before any task isn't dropped in silence" {
  tab = open_console()
  tab.press("h")
  expect tab.is_visible("That wasn't logged. Start a task first.")
}

test "from a session's first moment, each kind of command logs an entry or says why not" {
  tab = open_console()
  for command in [
    "Hint given", "Completed", "Gave up", "Confused", "Deposit", "Reached Map", "Start over",
    "Start: Buy", "Start over",
  ] {
    before = tab.count(css(".log li"))
    tab.press("/")
    tab.paste(css("dialog input"), command)
    tab.press("enter")
    is_logged = tab.count(css(".log li")) > before
    expect is_logged != tab.is_visible("That wasn't logged. Start a task first.")
    wait(10s)
  }
}

fn find(tab: BrowserTab, typed: Str) {
  tab.press("/")
  tab.paste(css("dialog input"), typed)
  tab.press("enter")
}

fn add_screens(tab: BrowserTab, names: [Text]) {
  tab.click("Plan")
  for name in names {
    tab.paste("New screen", name)
    tab.press("enter")
  }

  tab.click("Console")
}

test "each of the sample's screens is logged by its name, and nothing else is" {
  set_time_limit(3m)
  names = ["Map", "Station", "Passes", "Payment", "Unlock", "Ride", "Account", "Receipts", "Help"]
  tab = open_console()
  for name in names { find(tab, name) }
  expect tab.texts(css(".log .entry")) == names.map(name => "Reached {name}")
  expect reported_rate(tab, "Looks for passes under Account") == "3 of 6"
  tab.click("Sessions")
  expect tab.texts(css(".journey .result")) == ["Not tried", "Not tried", "Not tried", "Not tried"]

  add_screens(tab, ["Pay"])
  for typed in [" pay ", "Deposit", "reached rece"] { find(tab, typed) }
  expect tab.texts(css(".log .entry"))[9..]
    == ["Reached Pay", "Had trouble Deposit looks like the price", "Reached Receipts"]
}

test "a screen's name starts no task that has it in its title" {
  tab = open_console()
  tab.click("Unlock the bike")
  wait(20s)
  tab.press("/")
  tab.type(css("dialog input"), "Ride")
  tab.press("enter")
  wait(10s)
  tab.press("c")
  tab.click("Sessions")
  expect tab.texts(css(".journey"))[2..]
    == ["Unlock the bike Ride Unaided 0:30", "Get a receipt for the ride Not tried"]
  tab.click("Report")
  expect tab.has_text(in_row("Unlock the bike", css("td")), "4 of 6")
  expect tab.has_text(in_row("Get a receipt for the ride", css("td")), "3 of 4")
}

test "a screen's whole name logs that screen, whatever else has those letters" {
  set_time_limit(3m)
  names: List<Text> = [
    "Start", "Reached", "e", "on Map", "Undo", "Completed", "Hint given", "Deposit", "My cart",
    "Résumé", "Resume", "Straße", "Çıkış", "خريطة",
  ]
  tab = open_console()
  add_screens(tab, names.map(name => "{name} again") + names)
  (style, gap, edge) = each((0, " ", ""), (1, "  ", " "), (2, "\u{a0}", "\u{3000}"))
  for name in names {
    spelled = [name, unicode.upper(name), unicode.lower(name)][style]
    find(tab, "{edge}{spelled.replace(" ", gap)}{edge}")
  }

  expect tab.texts(css(".log .entry")) == names.map(name => "Reached {name}")
}

test "the other matches are listed after the screen, and the arrows reach them" {
  tab = open_console()
  tab.press("/")
  tab.type(css("dialog input"), "ride")
  expect tab.texts(css("dialog [role=option]"))
    == ["Reached Ride", "Start: Get a receipt for the ride 4"]
  for key in ["down", "enter", "h"] { tab.press(key) }
  expect tab.texts(css(".log .entry"))
    == ["Started: Get a receipt for the ride", "Hint: Get a receipt for the ride"]
}

test "Enter goes to the screen that's named, though the arrows had moved before it was typed" {
  tab = open_console()
  for key in ["/", "r", "down", "down", "i", "d", "down", "e", "enter"] { tab.press(key) }
  expect tab.texts(css(".log .entry")) == ["Reached Ride"]
}

test "nor does a pointer that's resting on the list take Enter" {
  tab = open_console()
  tab.press("/")
  tab.hover(css("dialog [role=option]:nth-child(2)"))
  for key in ["r", "i", "d", "e"] { tab.press(key) }
  wait(1s)
  tab.press("enter")
  expect tab.texts(css(".log .entry")) == ["Reached Ride"]
}

test "any other search lists what has its letters, in the console's order" {
  tab = open_console()
  tab.press("/")
  for (typed, listed) in [
    ("PASSE", "Looks for passes under Account, on Map/Reached Passes"),
    ("passe ", ""),
    ("hïnt", "Hint given H"),
    ("hint  given", ""),
    ("\u{a0}hint", ""),
    ("under looks", ""),
    ("ndo", "Undo Ctrl Z"),
  ] {
    tab.type(css("dialog input"), "")
    tab.paste(css("dialog input"), typed)
    expect tab.texts(css("dialog [role=option]")).join("/") == listed
  }
}

test "a key that follows a note or a problem is a shortcut again, with no Escape" {
  tab = open_console()
  for key in ["2", "n"] { tab.press(key) }
  tab.paste("Note or quote", "Reads the map")
  for key in ["enter", "h", "c"] { tab.press(key) }
  expect tab.texts(css(".log .entry")) == [
    "Started: Buy a day pass",
    "Reads the map",
    "Hint: Buy a day pass",
    "Completed: Buy a day pass",
  ]
  expect tab.value("Note or quote") == "" and tab.is_visible("With a hint")
  tab.click("Report")
  expect tab.has_text(in_row("Buy a day pass", css("td")), "3 of 6")

  click_all(tab, ["Console", role(:button, "Payment")])
  tab.press("p")
  tab.paste("New problem", "Card form is long")
  for key in ["enter", "g"] { tab.press(key) }
  expect tab.texts(css(".log .entry"))[4..]
    == ["Reached Payment", "Had trouble Card form is long", "Gave up: Buy a day pass"]
}

test "the cursor stays in a field that was clicked, and in one whose text is refused" {
  tab = open_console()
  click_all(tab, ["Buy a day pass", "Note or quote"])
  tab.paste("Note or quote", "Frowns")
  for key in ["enter", "h", "u", "h", "enter", "escape", "p"] { tab.press(key) }
  tab.paste("New problem", "Lost")
  tab.press("enter")
  expect tab.texts(css(".log .entry")) == ["Started: Buy a day pass", "Frowns", "huh"]
  expect tab.is_focused("New problem") and tab.value("New problem") == "Lost"
}

fn take_step(tab: BrowserTab, step: Str, field: Str, key: Str) {
  match step {
    "key" => tab.press(key)
    "click" => tab.click(field)
    "tap" => tab.click("Confused")
    "find" => find(tab, if key == "n" { "Type a note" } else { "Name a new" })
    "type" => tab.press("y")
    "back" => {
      tab.back()
      tab.forward()
    }
    // Going to another window blurs the field, which is still the page's active element.
    "window" => for event in ["blur", "focus"] { tab.fire_event(field, event) }
    else => tab.press(step)
  }
}

test "Enter hands the keys back just when the field was last reached by its key" {
  set_time_limit(5m)
  (field, key, opening) =
    each(("Note or quote", "n", "x"), ("Note or quote", "n", "\""), ("New problem", "p", "x"))
  tab = open_console()
  tab.click(role(:button, "Map"))
  for (steps, is_by_key) in [
    ("key", true),
    ("click", false),
    ("find", false),
    ("key enter", true),
    ("key click", true),
    ("key window", true),
    ("click escape key", true),
    ("key escape click", false),
    ("key tap click", false),
    ("key tab shift+tab", false),
    ("key type enter click", false),
    ("key back click", false),
  ] {
    for step in steps.words() { take_step(tab, step, field, key) }
    before = tab.count(css(".log li"))
    for typed in [opening, "x", "enter"] { tab.press(typed) }
    expect tab.count(css(".log li")) == before + 1

    tab.press("t")
    outcome = (steps, tab.count(css(".log li")) - before, tab.value(field))
    expect outcome == if is_by_key { (steps, 2, "") } else { (steps, 1, "t") }
    if not is_by_key {
      for typed in ["backspace", "escape"] { tab.press(typed) }
    }
  }
}

test "the list of keys says when Enter hands them back" {
  tab = open_console()
  tab.press("?")
  expect tab.has_text(role(:dialog), "by N or P, an Enter that saves hands the keys back")
}

test "Turkish capitals find a screen, though the Plan takes them for another name" {
  set_time_limit(3m)
  tab = open_console()
  add_screens(tab, ["Işık"])
  find(tab, "IŞIK")
  expect tab.texts(css(".log .entry")) == ["Reached Işık"]

  add_screens(tab, [" işık ", "IŞIK"])
  for typed in ["IŞIK", "Işık"] { find(tab, typed) }
  expect tab.texts(css(".log .entry")) == ["Reached Işık", "Reached IŞIK", "Reached Işık"]
  tab.click("Plan")
  expect tab.texts(css(".screen"))[9..] == ["Işık", "IŞIK"]
}

test "a search that finds nothing logs nothing and stays open, and Undo can be found" {
  tab = open_console()
  for key in ["2", "h"] { tab.press(key) }
  find(tab, "zzz")
  expect tab.is_visible("No matches") and tab.count(css(".log li")) == 2
  tab.press("escape")
  expect tab.count(role(:dialog)) == 0

  find(tab, "undo")
  tab.press("c")
  expect tab.texts(css(".log .entry")) == ["Started: Buy a day pass", "Completed: Buy a day pass"]
  expect tab.texts(css(".task .result"))[1] == "Unaided"
}

test "Quote puts the cursor back in the field, and Enter then leaves it there" {
  tab = open_console()
  for key in ["2", "n"] { tab.press(key) }
  tab.paste("Note or quote", "Too dear")
  tab.click("Quote")
  expect tab.is_focused("Note or quote")
  for key in ["S", "i", "g", "h", "s", "enter", "h"] { tab.press(key) }
  expect tab.texts(css(".log .entry")) == ["Started: Buy a day pass", "“Too dear”", "Sighs"]
  expect tab.value("Note or quote") == "h"
}
