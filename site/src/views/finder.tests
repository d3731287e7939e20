import test_tabs { BrowserTab, css, in_row, role, wait }
import unicode
import ../steps { open_console, reported_rate, run_in_finder }

with test_tabs

test "a screen is found by its name" {
  tab = open_console()
  tab.press("/")
  tab.type(css("dialog input"), "reached rece")
  tab.press("enter")
  expect tab.texts(css(".log .entry")) == ["Reached Receipts"]
}

test "from a session's first moment, each kind of command logs an entry or says why not" {
  tab = open_console()
  for command in [
    "Hint given", "Completed", "Gave up", "Confused", "Deposit", "Reached Map", "Start over",
    "Start: Buy", "Start over",
  ] {
    before = tab.count(css(".log li"))
    run_in_finder(tab, command)
    is_logged = tab.count(css(".log li")) > before
    expect is_logged != tab.is_visible("That wasn't logged. Start a task first.")
    wait(10s)
  }
}

fn add_screens(tab: BrowserTab, names: [Text]) {
  tab.click("Plan")
  for name in names {
    tab.paste("New screen", name)
    tab.press("enter")
  }

  tab.click("Console")
}

test "each of the sample's screens is logged by its name, and nothing else is" {
  set_time_limit(3m)
  names = ["Map", "Station", "Passes", "Payment", "Unlock", "Ride", "Account", "Receipts", "Help"]
  tab = open_console()
  for name in names { run_in_finder(tab, name) }
  expect tab.texts(css(".log .entry")) == names.map(name => "Reached {name}")
  expect reported_rate(tab, "Looks for passes under Account") == "3 of 6"
  tab.click("Sessions")
  expect tab.texts(css(".journey .result")) == ["Not tried", "Not tried", "Not tried", "Not tried"]

  add_screens(tab, ["Pay"])
  for typed in [" pay ", "Deposit", "reached rece"] { run_in_finder(tab, typed) }
  expect tab.texts(css(".log .entry"))[9..]
    == ["Reached Pay", "Had trouble Deposit looks like the price", "Reached Receipts"]
}

test "a screen's name starts no task that has it in its title" {
  tab = open_console()
  tab.click("Unlock the bike")
  wait(20s)
  tab.press("/")
  tab.type(css("dialog input"), "Ride")
  tab.press("enter")
  wait(10s)
  tab.press("c")
  tab.click("Sessions")
  expect tab.texts(css(".journey"))[2..]
    == ["Unlock the bike Ride Unaided 0:30", "Get a receipt for the ride Not tried"]
  tab.click("Report")
  expect tab.has_text(in_row("Unlock the bike", css("td")), "4 of 6")
  expect tab.has_text(in_row("Get a receipt for the ride", css("td")), "3 of 4")
}

test "a screen's whole name logs that screen, whatever else has those letters" {
  set_time_limit(3m)
  names: List<Text> = [
    "Start", "Reached", "e", "on Map", "Undo", "Completed", "Hint given", "Deposit", "My cart",
    "Résumé", "Resume", "Straße", "Çıkış", "خريطة",
  ]
  tab = open_console()
  add_screens(tab, names.map(name => "{name} again") + names)
  (style, gap, edge) = each((0, " ", ""), (1, "  ", " "), (2, "\u{a0}", "\u{3000}"))
  for name in names {
    spelled = [name, unicode.upper(name), unicode.lower(name)][style]
    run_in_finder(tab, "{edge}{spelled.replace(" ", gap)}{edge}")
  }

  expect tab.texts(css(".log .entry")) == names.map(name => "Reached {name}")
}

test "the other matches are listed after the screen, and the arrows reach them" {
  tab = open_console()
  tab.press("/")
  tab.type(css("dialog input"), "ride")
  expect tab.texts(css("dialog [role=option]"))
    == ["Reached Ride", "Start: Get a receipt for the ride 4"]
  for key in ["down", "enter", "h"] { tab.press(key) }
  expect tab.texts(css(".log .entry"))
    == ["Started: Get a receipt for the ride", "Hint: Get a receipt for the ride"]
}

test "Enter goes to the screen that's named, though the arrows had moved before it was typed" {
  tab = open_console()
  for key in ["/", "r", "down", "down", "i", "d", "down", "e", "enter"] { tab.press(key) }
  expect tab.texts(css(".log .entry")) == ["Reached Ride"]
}

test "nor does a pointer that's resting on the list take Enter" {
  tab = open_console()
  tab.press("/")
  tab.hover(css("dialog [role=option]:nth-child(2)"))
  for key in ["r", "i", "d", "e"] { tab.press(key) }
  wait(1s)
  tab.press("enter")
  expect tab.texts(css(".log .entry")) == ["Reached Ride"]
}

test "any other search lists what has its letters, in the console's order" {
  tab = open_console()
  tab.press("/")
  for (typed, listed) in [
    ("PASSE", "Looks for passes under Account, on Map/Reached Passes"),
    ("passe ", ""),
    ("hïnt", "Hint given H"),
    ("hint  given", ""),
    ("\u{a0}hint", ""),
    ("under looks", ""),
    ("ndo", "Undo Ctrl Z"),
  ] {
    tab.type(css("dialog input"), "")
    tab.paste(css("dialog input"), typed)
    expect tab.texts(css("dialog [role=option]")).join("/") == listed
  }
}

test "Turkish capitals find a screen, though the Plan takes them for another name" {
  set_time_limit(3m)
  tab = open_console()
  add_screens(tab, ["Işık"])
  run_in_finder(tab, "IŞIK")
  expect tab.texts(css(".log .entry")) == ["Reached Işık"]

  add_screens(tab, [" işık ", "IŞIK"])
  for typed in ["IŞIK", "Işık"] { run_in_finder(tab, typed) }
  expect tab.texts(css(".log .entry")) == ["Reached Işık", "Reached IŞIK", "Reached Işık"]
  tab.click("Plan")
  expect tab.texts(css(".screen"))[9..] == ["Işık", "IŞIK"]
}

test "a search that finds nothing logs nothing and stays open, and Undo can be found" {
  tab = open_console()
  for key in ["2", "h"] { tab.press(key) }
  run_in_finder(tab, "zzz")
  expect tab.is_visible("No matches") and tab.count(css(".log li")) == 2
  tab.press("escape")
  expect tab.count(role(:dialog)) == 0

  run_in_finder(tab, "undo")
  tab.press("c")
  expect tab.texts(css(".log .entry")) == ["Started: Buy a day pass", "Completed: Buy a day pass"]
  expect tab.texts(css(".task .result"))[1] == "Unaided"
}
