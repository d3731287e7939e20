import test_tabs { BrowserTab, css, in_row, open_tab, role, wait }
import ../steps {
  add_to_log, click_all, deposit, edit_entry, marked_lines, merge_two, open_console, open_log,
  open_sample, reported_rate, reported_task, save_with, share,
}

with test_tabs

test "a problem met brings its screen in one step of Undo, and a quote that's filed doesn't" {
  set_time_limit(3m)
  tab = open_sample("Sessions")
  open_log(tab, "Dev")
  add_to_log(tab, "6:20", "Met a problem", [("Problem", share)])
  expect marked_lines(tab)
    == ["6:20 Reached Receipts added later", "6:20 Had trouble added later {share}"]
  expect reported_rate(tab, share) == "2 of 4"
  tab.click("Undo")
  expect reported_rate(tab, share) == "1 of 3" and tab.is_disabled("Undo")

  open_log(tab, "Dev")
  add_to_log(tab, "6:20", "Quote", [("Words", "Where's the PDF?"), ("Filed under", share)])
  expect reported_rate(tab, share) == "1 of 3"
  tab.click(css(".finding:last-child summary"))
  expect tab.texts(css("article:has(.warning) li")) == ["6:20 “Where's the PDF?” added later"]
}

test "a hint is offered the task of its time, and keeps that and its mark when it's retimed" {
  tab = open_sample("Sessions")
  add_to_log(tab, "1:30", "Hint", [])
  expect reported_task(tab, 1) == "2 of 5 · 40% in 2:08"
  tab.click("Sessions")
  edit_entry(tab, "1:30 Hint: Buy a day pass", [("Time", "6:00")])
  expect marked_lines(tab) == ["6:00 Hint: Buy a day pass added later"]
  expect reported_task(tab, 1) == "2 of 5 · 40% in 2:08"
  expect reported_task(tab, 3) == "3 of 4 · 75% in 1:05"
}

test "an added outcome stands only once it follows the other" {
  tab = open_sample("Sessions")
  open_log(tab, "Ben")
  add_to_log(tab, "7:00", "Completed a task", [])
  expect tab.texts(css(".journey .result"))[3] == "Gave up"
  edit_entry(tab, "7:00 Completed: Get a receipt for the ride", [("Time", "7:35")])
  expect tab.texts(css(".log li"))[26..28] == [
    "7:35 Gave up: Get a receipt for the ride",
    "7:35 Completed: Get a receipt for the ride added later",
  ]
  expect reported_task(tab, 3) == "4 of 4 · 100% in 1:12"
}

fn paused_at_half_a_minute() -> BrowserTab {
  tab = open_console()
  wait(30s)
  tab.click("Pause")
  tab
}

test "another's log takes times up to its length while a session is open, and refuses the rest" {
  set_time_limit(3m)
  tab = paused_at_half_a_minute()
  open_log(tab, "Dev")
  for time in ["0:00", "04:05", "0:06:25"] { add_to_log(tab, time, "Note", [("Words", "Seen")]) }
  added: List<Text> = ["0:00 Seen added later", "4:05 Seen added later", "6:25 Seen added later"]
  expect marked_lines(tab) == added and tab.texts(css(".lanes .length"))[3] == "6:25"

  tab.click("Add entry")
  tab.type("Words", "Too late")
  for time in ["6:26", "1:60", "90", "-0:05", ""] {
    wait(10s)
    save_with(tab, [("Time", time)])
    expect tab.is_visible("That time is later than the session has run.") == (time == "6:26")
    expect tab.is_visible("Type the time as m:ss or h:mm:ss, such as 4:05.") == (time != "6:26")
    expect tab.value("Words") == "Too late" and tab.value("Time") == time
  }

  tab.click("Cancel")
  expect marked_lines(tab) == added
  tab.click("Console")
  expect tab.texts(css("h1")) == ["Femi"] and tab.is_visible("Resume")
}

test "the console follows a start that's added, and its clock stays paused" {
  tab = paused_at_half_a_minute()
  add_to_log(tab, "0:31", "Started a task", [])
  expect tab.is_visible("That time is later than the session has run.")
  save_with(tab, [("Time", "0:05")])
  expect tab.is_visible("Choose the task.")
  save_with(tab, [("Task", "Buy a day pass")])
  wait(5s)
  expect tab.texts(css(".task .result"))[1] == "Underway"
  expect tab.texts(role(:timer)) == ["0:30"] and tab.is_visible("Resume")
  tab.click("Hint given")
  expect tab.texts(css(".log li"))
    == ["0:05 Started: Buy a day pass added later", "0:30 Hint: Buy a day pass"]
}

test "a screen, a sign, a Gave up and a new problem can be added, with only what's in sight filed" {
  tab = open_sample("Sessions")
  add_to_log(tab, "0:20", "Reached a screen", [("Screen", "Map"), ("Words", "Again")])
  add_to_log(tab, "0:21", "Sign of trouble", [("Sign", "Wrong tap")])
  tab.click("Add entry")
  tab.type("Filed under", share)
  save_with(tab, [
    ("What happened", "Gave up a task"), ("Task", "Unlock the bike"), ("Time", "0:22"),
  ])
  add_to_log(tab, "3:50", "Met a problem", [("Problem", "Help has no search")])
  expect marked_lines(tab) == [
    "0:20 Reached Map Again added later",
    "0:21 Wrong tap added later",
    "0:22 Gave up: Unlock the bike added later",
    "3:50 Had trouble added later Help has no search",
  ]
  expect reported_rate(tab, "Help has no search") == "1 of 3"
}

test "each kind of entry asks for just what it needs" {
  tab = open_sample("Sessions")
  tab.click("Add entry")
  fields = ["Task", "Task that it helped with", "Problem", "Screen", "Sign", "Filed under"]
  for (kind, asked) in [
    ("Started a task", "Task"),
    ("Started a task over", "Task"),
    ("Hint", "Task that it helped with/Filed under"),
    ("Completed a task", "Task"),
    ("Gave up a task", "Task"),
    ("Reached a screen", "Screen"),
    ("Sign of trouble", "Sign/Filed under"),
    ("Met a problem", "Problem/Screen"),
    ("Note", "Filed under"),
    ("Quote", "Filed under"),
  ] {
    tab.type("What happened", kind)
    expect fields.filter(it => tab.is_visible(role(:field, it))).join("/") == asked
  }
}

test "keys in the dialog aren't the console's shortcuts" {
  tab = open_console()
  click_all(tab, ["Buy a day pass", "Add entry"])
  for control in ["What happened", "Cancel"] { tab.press_in(control, "h") }
  tab.click("Cancel")
  expect tab.count(css(".log li")) == 1
}

test "an entry that's added in one tab keeps the taps that another made meanwhile" {
  tab = open_console()
  other = open_tab(tab.address())
  other.click("Add entry")
  other.type("Words", "Seen")
  wait(3s)
  tab.click("Buy a day pass")
  wait(2s)
  save_with(other, [("Time", "0:01")])
  wait(1s)
  tab.click("Confused")
  expect tab.texts(css(".log li"))
    == ["0:01 Seen added later", "0:03 Started: Buy a day pass", "0:06 Confused"]
}

test "a known problem is offered the screen of that time, or else the first of its own reached" {
  set_time_limit(3m)
  tab = open_sample("Problems")
  merge_two(tab, share, deposit)
  expect tab.texts(in_row(share, css("td")))[2] == "Receipts, Payment"
  for (name, time, offered) in [
    ("Elif", "2:00", "Payment"), ("Elif", "0:20", "Receipts"), ("Dev", "0:30", "Payment"),
  ] {
    open_log(tab, name)
    tab.click("Add entry")
    tab.type("What happened", "Met a problem")
    tab.type("Problem", share)
    tab.type("Time", time)
    expect tab.texts(css("dialog option:checked")) == ["Met a problem", offered]
    tab.click("Cancel")
  }
}
