import test_tabs { css, open_tab, wait }
import ../steps {
  click_all, deposit, edit_entry, marked_lines, open_console, open_log, open_sample,
  reported_detours, reported_rate, reported_task, save_with, share,
}

with test_tabs

test "a stumble can become a new problem, on the screen where it happened" {
  tab = open_sample("Problems")
  expect tab.count(css(".unfiled li")) == 9

  // `edit_entry` saves by the keyboard, and this is the test of a click on Save after filing.
  tab.click("Edit 6:40 Frustrated")
  tab.type("Filed under", "Help has no search")
  tab.click("Save")
  expect tab.count(css(".unfiled li")) == 8
  tab.click("Report")
  expect tab.texts(css(".finding:last-child .about")) == ["Help has no search On Help"]
  expect tab.texts(css(".finding:last-child .rate")) == ["1 of 3"]
}

test "a note from someone who never reached the screen is shown, but not counted" {
  tab = open_sample("Problems")
  edit_entry(tab, "7:42 Quote", [("Filed under", share.lower_ascii())])
  click_all(tab, ["Report", css(".finding:last-child summary")])
  expect tab.texts(css(".finding:last-child .rate")) == ["1 of 3"]
  expect tab.is_visible("“I'd just send a screenshot of my bank statement.”")
  expect tab.is_visible("Not counted: their log never reaches this problem's screen.")
}

test "removing a hint that was tapped by mistake makes the task unaided" {
  tab = open_console()
  click_all(tab, ["Find a bike nearby", "Hint given", "Completed"])
  click_all(tab, ["Edit 0:00 Hint: Find a bike nearby", "Remove entry"])
  expect tab.texts(css(".task .result"))[0] == "Unaided"
}

test "a hint can be moved to the task that it was meant for" {
  tab = open_console()
  click_all(tab, ["Find a bike nearby", "Completed", "Hint given", "Buy a day pass", "Completed"])
  tab.click("Edit 0:00 Hint: Find a bike nearby")
  tab.type("Task that it helped with", "Buy a day pass")
  tab.click("Save")
  expect tab.texts(css(".task .result"))[..2] == ["Unaided", "With a hint"]
  expect marked_lines(tab) == ["0:00 Hint: Buy a day pass corrected"]
}

test "an outcome that's corrected twice is put back as it was first logged, after a reload" {
  tab = open_sample("Sessions")
  edit_entry(tab, "2:15 Completed: Buy a day pass", [("Time", "2:30")])
  expect tab.texts(css(".journey time"))[1] == "1:20"
  edit_entry(tab, "2:30 Completed: Buy a day pass", [("Time", "1:40"), ("Outcome", "Gave up")])
  expect tab.texts(css(".journey"))[1] == "Buy a day pass Passes Gave up 0:30"
  expect reported_rate(tab, deposit) == "3 of 5"
  expect reported_task(tab, 1) == "2 of 5 · 40% in 2:22"

  tab.reload()
  tab.click("Sessions")
  expect marked_lines(tab) == ["1:40 Gave up: Buy a day pass corrected"]
  tab.click("Edit 1:40 Gave up: Buy a day pass")
  expect tab.texts(css(".first-logged p")) == ["First logged at 2:15 Completed: Buy a day pass"]
  tab.click("Put back")
  expect tab.texts(css(".journey"))[1] == "Buy a day pass Passes → Payment Unaided 1:05"
  expect marked_lines(tab) == [] and not tab.is_visible("Save")
  tab.click("Undo")
  expect marked_lines(tab) == ["1:40 Gave up: Buy a day pass corrected"]
}

test "someone whose screen is corrected leaves its problem's rate, and takes a detour" {
  tab = open_sample("Sessions")
  open_log(tab, "Chloe")
  edit_entry(tab, "7:21 Reached Receipts", [("Screen", "Help")])
  expect reported_rate(tab, share) == "0 of 2"
  tab.click(css(".finding:last-child summary"))
  expect tab.texts(css(".finding:last-child time")) == ["7:38", "7:45"]
  expect tab.is_visible("Not counted: their log never reaches this problem's screen.")
  expect reported_detours(tab).has("3 of 4 went to Help during “Get a receipt for the ride”")
}

test "a screen that Put back needs can't be removed until its entry is" {
  tab = open_console()
  tab.click("Other screen")
  tab.type("Where have they got to?", "Wallet")
  tab.click("Log it")
  edit_entry(tab, "0:00 Reached Wallet", [("Screen", "Help")])
  click_all(tab, ["Plan", "Remove Wallet"])
  expect tab.is_visible("A corrected entry was first logged with this, and Put back needs it.")
  expect tab.is_visible("Rename Wallet")
  click_all(tab, ["Console", "Edit 0:00 Reached Help", "Remove entry", "Plan", "Remove Wallet"])
  expect not tab.is_visible("Rename Wallet")
}

test "a task, a sign and a quote can be changed, but words, filing and the same time leave no mark" {
  tab = open_sample("Sessions")
  open_log(tab, "Ben")
  edit_entry(tab, "0:15 Started: Find a bike nearby", [("Task", "Unlock the bike")])
  edit_entry(tab, "1:02 Confused", [("Sign", "Wrong tap")])
  edit_entry(tab, "7:42 Quote", [("Kind", "Note")])
  edit_entry(tab, "6:40 Frustrated", [
    ("Time", "06:40"), ("Words", "Sighs."), ("Filed under", "Lost"),
  ])
  expect marked_lines(tab) == [
    "0:15 Started: Unlock the bike corrected",
    "1:02 Wrong tap corrected",
    "7:42 I'd just send a screenshot of my bank statement. corrected",
  ]
  edit_entry(tab, "1:02 Wrong tap", [("Sign", "Confused")])
  expect marked_lines(tab).size == 2
}

test "a refused correction saves none of its fields, and one that's accepted is one step of Undo" {
  tab = open_sample("Sessions")
  before = tab.texts(css(".log li"))
  edit_entry(tab, "3:26 Quote", [("Time", "6:56"), ("Words", "Hm."), ("Filed under", "No way out")])
  expect tab.is_visible("That time is later than the session has run.")
  expect tab.value("Time") == "6:56" and tab.value("Words") == "Hm."
  save_with(tab, [("Time", "0:05")])
  expect tab.is_visible("A new problem needs a screen, and none had been reached by then.")
  expect tab.is_disabled("Undo")

  save_with(tab, [("Time", "3:50")])
  tab.click("Report")
  expect tab.texts(css(".finding:last-child .about")) == ["No way out On Help"]
  click_all(tab, ["Undo", "Sessions"])
  expect tab.texts(css(".log li")) == before and tab.is_disabled("Undo")
}

test "Put back keeps words that were being typed, for Save, whichever way the entry moves" {
  set_time_limit(3m)
  time = each("0:20", "6:50")
  tab = open_sample("Sessions")
  edit_entry(tab, "3:26 Quote", [("Time", time)])
  tab.click("Edit {time} Quote")
  tab.type("Words", "Is this stealing?")
  tab.type("Time", "0:21")
  tab.click("Put back")
  expect tab.value("Time") == "3:26" and tab.count(css("dialog:modal")) == 1
  tab.click("Save")
  expect tab.is_visible("“Is this stealing?”") and marked_lines(tab) == []
}

test "two tabs that correct one entry keep both changes, and what was first logged" {
  set_time_limit(3m)
  tab = open_sample("Sessions")
  other = open_tab(tab.address())
  tab.click("Edit 2:15 Completed: Buy a day pass")
  tab.type("Outcome", "Gave up")
  edit_entry(other, "2:15 Completed: Buy a day pass", [("Time", "1:15")])
  wait(1s)
  click_all(tab, ["Save", "Edit 1:15 Gave up: Buy a day pass"])
  expect tab.texts(css(".first-logged p")) == ["First logged at 2:15 Completed: Buy a day pass"]
}
