import test_tabs { css, open_tab, role, wait }
import ../steps { click_all, open_console, open_log, open_sample, reported_detours }

with test_tabs

test "a session shows each task's path, result and time" {
  tab = open_sample("Sessions")
  expect tab.texts(css(".lanes .length")) == ["7:50", "8:05", "8:45", "6:25", "6:55"]
  open_log(tab, "Dev")
  expect tab.texts(css(".journey .result")) == ["With a hint", "Gave up", "Unaided", "Not tried"]
  expect tab.texts(css(".journey time")) == ["1:34", "2:00", "1:00"]
  expect tab.texts(css(".path"))[1] == "Map → Account → Passes → Payment"
  expect tab.texts(css(".path .detour")) == ["Account"]
}

test "a timeline is drawn to the scale of the longest session" {
  tab = open_sample("Sessions")
  open_log(tab, "Dev")
  whole = tab.bounding_box(css("[aria-selected=true] .timeline"))
  block = tab.bounding_box(css("[aria-selected=true] .result-gave_up"))
  hint = tab.bounding_box(css("[aria-selected=true] .hinted"))

  // Chloe took 525 seconds. Dev's second task ran from 140 to 260, and his hint came at 80.
  second = whole.width / 525.0
  expect ((block.x - whole.x) / second).round() == 140.0
  expect (block.width / second).round() == 120.0
  expect ((hint.x + hint.width / 2.0 - whole.x) / second).round() == 80.0
  expect tab.texts(css("[aria-selected=true] .attempt")) == ["1", "2", "3"]
  expect tab.count(css("[aria-selected=true] .stumbled")) == 4
}

test "a session that's reopened carries on from its own time, as the same person" {
  tab = open_sample("Sessions")
  open_log(tab, "Dev")
  click_all(tab, ["Session options", "Reopen on the console"])
  expect tab.texts(role(:timer)) == ["6:25"]
  click_all(tab, ["Get a receipt for the ride", "Completed", "End session", "Report"])
  expect tab.texts(css(".figure"))[..2] == ["5", "70%"]
}

test "a task that's underway at the end is unfinished, and a removed session leaves the report" {
  tab = open_console()
  click_all(tab, ["Find a bike nearby", "End session"])
  expect tab.texts(css(".journey .result"))[0] == "Unfinished"
  click_all(tab, ["Session options", "Rename participant"])
  tab.type("Name", "Pilot")
  click_all(tab, ["Save", "Session options", "Remove session", "Remove", "Report"])
  expect tab.is_visible("Removed Pilot's session. Undo brings it back.")
  expect tab.is_visible("13 of 19 tasks tried")
}

test "a task that goes on after an outcome runs to its last, unless it's started again" {
  (first, is_restarted, last, shown, time, went) = each(
    ("Gave up", false, "Completed", "Unaided", "0:40", 2),
    ("Completed", false, "Gave up", "Gave up", "0:40", 2),
    ("Gave up", true, "Completed", "Unaided", "0:20", 1),
  )
  tab = open_console()
  tab.click("Buy a day pass")
  wait(10s)
  tab.click(role(:button, first))
  wait(5s)
  tab.click("Help")
  wait(15s)
  if is_restarted { tab.click("Buy a day pass") }
  wait(10s)
  click_all(tab, [role(:button, last), "End session"])
  expect tab.texts(css(".journey .result"))[1] == shown
  expect tab.texts(css(".journey time")) == [time]
  expect tab.texts(css(".path .detour")).has("Help") == not is_restarted
  expect tab.count(css("[aria-selected=true] .attempt")) == if is_restarted { 2 } else { 1 }
  expect reported_detours(tab).has("{went} of 6 went to Help during “Buy a day pass”")
}

test "a second Gave up is logged once a screen has been reached, and the task runs to it" {
  tab = open_console()
  tab.click("Buy a day pass")
  for (pause, button) in [(10s, "Gave up"), (5s, "Help"), (25s, "Gave up"), (5s, "Gave up")] {
    wait(pause)
    tab.click(role(:button, button))
  }

  expect tab.texts(css(".log time")) == ["0:00", "0:10", "0:15", "0:40"]
  tab.click("Sessions")
  expect tab.texts(css(".journey time")) == ["0:40"]
  expect reported_detours(tab).has("2 of 6 went to Help during “Buy a day pass”")
}

test "a task's first screen is logged, though the last task ended there" {
  tab = open_console()
  click_all(tab, ["Find a bike nearby", "Help", "Gave up", "Get a receipt for the ride"])
  click_all(tab, ["Help", "Help", "Account", "Receipts", "Completed", "End session"])
  expect tab.texts(css(".log .entry")).count(it => it == "Reached Help") == 2
  expect tab.texts(css(".path")).last() == "Help → Account → Receipts"
  expect reported_detours(tab).has("3 of 5 went to Help during “Get a receipt for the ride”")
}

test "a session is removed only after a yes, and Undo brings it back" {
  tab = open_sample("Sessions")
  click_all(tab, ["Session options", "Remove session"])
  expect tab.is_visible("Remove Elif's session?")
  tab.click("Cancel")
  tab.reload()
  expect tab.count(css(".lanes .name")) == 5
  click_all(tab, ["Session options", "Remove session", "Remove"])
  expect tab.texts(css(".lanes .name")) == ["Amara", "Ben", "Chloe", "Dev"]
  tab.click("Undo")
  expect tab.count(css(".lanes .name")) == 5
}

test "a yes removes only whoever was named, though another tab has changed who's on show" {
  (steps, names) = each(
    ("Session options/Remove session/Remove", "Amara Ben Chloe Dev"),
    ("Console/Start session", "Amara Ben Chloe Dev P6"),
  )
  tab = open_sample("Sessions")
  other = open_tab(tab.address())
  click_all(tab, ["Session options", "Remove session"])
  click_all(other, steps.split('/').list())
  wait(1s)
  tab.click("Remove")
  expect tab.texts(css(".lanes .name")).join(" ") == names
}
