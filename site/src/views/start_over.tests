// Starting a task over, from the console's button or Add entry to the report.
import test_tabs { BrowserTab, css, open_tab, role, wait }
import ../steps {
  add_to_log, charge, click_all, deposit, edit_entry, marked_lines, open_console, open_file,
  open_log, open_sample, reported_detours, reported_rate, reported_task, save_with,
}

with test_tabs

const find = "Find a bike nearby"
const buy = "Buy a day pass"

// Waits for each of these times, and then taps its button.
fn tap_after(tab: BrowserTab, taps: [(Duration, Str)]) {
  for (pause, button) in taps {
    wait(pause)
    tab.click(role(:button, button))
  }
}

// Goes to Sessions, and reads a task's line for the participant on show.
fn journey(tab: BrowserTab, task: Int) -> Text {
  tab.click("Sessions")
  tab.texts(css(".journey"))[task]
}

test "what came before Start over isn't timed or a detour, until that's removed" {
  set_time_limit(3m)
  tab = open_console()
  expect tab.is_disabled("Start over")
  tap_after(tab, [(0s, buy), (10s, "Help"), (110s, "Start over"), (5s, "Passes")])
  tap_after(tab, [(10s, "Payment"), (15s, "Completed"), (0s, "End session")])
  expect tab.texts(css(".log li")) == [
    "0:00 Started: {buy}",
    "0:10 Reached Help",
    "2:00 Started over: {buy}",
    "2:05 Reached Passes",
    "2:15 Reached Payment",
    "2:30 Completed: {buy}",
  ]
  expect journey(tab, 1) == "{buy} Passes → Payment Unaided started over 0:30"
  expect reported_task(tab, 1) == "4 of 6 · 67% in 1:55"
  expect reported_detours(tab).has("1 of 6 went to Help during “{buy}”")

  click_all(tab, ["Sessions", "Edit 2:00 Started over: {buy}", "Remove entry"])
  expect journey(tab, 1) == "{buy} Help → Passes → Payment Unaided 2:30"
  expect reported_task(tab, 1) == "4 of 6 · 67% in 2:22"
  expect reported_detours(tab).has("2 of 6 went to Help during “{buy}”")
}

test "a finished task can be started over, again and again" {
  set_time_limit(3m)
  tab = open_console()
  tap_after(tab, [(0s, find), (20s, "Completed"), (10s, "Start over")])
  expect tab.texts(css(".task .result"))[0] == "Underway"
  expect reported_task(tab, 0).starts_with("4 of 6 ")

  tab.click("Console")
  tap_after(tab, [(10s, "Completed")])
  expect journey(tab, 0) == "{find} Unaided started over 0:10"
  expect reported_task(tab, 0).starts_with("5 of 6 ")

  tab.click("Console")
  tap_after(tab, [(10s, "Start over"), (5s, "Start over"), (5s, "Gave up")])
  expect tab.texts(css(".log time")) == ["0:00", "0:20", "0:30", "0:40", "0:50", "0:55", "1:00"]
  expect journey(tab, 0) == "{find} Gave up started over 0:05"
  expect reported_task(tab, 0).starts_with("4 of 6 ")
}

test "screens and problems from before Start over still count for problems" {
  tab = open_console()
  tap_after(tab, [(0s, buy), (10s, "Payment"), (5s, "{deposit}, on Payment"), (5s, "Start over")])
  tap_after(tab, [(10s, "End session")])
  expect journey(tab, 1) == "{buy} Unfinished started over 0:10"
  expect reported_task(tab, 1).starts_with("3 of 6 ")
  expect reported_rate(tab, deposit) == "4 of 6"
  click_all(tab, ["Problems", "Look again for {charge}"])
  expect tab.texts(css(".candidates li")).last() == "Femi 0:10 to 0:30"
}

test "a task's own button gives no clean slate" {
  set_time_limit(3m)
  tab = open_console()
  tap_after(tab, [(0s, buy), (10s, "Help"), (10s, "Start over"), (5s, "Help"), (5s, find)])
  tap_after(tab, [(20s, "Completed"), (10s, buy), (15s, "Completed"), (0s, "End session")])
  expect tab.texts(css(".log li"))[3] == "0:25 Reached Help"
  expect journey(tab, 1) == "{buy} Help Unaided started over 0:25"
  expect journey(tab, 0) == "{find} Unaided 0:20"
  expect tab.texts(css("[aria-selected=true] .attempt")) == ["2", "1", "2"]
  expect reported_detours(tab).has("2 of 6 went to Help during “{buy}”")
}

test "a task that's completed after a hint isn't unaided, though it was started over between" {
  tab = open_console()
  click_all(tab, [buy, "Hint given", "Start over", "Completed"])
  expect tab.texts(css(".task .progress"))[1] == "With a hint 1 hint"
  expect journey(tab, 1) == "{buy} With a hint started over 0:00"
  expect reported_task(tab, 1).starts_with("3 of 6 ")
}

test "Start over is for the task that was started last, and is one step of Undo" {
  tab = open_console()
  click_all(tab, [buy, find, "Completed", "Start over"])
  expect tab.texts(css(".log .entry")).last() == "Started over: {find}"
  tab.click("Undo")
  expect tab.texts(css(".task .result"))[..2] == ["Unaided", "Unfinished"]
}

test "a Start over can be added and retimed, and is in the backup and the spreadsheet" {
  set_time_limit(3m)
  tab = open_sample("Sessions")
  open_log(tab, "Dev")
  add_to_log(tab, "3:05", "Started a task over", [])
  expect marked_lines(tab) == ["3:05 Started over: {buy} added later"]
  expect journey(tab, 1) == "{buy} Passes → Payment Gave up started over 1:15"
  expect reported_detours(tab).has("2 of 5 went to Account during “{buy}”")
  expect reported_rate(tab, "Looks for passes under Account") == "3 of 5"

  open_log(tab, "Dev")
  edit_entry(tab, "3:05 Started over: {buy}", [("Time", "4:20")])
  unfinished = "{buy} Unfinished started over 0:35"
  expect journey(tab, 1) == unfinished
  tab.reload()
  open_log(tab, "Dev")
  expect journey(tab, 1) == unfinished

  click_all(tab, ["Report", "Export", "Logs as a spreadsheet", "Export", "Backup of the study"])
  row = "Dev,260,{buy},Payment,Started over: {buy},,,added later"
  expect tab.downloads()[0].text().lines().has(row)
  opened = open_file(tab.downloads()[1].text())
  open_log(opened, "Dev")
  expect journey(opened, 1) == unfinished
}

test "an added Start over and outcome replace a Gave up, which stays in the log" {
  set_time_limit(3m)
  receipt = "Get a receipt for the ride"
  tab = open_sample("Sessions")
  open_log(tab, "Ben")
  add_to_log(tab, "7:45", "Started a task over", [])
  add_to_log(tab, "8:00", "Completed a task", [])
  expect journey(tab, 3) == "{receipt} Unaided started over 0:15"
  expect tab.texts(css(".log li")).has("7:35 Gave up: {receipt}")
  expect reported_task(tab, 3) == "4 of 4 · 100% in 0:52"
  expect reported_detours(tab).has("1 of 4 went to Help during “{receipt}”")
}

test "one can be added for a task that was never started, which is then offered for what follows" {
  tab = open_console()
  add_to_log(tab, "0:00", "Started a task over", [])
  expect tab.is_visible("Choose the task.")
  save_with(tab, [("Task", buy)])
  expect tab.texts(css(".task .result"))[1] == "Underway"
  add_to_log(tab, "0:00", "Gave up a task", [])
  expect journey(tab, 1) == "{buy} Gave up started over 0:00"
}

test "a Start over that's given to another task is marked, and can be put back" {
  set_time_limit(3m)
  tab = open_console()
  tap_after(tab, [(0s, find), (5s, "Completed"), (5s, buy), (10s, "Completed"), (5s, "Start over")])
  tap_after(tab, [(5s, "End session")])
  edit_entry(tab, "0:25 Started over: {buy}", [("Task", find)])
  expect marked_lines(tab) == ["0:25 Started over: {find} corrected"]
  expect tab.texts(css(".journey"))[..2]
    == ["{find} Unfinished started over 0:05", "{buy} Unaided 0:10"]

  click_all(tab, ["Edit 0:25 Started over: {find}", "Put back"])
  expect marked_lines(tab).is_empty()
  expect tab.texts(css(".journey"))[..2]
    == ["{find} Unaided 0:05", "{buy} Unfinished started over 0:05"]
}

test "one that's added in another tab clears the time of a task that's underway" {
  tab = open_console()
  other = open_tab(tab.address())
  tab.click(buy)
  wait(8s)
  add_to_log(other, "0:06", "Started a task over", [])
  tap_after(tab, [(2s, "Completed")])
  expect journey(tab, 1) == "{buy} Unaided started over 0:04"
}
