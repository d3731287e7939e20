// Starting a task over, from the console's button to the report.
import test_tabs { BrowserTab, css, role, wait }
import ../steps { click_all, open_console, reported_detours, reported_rate }

with test_tabs

const find = "Find a bike nearby"
const buy = "Buy a day pass"

// Waits for each of these times, and then taps its button.
fn tap_after(tab: BrowserTab, taps: [(Duration, Str)]) {
  for (pause, button) in taps {
    wait(pause)
    tab.click(role(:button, button))
  }
}

// Goes to Sessions, and reads a task's line for the participant on show.
fn journey(tab: BrowserTab, task: Int) -> Text {
  tab.click("Sessions")
  tab.texts(css(".journey"))[task]
}

// Goes to the report, and reads a task's unaided rate and its median time.
fn reported_task(tab: BrowserTab, task: Int) -> Text {
  tab.click("Report")
  "{tab.texts(css(".unaided"))[task]} in {tab.texts(css(".median"))[task]}"
}

test "what came before Start over isn't timed or a detour, until that's removed" {
  set_time_limit(3m)
  tab = open_console()
  expect tab.is_disabled("Start over")
  tap_after(tab, [(0s, buy), (10s, "Help"), (110s, "Start over"), (5s, "Passes")])
  tap_after(tab, [(10s, "Payment"), (15s, "Completed"), (0s, "End session")])
  expect tab.texts(css(".log li")) == [
    "0:00 Started: {buy}",
    "0:10 Reached Help",
    "2:00 Started over: {buy}",
    "2:05 Reached Passes",
    "2:15 Reached Payment",
    "2:30 Completed: {buy}",
  ]
  expect journey(tab, 1) == "{buy} Passes → Payment Unaided started over 0:30"
  expect reported_task(tab, 1) == "4 of 6 · 67% in 1:55"
  expect reported_detours(tab).has("1 of 6 went to Help during “{buy}”")

  click_all(tab, ["Sessions", "Edit 2:00 Started over: {buy}", "Remove entry"])
  expect journey(tab, 1) == "{buy} Help → Passes → Payment Unaided 2:30"
  expect reported_task(tab, 1) == "4 of 6 · 67% in 2:22"
  expect reported_detours(tab).has("2 of 6 went to Help during “{buy}”")
}

test "a finished task can be started over, again and again" {
  set_time_limit(3m)
  tab = open_console()
  tap_after(tab, [(0s, find), (20s, "Completed"), (10s, "Start over")])
  expect tab.texts(css(".task .result"))[0] == "Underway"
  expect reported_task(tab, 0).starts_with("4 of 6 ")

  tab.click("Console")
  tap_after(tab, [(10s, "Completed")])
  expect journey(tab, 0) == "{find} Unaided started over 0:10"
  expect reported_task(tab, 0).starts_with("5 of 6 ")

  tab.click("Console")
  tap_after(tab, [(10s, "Start over"), (5s, "Start over"), (5s, "Gave up")])
  expect tab.texts(css(".log time")) == ["0:00", "0:20", "0:30", "0:40", "0:50", "0:55", "1:00"]
  expect journey(tab, 0) == "{find} Gave up started over 0:05"
  expect reported_task(tab, 0).starts_with("4 of 6 ")
}

test "screens and problems from before Start over still count for problems" {
  deposit = "Deposit looks like the price"
  tab = open_console()
  tap_after(tab, [(0s, buy), (10s, "Payment"), (5s, "{deposit}, on Payment"), (5s, "Start over")])
  tap_after(tab, [(10s, "End session")])
  expect journey(tab, 1) == "{buy} Unfinished started over 0:10"
  expect reported_task(tab, 1).starts_with("3 of 6 ")
  expect reported_rate(tab, deposit) == "4 of 6"
  click_all(tab, ["Problems", "Look again for Unsure what will be charged today"])
  expect tab.texts(css(".candidates li")).last() == "Femi 0:10 to 0:30"
}

test "a task's own button gives no clean slate" {
  set_time_limit(3m)
  tab = open_console()
  tap_after(tab, [(0s, buy), (10s, "Help"), (10s, "Start over"), (5s, "Help"), (5s, find)])
  tap_after(tab, [(20s, "Completed"), (10s, buy), (15s, "Completed"), (0s, "End session")])
  expect tab.texts(css(".log li"))[3] == "0:25 Reached Help"
  expect journey(tab, 1) == "{buy} Help Unaided started over 0:25"
  expect journey(tab, 0) == "{find} Unaided 0:20"
  expect tab.texts(css("[aria-selected=true] .attempt")) == ["2", "1", "2"]
  expect reported_detours(tab).has("2 of 6 went to Help during “{buy}”")
}

test "a task that's completed after a hint isn't unaided, though it was started over between" {
  tab = open_console()
  click_all(tab, [buy, "Hint given", "Start over", "Completed"])
  expect tab.texts(css(".task .progress"))[1] == "With a hint 1 hint"
  expect journey(tab, 1) == "{buy} With a hint started over 0:00"
  expect reported_task(tab, 1).starts_with("3 of 6 ")
}

test "Start over is for the task that was started last, and is one step of Undo" {
  tab = open_console()
  click_all(tab, [buy, find, "Completed", "Start over"])
  expect tab.texts(css(".log .entry")).last() == "Started over: {find}"
  tab.click("Undo")
  expect tab.texts(css(".task .result"))[..2] == ["Unaided", "Unfinished"]
}
