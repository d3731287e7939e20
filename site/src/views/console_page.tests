import test_tabs { BrowserTab, css, role, wait }
import ../steps { click_all, open_console, open_new_study, open_sample }

with test_tabs

test "a session needs a task, and a participant who is new" {
  empty = open_new_study()
  empty.click("Console")
  expect empty.is_visible("Add one to the plan.") and not empty.is_visible("Start session")

  tab = open_sample("Console")
  tab.type("Participant", "amara")
  tab.click("Start session")
  expect tab.is_visible("That participant already has a session. Reopen it, or add an initial.")
  tab.type("Participant", "")
  tab.click("Start session")
  expect tab.texts(css("h1")) == ["P6"]
}

test "each task shows how it went, and a hint is never forgotten" {
  tab = open_console()
  expect tab.is_disabled("Hint given") and tab.is_disabled("Completed")
  click_all(tab, ["Find a bike nearby", "Completed"])
  click_all(tab, ["Buy a day pass", "Hint given", "Unlock the bike", "Gave up", "Buy a day pass"])
  expect tab.texts(css(".task .result")) == ["Unaided", "Underway", "Gave up", "Not tried"]
  click_all(tab, ["Completed", "Get a receipt for the ride", "Completed", "Hint given"])
  expect tab.texts(css(".task .result")) == ["Unaided", "With a hint", "Gave up", "With a hint"]
}

test "the clock stops for a pause, and runs on through a reload" {
  tab = open_console()
  wait(5600ms)
  tab.click("Pause")
  wait(10m)
  expect tab.texts(role(:timer)) == ["0:05"]
  tab.click("Resume")
  tab.reload()
  wait(3600ms)
  expect tab.texts(role(:timer)) == ["0:08"]
}

test "screens off the task's route are marked, and an unplanned one can be added" {
  tab = open_console()
  click_all(tab, ["Get a receipt for the ride", "Other screen"])
  tab.type("Where have they got to?", "Settings")
  tab.click("Log it")
  expect tab.texts(css(".screens [aria-pressed=true]")) == ["Settings"]
  expect tab.texts(css(".screens .detour"))
    == ["Station", "Passes", "Payment", "Unlock", "Ride", "Help", "Settings"]
}

test "the log has each tap with its time, and a problem's button reaches its screen" {
  tab = open_console()
  tab.double_click("Buy a day pass")
  wait(4s)
  tab.click("Hesitated")
  wait(3s)
  tab.click("Deposit looks like the price, on Payment")
  expect tab.texts(css(".log time")) == ["0:00", "0:04", "0:07", "0:07"]
  expect tab.texts(css(".log .entry")) == [
    "Started: Buy a day pass",
    "Hesitated",
    "Reached Payment",
    "Had trouble Deposit looks like the price",
  ]
  expect tab.texts(css(".problem.here .title"))
    == ["Deposit looks like the price", "Unsure what will be charged today"]
  expect tab.count(css(".problem .met")) == 1
}

test "a tap that only restarts the clock takes no step of Undo" {
  tab = open_console()
  click_all(tab, ["Buy a day pass", "Hint given", "Pause", "Buy a day pass", "Undo"])
  expect tab.texts(css(".log .entry")) == ["Started: Buy a day pass"]
}

test "nothing that changes only the clock touches Undo or Redo" {
  tab = open_console()
  click_all(tab, ["Buy a day pass", "Map"])
  for button in ["Resume", "Map", "Buy a day pass", "Completed"] {
    if button == "Completed" { tab.click(button) }
    tab.type("Note or quote", "Before {button}")
    click_all(tab, ["Note", "Undo", "Pause", button])
    expect tab.is_visible("Pause") and not tab.is_disabled("Redo")
    tab.click("Redo")
    expect tab.is_visible("Before {button}")
    wait(3s)
  }
}

test "at any width, the outcomes' labels stay whole and fit their column" {
  tab = open_console()
  for width in [320, 704, 768, 1024, 1100, 1280] {
    tab.resize(width, 768)
    expect tab.bounding_box("Completed").height == tab.bounding_box("Hint given").height
    expect not tab.overflows_horizontally(css(".outcomes, .outcomes .pad"))
  }
}

// The clock runs on while the study is closed, and its ticks would make an hour slow to test.
fn wait_elsewhere(tab: BrowserTab, time: Duration) {
  tab.click("Session Notes")
  wait(time)
  tab.back()
}

// Femi reaches Passes at 0:10, and nothing more is logged for a while.
fn left_running(silence: Duration) -> BrowserTab {
  tab = open_console()
  tab.click("Buy a day pass")
  wait(10s)
  tab.click("Passes")
  wait_elsewhere(tab, silence)
  tab
}

test "a tap drops a silence of over an hour" {
  (silence, reached, time) = each((3700s, "0:10", "0:30"), (3600s, "1:00:10", "1:00:30"))
  tab = left_running(silence)
  tab.click(role(:button, "Payment"))
  wait(20s)
  click_all(tab, ["Completed", "End session"])
  expect tab.texts(css(".log time")) == ["0:00", "0:10", reached, time]
  expect tab.texts(css(".journey time")) == [time]
}

test "Pause drops a silence of over an hour" {
  tab = left_running(3700s)
  tab.click("Pause")
  expect tab.texts(role(:timer)) == ["0:10"]
  tab.type("Note or quote", "Back again")
  tab.click("Note")
  expect tab.texts(css(".log li")).last() == "0:10 Back again"
}

test "whatever breaks a long silence, the clock carries on from the last entry" {
  set_time_limit(3m)
  control = each(
    "Unlock the bike",
    "Buy a day pass",
    "Passes",
    "Start over",
    "Hint given",
    "Gave up",
    "Confused",
    "Deposit looks like the price, on Payment",
    "Other screen",
    "Pause",
    "Note or quote",
    "New problem",
  )
  tab = left_running(3601s)
  is_field = control == "Note or quote" or control == "New problem"
  if is_field { tab.type(control, "Back again") } else { tab.click(role(:button, control)) }
  if control == "Pause" { tab.click("Resume") }
  if control == "Other screen" {
    tab.type("Where have they got to?", "Settings")
    tab.click("Log it")
  }

  wait(5s)
  if is_field { tab.press("enter") }
  wait(15s)
  tab.click("Completed")
  times = tab.texts(css(".log time"))
  expect Set.of(times).into_list() == ["0:00", "0:10", "0:30"]
  if is_field { expect times.size == 4 }
}

test "a silence is measured from the first letter of whatever is half typed" {
  set_time_limit(3m)
  field = each("Note or quote", "New problem")
  is_saved_first = each(true, false)
  (before, after, times) = each((3590s, 20s, "1:00:00 1:00:25"), (5s, 20h, "0:15 0:20"))
  tab = left_running(before)
  tab.type(field, "Was about to")
  wait_elsewhere(tab, after)
  if is_saved_first { tab.press_in(field, "enter") } else { tab.click(role(:button, "Passes")) }
  wait(5s)
  click_all(tab, ["Completed", "End session"])
  expect tab.texts(css(".log time"))[2..].join(" ") == times
}

test "only a hint between tasks brings a message, which names its task and passes" {
  message = "The hint went to “Find a bike nearby”. It can be moved in the log."
  tab = open_console()
  click_all(tab, ["Find a bike nearby", "Hint given", each("Completed", "Gave up")])
  expect not tab.is_visible(message)
  tab.press("h")
  expect tab.is_visible(message)
  wait(10s)
  expect not tab.is_visible(message)
}

test "undoing a session's end and a hint leaves out the time since it ended" {
  tab = open_console()
  tab.click("Buy a day pass")
  wait(20s)
  tab.click("Hint given")
  wait(10s)
  tab.click("End session")
  wait(5m)
  click_all(tab, ["Undo", "Undo", "Console"])
  wait(10s)
  tab.click("Completed")
  expect tab.texts(css(".log li"))
    == ["0:00 Started: Buy a day pass", "0:40 Completed: Buy a day pass"]
  expect tab.texts(css(".task .result"))[1] == "Unaided"
}
