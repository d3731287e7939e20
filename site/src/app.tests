import test_tabs { css, open_tab, role, wait }
import ./steps {
  charge, click_all, deposit, open_console, open_new_study, open_sample, reported_rate,
  reported_task, share, tick,
}

with test_tabs

test "README.md's example runs as shown" {
  set_time_limit(3m)
  tab = open_sample("Report")
  expect reported_rate(tab, deposit) == "3 of 5" and reported_rate(tab, charge) == "2 of 5"
  tab.click("Console")
  tab.type("Participant", "Femi")
  click_all(tab, ["Start session", "Buy a day pass", "{deposit}, on Payment", "Hint given"])
  click_all(tab, ["Completed", "End session"])
  tick(tab, [deposit, charge])
  click_all(tab, ["Merge…", "Merge"])
  expect reported_rate(tab, deposit) == "5 of 6" and tab.texts(css(".finding .title"))[0] == deposit
  expect reported_task(tab, 1).starts_with("3 of 6 ") and reported_rate(tab, share) == "1 of 3"
}

test "a new study is kept through a reload, beside the sample" {
  tab = open_new_study()
  tab.reload()
  expect tab.texts(css("h1")) == ["Shop"]
  tab.click("Session Notes")
  tab.click("Explore a sample")
  tab.back()
  expect tab.texts(css(".list a")) == ["Pedal bike hire (sample)", "Shop"]
  expect tab.texts(css(".list small"))
    == ["5 participants · 6 problems", "0 participants · 0 problems"]
}

test "a study is deleted only after a yes" {
  tab = open_new_study()
  tab.click("Session Notes")
  tab.click("Delete Shop")
  tab.click("Cancel")
  expect tab.is_visible("Shop")
  tab.click("Delete Shop")
  tab.click("Delete")
  tab.reload()
  expect not tab.is_visible("Shop")
}

test "a link to a study that isn't here leads to the first screen" {
  expect open_tab("/?study=missing&show=nothing").is_visible("New study")
}

test "clicking about at random never breaks the page" {
  set_time_limit(3m)
  tab = open_console()
  tab.click(each("Plan", "Console", "Sessions", "Problems", "Report"))
  tab.run_random_steps(40)
}

test "every section fits a phone" {
  tab = open_console()
  tab.resize(360, 740)
  for section in ["Plan", "Console", "Sessions", "Problems", "Report", "Session Notes"] {
    tab.click(role(:link, section))
    expect not tab.overflows_horizontally(css("html"))
  }
}

test "Undo doesn't carry over from one study to another" {
  tab = open_new_study()
  tab.click("Rename study")
  tab.type("Title", "Store")
  tab.click("Save")
  expect tab.texts(css("h1")) == ["Store"] and not tab.is_disabled("Undo")
  tab.click("Session Notes")
  tab.click("Explore a sample")
  expect tab.is_disabled("Undo")
}

test "two tabs that take turns at one session keep each other's taps and typing" {
  tab = open_console()
  other = open_tab(tab.address())
  other.type("Note or quote", "How odd")
  wait(1s)
  tab.click("Buy a day pass")
  wait(1s)
  other.click("Quote")
  wait(1s)
  tab.click("Confused")
  expect tab.texts(css(".log .entry")) == ["“How odd”", "Started: Buy a day pass", "Confused"]
}

test "two tabs that are both about to use one name can't give it two sessions" {
  tab = open_sample("Sessions")
  other = open_tab(tab.address())
  click_all(tab, ["Session options", "Rename participant"])
  tab.type("Name", "femi")
  other.click("Console")
  other.type("Participant", "Femi")
  tab.click("Save")
  other.click("Start session")
  wait(1s)

  // Either tab may win.
  other.click("Sessions")
  names = tab.texts(css(".lanes .name"))
  expect names.count(name => name.lower_ascii() == "femi") == 1
  expect other.texts(css(".lanes .name")) == names
}

test "Undo brings back a removed hint, and with it the task's result" {
  tab = open_console()
  click_all(tab, ["Find a bike nearby", "Hint given", "Completed"])
  click_all(tab, ["Edit 0:00 Hint: Find a bike nearby", "Remove entry", "End session"])
  click_all(tab, ["Session options", "Remove session", "Remove", "Report"])
  for figures in ["14 of 20", "14 of 20", "13 of 20"] {
    tab.click("Undo")
    expect tab.is_visible("{figures} tasks tried")
  }

  tab.reload()
  expect tab.is_visible("13 of 20 tasks tried")
}
