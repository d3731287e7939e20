import test_tabs { BrowserTab, css }
import ../steps { click_all, open_console, open_sample }

with test_tabs

fn file(tab: BrowserTab, entry: Str, title: Str) {
  tab.click("Edit {entry}")
  tab.type("Filed under", title)
  tab.click("Save")
}

test "a stumble can become a new problem, on the screen where it happened" {
  tab = open_sample("Problems")
  expect tab.count(css(".unfiled li")) == 9
  file(tab, "6:40 Frustrated", "Help has no search")
  expect tab.count(css(".unfiled li")) == 8
  tab.click("Report")
  expect tab.texts(css(".finding:last-child .about")) == ["Help has no search On Help"]
  expect tab.texts(css(".finding:last-child .rate")) == ["1 of 3"]
}

test "a note from someone who never reached the screen is shown, but not counted" {
  tab = open_sample("Problems")
  file(tab, "7:42 Quote", "share icon isn't seen as download")
  click_all(tab, ["Report", css(".finding:last-child summary")])
  expect tab.texts(css(".finding:last-child .rate")) == ["1 of 3"]
  expect tab.is_visible("“I'd just send a screenshot of my bank statement.”")
  expect tab.is_visible("Not counted: their log never reaches this problem's screen.")
}

test "removing a hint that was tapped by mistake makes the task unaided" {
  tab = open_console()
  click_all(tab, ["Find a bike nearby", "Hint given", "Completed"])
  click_all(tab, ["Edit 0:00 Hint: Find a bike nearby", "Remove entry"])
  expect tab.texts(css(".task .result"))[0] == "Unaided"
}

test "a hint can be moved to the task that it was meant for" {
  tab = open_console()
  click_all(tab, ["Find a bike nearby", "Completed", "Hint given", "Buy a day pass", "Completed"])
  tab.click("Edit 0:00 Hint: Find a bike nearby")
  tab.type("Task that it helped with", "Buy a day pass")
  tab.click("Save")
  expect tab.texts(css(".task .result"))[..2] == ["Unaided", "With a hint"]
}
