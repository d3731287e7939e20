// The answers here were worked out by hand from sample/sessions.txt.
import test_tabs { BrowserTab, css, role }
import ../steps {
  charge, click_all, code, deposit, open_console, open_new_study, open_sample, reported_detours,
  tick,
}

with test_tabs

test "the totals" {
  tab = open_sample("Report")
  expect tab.texts(css(".figure")) == ["5", "68%", "4", "6"]
  expect tab.is_visible("13 of 19 tasks tried") and tab.is_visible("5 by more than one person")
}

test "problems are ranked by people, and rated among those who reached the screen" {
  tab = open_sample("Report")
  expect tab.texts(css(".finding .title")) == [
    "Looks for passes under Account",
    "Deposit looks like the price",
    "Can't find the code on the bike",
    "Reads free docks as free bikes",
    "Unsure what will be charged today",
    "Share icon isn't seen as download",
  ]
  expect tab.texts(css(".finding .place")) == ["1", "1", "1", "4", "4", "6"]
  expect tab.texts(css(".finding .rate"))
    == ["3 of 5", "3 of 5", "3 of 5", "2 of 5", "2 of 5", "1 of 3"]
  expect tab.texts(css(".figures small")) == ["60%", "60%", "60%", "40%", "40%", "33%"]
  expect tab.texts(css(".finding:last-child .person-met")) == ["Ch"]
  expect tab.texts(css(".finding:last-child .person-passed")) == ["Am", "El"]
  expect tab.texts(css(".finding:last-child .person-absent")) == ["Ben", "Dev"]
}

test "a problem lists its timed notes and quotes, by participant" {
  tab = open_sample("Report")
  expect tab.texts(css(".evidence h3"))
    == ["Amara Buy a day pass", "Chloe Buy a day pass", "Dev Buy a day pass"]
  expect tab.texts(css(".evidence time")) == ["2:05", "2:09", "1:52", "1:55", "2:39"]
  expect tab.is_visible("“Anything to do with money is in my account, surely.”")
  expect tab.is_visible("Her thumb passes right over the ticket icon.")
}

test "a sixth person counts once, and only on the screens that they reach" {
  tab = open_console()
  button = "{code}, on Unlock"
  click_all(tab, ["Map", button, button, button, "Report"])
  expect tab.is_visible("Femi is still in session, and is counted in these figures.")
  expect tab.texts(css(".finding .title"))[0] == code
  expect tab.texts(css(".finding .rate"))
    == ["4 of 6", "3 of 5", "3 of 6", "2 of 5", "2 of 6", "1 of 3"]
}

test "a study with no sessions says what to do" {
  tab = open_new_study()
  tab.click("Report")
  expect tab.is_visible("The report fills in as soon as the first session starts.")
}

test "each task has its unaided rate, its bar and its median time" {
  tab = open_sample("Report")
  expect tab.texts(css(".unaided"))
    == ["4 of 5 · 80%", "3 of 5 · 60%", "3 of 5 · 60%", "3 of 4 · 75%"]
  expect tab.texts(css(".median")) == ["0:50", "2:08", "1:31", "1:05"]
  expect tab.texts(css(".results .result-unaided")) == ["4", "3", "3", "3"]
  expect tab.texts(css(".results .result-aided")) == ["1", "1", "2"]
  expect tab.texts(css(".results .result-gave_up")) == ["1", "1"]
  expect tab.attribute(css(".results span", text: "4"), "style") == "width: 80%;"
}

test "detours are listed with who took them" {
  tab = open_sample("Report")
  expect tab.texts(css(".went")) == [
    "3 of 5 went to Account",
    "2 of 4 went to Help",
    "1 of 5 went to Help",
    "1 of 5 went to Help",
  ]
  expect tab.texts(css(".who")) == ["Amara, Chloe, Dev", "Ben, Elif", "Chloe", "Elif"]
  expect tab.texts(css(".during"))[1] == "during “Get a receipt for the ride”"
}

test "with more than eight detours, those of one person are folded, but not on paper or in Markdown" {
  tab = open_console()
  click_all(tab, ["Buy a day pass", "Help", "Gave up", "Find a bike nearby"])
  for screen in ["Passes", "Payment", "Unlock", "Ride"] { tab.click(role(:button, screen)) }
  expect reported_detours(tab).size == 8 and tab.count(css(".folded")) == 0

  click_all(tab, ["Console", role(:button, "Account")])
  expect reported_detours(tab) == [
    "3 of 6 went to Account during “Buy a day pass”",
    "2 of 4 went to Help during “Get a receipt for the ride”",
    "2 of 6 went to Help during “Buy a day pass”",
  ]

  // What's folded takes up room on paper, just as it does once it's opened.
  tab.set_printing(true)
  on_paper = tab.bounding_box(css(".folded")).height
  expect on_paper > tab.bounding_box(css(".folded ol")).height
  tab.set_printing(false)
  click_all(tab, ["Export", "Report as Markdown"])
  expect tab.downloads()[0].text().lines().count(line => line.contains(" went to ")) == 9

  tab.click("6 detours that only one person took")
  expect tab.texts(css(".who"))[3..] == ["Elif", "Femi", "Femi", "Femi", "Femi", "Femi"]
}

fn report_with(names: [Str]) -> BrowserTab {
  tab = open_sample("Report")
  for name in names {
    tab.click("Console")
    tab.paste("Participant", name)
    click_all(tab, ["Start session", "End session"])
  }

  tab.click("Report")
  tab
}

test "people whose names begin alike have their own dots, in the report and in a merge" {
  tab = report_with(["Participant 1", "Participant 2", "Participant 12", "Amelia"])
  labels = tab.texts(css(".finding:first-child .person"))
  expect Set.of(labels).size == 9 and labels[1] == "Ben" and labels[3] == "Dev"
  expect tab.texts(css(".finding .person")) == List.filled(6, labels).flat_map(it => it)
  expect not tab.overflows_horizontally(css(".people .person"))
  expect tab.texts(css(".label-key li"))[2..]
    == ["El Elif", "Pa Participant 1", "Pa2 Participant 2", "Pa3 Participant 12", "Am2 Amelia"]

  tick(tab, [deposit, charge])
  tab.click("Merge…")
  expect tab.texts(css(".person")) == labels + labels + labels
  expect not tab.overflows_horizontally(css(".person"))
}

test "a dot widens for a label that needs it" {
  tab = report_with(["WWW", "WW One", "WW Two"])
  expect not tab.overflows_horizontally(css(".people .person"))
}
