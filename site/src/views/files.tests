import test_tabs { css, in_row }
import ../steps {
  add_to_log, charge, click_all, deposit, edit_entry, merge_two, open_console, open_file, open_log,
  open_sample, reported_rate, share,
}

with test_tabs

fn exported(item: Str) -> Text {
  tab = open_sample("Report")
  click_all(tab, ["Export", item])
  tab.downloads()[0].text()
}

test "the Markdown has the report's figures and quotes" {
  lines = exported("Report as Markdown").lines().map(line => "{line}")
  expect lines.has("- Get a receipt for the ride: 3 of 4 (75%)")
  expect lines.has("- All tasks: 13 of 19 (68%)")
  expect lines.has("- 3 of 5 went to Account during “Buy a day pass”")
  expect lines.has("- Dev, 3:45: “That's more than a taxi.”")
  expect lines[lines.size - 6..] == [
    "### 6. Share icon isn't seen as download",
    "",
    "Met by 1 of 3 (33%) who reached Receipts.",
    "",
    "- Chloe, 7:38: Had trouble",
    "- Chloe, 7:45: Long-presses the receipt, expecting a Save option.",
  ]
}

test "the spreadsheet gives each entry its task and its screen" {
  row =
    "Dev,225,Buy a day pass,Payment,Quote,Deposit looks like the price,That's more than a taxi.,"
  expect exported("Logs as a spreadsheet").lines().has(row)
}

test "a backup opens in another browser" {
  tab = open_file(exported("Backup of the study"))
  expect tab.texts(css(".figure")) == ["5", "68%", "4", "6"]
}

test "a file that isn't a backup is turned away" {
  expect open_file("[1, 2]").is_visible("That file isn't a backup of a study, or it's damaged.")
}

test "a problem stays on its screen, however a backup that was edited by hand names that" {
  name = each("Map", "My  receipts")
  tab = open_file(exported("Backup of the study").replace(`"Receipts"`, "\"{name}\""))
  click_all(tab, ["Problems", "Edit {share}"])
  tab.type("Where it happens", "Inbox,")
  click_all(tab, ["Name", "Save"])
  expect tab.texts(in_row(share, css("td")))[3..5] == ["1", "3"]
}

test "Excel reads the spreadsheet's accents, and leaves a participant's code alone" {
  tab = open_file(exported("Backup of the study").replace("Amara", "Zoë").replace("Ben", "3-4"))
  click_all(tab, ["Export", "Logs as a spreadsheet"])
  sheet = tab.downloads()[0].body
  expect sheet.starts_with("\u{feff}Participant,") and sheet.contains("\nZoë,20,")
  expect sheet.contains(`"'3-4","15",`)
}

test "the Markdown has each warning, rate and detour that the page's report shows" {
  tab = open_console()
  click_all(tab, ["Buy a day pass", "Help", "Report", "Export", "Report as Markdown"])
  markdown = tab.downloads()[0].text()
  for part in [".alert", ".finding .rate", ".went"] {
    expect tab.count(css(part)) > 0
    expect tab.texts(css(part)).filter(text => not markdown.contains(text)) == []
  }
}

test "marks last through a merge, into each export and a backup, where Put back still works" {
  set_time_limit(3m)
  tab = open_sample("Sessions")
  for (name, time) in [("Amara", "3:30"), ("Elif", "2:00")] {
    open_log(tab, name)
    add_to_log(tab, time, "Met a problem", [("Problem", charge)])
  }

  expect reported_rate(tab, charge) == "4 of 5"
  open_log(tab, "Dev")
  edit_entry(tab, "3:45 Quote", [("Time", "3:50")])
  open_log(tab, "Ben")
  edit_entry(tab, "3:06 Note", [("Words", "Reads the small print.")])
  merge_two(tab, deposit, charge)
  expect tab.texts(in_row(deposit, css("td")))[3..6] == ["5", "5", "12"]
  tab.click("Report")
  for item in ["Report as Markdown", "Logs as a spreadsheet", "Backup of the study"] {
    click_all(tab, ["Export", item])
  }

  files = tab.downloads().map(file => file.text())
  expect files[0].lines().filter(it => it.contains("added later") or it.contains("corrected")) == [
    "- Amara, 3:30 (added later): Had trouble",
    "- Dev, 3:50 (corrected): “That's more than a taxi.”",
    "- Elif, 2:00 (added later): Had trouble",
  ]
  expect files[1].lines()[1..].filter(it => not it.ends_with(",")) == [
    "Amara,210,Buy a day pass,Payment,Had trouble,{deposit},,added later",
    "Dev,230,Buy a day pass,Payment,Quote,{deposit},That's more than a taxi.,corrected",
    "Elif,120,Buy a day pass,Payment,Had trouble,{deposit},,added later",
  ]

  opened = open_file(files[2])
  opened.set_printing(true)
  expect opened.texts(css(".marked")) == ["added later", "corrected", "added later"]
  opened.set_printing(false)
  open_log(opened, "Dev")
  click_all(opened, ["Edit 3:50 Quote", "Put back"])
  expect opened.texts(css(".log li")).has("3:45 “That's more than a taxi.” {deposit}")
}
