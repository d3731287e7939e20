import test_tabs { BrowserTab, css, in_row }
import ../steps { click_all, open_console, open_file, open_sample }

with test_tabs

fn exported(item: Str) -> Text {
  tab = open_sample("Report")
  click_all(tab, ["Export", item])
  tab.downloads()[0].text()
}

test "the Markdown has the report's figures and quotes" {
  lines = exported("Report as Markdown").lines().map(line => "{line}")
  expect lines.has("- Get a receipt for the ride: 3 of 4 (75%)")
  expect lines.has("- All tasks: 13 of 19 (68%)")
  expect lines.has("- 3 of 5 went to Account during “Buy a day pass”")
  expect lines.has("- Dev, 3:45: “That's more than a taxi.”")
  expect lines[lines.size - 6..] == [
    "### 6. Share icon isn't seen as download",
    "",
    "Met by 1 of 3 (33%) who reached Receipts.",
    "",
    "- Chloe, 7:38: Had trouble",
    "- Chloe, 7:45: Long-presses the receipt, expecting a Save option.",
  ]
}

test "the spreadsheet gives each entry its task and its screen" {
  row =
    "Dev,225,Buy a day pass,Payment,Quote,Deposit looks like the price,That's more than a taxi.,"
  expect exported("Logs as a spreadsheet").lines().has(row)
}

test "a backup opens in another browser" {
  tab = open_file(exported("Backup of the study"))
  expect tab.texts(css(".figure")) == ["5", "68%", "4", "6"]
}

test "a file that isn't a backup is turned away" {
  expect open_file("[1, 2]").is_visible("That file isn't a backup of a study, or it's damaged.")
}

test "a problem stays on its screen, however a backup that was edited by hand names that" {
  name = each("Map", "My  receipts")
  share = "Share icon isn't seen as download"
  tab = open_file(exported("Backup of the study").replace(`"Receipts"`, "\"{name}\""))
  click_all(tab, ["Problems", "Edit {share}"])
  tab.type("Where it happens", "Inbox,")
  click_all(tab, ["Name", "Save"])
  expect tab.texts(in_row(share, css("td")))[3..5] == ["1", "3"]
}

test "Excel reads the spreadsheet's accents, and leaves a participant's code alone" {
  tab = open_file(exported("Backup of the study").replace("Amara", "Zoë").replace("Ben", "3-4"))
  click_all(tab, ["Export", "Logs as a spreadsheet"])
  sheet = tab.downloads()[0].body
  expect sheet.starts_with("\u{feff}Participant,") and sheet.contains("\nZoë,20,")
  expect sheet.contains(`"'3-4","15",`)
}

test "the Markdown has each warning, rate and detour that the page's report shows" {
  tab = open_console()
  click_all(tab, ["Buy a day pass", "Help", "Report", "Export", "Report as Markdown"])
  markdown = tab.downloads()[0].text()
  for part in [".alert", ".finding .rate", ".went"] {
    expect tab.count(css(part)) > 0
    expect tab.texts(css(part)).filter(text => not markdown.contains(text)) == []
  }
}
