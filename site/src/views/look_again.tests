import test_tabs { BrowserTab, css, in_row, open_tab, role, wait }
import ../steps {
  add_to_log, click_all, edit_entry, marked_lines, open_console, open_file, open_log, open_sample,
  reported_rate, save_with,
}

with test_tabs

const docks = "Reads free docks as free bikes"
const deposit = "Deposit looks like the price"
const charge = "Unsure what will be charged today"
const share = "Share icon isn't seen as download"

fn listed(tab: BrowserTab) -> List<Text> { tab.texts(css(".candidates li")) }

fn merge_two(tab: BrowserTab, first: Str, second: Str) {
  click_all(tab, ["Problems", in_row(first, role(:checkbox)), in_row(second, role(:checkbox))])
  click_all(tab, ["Merge…", "Merge"])
}

test "a stay opens Add entry, and saving takes that person off the list" {
  set_time_limit(3m)
  tab = open_sample("Problems")
  tab.click("Look again for {docks}")
  expect listed(tab)
    == ["Amara 0:24 to 0:58 1:48 to 2:16", "Chloe 0:28 to 0:49 1:35 to 2:01", "Elif 0:15 to 0:33"]
  tab.click("Amara, 0:24 to 0:58")
  expect tab.value("Time") == "0:24" and tab.value(role(:field, "Problem")) == docks
  save_with(tab, [("Time", "0:40")])
  expect listed(tab) == ["Chloe 0:28 to 0:49 1:35 to 2:01", "Elif 0:15 to 0:33"]

  click_all(tab, ["Done", "Look again for {share}"])
  expect listed(tab) == ["Amara 7:12 to 7:50", "Elif 6:15 to 6:55"]
  tab.click("Done")
  open_log(tab, "Amara")
  log = tab.texts(css(".log li"))
  expect log.size == 27 and log[2] == "0:40 Had trouble added later {docks}"
  expect reported_rate(tab, docks) == "3 of 5"
  expect tab.texts(css(".finding .place")) == ["1", "1", "1", "1", "5", "6"]
}

test "a merged problem's stays name their screens, and the open session's runs to its clock" {
  set_time_limit(3m)
  tab = open_sample("Problems")
  merge_two(tab, deposit, share)
  click_all(tab, ["Console", "Start session", role(:button, "Receipts"), "Problems"])
  wait(5200ms)
  tab.click("Look again for {deposit}")
  expect listed(tab)
    == ["Elif 1:45 to 2:47 on Payment 6:15 to 6:55 on Receipts", "P6 0:00 to 0:05 on Receipts"]
  tab.click("Elif, 6:15 to 6:55 on Receipts")
  tab.press("escape")
  expect listed(tab).size == 2 and not tab.is_visible("Save")
  click_all(tab, ["P6, 0:00 to 0:05 on Receipts", "Save", "Done", "Console"])
  expect marked_lines(tab) == ["0:00 Had trouble added later {deposit}"]
}

test "a problem that another tab renames meanwhile isn't added again under its old name" {
  set_time_limit(3m)
  tab = open_sample("Problems")
  other = open_tab(tab.address())
  click_all(tab, ["Look again for {share}", "Elif, 6:15 to 6:55"])
  other.click("Edit {share}")
  save_with(other, [("Name", "No download")])
  wait(1s)
  click_all(tab, ["Save", "Done"])
  expect reported_rate(tab, "No download") == "2 of 3" and tab.count(css(".finding")) == 6
}

test "marks last through a merge, into each export and a backup, where Put back still works" {
  set_time_limit(3m)
  tab = open_sample("Sessions")
  for (name, time) in [("Amara", "3:30"), ("Elif", "2:00")] {
    open_log(tab, name)
    add_to_log(tab, time, "Met a problem", [("Problem", charge)])
  }

  expect reported_rate(tab, charge) == "4 of 5"
  open_log(tab, "Dev")
  edit_entry(tab, "3:45 Quote", [("Time", "3:50")])
  open_log(tab, "Ben")
  edit_entry(tab, "3:06 Note", [("Words", "Reads the small print.")])
  merge_two(tab, deposit, charge)
  expect tab.texts(in_row(deposit, css("td")))[3..6] == ["5", "5", "12"]
  tab.click("Look again for {deposit}")
  expect tab.is_visible(
    "There's nobody who reached Payment and has nothing filed under this problem."
  )
  click_all(tab, ["Done", "Report"])
  for item in ["Report as Markdown", "Logs as a spreadsheet", "Backup of the study"] {
    click_all(tab, ["Export", item])
  }

  files = tab.downloads().map(file => file.text())
  expect files[0].lines().filter(it => it.contains("added later") or it.contains("corrected")) == [
    "- Amara, 3:30 (added later): Had trouble",
    "- Dev, 3:50 (corrected): “That's more than a taxi.”",
    "- Elif, 2:00 (added later): Had trouble",
  ]
  expect files[1].lines()[1..].filter(it => not it.ends_with(",")) == [
    "Amara,210,Buy a day pass,Payment,Had trouble,{deposit},,added later",
    "Dev,230,Buy a day pass,Payment,Quote,{deposit},That's more than a taxi.,corrected",
    "Elif,120,Buy a day pass,Payment,Had trouble,{deposit},,added later",
  ]

  opened = open_file(files[2])
  opened.set_printing(true)
  expect opened.texts(css(".marked")) == ["added later", "corrected", "added later"]
  opened.set_printing(false)
  open_log(opened, "Dev")
  click_all(opened, ["Edit 3:50 Quote", "Put back"])
  expect opened.texts(css(".log li")).has("3:45 “That's more than a taxi.” {deposit}")
}

test "Look again's button is whole, on a laptop and on a phone" {
  tab = open_sample("Problems")
  for width in [1280, 1024, 360] {
    tab.resize(width, 800)
    button = tab.bounding_box("Look again for {docks}")
    expect button.x + button.width <= F64(width)
    expect not tab.overflows_horizontally(css("td:has([aria-label^=Look])"))
  }
}
