import test_tabs { BrowserTab, css, open_tab, role, wait }
import ../steps {
  add_to_log, charge, click_all, deposit, docks, marked_lines, merge_two, open_log, open_sample,
  reported_rate, save_with, share,
}

with test_tabs

fn listed(tab: BrowserTab) -> List<Text> { tab.texts(css(".candidates li")) }

test "a stay opens Add entry, and saving takes that person off the list" {
  set_time_limit(3m)
  tab = open_sample("Problems")
  tab.click("Look again for {docks}")
  expect listed(tab)
    == ["Amara 0:24 to 0:58 1:48 to 2:16", "Chloe 0:28 to 0:49 1:35 to 2:01", "Elif 0:15 to 0:33"]
  tab.click("Amara, 0:24 to 0:58")
  expect tab.value("Time") == "0:24" and tab.value(role(:field, "Problem")) == docks
  save_with(tab, [("Time", "0:40")])
  expect listed(tab) == ["Chloe 0:28 to 0:49 1:35 to 2:01", "Elif 0:15 to 0:33"]

  click_all(tab, ["Done", "Look again for {share}"])
  expect listed(tab) == ["Amara 7:12 to 7:50", "Elif 6:15 to 6:55"]
  tab.click("Done")
  open_log(tab, "Amara")
  log = tab.texts(css(".log li"))
  expect log.size == 27 and log[2] == "0:40 Had trouble added later {docks}"
  expect reported_rate(tab, docks) == "3 of 5"
  expect tab.texts(css(".finding .place")) == ["1", "1", "1", "1", "5", "6"]
}

test "a merged problem's stays name their screens, and the open session's runs to its clock" {
  set_time_limit(3m)
  tab = open_sample("Problems")
  merge_two(tab, deposit, share)
  click_all(tab, ["Console", "Start session", role(:button, "Receipts"), "Problems"])
  wait(5200ms)
  tab.click("Look again for {deposit}")
  expect listed(tab)
    == ["Elif 1:45 to 2:47 on Payment 6:15 to 6:55 on Receipts", "P6 0:00 to 0:05 on Receipts"]
  tab.click("Elif, 6:15 to 6:55 on Receipts")
  tab.press("escape")
  expect listed(tab).size == 2 and not tab.is_visible("Save")
  click_all(tab, ["P6, 0:00 to 0:05 on Receipts", "Save", "Done", "Console"])
  expect marked_lines(tab) == ["0:00 Had trouble added later {deposit}"]
}

test "a problem that another tab renames meanwhile isn't added again under its old name" {
  set_time_limit(3m)
  tab = open_sample("Problems")
  other = open_tab(tab.address())
  click_all(tab, ["Look again for {share}", "Elif, 6:15 to 6:55"])
  other.click("Edit {share}")
  save_with(other, [("Name", "No download")])
  wait(1s)
  click_all(tab, ["Save", "Done"])
  expect reported_rate(tab, "No download") == "2 of 3" and tab.count(css(".finding")) == 6
}

test "nobody is listed once additions and a merge have filed something for everyone" {
  set_time_limit(3m)
  tab = open_sample("Sessions")
  for (name, time) in [("Amara", "3:30"), ("Elif", "2:00")] {
    open_log(tab, name)
    add_to_log(tab, time, "Met a problem", [("Problem", charge)])
  }

  merge_two(tab, deposit, charge)
  tab.click("Look again for {deposit}")
  expect tab.is_visible(
    "There's nobody who reached Payment and has nothing filed under this problem."
  )
}
