import test_tabs { BrowserTab, css, in_row, open_tab, role, wait }
import ../steps {
  charge, click_all, deposit, edit_entry, log_of, merge_two, open_console, open_log, open_sample,
  save_with, share, tick,
}

with test_tabs

test "a merge keeps every note, and counts Ben, who met both, once" {
  tab = open_sample("Problems")
  tick(tab, [deposit])
  expect tab.is_disabled("Merge…")
  tick(tab, [charge])
  tab.click("Merge…")
  expect tab.texts(css(".tally"))
    == ["3 of 5 · 6 entries", "2 of 5 · 4 entries", "4 of 5 · 10 entries"]
  tab.click(role(:radio, charge))
  click_all(tab, ["Merge", "Report"])
  expect tab.texts(css(".finding .title"))[0] == charge and not tab.is_visible(deposit)
  expect tab.texts(css(".finding .rate")) == ["4 of 5", "3 of 5", "3 of 5", "2 of 5", "1 of 3"]
  expect tab.texts(css(".evidence time")).join(" ")
    == "3:22 3:27 3:01 3:06 3:30 3:34 3:47 3:52 3:40 3:45"

  tab.click("Undo")
  expect tab.is_visible(deposit) and tab.count(css(".finding")) == 6
}

test "a problem that's merged across screens has a button on each" {
  tab = open_sample("Problems")
  tick(tab, [deposit, share])
  click_all(tab, ["Merge…", "Merge"])
  expect tab.texts(in_row(deposit, css("td")))[2..6] == ["Payment, Receipts", "4", "5", "8"]
  click_all(tab, ["Console", "Start session"])
  expect tab.is_visible("{deposit}, on Payment") and tab.is_visible("{deposit}, on Receipts")
}

test "merging waits for the session to end" {
  tab = open_console()
  tick(tab, [deposit, charge])
  expect tab.is_disabled("Merge…")
  expect tab.is_visible("Problems can be merged once this session has ended.")
}

test "a problem's rate follows its screens, and it needs at least one" {
  tab = open_sample("Problems")
  click_all(tab, ["Edit {share}", "Remove: Receipts", "Name", "Save"])
  expect tab.is_visible("Choose the screen where the problem happens.")
  tab.type("Where it happens", "Account,")
  click_all(tab, ["Name", "Save"])
  expect tab.texts(in_row(share, css("td")))[2..6] == ["Account", "1", "4", "2"]
}

test "removing a problem leaves its notes to be filed again" {
  tab = open_sample("Problems")
  click_all(tab, ["Edit {deposit}", "Remove problem"])
  expect not tab.is_visible(deposit) and tab.count(css(".unfiled li")) == 9 + 6
}

test "a problem keeps its figures under a new name, but can't take another's" {
  tab = open_sample("Problems")
  tab.click("Edit {share}")
  tab.type("Name", deposit.upper_ascii())
  tab.click("Save")
  expect tab.is_visible(
    "There's already a problem with that name. If it's the same one, merge them."
  )
  tab.type("Name", "Can't save a receipt")
  tab.click("Save")
  expect tab.texts(in_row("Can't save a receipt", css("td")))[2..6] == ["Receipts", "1", "3", "2"]
}

test "a problem that's being edited stays on a screen that another tab renames" {
  tab = open_sample("Problems")
  other = open_tab(tab.address())
  tab.click("Edit {deposit}")
  tab.type("Where it happens", "Help,")
  click_all(other, ["Plan", "Rename Payment"])
  other.type("Name", "Checkout")
  other.click("Save")
  wait(1s)
  click_all(tab, ["Name", "Save"])
  expect tab.texts(in_row(deposit, css("td")))[2..5] == ["Checkout, Help", "3", "5"]
}

test "a late hint stays with the finished task, and a merge counts someone whom neither did" {
  tab = open_console()
  click_all(tab, ["Find a bike nearby", "Completed", "Hint given"])
  expect tab.is_visible("The hint went to “Find a bike nearby”. It can be moved in the log.")
  click_all(tab, [
    "Buy a day pass", role(:button, "Payment"), "Confused", "Completed", "End session",
  ])
  expect tab.texts(css(".journey .result"))[..2] == ["With a hint", "Unaided"]

  edit_entry(tab, "0:00 Confused", [("Filed under", share)])
  tab.click("Problems")
  expect tab.texts(in_row(share, css("td")))[3..5] == ["1", "3"]
  tick(tab, [deposit, share])
  tab.click("Merge…")
  expect tab.texts(css(".tally"))
    == ["3 of 6 · 6 entries", "1 of 3 · 3 entries", "5 of 6 · 9 entries"]
  tab.click("Merge")
  expect tab.texts(in_row(deposit, css("td")))[3..6] == ["5", "6", "9"]
}

fn all_logs(tab: BrowserTab) -> List<List<Text>> {
  tab.click("Sessions")
  tab.texts(css(".lanes .name")).map(name => log_of(tab, name))
}

test "a merge and then a renaming leave every log with all of its entries" {
  tab = open_sample("Sessions")
  expected = all_logs(tab).map(log => log.map(line => line.replace(charge, deposit)))
  expect expected.map(log => log.size) == [26, 28, 29, 23, 23]
  expect expected[3][3].starts_with("0:50 Picks the pin with the largest number")
  expect expected[3][22] == "6:10 Had to leave early, so we skipped the last task."

  merge_two(tab, deposit, charge)
  expect all_logs(tab) == expected

  open_log(tab, "Dev")
  click_all(tab, ["Session options", "Rename participant"])
  tab.type("Name", "Devi")
  tab.click("Save")
  expect tab.texts(css(".lanes .name")) == ["Amara", "Ben", "Chloe", "Devi", "Elif"]
  expect all_logs(tab) == expected
}

// Every problem's Look again and Edit are whole inside the table's box, and nothing scrolls
// sideways.
fn expect_buttons_in_sight(tab: BrowserTab, width: Int) {
  tab.resize(width, 800)
  frame = tab.bounding_box(css(".data-table"))
  buttons = tab.bounding_boxes(css(".data-table td :is([aria-label^=Look], [aria-label^=Edit])"))
  expect buttons.size == 12 and frame.x >= 0.0 and frame.x + frame.width <= F64(width)
  expect buttons.all(it => it.x >= frame.x and it.x + it.width <= frame.x + frame.width)
  expect not tab.overflows_horizontally(css("html, .data-table, td:has([aria-label^=Look])"))
}

test "Look again and Edit are in sight at any width, however long a name is" {
  set_time_limit(3m)
  tab = open_sample("Problems")
  for width in [360, 768, 820, 960, 1024, 1280] { expect_buttons_in_sight(tab, width) }

  tab.click("Edit {deposit}")
  tab.type("Where it happens", "{"Screen".repeat(12)},")
  tab.type("Name", "Deposit".repeat(12))
  click_all(tab, ["Name", "Save"])
  expect tab.is_visible("Deposit".repeat(12))

  // The rows are cards up to 890.
  for width in [360, 480, 640, 641, 769, 890, 891, 1024] { expect_buttons_in_sight(tab, width) }
}

test "a problem's long words stay whole at any width" {
  set_time_limit(3m)
  title = "Misunderstands authentication requirements"
  tab = open_sample("Problems")

  // Its longest word is measured on one line first. A title that's as wide has no need to break
  // one.
  tab.click("Edit {deposit}")
  save_with(tab, [("Name", "Misunderstands")])
  word = tab.bounding_box(css(".data-table strong", text: "Misunderstands"))
  tab.click("Edit Misunderstands")
  save_with(tab, [("Name", title)])
  for width in [360, 480, 641, 768, 890, 891, 900, 920, 960, 1280] {
    expect_buttons_in_sight(tab, width)
    drawn = tab.bounding_box(css(".data-table strong", text: title))
    expect drawn.width >= word.width and drawn.height < word.height * 4.0
  }
}

test "a known title is that problem wherever it's typed, and only the console gives it a screen" {
  set_time_limit(3m)
  (place, figures) = each(
    ("console", "Receipts, Map/2/6/3"),
    ("filing", "Receipts/1/3/3"),
    ("Add entry", "Receipts/2/4/3"),
  )
  typed = " SHARE icon  isn't seen as download "
  tab = open_console()
  tab.click(role(:button, "Map"))
  match place {
    "console" => {
      tab.type("New problem", typed)
      tab.press("enter")
    }
    "filing" => {
      tab.click("Confused")
      edit_entry(tab, "0:00 Confused", [("Filed under", typed)])
    }
    else => {
      tab.click("Add entry")
      tab.type("What happened", "Met a problem")
      tab.type("Problem", typed)
      expect tab.texts(css("dialog select:not(:has([value=meeting])) option")) == ["Receipts"]
      save_with(tab, [("Time", "0:00")])
      expect tab.texts(css(".log .entry"))
        == ["Reached Map", "Reached Receipts added later", "Had trouble added later {share}"]
    }
  }

  tab.click("Problems")
  expect tab.count(css(".data-table td strong")) == 6
  expect tab.texts(in_row(share, css("td")))[2..6].join("/") == figures
}

test "the style sheet finds the two columns whose padding it changes, and their headers" {
  tab = open_sample("Problems")
  tab.resize(1280, 800)
  for (header, content, padding) in [("Problem", "strong", 0.0), ("Recordings", ".link", 20.0)] {
    edge = tab.bounding_boxes(css("td:has(> {content})"))[0].x
    drawn = [css("th span", text: header), css("td > {content}")]
    expect drawn.map(it => (tab.bounding_boxes(it)[0].x - edge).round()) == [padding, padding]
  }
}
