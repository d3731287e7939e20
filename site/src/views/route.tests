// Each arrow points right, so each screen has to be drawn to the right of the one before it.
import test_tabs { BrowserTab, css }
import ../rules/backup
import ../steps { click_all, open_log, open_sample }

with test_tabs

fn rename_screens(tab: BrowserTab, names: [(Str, Str)]) {
  for (before, after) in names {
    tab.click("Rename {before}")
    tab.type("Name", "")
    tab.paste("Name", after)
    tab.press("enter")
  }
}

fn expect_left_to_right(tab: BrowserTab, route: Str, names: [Str]) {
  boxes = names.map(name => tab.bounding_boxes(css("{route} *", text: name))[0])
  for i in 1..boxes.size {
    (earlier, later) = (boxes[i - 1], boxes[i])
    expect earlier.x + earlier.width < later.x and later.y < earlier.y + earlier.height
  }
}

test "an arrow between two Arabic names points from the earlier screen to the later" {
  tab = open_sample("Plan")
  rename_screens(tab, [("Map", "خريطة"), ("Station", "محطة")])
  tab.click("Sessions")
  expect_left_to_right(tab, ".journey:first-child .path", ["خريطة", "محطة"])
}

test "every path and expected route runs forward, whatever the names, which are saved as typed" {
  set_time_limit(3m)
  (map, passes, payment) = each(
    ("خريطة", "כרטיסים", "תשלום"),
    ("מפה", "2", "3 שלב"),
    ("Map مصر", "(כרטיס)", "Pay"),
    // A name that's pasted can bring along half of a pair of direction marks.
    ("\u{2067}מפה", "\u{2069}\u{202e}abc", "תשלום"),
  )
  tab = open_sample("Plan")
  rename_screens(tab, [("Map", map), ("Passes", passes), ("Payment", payment)])
  for (section, route) in [
    ("Sessions", ".journey:nth-child(2) .path"),
    ("Plan", "li:nth-child(2) .route"),
    ("Report", ".detours li:first-child small"),
  ] {
    tab.click(section)
    if section == "Sessions" { open_log(tab, "Dev") }
    for is_on_paper in [true, false] {
      tab.set_printing(is_on_paper)
      expect_left_to_right(tab, route, [map, passes, payment])
    }
  }

  click_all(tab, ["Export", "Backup of the study"])
  study = backup.read_back(tab.downloads()[0].text()) else panic("it's a backup")
  expect study.screen_names(study.tasks[1].route) == [map, passes, payment]
}
