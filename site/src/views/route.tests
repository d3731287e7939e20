// Each arrow points right, so each screen has to be drawn to the right of the one before it.
import test_tabs { BrowserTab, css }
import ../steps { click_all, open_sample }

with test_tabs

fn rename_screens(tab: BrowserTab, names: [(Str, Str)]) {
  for (before, after) in names {
    tab.click("Rename {before}")
    tab.type("Name", "")
    tab.paste("Name", after)
    tab.press("enter")
  }
}

fn expect_left_to_right(tab: BrowserTab, route: Str, names: [Str]) {
  boxes = names.map(name => tab.bounding_boxes(css("{route} *", text: name))[0])
  for i in 1..boxes.size {
    (earlier, later) = (boxes[i - 1], boxes[i])
    expect earlier.x + earlier.width < later.x and later.y < earlier.y + earlier.height
  }
}

test "an arrow between two Arabic names points from the earlier screen to the later" {
  tab = open_sample("Plan")
  rename_screens(tab, [("Map", "خريطة"), ("Station", "محطة")])
  tab.click("Sessions")
  expect_left_to_right(tab, ".journey:first-child .path", ["خريطة", "محطة"])
}
