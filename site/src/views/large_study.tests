// What the console keeps in sight on a laptop, when there are too many buttons to show at once.
import test_tabs { BoundingBox, BrowserTab, css, role }
import ../rules/backup
import ../rules/plan { TaskForm }
import ../rules/problems { problem_named }
import ../rules/study { Study }
import ../steps { click_all, open_file }

with test_tabs

const sentence = "You'll make a few trips around town today, so pay in whatever way seems best."

// The last `here` problems are on the screen whose number is `busy`, and the rest on the others.
fn open_large_console(tasks: Int, screens: Int, problems: Int, busy: Int, here: Int) -> BrowserTab {
  var study = Study { title: "Large" }
  for n in 1..=tasks {
    plan.add_task(edit study, TaskForm { title: "Task number {n}", prompt: sentence })
  }

  for n in 1..=screens { plan.screen_named(edit study, "Screen name {n}") }
  var others = study.screens.map(screen => screen.id)
  busy_screen = others.remove(busy - 1)
  for n in 1..=problems {
    screen = if n > problems - here { busy_screen } else { others[n % others.size] }
    _ = problem_named(edit study, "Doesn't notice the button, number {n}", screen)
  }

  tab = open_file(backup.write(study))
  tab.resize(1280, 800)
  click_all(tab, ["Console", "Start session"])
  tab
}

fn is_within(inner: BoundingBox, outer: BoundingBox) -> Bool {
  inner.y >= outer.y and inner.y + inner.height <= outer.y + outer.height
}

// Each match is whole inside the window, and inside every element around it that could clip it.
fn is_in_sight(tab: BrowserTab, selector: Str) -> Bool {
  window = BoundingBox { x: 0.0, y: 0.0, width: 1280.0, height: 800.0 }
  frames = tab.bounding_boxes(css(".console :has({selector})")) + [window]
  boxes = tab.bounding_boxes(css(selector))
  not boxes.is_empty() and boxes.all(box => frames.all(frame => is_within(box, frame)))
}

fn expect_essentials_in_sight(tab: BrowserTab, here: Int) {
  expect tab.count(css(".here")) == here and tab.texts(css(".prompt")) == [sentence]
  expect is_in_sight(tab, ".here")
  expect is_in_sight(tab, ".prompt")
  expect is_in_sight(tab, ".outcomes")
  expect not tab.bounding_box(css(".prompt")).overlaps(tab.bounding_box(css(".outcomes")))
}

test "a large study shows the current screen's problems, the words to read and the outcomes" {
  tab = open_large_console(10, 22, 45, 17, 3)
  click_all(tab, ["Task number 2", role(:button, "Screen name 17")])
  expect_essentials_in_sight(tab, 3)
}

test "at any size, those stay in sight after the furthest buttons have been reached" {
  set_time_limit(3m)
  (tasks, screens, problems, here) =
    each((10, 22, 45, 6), (30, 60, 100, 4), (3, 22, 8, 1), (7, 12, 9, 3), (6, 4, 45, 5))
  tab = open_large_console(tasks, screens, problems, screens, here)
  click_all(tab, ["Task number {tasks}", role(:button, "Screen name 1")])
  tab.click("Doesn't notice the button, number {problems}, on Screen name {screens}")
  expect_essentials_in_sight(tab, here)

  tab.click(role(:button, "Screen name 1"))
  tab.hover("Doesn't notice the button, number {problems}, on Screen name {screens}")
  tab.click(role(:button, "Screen name {screens}"))
  expect_essentials_in_sight(tab, here)
  expect tab.count(css(".log li")) == 6 and tab.count(css(".problem")) == problems
}

test "a task that's started by its key comes into sight, and moves no outcome's button" {
  tab = open_large_console(10, 22, 45, 17, 3)
  before = tab.bounding_box("Completed")
  tab.press("9")
  expect is_in_sight(tab, ".task[aria-pressed=true]")
  expect tab.bounding_box("Completed") == before
}
