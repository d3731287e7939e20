// Steps that the page's tests share.
import test_tabs { BrowserTab, css, in_row, open_tab, role }

// Titles of the sample's problems.
pub const charge = "Unsure what will be charged today"
pub const code = "Can't find the code on the bike"
pub const deposit = "Deposit looks like the price"
pub const docks = "Reads free docks as free bikes"
pub const share = "Share icon isn't seen as download"

pub fn open_new_study() -> BrowserTab {
  tab = open_tab("/")
  tab.click("New study")
  tab.type("What are you testing?", "Shop")
  tab.click("Create")
  tab
}

pub fn open_sample(section: Str) -> BrowserTab {
  tab = open_tab("/")
  tab.click("Explore a sample")
  tab.click(section)
  tab
}

// The sample's console, with a sixth participant in session.
pub fn open_console() -> BrowserTab {
  tab = open_sample("Console")
  tab.type("Participant", "Femi")
  tab.click("Start session")
  tab
}

// Opens a backup in a browser of its own.
pub fn open_file(text: Str) -> BrowserTab {
  tab = open_tab("/", browser: "another")
  tab.add_file("study.json", "application/json", text.bytes)
  tab.type(css("input[type=file]"), "study.json")
  tab
}

pub fn click_all(tab: BrowserTab, labels: [Str]) {
  for label in labels { tab.click(label) }
}

pub fn open_log(tab: BrowserTab, participant: Str) {
  click_all(tab, ["Sessions", css(".name", text: participant)])
}

// Goes to a participant's log, and reads the time and the words of each entry.
pub fn log_of(tab: BrowserTab, participant: Str) -> List<Text> {
  open_log(tab, participant)
  tab.texts(css(".log li"))
}

// Types in each of these fields of the dialog that's open, and saves it.
pub fn save_with(tab: BrowserTab, fields: [(Str, Str)]) {
  for (field, text) in fields { tab.type(field, text) }
  tab.press_in("Save", "enter")
}

pub fn edit_entry(tab: BrowserTab, entry: Str, fields: [(Str, Str)]) {
  tab.click("Edit {entry}")
  save_with(tab, fields)
}

pub fn add_to_log(tab: BrowserTab, time: Str, kind: Str, fields: [(Str, Str)]) {
  tab.click("Add entry")
  tab.type("Time", time)
  tab.type("What happened", kind)
  save_with(tab, fields)
}

// The lines of the log on show that have a mark.
pub fn marked_lines(tab: BrowserTab) -> List<Text> { tab.texts(css(".log li:has(.marked)")) }

// Goes to Problems, and ticks these.
pub fn tick(tab: BrowserTab, titles: [Str]) {
  tab.click("Problems")
  for title in titles { tab.click(in_row(title, role(:checkbox))) }
}

pub fn merge_two(tab: BrowserTab, kept: Str, absorbed: Str) {
  tick(tab, [kept, absorbed])
  click_all(tab, ["Merge…", role(:radio, kept), "Merge"])
}

// Goes to the report, and reads a problem's rate.
pub fn reported_rate(tab: BrowserTab, title: Str) -> Text {
  tab.click("Report")
  place = tab.texts(css(".finding .title")).find(title) else panic("the report has the problem")
  tab.texts(css(".finding .rate"))[place]
}

// Goes to the report, and reads a task's unaided rate and its median time.
pub fn reported_task(tab: BrowserTab, task: Int) -> Text {
  tab.click("Report")
  "{tab.texts(css(".unaided"))[task]} in {tab.texts(css(".median"))[task]}"
}

// Goes to the report, and reads each of its detours.
pub fn reported_detours(tab: BrowserTab) -> List<Text> {
  tab.click("Report")
  (went, during) = (tab.texts(css(".went")), tab.texts(css(".during")))
  List.filled_by(went.size, i => "{went[i]} {during[i]}")
}

pub fn run_in_finder(tab: BrowserTab, typed: Str) {
  tab.press("/")
  tab.paste(css("dialog input"), typed)
  tab.press("enter")
}
