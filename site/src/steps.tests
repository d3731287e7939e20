// Steps that the page's tests share.
import test_tabs { BrowserTab, css, open_tab }

pub fn open_new_study() -> BrowserTab {
  tab = open_tab("/")
  tab.click("New study")
  tab.type("What are you testing?", "Shop")
  tab.click("Create")
  tab
}

pub fn open_sample(section: Str) -> BrowserTab {
  tab = open_tab("/")
  tab.click("Explore a sample")
  tab.click(section)
  tab
}

// The sample's console, with a sixth participant in session.
pub fn open_console() -> BrowserTab {
  tab = open_sample("Console")
  tab.type("Participant", "Femi")
  tab.click("Start session")
  tab
}

// Opens a backup in a browser of its own.
pub fn open_file(text: Str) -> BrowserTab {
  tab = open_tab("/", browser: "another")
  tab.add_file("study.json", "application/json", text.bytes)
  tab.type(css("input[type=file]"), "study.json")
  tab
}

pub fn click_all(tab: BrowserTab, labels: [Str]) {
  for label in labels { tab.click(label) }
}

// Goes to the report, and reads each of its detours.
pub fn reported_detours(tab: BrowserTab) -> List<Text> {
  tab.click("Report")
  (went, during) = (tab.texts(css(".went")), tab.texts(css(".during")))
  List.filled_by(went.size, i => "{went[i]} {during[i]}")
}
