// Steps that the page's tests share.
import test_tabs { BrowserTab, open_tab }

pub fn open_new_study() -> BrowserTab {
  tab = open_tab("/")
  tab.click("New study")
  tab.type("What are you testing?", "Shop")
  tab.click("Create")
  tab
}

pub fn open_sample(section: Str) -> BrowserTab {
  tab = open_tab("/")
  tab.click("Explore a sample")
  tab.click(section)
  tab
}
