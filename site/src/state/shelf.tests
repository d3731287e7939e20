// What becomes of two tabs' work after a save has failed.
import test_tabs { BrowserTab, css, open_tab, role, wait }
import ../steps { add_to_log, open_console, open_log }

with test_tabs

const warning = "Your changes couldn't be saved on this device."
const squints = "Squints at the pin"

const femis_three: List<Text> = [
  "Started: Buy a day pass",
  "Reached Map",
  "Completed: Buy a day pass",
]

// The first tab couldn't save Femi's Map, and there's room again. The second has Sessions open.
fn fail_to_save() -> (BrowserTab, BrowserTab) {
  tab = open_console()
  tab.click("Buy a day pass")
  other = open_tab(tab.address())
  other.click("Sessions")
  tab.set_storage_full(true)
  tab.click(role(:button, "Map"))
  expect tab.is_visible(warning)
  tab.set_storage_full(false)
  (tab, other)
}

fn add_devs_note(tab: BrowserTab) {
  open_log(tab, "Dev")
  add_to_log(tab, "1:00", "Note", [("Words", squints)])
}

fn log_of(tab: BrowserTab, participant: Str) -> List<Text> {
  open_log(tab, participant)
  tab.texts(css(".log .entry"))
}

test "after a failed save, the next tap is logged and leaves another tab's note alone" {
  (tab, other) = fail_to_save()
  add_devs_note(other)
  wait(20s)
  tab.click("Completed")
  expect tab.texts(css(".log .entry")) == femis_three
  other.reload()
  expect log_of(other, "Dev").has("{squints} added later")
}

test "the next tap saves everything unasked, if no other tab has changed that study" {
  changes_another = each(false, true)
  (tab, other) = fail_to_save()
  if changes_another {
    other.click("Session Notes")
    other.click("Explore a sample")
    add_devs_note(other)
  }

  wait(20s)
  tab.click("Completed")
  expect not tab.is_visible(warning) and tab.count(role(:alert)) == 0
  other.visit(tab.address())
  for either in [tab, other] {
    either.reload()
    expect log_of(either, "Femi") == femis_three
  }
}
