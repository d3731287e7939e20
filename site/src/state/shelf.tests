// What becomes of two tabs' work after a save has failed.
import random
import test_tabs { BrowserTab, css, open_tab, role, wait }
import ../steps { add_to_log, click_all, open_console, open_log, open_new_study }

with test_tabs

const warning = "Your changes couldn't be saved on this device."
const squints = "Squints at the pin"

const femis_three: List<Text> = [
  "Started: Buy a day pass",
  "Reached Map",
  "Completed: Buy a day pass",
]

// The first tab couldn't save Femi's Map, and there's room again. The second has Sessions open.
fn fail_to_save() -> (BrowserTab, BrowserTab) {
  tab = open_console()
  tab.click("Buy a day pass")
  other = open_tab(tab.address())
  other.click("Sessions")
  tab.set_storage_full(true)
  tab.click(role(:button, "Map"))
  expect tab.is_visible(warning)
  tab.set_storage_full(false)
  (tab, other)
}

fn add_devs_note(tab: BrowserTab) {
  open_log(tab, "Dev")
  add_to_log(tab, "1:00", "Note", [("Words", squints)])
}

fn log_of(tab: BrowserTab, participant: Str) -> List<Text> {
  open_log(tab, participant)
  tab.texts(css(".log .entry"))
}

test "after a failed save, the next tap is logged and leaves another tab's note alone" {
  (tab, other) = fail_to_save()
  add_devs_note(other)
  wait(20s)
  tab.click("Completed")
  expect tab.texts(css(".log .entry")) == femis_three
  other.reload()
  expect log_of(other, "Dev").has("{squints} added later")
}

test "the next tap saves everything unasked, if no other tab has changed that study" {
  changes_another = each(false, true)
  (tab, other) = fail_to_save()
  if changes_another {
    other.click("Session Notes")
    other.click("Explore a sample")
    add_devs_note(other)
  }

  wait(20s)
  tab.click("Completed")
  expect not tab.is_visible(warning) and tab.count(role(:alert)) == 0
  other.visit(tab.address())
  for either in [tab, other] {
    either.reload()
    expect log_of(either, "Femi") == femis_three
  }
}

// One of two tabs adds a screen to one of two studies, with or without room to save it.
data Turn { tab: Int, study: Int, is_full: Bool }

fn study_key(tab: BrowserTab) -> Text {
  (_, rest) = tab.address().cut('=')
  (rest else panic("a study is open")).cut('&').0
}

// A run takes seconds in the browser, so the turns are drawn from just a few seeds.
test "however two tabs take turns, nothing that was saved is erased" {
  set_time_limit(3m)
  var dice = random.new(each(1, 2, 3, 4, 5, 6))
  turns = List.filled_by(10, _ => {
    Turn { tab: dice.below(2), study: dice.below(2), is_full: dice.below(3) == 0 }
  })

  first = open_new_study()
  shop = study_key(first)
  click_all(first, ["Session Notes", "Explore a sample"])
  keys = [shop, study_key(first)]
  tabs = [first, open_tab("/")]
  var safe = Set<(Int, Text)>()
  for index, turn in turns {
    tab = tabs[turn.tab]
    click_all(tab, ["Session Notes", css(`a[href*="` + keys[turn.study] + `"]`), "Plan"])
    tab.set_storage_full(turn.is_full)
    tab.paste("New screen", "Turn {index}")
    tab.press("enter")
    wait(1s)

    // The tab still shows all that it has added.
    shown = tab.texts(css(".screen"))
    for earlier, other in turns[..index + 1] {
      if (other.tab, other.study) == (turn.tab, turn.study) { expect shown.has("Turn {earlier}") }
    }

    files = keys.map(key => tab.stored_file("studies/{key}")?.text() else "")
    for (study, name) in safe { expect files[study].contains(name) }
    for earlier, other in turns {
      name = "Turn {earlier}"
      if files[other.study].contains(name) { safe.add((other.study, name)) }
    }

    // With room, it's saved unless the tab is asking about that study.
    title = tab.texts(css("h1"))[0]
    is_asking = tab.count(role(:alert), showing: "“{title}”") > 0
    expect turn.is_full or is_asking or safe.has((turn.study, "Turn {index}"))
  }
}
