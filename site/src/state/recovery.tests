// What becomes of two tabs' work after a save has failed.
import random
import test_tabs { BrowserTab, css, open_tab, role, wait }
import ../steps {
  add_to_log, click_all, log_of, open_console, open_log, open_new_study, reported_rate,
}

with test_tabs

const warning = "Your changes couldn't be saved on this device."
const sample = "Pedal bike hire (sample)"
const question = "“{sample}” differs between two tabs. Which should be kept?"
const squints = "Squints at the pin"

const femis_three: List<Text> = [
  "Started: Buy a day pass",
  "Reached Map",
  "Completed: Buy a day pass",
]

// The first tab couldn't save Femi's Map, and there's room again. The second has Sessions open.
fn fail_to_save() -> (BrowserTab, BrowserTab) {
  tab = open_console()
  tab.click("Buy a day pass")
  other = open_tab(tab.address())
  other.click("Sessions")
  tab.set_storage_full(true)
  tab.click(role(:button, "Map"))
  expect tab.is_visible(warning)
  tab.set_storage_full(false)
  (tab, other)
}

fn add_devs_note(tab: BrowserTab) {
  open_log(tab, "Dev")
  add_to_log(tab, "1:00", "Note", [("Words", squints)])
}

test "after a failed save, the next tap is logged and leaves another tab's note alone" {
  set_time_limit(3m)
  (tab, other) = fail_to_save()
  if each(false, true) { tab.click("Dismiss") }
  add_devs_note(other)
  wait(20s)
  tab.click("Completed")
  expect tab.texts(css(".log .entry")) == femis_three
  other.reload()
  expect log_of(other, "Dev").has("1:00 {squints} added later") and tab.is_visible(question)
}

test "the next tap saves everything unasked, if no other tab has changed that study" {
  set_time_limit(3m)
  changes_another = each(false, true)
  (tab, other) = fail_to_save()
  if changes_another {
    other.click("Session Notes")
    other.click("Explore a sample")
    add_devs_note(other)
  }

  wait(20s)
  tab.click("Completed")
  expect not tab.is_visible(warning) and tab.count(role(:alert)) == 0
  other.visit(tab.address())
  for either in [tab, other] {
    either.reload()
    open_log(either, "Femi")
    expect either.texts(css(".log .entry")) == femis_three
  }
}

// The first tab has Femi's three entries, the second has Dev's note, and the first is asking.
fn differ() -> (BrowserTab, BrowserTab) {
  (tab, other) = fail_to_save()
  add_devs_note(other)
  wait(1s)
  expect tab.is_visible(question)
  tab.click("Completed")
  (tab, other)
}

// How many of Femi's entries the tab has, and whether it has Dev's note.
fn work_in(tab: BrowserTab) -> (Int, Bool) {
  (log_of(tab, "Femi").size, log_of(tab, "Dev").has("1:00 {squints} added later"))
}

test "Keep both makes this tab's version a study of its own, where its session goes on" {
  set_time_limit(3m)
  (tab, other) = differ()
  tab.paste("Note or quote", "Half a thou")
  tab.click("Keep both")
  expect tab.count(role(:alert)) == 0 and tab.value("Note or quote") == "Half a thou"
  tab.click("Confused")
  for either in [tab, other] { either.reload() }
  expect work_in(tab) == (4, false) and work_in(other) == (1, true)
  other.click("Session Notes")
  expect other.texts(css(".list a")) == [sample, "{sample} (copy)"]
}

test "a half-typed problem goes with Keep both, and keeps its time and its screen" {
  set_time_limit(3m)
  (tab, other) = fail_to_save()
  add_devs_note(other)
  wait(5s)
  tab.paste("New problem", "Pins overlap")
  wait(5s)
  click_all(tab, [role(:button, "Passes"), "Keep both"])
  expect tab.value("New problem") == "Pins overlap" and tab.is_disabled("Undo")
  tab.click("End session")
  expect tab.title() == "Sessions · {sample} (copy)"
  expect tab.texts(css(".log li"))[1..]
    == ["0:00 Reached Map", "0:05 Had trouble Pins overlap", "0:10 Reached Passes"]
  expect reported_rate(tab, "Pins overlap") == "1 of 6"
  expect tab.texts(css(".finding .about")).has("Pins overlap On Map")

  other.reload()
  expect log_of(other, "Femi") == ["0:00 Started: Buy a day pass"]
  other.click("Report")
  expect other.count(css(".finding")) == 6
}

test "one version is kept alone only after a yes, and Undo doesn't bring the other back" {
  set_time_limit(3m)
  (choice, kept) = each(("Keep this tab's", (3, false)), ("Keep the other tab's", (1, true)))
  (tab, other) = differ()
  click_all(tab, [choice, "Cancel"])
  expect work_in(tab) == (3, false) and work_in(other) == (1, true)
  click_all(tab, [choice, "Keep only that"])
  wait(1s)
  expect tab.count(role(:alert)) == 0
  expect (if kept.1 { tab } else { other }).is_disabled("Undo")
  expect work_in(tab) == kept
  other.reload()
  expect work_in(other) == kept
}

test "a yes doesn't cover what the other tab saves while it's being asked for" {
  set_time_limit(3m)
  (tab, other) = differ()
  tab.click("Keep this tab's")
  add_to_log(other, "1:10", "Note", [("Words", "Zooms in")])
  tab.click("Keep only that")
  other.reload()
  expect log_of(other, "Dev").has("1:10 Zooms in added later") and tab.is_visible(question)
}

test "a choice that's made while storage is full is saved by the next tap" {
  set_time_limit(3m)
  (tab, other) = differ()
  tab.set_storage_full(true)
  tab.click("Keep both")
  expect tab.is_visible(warning)
  tab.set_storage_full(false)
  tab.click("Confused")
  for either in [tab, other] { either.reload() }
  expect work_in(tab) == (4, false) and work_in(other) == (1, true)
}

test "nothing else that the first tab does before choosing erases the other's note" {
  set_time_limit(3m)
  (steps, listed) = each(
    ("Confused", 1),
    ("Undo", 1),
    ("Session Notes/Explore a sample", 2),
    ("Session Notes/Delete {sample}/Delete", 1),
  )
  (tab, other) = differ()
  click_all(tab, steps.split('/').list())
  wait(1s)
  expect tab.is_visible(question)
  tab.reload()
  expect tab.browser_messages() == ["Leave site?"]
  other.reload()
  expect work_in(other) == (1, true)
  other.click("Session Notes")
  expect other.count(css(".list a")) == listed
}

test "a study that another tab has deleted comes back only if that's chosen" {
  set_time_limit(3m)
  (choice, listed) = each(("Keep this tab's", 1), ("Keep the other tab's", 0))
  (tab, other) = fail_to_save()
  click_all(other, ["Session Notes", "Delete {sample}", "Delete"])
  tab.click("Completed")
  wait(1s)
  expect tab.texts(css(".log .entry")) == femis_three and other.count(css(".list a")) == 0
  expect tab.is_visible(question) and not tab.is_visible("Keep both")
  click_all(tab, [choice, "Keep only that"])
  other.reload()
  expect other.count(css(".list a")) == listed
}

test "a study that this tab deletes before choosing goes only if that's chosen" {
  set_time_limit(3m)
  (choice, listed) = each(("Keep this tab's", 0), ("Keep the other tab's", 1))
  (tab, other) = differ()
  click_all(tab, ["Session Notes", "Delete {sample}", "Delete"])
  expect tab.texts(css(".dispute p"))
    == ["{question} This tab couldn't delete it, and another has changed it since."]
  expect tab.count(css(".list a")) == 0 and not tab.is_visible("Keep both")
  click_all(tab, [choice, "Keep only that"])
  wait(1s)
  other.click("Session Notes")
  for either in [tab, other] { expect either.count(css(".list a")) == listed }
}

test "the question goes if the other tab undoes its change" {
  set_time_limit(3m)
  (tab, other) = differ()
  other.click("Undo")
  wait(1s)
  expect tab.count(role(:alert)) == 0 and work_in(other) == (3, false)
}

test "a study that can't be read from the device isn't written over" {
  set_time_limit(3m)
  (tab, _) = fail_to_save()
  file = "studies/{study_key(tab)}"
  tab.store_file(file, "[]".bytes)
  tab.click("Completed")
  expect tab.texts(css(".log .entry")) == femis_three and tab.is_visible(warning)
  expect tab.stored_file(file)?.text() == "[]"
}

test "the question comes into sight on a phone, and leaves a laptop's console in the window" {
  set_time_limit(3m)
  (tab, other) = fail_to_save()
  tab.resize(360, 740)
  tab.focus("Note or quote")
  add_devs_note(other)
  wait(1s)
  expect tab.bounding_box(css(".dispute")).y >= 0.0
  expect not tab.overflows_horizontally(css("html"))
  tab.resize(1280, 800)
  console = tab.bounding_box(css(".console"))
  expect (console.y + console.height).round() == 800.0
}

// One of two tabs adds a screen to one of two studies, with or without room to save it.
data Turn { tab: Int, study: Int, is_full: Bool }

fn study_key(tab: BrowserTab) -> Text {
  (_, rest) = tab.address().cut('=')
  (rest else panic("a study is open")).cut('&').0
}

// A run takes seconds in the browser, so the turns are drawn from just a few seeds.
test "however two tabs take turns, nothing that was saved is erased" {
  set_time_limit(3m)
  var dice = random.new(each(1, 2, 3, 4, 5, 6))
  turns = List.filled_by(10, _ => {
    Turn { tab: dice.below(2), study: dice.below(2), is_full: dice.below(3) == 0 }
  })

  first = open_new_study()
  shop = study_key(first)
  click_all(first, ["Session Notes", "Explore a sample"])
  keys = [shop, study_key(first)]
  tabs = [first, open_tab("/")]
  var safe = Set<(Int, Text)>()
  for index, turn in turns {
    tab = tabs[turn.tab]
    click_all(tab, ["Session Notes", css(`a[href*="` + keys[turn.study] + `"]`), "Plan"])
    tab.set_storage_full(turn.is_full)
    tab.paste("New screen", "Turn {index}")
    tab.press("enter")
    wait(1s)

    // The tab still shows all that it has added.
    shown = tab.texts(css(".screen"))
    for earlier, other in turns[..index + 1] {
      if (other.tab, other.study) == (turn.tab, turn.study) { expect shown.has("Turn {earlier}") }
    }

    files = keys.map(key => tab.stored_file("studies/{key}")?.text() else "")
    for (study, name) in safe { expect files[study].contains(name) }
    for earlier, other in turns {
      name = "Turn {earlier}"
      if files[other.study].contains(name) { safe.add((other.study, name)) }
    }

    // With room, it's saved unless the tab is asking about that study.
    title = tab.texts(css("h1"))[0]
    is_asking = tab.count(role(:alert), showing: "“{title}”") > 0
    expect turn.is_full or is_asking or safe.has((turn.study, "Turn {index}"))
  }
}
