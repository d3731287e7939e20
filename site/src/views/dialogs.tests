// A dialog saves what was edited in it, and never puts back what it showed when it opened.
import test_tabs { BrowserTab, css, open_tab, wait }
import ../steps { click_all, code, merge_two, open_sample, save_with, share }

with test_tabs

const hint = "4:25 Hint: Unlock the bike"

// A save that changes the study can be undone, so this one changed nothing.
fn expect_save_to_change_nothing(tab: BrowserTab) {
  wait(1s)
  tab.click("Save")
  expect not tab.is_visible("Save") and tab.is_disabled("Undo")
}

test "a field that's left alone keeps what another tab has put in it" {
  set_time_limit(3m)
  (section, row, field, text) = each(
    ("Plan", "Unlock the bike", "Short title", "Unlock it"),
    ("Plan", "Unlock the bike", "What you'll read aloud", "Go on."),
    ("Plan", "Unlock the bike", "Expected screens", "Help"),
    ("Problems", code, "Name", "No code"),
    ("Problems", code, "Where it happens", "Help"),
    ("Sessions", hint, "Time", "0:30"),
    ("Sessions", "2:15 Completed: Buy a day pass", "Outcome", "Gave up"),
    ("Sessions", hint, "Words", "Look up."),
    ("Sessions", hint, "Filed under", "Lost"),
    ("Sessions", hint, "Task that it helped with", "Buy a day pass"),
  )
  tab = open_sample(section)
  other = open_tab(tab.address())
  tab.click("Edit {row}")
  other.click("Edit {row}")
  other.type(field, text)
  other.press_in("Save", "enter")
  expect not other.is_disabled("Undo")
  expect_save_to_change_nothing(tab)
}

test "a dialog that was open during a merge doesn't take any of it back" {
  set_time_limit(3m)
  (section, row) = each(("Problems", share), ("Sessions", "3:26 Quote"))
  tab = open_sample(section)
  other = open_tab(tab.address())
  tab.click("Edit {row}")
  merge_two(other, share, code)
  expect_save_to_change_nothing(tab)
}

test "an unedited Rename participant leaves another tab's renaming, and its Undo" {
  tab = open_sample("Sessions")
  other = open_tab(tab.address())
  for either in [tab, other] { click_all(either, ["Session options", "Rename participant"]) }
  save_with(other, [("Name", "P5")])
  expect_save_to_change_nothing(tab)
  for either in [tab, other] { expect either.texts(css(".lanes .name")).last() == "P5" }
  expect not other.is_disabled("Undo")
}

test "each Rename dialog saves what was typed in it, even the old name, and otherwise nothing" {
  set_time_limit(3m)
  (section, steps, shown) = each(
    ("Sessions", "Session options/Rename participant", ".details hgroup h2"),
    ("Plan", "Rename NAME", "li:first-child .screen"),
    ("Plan", "Rename study", "h1"),
  )
  tab = open_sample(section)
  other = open_tab(tab.address())
  field = css("dialog input")
  for (theirs, typed) in [("Round 2", none), ("Home", some("Round 2")), ("P5", some("Ela"))] {
    opening = steps.replace("NAME", tab.texts(css(shown))[0])
    for either in [tab, other] { click_all(either, opening.split('/').list()) }
    if typed is some(name) { tab.type(field, name) }
    save_with(other, [(field, theirs)])
    wait(1s)
    expect tab.value(field) == (typed else theirs)
    tab.click("Save")
    wait(1s)
    expect not tab.is_visible("Save") and other.is_disabled("Undo") == (typed is not none)
    for either in [tab, other] { expect either.texts(css(shown)) == [typed else theirs] }
  }
}
