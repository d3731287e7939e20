import test_tabs { BrowserTab, css, open_tab, wait }
import ../steps { click_all, deposit, open_console }

with test_tabs

const deposit_button = "{deposit}, on Payment"

test "a quote keeps the time and the problem of its first letter" {
  tab = open_console()
  tab.click(deposit_button)
  wait(2s)
  tab.type("Note or quote", `"How much?`)
  wait(3s)
  click_all(tab, ["Map", "Plan", "Console"])
  tab.press_in("Note or quote", "enter")
  tab.type("Note or quote", "Sighs")
  tab.click("Note")
  expect tab.texts(css(".log time"))[2..] == ["0:02", "0:05", "0:05"]
  expect tab.texts(css(".log .entry"))[2..] == ["“How much?” {deposit}", "Reached Map", "Sighs"]
}

test "a note isn't filed under a problem whose tap was undone, or that was turned down" {
  tab = open_console()
  tab.click(deposit_button)
  tab.type("Note or quote", "Coughs")
  click_all(tab, ["Undo", "Note", deposit_button])
  tab.type("Note or quote", "Sneezes")
  tab.type("Problem that it's about", "Not filed")
  tab.click("Note")
  expect tab.texts(css(".log .written .entry")) == ["Coughs", "Sneezes"]
}

test "a new problem stays on the screen where it was begun, and is ready for the next person" {
  tab = open_console()
  tab.click("Ride")
  tab.type("New problem", "Timer is hidden")
  wait(2s)
  tab.click("Help")
  tab.press_in("New problem", "enter")
  expect tab.count(css(".problem .met")) == 1 and tab.value("New problem") == ""
  click_all(tab, ["End session", "Console", "Start session"])
  expect tab.is_visible("Timer is hidden, on Ride") and tab.count(css(".problem .met")) == 0
}

test "ending a session saves what's half typed" {
  tab = open_console()
  tab.click("Ride")
  tab.type("New problem", "Timer is hidden")
  tab.type("Note or quote", "Was about to")
  click_all(tab, ["End session", "Undo", "Console"])
  expect tab.texts(css(".log .entry"))[1..]
    == ["Had trouble Timer is hidden", "Was about to Timer is hidden"]
  expect tab.value("Note or quote") == ""
}

test "a half-typed quote is still there after a reload" {
  tab = open_console()
  tab.type("Note or quote", `"I would never`)
  tab.reload()
  expect tab.value("Note or quote") == `"I would never`
}

type Interruption = reload | closed_tab | other_study | undone_start | removed_session | other_tab

// Returns the tab in which the note taker carries on.
fn interrupt(tab: BrowserTab, interruption: Interruption) -> BrowserTab {
  address = tab.address()
  match interruption {
    :reload => tab.reload()
    :closed_tab => tab.close()
    :other_study => {
      click_all(tab, ["Session Notes", "Explore a sample", "Console", "Start session"])
      expect tab.value("Note or quote") == ""
      tab.type("Note or quote", "About someone else")
      tab.visit(address)
    }
    :undone_start => click_all(tab, ["Undo", "Undo", "Redo", "Redo"])
    :removed_session =>
      click_all(tab, ["Sessions", "Session options", "Remove session", "Remove", "Undo", "Console"])
    :other_tab => {}
  }

  if interruption is :closed_tab | :other_tab { open_tab(address) } else { tab }
}

test "whatever interrupts typing, it's logged at its own time and screen" {
  set_time_limit(3m)
  first = open_console()
  first.click("Ride")
  wait(2s)
  first.type("New problem", "Timer is hidden")
  first.type("Note or quote", "Was about to")
  wait(3s)

  tab = interrupt(first, each(Interruption.all))
  click_all(tab, ["Help", "End session"])
  expect tab.texts(css(".log li")).filter(line => line.starts_with("0:02"))
    == ["0:02 Had trouble Timer is hidden", "0:02 Was about to Timer is hidden"]
  click_all(tab, ["Console", "Start session"])
  expect tab.is_visible("Timer is hidden, on Ride") and tab.value("Note or quote") == ""
}

test "what was typed in an undone session isn't given to the next participant" {
  tab = open_console()
  tab.type("Note or quote", "About Femi")
  wait(1s)
  click_all(tab, ["Undo", "Start session"])
  expect tab.value("Note or quote") == ""
}

test "deleting a study erases what was half typed in it" {
  tab = open_console()
  tab.type("Note or quote", "About Femi")
  expect tab.stored(:unsent, "sheets")?.contains("About Femi") == true
  click_all(tab, ["Session Notes", "Delete Pedal bike hire (sample)", "Delete"])
  expect tab.stored(:unsent, "sheets") == "[]"
}

test "a note can be typed while the browser's storage is full" {
  tab = open_console()
  tab.set_storage_full(true)
  tab.type("Note or quote", "Sighs")
  tab.press("enter")
  expect tab.texts(css(".log .entry")) == ["Sighs"] and tab.value("Note or quote") == ""
}

test "a stray space doesn't put a later problem on the wrong screen" {
  tab = open_console()
  tab.click("Map")
  tab.press_in("New problem", "space")
  tab.click("Help")
  tab.press_in("New problem", "x")
  expect tab.attribute("New problem", "placeholder") == "New problem on Help"
}

test "both fields are timed from the first letter, whatever blank came before it" {
  blank = each(" ", "\u{a0}", "\u{3000} ")
  tab = open_console()
  tab.click(deposit_button)
  for field in ["Note or quote", "New problem"] { tab.paste(field, blank) }
  wait(5s)
  tab.click("Help")
  for field in ["Note or quote", "New problem"] {
    tab.press_in(field, "x")
    tab.press("enter")
  }

  expect tab.texts(css(".log li"))[2..] == ["0:05 Reached Help", "0:05 x", "0:05 Had trouble x"]
  expect tab.is_visible("x, on Help")
}
