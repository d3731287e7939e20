import test_tabs { css, open_tab, wait }
import ../steps { click_all, open_new_study, open_sample }

with test_tabs

test "a task's expected screens are added with it, including one that's still being typed" {
  tab = open_new_study()
  tab.click("Add a task")
  expect tab.is_disabled("Save")
  tab.type("Short title", "Pay")
  tab.type("Expected screens", "Home, Basket")
  tab.click("Save")
  expect tab.texts(css(".route")) == ["Home → Basket"]
  expect tab.texts(css(".screen")) == ["Home", "Basket"]

  tab.click("Rename Basket")
  tab.type("Name", "Cart")
  tab.click("Save")
  tab.click("Remove Home")
  expect tab.texts(css(".route")) == ["Cart"]
}

test "a refused task says why, and keeps what was typed" {
  tab = open_sample("Plan")
  tab.click("Edit Unlock the bike")
  tab.type("Short title", "buy a day pass")
  tab.click("Save")
  expect tab.is_visible("There's already a task with that name.")
  expect tab.value("Short title") == "buy a day pass"
}

test "a task that someone has tried stays" {
  tab = open_sample("Plan")
  tab.click("Remove Unlock the bike")
  expect tab.is_visible("Someone has tried this task, so it can only be edited.")
  expect tab.count(css(".task")) == 4
}

test "undo and redo name the change, and stop at another tab's work" {
  tab = open_new_study()
  tab.type("New screen", "Home")
  tab.click("Add")
  tab.click("Undo")
  expect tab.is_visible("Undone: add a screen") and tab.count(css(".screen")) == 0
  tab.click("Redo")
  expect tab.is_visible("Redone: add a screen")

  other = open_tab(tab.address())
  other.type("New screen", "Help")
  other.click("Add")
  wait(1s)
  expect tab.texts(css(".screen")) == ["Home", "Help"] and tab.is_disabled("Undo")
}

test "a task that's moved takes its results with it" {
  tab = open_sample("Plan")
  tab.focus("Move Find a bike nearby")
  for key in ["space", "down", "space"] { tab.press(key) }
  tab.click("Report")
  expect tab.texts(css("td > strong"))[..2] == ["Buy a day pass", "Find a bike nearby"]
  expect tab.texts(css(".median"))[..2] == ["2:08", "0:50"]
}

test "a screen can be moved" {
  tab = open_sample("Plan")
  tab.focus("Move Map")
  for key in ["space", "down", "space"] { tab.press(key) }
  expect tab.texts(css(".screen"))[..3] == ["Station", "Map", "Passes"]
}

test "typing a screen's whole name doesn't choose a longer one" {
  tab = open_sample("Plan")
  tab.type("New screen", "Pay")
  click_all(tab, ["Add", "Edit Find a bike nearby"])
  tab.type("Expected screens", "Pay")
  tab.press("enter")
  tab.press_in("Save", "enter")
  expect tab.texts(css(".route"))[0] == "Map → Station → Pay"
}

test "a route has just the screens that were typed, however their names overlap" {
  (typed, route) = each(
    ("cart/My cart", "Cart → My cart"),
    ("Cart items/Cart ", "Cart items → Cart"),
    ("Cart/Art/Cart", "Cart → Art"),
    ("ite", "Cart items"),
  )
  tab = open_new_study()
  for name in ["Cart items", "My cart", "Cart", "Art"] {
    tab.type("New screen", name)
    tab.click("Add")
  }

  tab.click("Add a task")
  tab.type("Short title", "Buy")
  for name in typed.split('/') {
    tab.type("Expected screens", name)
    tab.press("enter")
  }

  tab.press_in("Save", "enter")
  expect tab.texts(css(".route")) == [route]
}

test "a comma enters a new name that's part of a known one, where Enter picks the known one" {
  (typed, added) = each(("Pay", "Payment"), ("Pay,", "Pay"), ("Tips; Pay,", "Tips → Pay"))
  tab = open_sample("Plan")
  tab.click("Edit Find a bike nearby")
  tab.type("Expected screens", typed)
  if typed == "Pay" { tab.press("enter") }
  tab.press_in("Save", "enter")
  expect tab.texts(css(".route"))[0] == "Map → Station → {added}"
}

test "a screen whose name has a comma can be added on the Plan, and then picked" {
  tab = open_sample("Plan")
  tab.type("New screen", "Terms, in full")
  click_all(tab, ["Add", "Edit Find a bike nearby"])
  tab.type("Expected screens", "Terms")
  tab.press("enter")
  tab.press_in("Save", "enter")
  expect tab.texts(css(".route"))[0] == "Map → Station → Terms, in full"
}
