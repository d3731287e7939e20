import ./fixtures { session_of }

test "a route adds only the screens that are new, and has each once" {
  var study = Study { title: "Shop" }
  screen_named(edit study, "Home")
  add_task(edit study, TaskForm {
    title: " Pay ",
    route: [:named("home"), :named("Basket"), :named("BASKET")],
  })

  expect study.screens.map(screen => screen.name) == ["Home", "Basket"]
  expect study.screen_names(study.tasks[0].route) == ["Home", "Basket"]
  expect study.tasks[0].title == "Pay"
}

test "two tasks or two screens can't share a name, but one can keep its own" {
  var study = Study { title: "Shop" }
  pay = add_task(edit study, TaskForm { title: "Pay", route: [:named("Home"), :named("Basket")] })
  expect add_task(edit study, TaskForm { title: "pay" }) fails :task_taken
  revise_task(edit study, pay, TaskForm { title: "PAY" })
  home = screen_named(edit study, "Home")
  expect rename_screen(edit study, home, "basket") fails :screen_taken
  rename_screen(edit study, home, "HOME")
  expect study.task_title(pay) == "PAY" and study.screen_name(home) == "HOME"
}

test "what a session refers to can't be removed, and a removed screen leaves its routes" {
  var study = Study { title: "Shop" }
  pay = add_task(edit study, TaskForm { title: "Pay", route: [:named("Home"), :named("Basket")] })
  (home, basket) = (study.screens[0].id, study.screens[1].id)
  study.sessions.push(session_of([:start(pay), :visit(home)]))
  expect remove_task(edit study, pay) fails :task_in_use
  expect remove_screen(edit study, home) fails :screen_in_use
  remove_screen(edit study, basket)
  expect study.screens.size == 1 and study.tasks[0].route == [home]
}
