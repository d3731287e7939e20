import ./fixtures { basket, home, shop_in_session }

test "a problem that's named again is the same problem" {
  var study = shop_in_session()
  first = problem_named(edit study, "Hidden total", basket)
  expect problem_named(edit study, "hidden  total", home) == first
  expect study.problems.map(problem => problem.screens) == [[basket, home]]
}
