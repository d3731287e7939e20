import ./fixtures { session_of }
import ./ids { TaskId }

const home = ScreenId(1)
const basket = ScreenId(2)
const help = ScreenId(3)

test "a stay runs through a repeat of its screen, and ends at any other or with the session" {
  session = session_of([
    :note,
    :visit(home),
    :start(TaskId(4)),
    :visit(home),
    :visit(basket),
    :visit(help),
    :visit(home),
  ])
  expect stays_on(session, [home, basket], 99) == [
    Stay { screen: home, from: 10, to: 40 },
    Stay { screen: basket, from: 40, to: 50 },
    Stay { screen: home, from: 60, to: 99 },
  ]
  expect stays_on(session_of([]), [home], 99).is_empty()
}
