import ./fixtures { session_of }

const basket = Screen { id: ScreenId(1), name: "Basket" }
const help = Screen { id: ScreenId(2), name: "Help" }
const account = Screen { id: ScreenId(3), name: "Account" }
const pay = Task { id: TaskId(4), title: "Pay", route: [basket.id] }

fn detours_of(task: Task, sessions: [Session]) -> List<Text> {
  study = Study { title: "Shop", screens: [basket, help, account], tasks: [task], sessions }
  common_detours(study).map(detour => "{detour.screen.name} {detour.rate.text()}")
}

test "a detour counts each person once, out of those who tried the task" {
  sessions = [
    session_of([:start(pay.id), :visit(help.id), :visit(account.id), :visit(help.id)]),
    session_of([:start(pay.id), :visit(account.id)]),
    session_of([:start(pay.id), :visit(basket.id)]),
    session_of([:visit(help.id)]),
  ]
  expect detours_of(pay, sessions) == ["Account 2 of 3", "Help 1 of 3"]
  expect detours_of(Task { ..pay, route: [] }, sessions).is_empty()
}

test "wandering before or after a task isn't a detour" {
  session =
    session_of([:visit(help.id), :start(pay.id), :finish(pay.id, :completed), :visit(account.id)])
  expect detours_of(pay, [session]).is_empty()
}

test "only more than eight detours are folded, and then just those that one person took" (
  are_common: List<Bool>,
) {
  detours = are_common.map(is_common => Detour {
    task: pay,
    screen: help,
    participants: [],
    rate: Rate { count: if is_common { 2 } else { 1 }, out_of: 2 },
  })

  (shown, folded) = shown_and_folded(detours)
  expect shown.size + folded.size == detours.size and folded.all(it => it.rate.count == 1)
  expect folded.size == if are_common.size >= 9 { are_common.count(it => not it) } else { 0 }
}
