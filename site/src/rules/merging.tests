import ./fixtures { visitor }
import ./ids { ScreenId, SessionId }

const home = ScreenId(1)
const basket = ScreenId(2)
const fee = Problem { id: ProblemId(3), title: "Surprise fee", screens: [home] }
const total = Problem { id: ProblemId(4), title: "Hidden total", screens: [basket] }

fn shop() -> Study {
  Study {
    title: "Shop",
    problems: [fee, total],
    sessions: [
      visitor([home, basket], [fee.id, total.id]),
      visitor([home], [fee.id]),
      visitor([basket], [total.id]),
      visitor([basket], []),
      visitor([], []),
    ],
  }
}

test "someone who met both problems counts once, and keeps both notes" {
  var study = shop()
  merged = merge(edit study, fee, total)
  expect study.problems == [Problem { ..fee, screens: [home, basket] }]
  expect rate_of(study.sessions, merged).text() == "3 of 4"
  notes = study.sessions[0].entries.filter(entry => entry.problem == fee.id)
  expect notes.map(entry => entry.text) == ["Note 0", "Note 1"]
}

test "a screen that both problems are on is listed once" {
  both = Problem { ..total, screens: [basket, home] }
  var study = Study { ..shop(), problems: [fee, both] }
  expect merge(edit study, fee, both).screens == [home, basket]
}

test "a merge is refused during a session, with itself, or a second time" {
  var study = Study { ..shop(), open_session: SessionId(0) }
  expect merge(edit study, fee, total) fails :session_open
  study.open_session = none
  expect merge(edit study, fee, fee) fails :same_problem
  merge(edit study, fee, total)
  expect merge(edit study, fee, total) fails :gone
}
