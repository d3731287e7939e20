import ./fixtures { visitor }
import ./ids { ProblemId, ScreenId }

const home = ScreenId(1)
const basket = ScreenId(2)
const menu = Problem { id: ProblemId(3), title: "Menu", screens: [home] }
const total = Problem { id: ProblemId(4), title: "Total", screens: [basket] }
const banner = Problem { id: ProblemId(5), title: "Banner", screens: [home] }

test "a rate counts people and not notes, among those who reached the screen" {
  sessions = [
    visitor([home, basket, basket], [total.id, total.id, total.id]),
    visitor([basket], []),
    visitor([home], []),
  ]
  expect rate_of(sessions, total).text() == "1 of 2"
  expect sessions.map(session => encounter(session, total)) == [:met, :passed, :absent]
}

test "a note from someone who never reached the screen is in neither number" {
  expect rate_of([visitor([home], [total.id])], total).text() == "0 of 0"
}

test "more people outrank a higher rate, which only breaks a tie" {
  study = Study {
    title: "Shop",
    problems: [banner, total, menu],
    sessions: [
      visitor([home, basket], [total.id, menu.id]),
      visitor([home], [menu.id]),
      visitor([home], [banner.id, banner.id, banner.id]),
    ],
  }

  lines = ranked(study).map(finding => "{finding.problem.title} {finding.rate.text()}")
  expect lines == ["Menu 2 of 3", "Total 1 of 1", "Banner 1 of 3"]
}

test "problems that nobody met share the last place, however many reached their screens" {
  study = Study {
    title: "Shop",
    problems: [banner, total, menu],
    sessions: [visitor([home, basket], [menu.id]), visitor([home], [])],
  }

  findings = ranked(study)
  expect findings.map(finding => "{place_of(findings, finding)}. {finding.rate.text()}")
    == ["1. 1 of 2", "2. 0 of 1", "2. 0 of 2"]
}
