// Where to wind the recordings to, to see whether someone met a problem unnoticed.
import ./ids { ScreenId }
import ./ranking { encounter, reached_its_screen }
import ./session { Session }
import ./stopwatch { Seconds }
import ./study { Problem }

// Those who reached one of a problem's screens, and have nothing filed under it.
pub fn worth_another_look(sessions: [Session], problem: Problem) -> List<Session> {
  claim result == sessions.filter(session => {
    reached_its_screen(session, problem) and session.entries.all(it => it.problem != problem.id)
  })

  sessions.filter(session => encounter(session, problem) == :passed)
}

pub data Stay { screen: ScreenId, from: Seconds, to: Seconds }

// A stay ends when a different screen is reached, and otherwise at `until`.
pub fn stays_on(session: Session, screens: [ScreenId], until: Seconds) -> List<Stay> {
  var stays = List<Stay>()
  for entry in session.entries {
    :visit(screen) = entry.event else continue
    if stays.last()?.screen == screen { continue }
    if not stays.is_empty() { stays[stays.size - 1].to = entry.at }
    stays.push(Stay { screen, from: entry.at, to: until })
  }

  stays.filter(stay => screens.has(stay.screen))
}
