// Small sessions for the tests of the rules.
import ./ids { EntryId, ProblemId, ScreenId, SessionId }
import ./session { Entry, Event, Session }

// The events come ten seconds apart, starting at 0:00.
pub fn session_of(events: [Event]) -> Session {
  Session {
    id: SessionId(0),
    participant: "Ann",
    began: Moment.epoch(),
    entries: List.filled_by(events.size, i => Entry {
      id: EntryId(i),
      at: i * 10,
      event: events[i],
    }),
  }
}

// A participant who went through these screens, with a note under each of these problems.
pub fn visitor(screens: [ScreenId], problems: [ProblemId]) -> Session {
  var session = session_of(screens.map(screen => Event.visit(screen)))
  for i, problem in problems {
    session.add(Entry { id: EntryId(100 + i), at: 600, event: :note, text: "Note {i}", problem })
  }

  session
}
