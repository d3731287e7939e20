// Small sessions for the tests of the rules.
import ./ids { EntryId, SessionId }
import ./session { Entry, Event, Session }

// The events come ten seconds apart, starting at 0:00.
pub fn session_of(events: [Event]) -> Session {
  Session {
    id: SessionId(0),
    participant: "Ann",
    began: Moment.epoch(),
    entries: List.filled_by(events.size, i => Entry {
      id: EntryId(i),
      at: i * 10,
      event: events[i],
    }),
  }
}
