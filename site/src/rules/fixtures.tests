// Small sessions and studies for the tests of the rules.
import ./ids { EntryId, ProblemId, ScreenId, SessionId, TaskId }
import ./recording { begin_session }
import ./session { Entry, Event, Session }
import ./study { Screen, Study, Task }

pub const noon = Moment.epoch() + 12h
pub const ann = SessionId(0)
pub const pay = TaskId(100)
pub const search = TaskId(101)
pub const home = ScreenId(102)
pub const basket = ScreenId(103)

// The events come ten seconds apart, starting at 0:00.
pub fn session_of(events: [Event]) -> Session {
  Session {
    id: ann,
    participant: "Ann",
    began: Moment.epoch(),
    entries: List.filled_by(events.size, i => Entry {
      id: EntryId(i),
      at: i * 10,
      event: events[i],
    }),
  }
}

// A participant who went through these screens, with a note under each of these problems.
pub fn visitor(screens: [ScreenId], problems: [ProblemId]) -> Session {
  var session = session_of(screens.map(screen => Event.visit(screen)))
  for i, problem in problems {
    session.add(Entry { id: EntryId(100 + i), at: 600, event: :note, text: "Note {i}", problem })
  }

  session
}

fn shop() -> Study {
  Study {
    title: "Shop",
    screens: [Screen { id: home, name: "Home" }, Screen { id: basket, name: "Basket" }],
    tasks: [Task { id: pay, title: "Pay" }, Task { id: search, title: "Search" }],
    next_id: 200,
  }
}

// Ann's session began at noon, and has nothing in its log yet.
pub fn shop_in_session() -> Study {
  var study = shop()
  begin_session(edit study, "Ann", noon)
  study
}

// Ann's session is over, and its log has these events.
pub fn shop_with(logged: [Event]) -> Study { Study { ..shop(), sessions: [session_of(logged)] } }

pub fn events(study: Study) -> List<Event> { study.sessions[0].entries.map(entry => entry.event) }
