import ./fixtures { ann, basket, home, noon, pay, search, session_of, shop_with }
import ./plan
import ./recording
import ./session { Mark }
import ./stopwatch { Stopwatch, clock_text }

test "a time is from 0:00 to the length of a session that has ended" {
  session = Session { ..session_of([:note]), watch: Stopwatch { banked: 385 } }
  expect time_within(session, "0:00", noon, 0) == 0
  expect time_within(session, " 6:25 ", noon, 9999) == 385
  expect time_within(session, "6:26", noon, 9999) fails :too_late
  expect time_within(session, "385", noon, 0) fails :not_a_time
}

test "in the open session a time can be as late as a tap's, and no later" {
  silence = each(0s, 45s, 3610s, 3611s, 3700s, 20h)
  typed_at: Seconds = each(0, 40)
  session = Session { ..session_of([:note, :note]), watch: Stopwatch { running_since: noon } }
  var study = Study { title: "Shop", sessions: [session], open_session: session.id }
  now = noon + silence
  recording.break_silence(edit study, now, typed_at)
  recording.tap(edit study, :stumble(:confused), now)

  tapped = study.sessions[0].entries[2].at
  expect time_within(session, clock_text(tapped), now, typed_at) == tapped
  expect time_within(session, clock_text(tapped + 1), now, typed_at) fails :too_late
}

const tasks = [pay, search]
const screens = [home, basket]

type Which = Int where 0 <= it <= 6
type Pick = Int where 0 <= it <= 1
type Change = retime(tens: Which) | choose(Pick) | put_back

// Each kind of event, in its two forms.
fn event_of(which: Int, pick: Int) -> Event {
  match which {
    0 => :start(tasks[pick])
    1 => :hint(tasks[pick])
    2 => :finish(tasks[pick], Outcome.all[pick])
    3 => :visit(screens[pick])
    4 => :stumble(Sign.all[pick])
    5 => :start_over(tasks[pick])
    else => if pick == 1 { :quote } else { :note }
  }
}

// A line of a log on paper. Those of one second are in the order that they got their time.
type Line { which: Int, at: Seconds, pick: Int = 0, timed_at_step: Int = -1 }

test "after any corrections, a log's order and marks match a list on paper" (
  changes: List<(Which, Change)>,
) {
  var study = shop_with(List.filled_by(7, i => event_of(i, 0)))
  var lines = List.filled_by(7, i => Line { which: i, at: i * 10 })
  live = copy study.sessions[0].entries
  for step, (which, change) in changes {
    edit line = lines[which]
    was_at = copy line.at
    match change {
      :retime(tens) => {
        correct_time_and_event(edit study, ann, EntryId(which), tens * 10, Edits {})
        line.at = tens * 10
      }
      :choose(pick) => {
        correct_time_and_event(edit study, ann, EntryId(which), none, Edits {
          task: tasks[pick],
          screen: screens[pick],
          outcome: Outcome.all[pick],
          sign: Sign.all[pick],
          is_quote: pick == 1,
        })

        line.pick = pick
      }
      :put_back => {
        put_back(edit study, ann, EntryId(which))
        (line.at, line.pick) = (which * 10, 0)
      }
    }

    if line.at != was_at { line.timed_at_step = step }
    expect study.sessions[0].entries == lines.sorted_by(it => (it.at, it.timed_at_step)).map(it => {
      first = live[it.which]
      mark: Mark? = if it.at == first.at and it.pick == 0 {
        none
      } else {
        :corrected(first.logged())
      }

      Entry { ..first, at: it.at, event: event_of(it.which, it.pick), mark }
    })
  }
}

test "a task or a screen stays in the plan for as long as Put back needs it" {
  var study = shop_with([:hint(tasks[0]), :visit(screens[0])])
  for id in [EntryId(0), EntryId(1)] {
    correct_time_and_event(edit study, ann, id, none, Edits { task: tasks[1], screen: screens[1] })
  }

  expect plan.remove_task(edit study, tasks[0]) fails :first_logged
  expect plan.remove_screen(edit study, screens[0]) fails :first_logged
  for id in [EntryId(0), EntryId(1)] { remove_entry(edit study, ann, id) }
  expect plan.remove_task(edit study, tasks[0]) succeeds
  expect plan.remove_screen(edit study, screens[0]) succeeds
}

test "moving the last entry over an hour back loses none of a running clock's time" {
  var study = shop_with([:note])
  recording.open_session(edit study, ann, noon)
  recording.tap(edit study, :hint(tasks[0]), noon + 50m)
  correct_time_and_event(edit study, ann, study.sessions[0].entries[1].id, 5, Edits {})
  recording.tap(edit study, :hint(tasks[0]), noon + 70m)
  expect study.sessions[0].entries.map(it => it.at) == [0, 5, 70 * 60]
}
