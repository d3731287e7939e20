// One participant's session is a log of timed entries. Every figure is worked out from the logs,
// so correcting an entry corrects the report.
import json { Json }
import ./ids { EntryId, ProblemId, ScreenId, SessionId, TaskId }
import ./stopwatch { Seconds, Stopwatch }

pub type Outcome = completed | gave_up

pub table Sign | label: Str {
  hesitated    | "Hesitated"
  wrong_tap    | "Wrong tap"
  confused     | "Confused"
  frustrated   | "Frustrated"
  trouble      | "Had trouble"
}

pub type Event =
  | start(task: TaskId)
  | start_over(task: TaskId)
  | hint(task: TaskId)
  | finish(task: TaskId, outcome: Outcome)
  | visit(screen: ScreenId)
  | stumble(sign: Sign)
  | note
  | quote

// What happened, and when.
pub data Logged { at: Seconds, event: Event }

// How an entry differs from what was seen live.
pub type Mark = added_later | corrected(first: Logged)

// An entry that's filed under a problem is evidence that the participant met it.
pub data Entry {
  key id: EntryId,
  at: Seconds,
  event: Event,
  text: Text = "",
  problem: ProblemId? = none,
  mark: Mark? = none,
}

pub data Session is Json {
  key id: SessionId,
  participant: Text,
  began: Moment,
  watch: Stopwatch = Stopwatch {},
  entries: List<Entry> = [],
}

pub fn Event.task(self) -> TaskId? {
  match self {
    :start(task) | :start_over(task) | :hint(task) | :finish(task, _) => task
    :visit(_) | :stumble(_) | :note | :quote => none
  }
}

pub fn Event.is_start(self) -> Bool { self is :start(_) | :start_over(_) }

pub fn Event.can_be_filed(self) -> Bool { self is :hint(_) | :stumble(_) | :note | :quote }

pub fn Entry.logged(self) -> Logged { Logged { at: @at, event: @event } }

// What was logged live, which is nothing for an entry that was added later.
pub fn Entry.first_logged(self) -> Logged? {
  match @mark {
    none => @logged()
    some(:corrected(first)) => first
    some(:added_later) => none
  }
}

// The same entry with another time or event, marked for as long as those aren't the first.
pub fn Entry.with_time_and_event(self, wanted: Logged) -> Entry {
  claim result == Entry { ..self, at: wanted.at, event: wanted.event, mark: result.mark }
  claim result.first_logged() == @first_logged()
  claim (result.mark == some(:added_later)) == (@mark == some(:added_later))
  claim (result.mark is none) == (@first_logged() == wanted)

  mark: Mark? = match @first_logged() {
    some(first) => if first == wanted { none } else { :corrected(first) }
    none => :added_later
  }

  Entry { ..self, at: wanted.at, event: wanted.event, mark }
}

pub fn Session.has_reached(self, screen: ScreenId) -> Bool {
  @entries.any(entry => entry.event == :visit(screen))
}

pub fn Session.has_tried(self, task: TaskId) -> Bool {
  @entries.any(entry => entry.event.task() == task)
}

pub fn Session.has_started_over(self, task: TaskId) -> Bool {
  @entries.any(entry => entry.event == :start_over(task))
}

pub fn Session.has_evidence_of(self, problem: ProblemId) -> Bool {
  @entries.any(entry => entry.problem == problem)
}

// How long the session has run. It's never less than the last entry's time, so that taps stay in
// order even if the device's clock is set back.
pub fn Session.elapsed(self, now: Moment) -> Seconds { max(@watch.reading(now), @length()) }

// How long the session had run when its clock last stopped, or at its last entry if that's later.
pub fn Session.length(self) -> Seconds { max(@watch.banked, @entries.last()?.at else 0) }

const longest_silence: Seconds = 60 * 60

pub fn Session.seems_forgotten(self, now: Moment) -> Bool {
  @elapsed(now) - @length() > longest_silence
}

// The time that a tap would get, which for a session that has ended is its length. Something that's
// half typed will be an entry at `typed_at`, so it counts as one here.
pub fn Session.tap_time(self, now: Moment, typed_at: Seconds) -> Seconds {
  claim result >= @length()
  claim if not @watch.is_running() { result == @length() }

  last = max(@length(), typed_at)
  if @elapsed(now) - last > longest_silence { last } else { @elapsed(now) }
}

// A clock that was forgotten carries on from the last entry or pause.
pub fn Session.drop_silence(edit self, now: Moment, typed_at: Seconds = 0) {
  if not @seems_forgotten(now) { return }
  @watch = Stopwatch { banked: @tap_time(now, typed_at), running_since: now }
}

pub fn Session.pause(edit self, now: Moment) {
  @drop_silence(now)
  @watch = Stopwatch { banked: @elapsed(now) }
}

pub fn Session.resume(edit self, now: Moment) {
  @drop_silence(now)
  @watch.start(now)
}

// Adds an entry in order of time. A note is timed from its first letter, so it may not be the last.
pub fn Session.add(edit self, entry: Entry) {
  claim self == Session { ..old self, entries: @entries }
  claim gains(old @entries, @entries, entry)
  claim if is_in_order(old @entries) { is_in_order(@entries) }

  position = @entries.find_where(other => other.at > entry.at) else @entries.size
  @entries.insert(position, entry)
}

pub fn Session.set_time_and_event(edit self, index: Size, wanted: Logged) {
  require index < @entries.size
  claim self == Session { ..old self, entries: @entries, watch: @watch }
  claim is_replaced(
    old @entries,
    @entries,
    index,
    (old @entries)[index].with_time_and_event(wanted),
  )
  claim if is_in_order(old @entries) { is_in_order(@entries) }
  claim @watch.is_running() == old @watch.is_running()
  claim @length() >= old @length()

  // No entry is lost or doubled.
  claim every id: Int {
    @entries.count(it => Int(it.id) == id) == (old @entries).count(it => Int(it.id) == id)
  }

  claim every i, before in old @entries {
    @entries.has(if i == index { before.with_time_and_event(wanted) } else { before })
  }

  entry = @entries[index].with_time_and_event(wanted)
  if entry.at == @entries[index].at {
    @entries[index] = entry
    return
  }

  // Otherwise moving the last entry earlier could make a silence of time that was spent at work.
  @watch.bank(@length())
  @entries.remove(index)
  @add(entry)
}

// The rest is for claims about one log. Those about a whole study's logs use keeping.stet.

pub spec fn is_in_order(entries: [Entry]) -> Bool {
  every later in 0..entries.size {
    every earlier in 0..later { entries[earlier].at <= entries[later].at }
  }
}

// `after` is `before` with one more entry, just ahead of the first that's later. So in a log that's
// in order, it comes after all the others of its second.
pub spec fn gains(before: [Entry], after: [Entry], entry: Entry) -> Bool {
  any place in 0..after.size {
    after[place] == entry
      and after.without(place) == before
      and before[..place].all(it => it.at <= entry.at)
      and (place == before.size or before[place].at > entry.at)
  }
}

// The entry at `index` has given way to this one, which keeps its place unless its time differs.
// The others are as they were, and in the same order.
pub spec fn is_replaced(before: [Entry], after: [Entry], index: Int, entry: Entry) -> Bool {
  0 <= index < before.size
    and if entry.at == before[index].at {
      after == before.with_item_at(index, entry)
    } else {
      gains(before.without(index), after, entry)
    }
}
