// The study that's open. Every change to it comes through here, and so can be undone.
import extra/undo { History }
import widgets/toasts
import ../rules/backup
import ../rules/refusal { Refusal }
import ../rules/study { Study }
import ../rules/undoing
import ./address
import ./recovery
import ./shelf

pub live has_study = shelf.studies.has(address.open_key)
pub live study: Study = shelf.studies.get(address.open_key) else Study { title: "" }

// A proof can't see into storage or Undo's history, so each page test checks this after each event.
tested claim backup.passes_checks(@study)

// A study as it once was, and the name of the change that made it so.
data Version { study: Study, cause: Text }

var history = History<Version>.new(max_steps: 100)
var last_cause = ""

pub live can_undo = @history.can_undo()
pub live can_redo = @history.can_redo()

// Undo must never put back a version of another study, or erase another tab's work.
task forget_history {
  restart on address.open_key, recovery.outside_changes

  @history.clear()
}

// Makes a change and saves it. One that's refused leaves the study as it was, and says why. `cause`
// is what Undo calls the change. Undo leaves the clocks alone, so a change to only those is no
// step.
pub fn change(cause: Str, make_change: fn(edit Study) fails Refusal) -> ignorable Bool {
  if not @has_study { return false }

  var changed = copy @study
  spec source = changed
  make_change(edit changed) catch refusal {
    toasts.show(refusal.message)
    return false
  }

  if changed == @study { return true }
  if not undoing.differ_only_in_clocks(changed, @study) {
    @history.record(Version { study: @study, cause: @last_cause })
    @last_cause = cause
  }

  save(proof_only(source), changed)
  true
}

// `_source` is the study that this one was made from, which a claim in app.stet compares it with.
fn save(_source: ProofOnly<Study>, made: Study) { shelf.save(address.open_key, made) }

pub fn undo() {
  var version = Version { study: @study, cause: @last_cause }
  if not @history.undo(edit version) { return }
  toasts.show("Undone: {@last_cause}", duration: 2s)
  restore(version)
}

pub fn redo() {
  var version = Version { study: @study, cause: @last_cause }
  if not @history.redo(edit version) { return }
  toasts.show("Redone: {version.cause}", duration: 2s)
  restore(version)
}

fn restore(version: Version) {
  @last_cause = version.cause
  save(proof_only(version.study), undoing.with_clocks_of(version.study, @study, Clock.now()))
}
