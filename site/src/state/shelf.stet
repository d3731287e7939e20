// The studies that this browser has saved.
import browser
import json
import page
import storage
import widgets/toasts
import ../rules/study { Study }
import ./address { Section }

// This keeps whatever it has failed to save, and writes all of that with the next change to any
// study, whatever is on the device by then. So after a failure, changes are held back until
// `compare_and_send` has looked. Throughout this file, a version that's none is a deleted study.
live saved = storage.records<Study>("studies", on.outside_change: hear_other_tab())

var held = Map<Text, Study?>()

// For each study with unsaved changes, the versions that they may replace: the one that they were
// made from, and any of this tab's that may have reached the device since.
var replaceable = Map<Text, List<Study?>>()

// A study that another tab has saved while this one had unsaved changes to it.
pub data Dispute { key: Text, theirs: Study? }

pub var disputes = List<Dispute>()

// How many times this tab has taken in another tab's work.
pub var outside_changes = 0

pub live is_loading = @saved.is_loading
pub live unreadable_count = @saved.unreadable.size

pub live studies: Map<Text, Study> = {
  var shown = copy @saved.all
  for key, version in @held {
    if version is some(study) { shown[key] = study } else { _ = shown.swap_remove(key) }
  }

  shown
}

pub fn add(study: Study, shown: Section) {
  key = page.uuid()
  save(key, study)
  address.open(key, shown)
}

pub fn save(key: Str, study: Study) { put(key, study) }

pub fn remove(key: Str) { put(key, none) }

fn put(key: Str, take version: Study?) {
  forget_saved_changes()
  if not @replaceable.has(key) { @replaceable[key] = [@studies.get(key)] }
  if @saved.has_failed or @held.has(key) {
    @held[key] = version
    compare_and_send()
  } else {
    @replaceable.get_or_insert(key, []).push(version)
    send(key, version)
  }
}

fn send(key: Str, take version: Study?) {
  if version is some(study) { @saved.set(key, study) } else { @saved.remove(key) }
}

fn forget_saved_changes() {
  if @saved.is_saved { @replaceable.retain((key, _) => @held.has(key)) }
}

fn hear_other_tab() {
  @outside_changes += 1
  if @saved.has_failed or not @held.is_empty() { compare_and_send() }
}

type Unreadable {}

fn read_device(key: Str) -> Study? {
  file = match await Storage.get_file("studies/{key}") {
    :found(found) => found
    :missing => return none
    :failed(_) => fail Unreadable {}
  }

  text = (await Files.read_text(file)) else fail Unreadable {}
  json.try_decode<Study>(text) else fail Unreadable {}
}

// Finds which unsaved studies another tab has changed, and sends what's held for the rest.
action compare_and_send() {
  restart if running

  forget_saved_changes()
  var on_device = Map<Text, Study?>()
  for key in @replaceable.keys() {
    on_device[key] = (await read_device(key)) catch _ {
      // After a failed save, the page is already saying so.
      if not @saved.has_failed { toasts.show("Your changes couldn't be saved.", kind: :error) }
      return
    }
  }

  @disputes.clear()
  for key, stored in on_device {
    mine: Study? = copy @studies.get(key)
    if stored == mine or @replaceable.get(key)?.has(stored) == true {
      @replaceable[key] = [stored, mine]
    } else {
      @held[key] = mine
      @disputes.push(Dispute { key, theirs: stored })
    }
  }

  agreed = @held.keys().filter(key => not @disputes.any(it => it.key == key))
  if agreed.is_empty() { return }

  // A failed save can't be taken back, only replaced by what's already there.
  if @saved.has_failed {
    for dispute in @disputes { send(dispute.key, dispute.theirs) }
  }

  for key in agreed { send(key, @held.swap_remove(key) else panic("it's held")) }
}

// `saved` has the browser ask about its own unsaved changes, but doesn't know of these.
task ask_before_closing {
  run while not @held.is_empty()

  window.on_beforeunload(closing => closing.prevent_default())
  await sleep(forever)
}

pub type Side = mine | theirs

pub fn keep_only(dispute: Dispute, side: Side) { settle(dispute, side) }

// This tab's version becomes a study of its own, so each tab goes on with what it shows.
pub fn keep_both(dispute: Dispute) {
  mine = copy (@studies.get(dispute.key) else panic("both tabs have a version"))
  key = page.uuid()
  put(key, Study { ..mine, title: "{mine.title} (copy)" })
  settle(dispute, :theirs)
  if address.open_key == dispute.key { address.switch_to(key) }
}

// The choice covers only the version that was asked about, so a later one is disputed again.
fn settle(dispute: Dispute, side: Side) {
  // The other tab may have undone its change while the question was open.
  if not @held.has(dispute.key) { return }

  @disputes.retain(it => it.key != dispute.key)
  @replaceable[dispute.key] = [dispute.theirs]
  if side == :theirs {
    @held[dispute.key] = dispute.theirs
    @outside_changes += 1
  }

  compare_and_send()
}
