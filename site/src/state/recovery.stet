// Recovering from a failed save, without erasing what another tab has saved since.
//
// The device keeps whatever it has failed to save, and writes all of that with the next change to
// any study, whatever is stored by then. So after a failure, changes are held back until
// `compare_and_send` has seen what they would replace.
import browser
import page
import widgets/toasts
import ../rules/study { Study }
import ./address
import ./device { Version }

// How far this tab's changes to a study have got.
type Stage =
  // The device has them, and may yet fail to save them.
  | sent
  // They wait for a comparison with what's stored.
  | held(mine: Version)
  // Another tab has saved the study meanwhile, so they wait for a choice.
  | disputed(mine: Version, theirs: Version)

// `replaceable` has the versions that the changes may replace unasked: the one that they were made
// from, and any of this tab's that may have been stored since.
data Unsaved { stage: Stage, replaceable: List<Version> }

var unsaved = Map<Text, Unsaved>()

// This tab's versions that the device hasn't been given, whether they're disputed or not.
pub live held: Map<Text, Version> = {
  var found = Map<Text, Version>()
  for key, change in @unsaved {
    if change.stage is :held(mine) | :disputed(mine, _) { found[key] = mine }
  }

  found
}

pub data Dispute { key: Text, theirs: Version }

pub live disputes: List<Dispute> = {
  var found = List<Dispute>()
  for key, change in @unsaved {
    if change.stage is :disputed(_, theirs) { found.push(Dispute { key, theirs }) }
  }

  found
}

// How many times this tab has taken in another tab's work.
pub var outside_changes = 0

fn my_version(key: Str) -> Version { @held.get(key) else device.version_of(key) }

pub fn send_or_hold(key: Str, take version: Version) {
  forget_saved_changes()
  if not @unsaved.has(key) {
    @unsaved[key] = Unsaved { stage: :sent, replaceable: [device.version_of(key)] }
  }

  has_failed = device.has_failed
  edit change = @unsaved.get(key) else panic("it was just added")
  if change.stage is :sent and not has_failed {
    change.replaceable.push(version)
    device.send(key, version)
    return
  }

  if edit change.stage is :disputed(mine, _) {
    mine = version
  } else {
    change.stage = :held(version)
  }

  compare_and_send()
}

fn forget_saved_changes() {
  if device.is_saved { @unsaved.retain((_, change) => change.stage is not :sent) }
}

pub fn hear_other_tab() {
  @outside_changes += 1
  if device.has_failed or not @held.is_empty() { compare_and_send() }
}

action compare_and_send() {
  restart if running

  forget_saved_changes()
  stored = (await read_stored_versions()) catch _ {
    // After a failed save, the page is already saying so.
    if not device.has_failed { toasts.show("Your changes couldn't be saved.", kind: :error) }
    return
  }

  for key, version in stored { compare(key, version) }
  send_undisputed()
}

fn read_stored_versions() -> Map<Text, Version> {
  var stored = Map<Text, Version>()
  for key in @unsaved.keys() { stored[key] = await device.read_stored(key) }
  stored
}

// Opens a dispute if what's stored is another tab's work, and otherwise ends any that there was.
fn compare(key: Str, stored: Version) {
  mine = my_version(key)

  // The changes may have been saved while the device was being read.
  edit change = @unsaved.get(key) else return
  if stored == mine or change.replaceable.has(stored) {
    change.replaceable = [stored, mine]
    if change.stage is :disputed(_, _) { change.stage = :held(mine) }
  } else if change.stage != :disputed(mine, stored) {
    // Leaving an unchanged dispute alone saves the page a comparison of whole studies at each tap.
    change.stage = :disputed(mine, stored)
  }
}

fn send_undisputed() {
  undisputed = @unsaved.keys().filter(key => @unsaved.get(key)?.stage is some(:held(_)))
  if undisputed.is_empty() { return }

  // A failed save can't be taken back, only replaced by what's already there.
  if device.has_failed {
    for dispute in @disputes { device.send(dispute.key, dispute.theirs) }
  }

  for key in undisputed {
    device.send(key, my_version(key))
    @unsaved[key].stage = :sent
  }
}

// The device has the browser ask about what it was sent, but doesn't know what's held.
task ask_before_closing {
  run while not @held.is_empty()

  window.on_beforeunload(closing => closing.prevent_default())
  await sleep(forever)
}

pub type Side = mine | theirs

// A claim in app.stet has every call of this follow a yes. It can't ask that of `settle`, since
// Keep both settles a dispute too, and loses nothing.
pub fn keep_only(dispute: Dispute, side: Side) { settle(dispute, side) }

// This tab's version becomes a study of its own, so each tab goes on with what it shows.
pub fn keep_both(dispute: Dispute) {
  :present(mine) = my_version(dispute.key) else panic("both tabs have a version")
  key = page.uuid()
  send_or_hold(key, :present(Study { ..mine, title: "{mine.title} (copy)" }))
  settle(dispute, :theirs)
  if address.open_key == dispute.key { address.switch_to(key) }
}

// The choice covers only the version that was asked about, so a later one is disputed again.
fn settle(dispute: Dispute, side: Side) {
  // The other tab may have undone its change while the question was open.
  mine = @held.get(dispute.key) else return

  kept = if side == :mine { mine } else { dispute.theirs }
  @unsaved[dispute.key] = Unsaved { stage: :held(kept), replaceable: [dispute.theirs] }
  if side == :theirs { @outside_changes += 1 }
  compare_and_send()
}
