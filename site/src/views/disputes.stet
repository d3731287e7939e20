// Asks what to keep when two tabs differ. It isn't a dialog, so that a session can go on meanwhile.
import widgets/dialog
import ../state/recovery { Dispute, Side }
import ../state/sheets
import ../state/shelf

pub view Disputes() {
  for dispute in recovery.disputes key dispute.key { <Question dispute={dispute}/> }
}

view Question(dispute: Dispute) {
  live mine = shelf.studies.get(dispute.key)
  live title: Text = @mine?.title else (dispute.theirs.study()?.title else "")

  task come_into_sight { Window.scroll("html", 0, 0) }

  <div role="alert" class="alert warning dispute no-print">
    <p>
      <strong>"“{@title}” differs between two tabs. Which should be kept?"</strong>
      if @mine is none {
        " This tab couldn't delete it, and another has changed it since."
      } else {
        " Another tab has {if dispute.theirs is :absent { "deleted" } else { "changed" }} it since a "
        "save failed here. You can go on, but your changes to it aren't saved until you choose."
      }
    </p>
    <div class="row">
      if @mine is not none and dispute.theirs is :present(_) {
        <button class="primary" on.click={keep_both(dispute)}>"Keep both"</button>
      }
      <button on.click={ask_to_keep(dispute, :mine)}>"Keep this tab's"</button>
      <button on.click={ask_to_keep(dispute, :theirs)}>"Keep the other tab's"</button>
    </div>
  </div>
}

// A sheet is stored under its study's key, and the copy gets a new key. So what's half typed is
// stored again once the copy is open, or it would stay behind with the other tab's version.
fn keep_both(dispute: Dispute) {
  half_typed = copy sheets.current
  recovery.keep_both(dispute)
  sheets.keep(half_typed)
}

action ask_to_keep(dispute: Dispute, side: Side) {
  skip if running

  (kept, lost) = if side == :mine {
    ("this tab's", "the other tab has saved")
  } else {
    ("the other tab's", "this tab hasn't saved")
  }

  if await dialog.confirm(
    "Keep only {kept} version?",
    detail: "What {lost} is lost. This can't be undone.",
    accept: "Keep only that",
    is_destructive: true,
  ) {
    recovery.keep_only(dispute, side)
  }
}
