// The study that's open. Every change to it comes through here.
import widgets/toasts
import ../rules/refusal { Refusal }
import ../rules/study { Study }
import ./shelf

pub live has_study = shelf.studies.has(shelf.open_key)
pub live study: Study = shelf.studies.get(shelf.open_key) else Study { title: "" }

// Makes a change and saves it. One that's refused leaves the study as it was, and says why.
pub fn change(make_change: fn(edit Study) fails Refusal) -> ignorable Bool {
  var changed = copy @study
  make_change(edit changed) catch refusal {
    toasts.show(refusal.message, kind: :warning)
    return false
  }

  if changed != @study { shelf.save(shelf.open_key, changed) }
  true
}
