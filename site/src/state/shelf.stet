// The saved studies, as this tab has them. Each has a key, by which the address opens it.
import page
import ../rules/study { Study }
import ./address { Section }
import ./device
import ./recovery

// What the device has, under any changes that are being held back from it.
pub live studies: Map<Text, Study> = {
  var shown = copy device.studies
  for key, version in recovery.held {
    match version {
      :present(study) => shown[key] = study
      :absent => _ = shown.swap_remove(key)
    }
  }

  shown
}

pub fn add(study: Study, shown: Section) {
  key = page.uuid()
  save(key, study)
  address.open(key, shown)
}

// Saving and removing are apart so that app.stet can claim who may do each, and when.
pub fn save(key: Str, study: Study) { recovery.send_or_hold(key, :present(study)) }

pub fn remove(key: Str) { recovery.send_or_hold(key, :absent) }
