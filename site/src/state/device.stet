// The studies in the browser's storage, which every tab shares.
import json
import storage
import ../rules/study { Study }
import ./recovery

// What there is under a study's key. A study is absent before it's made, and once it's deleted.
pub type Version = present(Study) | absent

pub fn Version.study(self) -> read Study? {
  if self is :present(study) { study } else { none }
}

live records = storage.records<Study>("studies", on.outside_change: recovery.hear_other_tab())

// These show what was sent at once, even if saving it has failed.
pub live studies = @records.all

pub live is_loading = @records.is_loading
pub live unreadable_count = @records.unreadable.size
pub live is_saved = @records.is_saved
pub live has_failed = @records.has_failed

pub fn version_of(key: Str) -> Version { :present(@records.all.get(key) else return :absent) }

pub fn send(key: Str, take version: Version) {
  match take version {
    :present(study) => @records.set(key, study)
    :absent => @records.remove(key)
  }
}

type Unreadable {}

// What's really stored, whatever this tab has sent.
pub fn read_stored(key: Str) -> Version {
  file = match await Storage.get_file("studies/{key}") {
    :found(found) => found
    :missing => return :absent
    :failed(_) => fail Unreadable {}
  }

  text = (await Files.read_text(file)) else fail Unreadable {}
  :present(json.try_decode<Study>(text) else fail Unreadable {})
}
