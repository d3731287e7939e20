// The studies that this browser has saved, and which of them the address has open.
import page
import router
import storage
import ../rules/study { Study }

pub table Section | label: Str {
  plan            | "Plan"
  console         | "Console"
  sessions        | "Sessions"
  problems        | "Problems"
  report          | "Report"
}

live saved = storage.records<Study>("studies", on.outside_change: @outside_changes += 1)

// How many times another tab has saved a study since this one opened.
pub var outside_changes = 0

pub live is_loading = @saved.is_loading
pub live studies = @saved.all
pub live unreadable_count = @saved.unreadable.size

// These are in the query string, so that any host of plain files can serve the page.
pub live open_key = router.query("study") else ""
pub live section = Section.from_name(router.query("show") else "") else :plan

pub fn address(key: Str, shown: Section) -> Href { "/?study={key}&show={shown.name}" }

pub fn show(shown: Section) { router.push(address(@open_key, shown)) }

pub fn add(study: Study, shown: Section) {
  key = page.uuid()
  save(key, study)
  router.push(address(key, shown))
}

pub fn save(key: Str, study: Study) { @saved.set(key, study) }

pub fn remove(key: Str) { @saved.remove(key) }
