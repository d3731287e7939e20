// The page's address, which says what study is open and which of its sections is on show.
import router

pub table Section | label: Str {
  plan            | "Plan"
  console         | "Console"
  sessions        | "Sessions"
  problems        | "Problems"
  report          | "Report"
}

// These are in the query string, so that any host of plain files can serve the page.
pub live open_key = router.query("study") else ""
pub live section = Section.from_name(router.query("show") else "") else :plan

pub fn link(key: Str, shown: Section) -> Href { "/?study={key}&show={shown.name}" }

pub fn open(key: Str, shown: Section) { router.push(link(key, shown)) }

pub fn show(shown: Section) { open(@open_key, shown) }

// Puts this study in the open one's place, with no step for Back.
pub fn switch_to(key: Str) { router.replace(link(key, @section)) }
