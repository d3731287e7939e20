// What's half typed in each session. It's stored at every key, so that nothing which interrupts the
// note taker loses it, and apart from the study, so that Undo leaves it alone.
import json { Json }
import storage
import unicode
import ../rules/ids { ProblemId, ScreenId, SessionId }
import ../rules/stopwatch { Seconds }
import ./address
import ./console

pub data Jotting { text: Text = "", at: Seconds = 0, screen: ScreenId? = none }

pub fn Jotting.is_begun(self) -> Bool { not unicode.trim(@text).is_empty() }

pub type Topic = guessed | unfiled | chosen(ProblemId)

pub data Sheet {
  note: Jotting = Jotting {},
  new_problem: Jotting = Jotting {},
  topic: Topic = :guessed,
}

// The time of the later first letter, or 0 if nothing is begun.
pub fn Sheet.typed_at(self) -> Seconds { max(@note.at, @new_problem.at) }

// A session's id is given out again if its start is undone, so `began` tells the two apart.
data Owner { study: Text, session: SessionId, began: Moment }

data Kept is Json { owner: Owner, sheet: Sheet }

live kept = storage.slot("sheets", List<Kept>(), area: :unsent)

live open_owner: Owner? =
  console.current.map(it => Owner { study: address.open_key, session: it.id, began: it.began })

// The sheet of the session that's being recorded.
pub live current: Sheet = @kept.value.first_where(it => @open_owner == it.owner)?.sheet
  else Sheet {}

pub fn keep(sheet: Sheet) {
  owner = copy (@open_owner else return)
  @kept.change(all => {
    all.retain(it => it.owner != owner)
    if sheet != (Sheet {}) { all.push(Kept { owner, sheet }) }
  })
}

pub fn erase_for(study_key: Str) {
  @kept.change(all => all.retain(it => it.owner.study != study_key))
}
