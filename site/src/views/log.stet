// A session's entries, oldest first.
import icons { Icon }
import ../rules/session { Entry, Event, Session }
import ../rules/stopwatch { clock_text }
import ../rules/wording { headline, mark_label }
import ../state/desk
import ./entry_dialog { EditEntry }

pub view SessionLog(session: Session) {
  if session.entries.is_empty() {
    <p class="muted">"Every tap and note appears here, with its time."</p>
  }
  <ol class="bare-list log" aria-label="Log" tabindex="-1">
    for entry in session.entries {
      <li class={tone(entry.event)}>
        <time>{clock_text(entry.at)}</time>
        <span class="mark"><Icon name={icon_for(entry.event)}/></span>
        <div class="entry">
          <EntryWords entry={entry}/>
          if entry.problem is some(problem) {
            <p class="filed">{desk.study.problem_title(problem)}</p>
          }
        </div>
        <span class="edit"><EditEntry session={session} entry={entry}/></span>
      </li>
    }
  </ol>
}

pub view EntryWords(entry: Entry) {
  match entry.event {
    :quote => <p class="quotation">"“{entry.text}”"</p>
    :note => <p>{entry.text}</p>
    else => {
      <p>{headline(desk.study, entry.event)}</p>
      if not entry.text.is_empty() { <p class="muted">{entry.text}</p> }
    }
  }
  if entry.mark is some(mark) { <p class="marked">{mark_label(mark)}</p> }
}

fn tone(event: Event) -> Literal {
  match event {
    :start(_) | :start_over(_) => "started"
    :hint(_) => "result-aided"
    :finish(_, :completed) => "result-unaided"
    :finish(_, :gave_up) | :stumble(_) => "result-gave_up"
    :visit(_) => "visited"
    :note | :quote => "written"
  }
}

fn icon_for(event: Event) -> icons.Drawing {
  match event {
    :start(_) => icons.play
    :start_over(_) => icons.rotate_ccw
    :hint(_) => icons.lightbulb
    :finish(_, :completed) => icons.check
    :finish(_, :gave_up) => icons.flag
    :visit(_) => icons.arrow_right
    :stumble(_) => icons.zap
    :note => icons.sticky_note
    :quote => icons.quote
  }
}
