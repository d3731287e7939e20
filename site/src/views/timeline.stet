// A session at a glance: a block for each go at a task, and a mark for each hint and stumble.
import ../rules/completion { result_of }
import ../rules/session { Session }
import ../rules/stopwatch { clock_text }
import ../rules/study { Study }
import ../rules/timing { attempts }
import ../rules/wording { headline }
import ./result_badge { ResultLegend }

fn percent(seconds: Int, scale: Int) -> F64 { F64(seconds) * 100.0 / F64(max(scale, 1)) }

// The session has run for `length` seconds, and the whole width stands for `scale` seconds.
pub view Timeline(study: Study, session: Session, length: Int, scale: Int) {
  // The log says all of this in words.
  <span class="timeline" aria-hidden="true">
    <span class="track" style.width="{percent(length, scale)}%"></span>
    for index, attempt in attempts(session, length) key index {
      outcome = result_of(session, attempt.task)
      position = study.tasks.find_where(task => task.id == attempt.task) else continue
      <span
        class="attempt result-{outcome.name}"
        data-tip="{study.task_title(attempt.task)}: {outcome.label}"
        style.left="{percent(attempt.from, scale)}%"
        style.width="{percent(attempt.to - attempt.from, scale)}%"
      >
        "{position + 1}"
      </span>
    }
    for entry in session.entries if entry.event is :hint(_) | :stumble(_) {
      <span
        class={if entry.event is :hint(_) { "pin hinted" } else { "pin stumbled" }}
        data-tip="{clock_text(entry.at)} {headline(study, entry.event)}"
        style.left="{percent(entry.at, scale)}%"
      ></span>
    }
  </span>
}

pub view TimelineLegend() {
  <ResultLegend>
    <li><span class="hinted"></span>"Hint"</li>
    <li><span class="stumbled"></span>"Stumble"</li>
  </ResultLegend>
}
