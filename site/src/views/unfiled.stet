// Stumbles, hints and notes that aren't under a problem yet.
import ../rules/position { Step, steps }
import ../rules/session { Session }
import ../rules/stopwatch { clock_text }
import ../state/desk
import ./entry_dialog { EditEntry }
import ./log { EntryWords }

fn unfiled(session: Session) -> List<Step> {
  steps(session).filter(step => step.entry.problem is none and step.entry.event.can_be_filed())
}

pub view Unfiled() {
  live count = desk.study.sessions.sum(session => unfiled(session).size)

  <section class="panel">
    <h2>"Not filed yet " <span class="badge">"{@count}"</span></h2>
    <p class="muted">"Hints, stumbles and notes wait here until you file them under a problem."</p>
    <ul class="list unfiled" tabindex="-1">
      for session in desk.study.sessions {
        for step in unfiled(session) key step.entry.id {
          <li>
            <div>
              <EntryWords entry={step.entry}/>
              <small>
                "{session.participant} · {clock_text(step.entry.at)}"
                if step.position.screen is some(screen) { " · {desk.study.screen_name(screen)}" }
              </small>
            </div>
            <EditEntry session={session} entry={step.entry}/>
          </li>
        }
      }
    </ul>
  </section>
}
