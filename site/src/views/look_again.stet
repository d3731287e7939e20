// Who may have met a problem unnoticed, and when they were on its screens.
import widgets/dialog
import ../rules/ids { SessionId }
import ../rules/session { Session }
import ../rules/stays { Stay, stays_on, worth_another_look }
import ../rules/stopwatch { clock_text }
import ../rules/study { Problem }
import ../state/console
import ../state/desk
import ./add_dialog { AddDialog }

pub view LookAgain(problem: Problem, on.close) {
  var chosen: (SessionId, Stay)? = none
  live sessions = worth_another_look(desk.study.sessions, problem)
  live screens = desk.study.screen_names(problem.screens).join(" or ")

  <dialog.Dialog aria-label="Look again" on.close={on.close()}>
    <div class="stack">
      <hgroup><h2>"Look again"</h2><p>{problem.title}</p></hgroup>
      if @sessions.is_empty() {
        <p class="empty">
          "There's nobody who reached {@screens} and has nothing filed under this problem."
        </p>
      } else {
        <p class="muted">
          "These people reached {@screens} and have nothing filed under this problem. "
          "If a recording shows that they met it, choose that stay."
        </p>
      }
      <ul class="list candidates" tabindex="-1">
        for session in @sessions {
          <Stays session={session} problem={problem} on.choose={@chosen = (session.id, value)}/>
        }
      </ul>
      <footer class="row">
        <button type="button" class="end" on.click={on.close()}>"Done"</button>
      </footer>
    </div>
  </dialog.Dialog>
  if @chosen is some((id, stay)) and desk.study.session(id) is some(session) {
    <AddDialog
      key={id}
      session={session}
      suspected={copy problem}
      stay={stay}
      on.close={@chosen = none}
    />
  }
}

view Stays(session: Session, problem: Problem, on.choose: Stay) {
  live until = console.latest_time(session)

  <li>
    <strong>{session.participant}</strong>
    <div class="row stays">
      for index, stay in stays_on(session, problem.screens, @until) key index {
        place = if problem.screens.size > 1 {
          " on {desk.study.screen_name(stay.screen)}"
        } else {
          ""
        }
        label = "{clock_text(stay.from)} to {clock_text(stay.to)}{place}"
        <button
          class="small"
          aria-label="{session.participant}, {label}"
          on.click={on.choose(stay)}
        >
          {label}
        </button>
      }
    </div>
  </li>
}
