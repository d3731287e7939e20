// Every session on one time scale, and the details of one.
import icons { Icon }
import locale
import widgets/dialog
import widgets/menus { Menu, MenuItem }
import widgets/tabs
import widgets/toasts
import ../rules/completion { result_of }
import ../rules/detours { path }
import ../rules/ids { SessionId }
import ../rules/participants { remove_session, rename_participant }
import ../rules/recording { open_session }
import ../rules/session { Session }
import ../rules/stopwatch { clock_text }
import ../rules/study { Task }
import ../rules/timing { time_on_task }
import ../state/address
import ../state/desk
import ./add_dialog { AddEntry }
import ./log { SessionLog }
import ./name_dialog { NameDialog }
import ./result_badge { ResultBadge }
import ./route { Route }
import ./timeline { Timeline, TimelineLegend }

pub view SessionsPage() {
  var picked: SessionId? = none
  live sessions = desk.study.sessions
  live shown: Session? =
    @sessions.get(@sessions.find_where(it => @picked == it.id) else (@sessions.size - 1))
  live longest = @sessions.map(session => session.length()).max() else 0

  <main class="flow">
    <header>
      <hgroup>
        <h1>"Sessions"</h1><p>"Choose a participant to read back or correct their log."</p>
      </hgroup>
      <button class="primary" on.click={address.show(:console)}>
        if desk.study.open_session is none { "Next participant" } else { "Back to the console" }
      </button>
    </header>
    if @shown is some(shown) {
      <section class="panel">
        <div class="row"><h2>"Side by side"</h2><TimelineLegend/></div>
        <tabs.Tabs
          id="sessions"
          class="lanes"
          aria-label="Participants"
          is_vertical={true}
          items={@sessions.map(session => session.id)}
          selected={shown.id}
          on.select={@picked = value}
        >
          view label(id) {
            session = desk.study.session(id) else return
            <span class="name">{session.participant}</span>
            <Timeline
              study={desk.study}
              session={session}
              length={session.length()}
              scale={@longest}
            />
            <span class="length">{clock_text(session.length())}</span>
          }
        </tabs.Tabs>
      </section>
      <tabs.Panel id="sessions"><Details key={shown.id} session={shown}/></tabs.Panel>
    } else {
      <p class="empty">"Each session will be here, to read back and correct."</p>
    }
  </main>
}

view Details(session: Session) {
  <div class="details">
    <section class="panel">
      <div class="row">
        <hgroup><h2>{session.participant}</h2><p>{locale.date_time(session.began)}</p></hgroup>
        <SessionMenu session={session}/>
      </div>
      <ul class="list">
        for task in desk.study.tasks { <Journey session={session} task={task}/> }
      </ul>
    </section>
    <section class="panel">
      <div class="row"><h2>"Log"</h2><AddEntry session={session}/></div>
      <SessionLog session={session}/>
    </section>
  </div>
}

view Journey(session: Session, task: Task) {
  <li class="journey">
    <div>
      <strong>{task.title}</strong>
      <p class="path">
        <Route study={desk.study} screens={path(session, task.id)} during={copy task}/>
      </p>
    </div>
    <span class="standing">
      <ResultBadge outcome={result_of(session, task.id)}/>
      if session.has_started_over(task.id) { <small class="muted">"started over"</small> }
    </span>
    if time_on_task(session, task.id, session.length()) is some(seconds) {
      <time class="length">{clock_text(seconds)}</time>
    }
  </li>
}

view SessionMenu(session: Session) {
  var is_renaming = false

  fn reopen() {
    if desk.change("reopen a session", it => open_session(edit it, session.id, Clock.now())) {
      address.show(:console)
    }
  }

  fn rename(name: Str) {
    if desk.change("rename a participant", it => rename_participant(edit it, session.id, name)) {
      @is_renaming = false
    }
  }

  action ask_to_remove() {
    skip if running

    if await dialog.confirm(
      "Remove {session.participant}'s session?",
      detail: "Its log goes with it. Undo brings it back, but not after a reload.",
      accept: "Remove",
      is_destructive: true,
    ) {
      remove(session)
    }
  }

  <Menu class="ghost icon" aria-label="Session options">
    view label() { <Icon name={icons.ellipsis}/> }
    <MenuItem disabled={desk.study.open_session is not none} on.click={reopen()}>
      "Reopen on the console"
    </MenuItem>
    <MenuItem on.click={@is_renaming = true}>"Rename participant"</MenuItem>
    <MenuItem on.click={ask_to_remove()}>"Remove session"</MenuItem>
  </Menu>
  if @is_renaming {
    <NameDialog
      title="Rename participant"
      label="Name"
      current={session.participant}
      on.submit={rename(value)}
      on.close={@is_renaming = false}
    />
  }
}

fn remove(session: Session) {
  claim before remove_session(_, id) { id == session.id }

  desk.change("remove a session", it => remove_session(edit it, session.id))
  toasts.show("Removed {session.participant}'s session. Undo brings it back.")
}
