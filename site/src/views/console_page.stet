// Where a session is started and recorded.
import avatar { Avatar }
import icons { Icon }
import ../rules/participants { suggested_name }
import ../rules/session { Session }
import ../rules/stopwatch { clock_text }
import ../state/address
import ../state/console
import ../state/cursor { Spot }
import ../state/desk
import ../state/keys
import ../state/notepad
import ./add_dialog { AddEntry }
import ./composer { Composer }
import ./finder { Finder }
import ./key_help { KeyHelp }
import ./log { SessionLog }
import ./screen_pad { ScreenPad }
import ./task_pad { TaskPad }
import ./timeline { Timeline }
import ./trouble_pad { TroublePad }

pub view ConsolePage() {
  if console.current is some(session) {
    <LiveSession key={session.id} session={session}/>
  } else {
    <NextParticipant/>
  }
}

view NextParticipant() {
  var name = ""
  live suggested = suggested_name(desk.study)

  <main class="flow narrow">
    <hgroup>
      <h1>"Who's next?"</h1>
      <p class="ready">
        "The console has buttons for {desk.study.tasks.size.with_noun("task", "tasks")}, "
        "{desk.study.screens.size.with_noun("screen", "screens")} and "
        "{desk.study.problems.size.with_noun("known problem", "known problems")}."
      </p>
    </hgroup>
    if desk.study.tasks.is_empty() {
      <p>
        "A session needs at least one task. "
        <a href={address.link(address.open_key, :plan)}>"Add one to the plan."</a>
      </p>
    } else {
      <form
        class="panel"
        on.submit={console.begin(if @name.is_blank() { @suggested } else { @name })}
      >
        <label>
          "Participant"
          <input autofocus autocomplete="off" placeholder={@suggested} value={edit @name}/>
        </label>
        <small class="muted">
          "If you're recording, start both together, and the notes' times will match the video's."
        </small>
        <button class="primary begin"><Icon name={icons.play}/>"Start session"</button>
      </form>
    }
  </main>
}

view LiveSession(session: Session) {
  // Escape leaves a field, so that single keys are shortcuts again.
  <main
    class="console"
    id={Spot.console.id}
    tabindex="-1"
    on.keydown.escape={cursor.go_to(:console)}
  >
    <div class="bar">
      <Avatar name={session.participant}/>
      <h1>{session.participant}</h1>
      <span role="timer" class="clock" class.running={console.is_running}>
        {clock_text(console.elapsed)}
      </span>
      <Timeline
        study={desk.study}
        session={session}
        length={console.elapsed}
        scale={max(console.elapsed, 300)}
      />
      <div class="row end">
        <KeyHelp/>
        if keys.overlay == :finder { <Finder/> }
        <button class="pause" on.click={console.pause_or_resume()}>
          if console.is_running {
            <Icon name={icons.pause}/>"Pause"
          } else {
            <Icon name={icons.play}/>"Resume"
          }
        </button>
        <button class="primary" on.click={notepad.end_session()}>"End session"</button>
      </div>
    </div>
    <div class="column"><TaskPad session={session}/></div>
    <div class="column"><ScreenPad/><TroublePad session={session}/></div>
    <section class="panel notes">
      <div class="row"><h2 class="eyebrow">"Log"</h2><AddEntry session={session}/></div>
      <div class="scroller" follow={session.entries.size}><SessionLog session={session}/></div>
      <Composer/>
    </section>
  </main>
}
