// The console's buttons for stumbles, and for each problem that's known so far.
import ../rules/session { Session, Sign }
import ../rules/study { Problem, Screen }
import ../state/console
import ../state/cursor { Spot }
import ../state/desk
import ../state/notepad

pub view TroublePad(session: Session) {
  <section class="panel">
    <h2 class="eyebrow">"Sign of trouble"</h2>
    <div class="signs">
      for sign in Sign.all if sign != :trouble {
        <button class="plain pad" on.click={console.stumble(sign)}>{sign.label}</button>
      }
    </div>
    <h2 class="eyebrow">"Problem met"</h2>
    <NewProblem/>
    if desk.study.problems.is_empty() {
      <p class="muted">
        "Name a problem once, and it's a button here for everyone who comes after."
      </p>
    }
    <KnownProblems session={session}/>
  </section>
}

// A few buttons keep their places as the screen changes, so that a hand can learn them. Once there
// isn't room for them all, those of the current screen come first.
view KnownProblems(session: Session) {
  live screens = desk.study.screens
  live is_crowded = desk.study.problems.sum(it => it.screens.size) > 8 or @screens.size > 12
  live here = console.place.screen

  task scroll_back {
    restart on @here

    Window.scroll("known-problems", 0, 0)
  }

  <div id="known-problems" class="known">
    <div class="problems">
      <ProblemButtons
        screens={@screens.filter(it => not @is_crowded or @here == it.id)}
        session={session}
      />
    </div>
    if @is_crowded {
      <div class="problems elsewhere">
        <ProblemButtons screens={@screens.filter(it => @here != it.id)} session={session}/>
      </div>
    }
  </div>
}

view ProblemButtons(screens: [Screen], session: Session) {
  for screen in screens {
    for problem in desk.study.problems if problem.screens.has(screen.id) {
      <ProblemButton problem={problem} screen={screen} session={session}/>
    }
  }
}

view ProblemButton(problem: Problem, screen: Screen, session: Session) {
  <button
    class="plain pad problem"
    class.here={console.place.screen == screen.id}
    aria-label="{problem.title}, on {screen.name}"
    on.click={console.meet(problem.id, screen.id)}
  >
    <span class="title">{problem.title}</span>
    <small>
      {screen.name}
      if session.has_evidence_of(problem.id) { <b class="met">" · met"</b> }
    </small>
  </button>
}

view NewProblem() {
  live placeholder: Text = match notepad.problem_screen {
    some(screen) => "New problem on {desk.study.screen_name(screen)}"
    none => "Tap a screen, and then name a problem on it"
  }

  <form class="inline-form" on.submit={if notepad.save_problem() { cursor.hand_keys_back() }}>
    <input
      id={Spot.new_problem.id}
      aria-label="New problem"
      placeholder={@placeholder}
      autocomplete="off"
      value={notepad.new_problem.text}
      on.input={notepad.type_problem(value)}
      on.blur={cursor.hear_blur(:new_problem)}
    />
    <button disabled={notepad.new_problem.text.is_blank()}>"Add"</button>
  </form>
}
