// The fields that adding an entry shares with correcting one.
import text_search
import widgets/combobox { Combobox }
import ../rules/ids { ScreenId, TaskId }
import ../rules/session { Session, Sign }
import ../rules/stopwatch { clock_text }
import ../state/console
import ../state/desk

pub view TimeField(session: Session, text: Str, on.type: Text, ...input) {
  <div class="field">
    <label for="entry-time">"Time"</label>
    <input
      id="entry-time"
      aria-describedby="entry-times"
      autocomplete="off"
      placeholder="m:ss"
      value={text}
      on.input={on.type(value)}
      ...
    />
    <small id="entry-times" class="muted">
      "From 0:00 to {clock_text(console.latest_time(session))}"
    </small>
  </div>
}

pub view TaskField(is_hint: Bool, chosen: TaskId?, on.choose: TaskId?) {
  <label>
    if is_hint { "Task that it helped with" } else { "Task" }
    <select value={chosen.map(id => Int(id))} on.change={on.choose(value.map(it => TaskId(it)))}>
      if chosen is none { <option value="">"Choose a task"</option> }
      for task in desk.study.tasks { <option value="{Int(task.id)}">{task.title}</option> }
    </select>
  </label>
}

pub view ScreenField(screens: [ScreenId], chosen: ScreenId?, on.choose: ScreenId?) {
  <label>
    "Screen"
    <select value={chosen.map(id => Int(id))} on.change={on.choose(value.map(it => ScreenId(it)))}>
      if chosen is none { <option value="">"Choose a screen"</option> }
      for id in screens {
        <option value="{Int(id)}">{desk.study.screen_name(id)}</option>
      }
    </select>
  </label>
}

pub view SignField(chosen: Sign, on.choose: Sign) {
  <label>
    "Sign"
    <select value={chosen} on.change={on.choose(value)}>
      for sign in Sign.all { <option value={sign.name}>{sign.label}</option> }
    </select>
  </label>
}

pub view FilingField(session: Session, title: Str, label: Str = "Filed under", on.type: Text) {
  live titles =
    desk.study.problems.map(it => it.title).filter(it => text_search.contains(it, title))

  <div class="field">
    <label for="filed">{label}</label>
    <Combobox
      id="filed"
      placeholder="Pick a problem, or name a new one"
      text={title}
      options={@titles}
      on.input={on.type(value)}
      on.pick={on.type(value)}
    >
      view row(option) { {option} }
    </Combobox>
    <small class="muted">"Filing it says that {session.participant} met the problem."</small>
  </div>
}
