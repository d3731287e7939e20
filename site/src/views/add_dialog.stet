// Adding to a log what its recording shows.
import icons { Icon }
import unicode
import widgets/dialog
import ../rules/additions { add_entry, add_meeting }
import ../rules/ids { ScreenId, TaskId }
import ../rules/position { Position, position_at }
import ../rules/problems { known_problem }
import ../rules/refusal { Refusal }
import ../rules/session { Event, Logged, Session, Sign }
import ../rules/stays { Stay }
import ../rules/stopwatch { clock_text, read_clock }
import ../rules/study { Problem }
import ../state/console
import ../state/desk
import ./entry_fields { FilingField, ScreenField, SignField, TaskField, TimeField }

// What the dialog may ask for, besides the time and the words.
type Field = task | problem | screen | sign | filing

table Kind   | label: Str            | fields: [Field] {
  start      | "Started a task"      | [:task]
  start_over | "Started a task over" | [:task]
  hint       | "Hint"                | [:task, :filing]
  completed  | "Completed a task"    | [:task]
  gave_up    | "Gave up a task"      | [:task]
  visit      | "Reached a screen"    | [:screen]
  stumble    | "Sign of trouble"     | [:sign, :filing]
  meeting    | "Met a problem"       | [:problem, :screen]
  note       | "Note"                | [:filing]
  quote      | "Quote"               | [:filing]
}

pub view AddEntry(session: Session) {
  var is_open = false

  <button class="ghost small" on.click={@is_open = true}>
    <Icon name={icons.plus}/>"Add entry"
  </button>
  if @is_open {
    <AddDialog key={session.id} session={session} on.close={@is_open = false}/>
  }
}

// From Look again, it starts with a problem and a stay on one of its screens.
pub view AddDialog(session: Session, suspected: Problem? = none, stay: Stay? = none, on.close) {
  var time: Text = stay.map(it => clock_text(it.from)) else ""
  var kind: Kind = if suspected is none { :note } else { :meeting }
  var picked_task: TaskId? = none
  var picked_screen: ScreenId? = stay?.screen
  var sign = Sign.hesitated
  var typed_problem: Text? = none
  var filed_title = ""
  var text = ""

  // Another tab may rename the problem, which mustn't make a new one of its old name.
  live met_title: Text = @typed_problem else (suspected?.title else "")

  // Until a task or a problem's screen is picked, it follows the time.
  live place = read_clock(unicode.trim(@time)).map(at => position_at(session, at)) else Position {}
  live task: TaskId? = if @picked_task is not none { @picked_task } else { @place.task }
  live known = if @kind == :meeting { known_problem(desk.study, @met_title) } else { none }
  live screens: List<ScreenId> = @known?.screens else desk.study.screens.map(it => it.id)
  live screen: ScreenId? = offer_screen()

  // A pick comes first, while it's one of the screens on offer. Only a problem's screen is guessed,
  // as the one where they were at that time. If a known problem doesn't happen there, the guess is
  // the first of its screens that they ever reached, or failing that its first.
  fn offer_screen() -> ScreenId? {
    if @screens.any(it => @picked_screen == it) { return @picked_screen }
    if @kind != :meeting { return none }
    if @known is none or @screens.any(it => @place.screen == it) { return @place.screen }
    @screens.first_where(it => session.has_reached(it)) else try @screens.first()
  }

  fn chosen_task() -> TaskId { @task else fail Refusal.unchosen_task }

  // The one entry that's added. A problem met has none, since it may need its screen added too.
  fn happened() -> Event? {
    match @kind {
      :start => :start(chosen_task())
      :start_over => :start_over(chosen_task())
      :hint => :hint(chosen_task())
      :completed => :finish(chosen_task(), :completed)
      :gave_up => :finish(chosen_task(), :gave_up)
      :visit => :visit(@screen else fail Refusal.unchosen_screen)
      :stumble => :stumble(@sign)
      :meeting => none
      :note => :note
      :quote => :quote
    }
  }

  fn save() {
    is_saved = desk.change("add an entry", it => {
      at = console.read_time(session, @time)
      if happened() is some(event) {
        add_entry(edit it, session.id, Logged { at, event }, @text, @filed_title)
      } else {
        add_meeting(edit it, session.id, at, @met_title, @screen else fail Refusal.no_screen, @text)
      }
    })

    if is_saved { on.close() }
  }

  <dialog.AlertDialog aria-label="Add to {session.participant}'s log" on.close={on.close()}>
    <form on.submit={save()}>
      <hgroup><h2>"Add entry"</h2><p>"To {session.participant}'s log"</p></hgroup>
      <TimeField autofocus session={session} text={@time} on.type={@time = value}/>
      <label>
        "What happened"
        <select value={edit @kind}>
          for choice in Kind.all { <option value={choice.name}>{choice.label}</option> }
        </select>
      </label>
      if @kind.fields.has(:task) {
        <TaskField is_hint={@kind == :hint} chosen={@task} on.choose={@picked_task = value}/>
      }
      if @kind.fields.has(:problem) {
        <FilingField
          label="Problem"
          session={session}
          title={@met_title}
          on.type={@typed_problem = value}
        />
      }
      if @kind.fields.has(:screen) {
        <ScreenField screens={@screens} chosen={@screen} on.choose={@picked_screen = value}/>
      }
      if @kind.fields.has(:sign) { <SignField chosen={@sign} on.choose={@sign = value}/> }
      if @kind.fields.has(:filing) {
        <FilingField session={session} title={@filed_title} on.type={@filed_title = value}/>
      }
      <label>"Words" <textarea value={edit @text}></textarea></label>
      <footer>
        <button type="button" on.click={on.close()}>"Cancel"</button>
        <button class="primary">"Save"</button>
      </footer>
    </form>
  </dialog.AlertDialog>
}
