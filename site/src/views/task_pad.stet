// The console's buttons for tasks, hints and outcomes.
import icons { Icon }
import ../rules/completion { result_of }
import ../rules/session { Session }
import ../rules/study { Task }
import ../state/console
import ../state/desk
import ./result_badge { ResultBadge }

pub view TaskPad(session: Session) {
  live current: Task? = desk.study.tasks.first_where(task => console.place.task == task.id)

  // A key can start a task that's scrolled out of sight.
  task show_current {
    restart on console.place.task

    if @current is not none { Window.scroll_into_view("current-task") }
  }

  <section class="panel">
    <div class="row heading">
      <h2 class="eyebrow">"Task"</h2>
      <button class="ghost small" disabled={@current is none} on.click={console.start_over()}>
        <Icon name={icons.rotate_ccw}/>"Start over"
      </button>
    </div>
    <div class="tasks">
      for index, task in desk.study.tasks {
        <TaskButton number={index + 1} task={task} session={session}/>
      }
    </div>
    <div class="outcomes">
      <button
        class="plain pad hint result-aided"
        disabled={@current is none}
        on.click={console.hint()}
      >
        <Icon name={icons.lightbulb}/>"Hint given"
      </button>
      <button
        class="plain pad result-unaided"
        disabled={@current is none}
        on.click={console.finish(:completed)}
      >
        <Icon name={icons.check}/>"Completed"
      </button>
      <button
        class="plain pad result-gave_up"
        disabled={@current is none}
        on.click={console.finish(:gave_up)}
      >
        <Icon name={icons.flag}/>"Gave up"
      </button>
    </div>
    // This comes last, so that only a very long one moves a button.
    if @current is some(task) {
      if not task.prompt.is_empty() {
        <h3 class="eyebrow">"Read aloud"</h3>
        <p class="prompt">{task.prompt}</p>
      }
    } else {
      <p class="muted">"Tap a task as the participant begins it."</p>
    }
  </section>
}

view TaskButton(number: Int, task: Task, session: Session) {
  live hints = session.entries.count(entry => entry.event == :hint(task.id))

  <button
    id={if console.place.task == task.id { "current-task" }}
    class="plain pad task"
    aria-label={task.title}
    aria-pressed={console.place.task == task.id}
    on.click={console.start(task.id)}
  >
    <span class="ordinal">"{number}"</span>
    <span class="title">{task.title}</span>
    <span class="progress">
      if console.place.task_underway() == task.id {
        <span class="result underway">"Underway"</span>
      } else {
        <ResultBadge outcome={result_of(session, task.id)}/>
      }
      if @hints > 0 {
        <small class="muted">" {@hints.with_noun("hint", "hints")}"</small>
      }
    </span>
  </button>
}
