// The console's buttons for screens.
import icons { Icon }
import ../rules/detours { is_off_route }
import ../rules/study { Task }
import ../state/console
import ../state/desk
import ./name_dialog { NameDialog }

pub view ScreenPad() {
  var is_adding = false
  live underway: Task? =
    desk.study.tasks.first_where(task => console.place.task_underway() == task.id)

  <section class="panel">
    <div class="row heading">
      <h2 class="eyebrow">"Screen reached"</h2>
      if @underway is some(task) and not task.route.is_empty() {
        <small class="muted end">"Dashed ones are detours"</small>
      }
    </div>
    <div class="screens">
      for screen in desk.study.screens {
        <button
          class="plain pad"
          class.detour={@underway is some(task) and is_off_route(task, screen.id)}
          aria-pressed={console.place.screen == screen.id}
          on.click={console.visit(screen.id)}
        >
          {screen.name}
        </button>
      }
      <button class="plain pad other" aria-label="Other screen" on.click={@is_adding = true}>
        <Icon name={icons.plus}/>"Other"
      </button>
    </div>
    if @is_adding {
      <NameDialog
        title="Another screen"
        label="Where have they got to?"
        accept="Log it"
        on.submit={if console.visit_new(value) { @is_adding = false }}
        on.close={@is_adding = false}
      />
    }
  </section>
}
