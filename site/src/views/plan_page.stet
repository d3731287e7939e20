// Where the tasks and screens are set out before the first participant arrives.
import icons { Icon }
import extra/sortable { Sortable }
import ../rules/names { tidy_name }
import ../rules/plan
import ../rules/study { Screen, Task }
import ../state/address
import ../state/desk
import ./icon_button { IconButton }
import ./name_dialog { NameDialog }
import ./route { Route }
import ./task_dialog { TaskDialog }

pub view PlanPage() {
  var is_renaming = false

  fn rename(title: Str) {
    if desk.change("rename the study", it => it.title = tidy_name(title)) { @is_renaming = false }
  }

  <main class="flow">
    <header>
      <hgroup>
        <h1>{desk.study.title}</h1>
        <p>"Each task and screen here becomes a button on the console."</p>
      </hgroup>
      <div class="row">
        <button class="ghost" on.click={@is_renaming = true}>"Rename study"</button>
        if not desk.study.tasks.is_empty() {
          <button class="primary" on.click={address.show(:console)}>"Go to the console"</button>
        }
      </div>
    </header>
    <div class="plan"><Tasks/><Screens/></div>
    if @is_renaming {
      <NameDialog
        title="Rename study"
        label="Title"
        current={desk.study.title}
        on.submit={rename(value)}
        on.close={@is_renaming = false}
      />
    }
  </main>
}

view Tasks() {
  var is_adding = false
  var editing: Task? = none

  <section class="panel">
    <div class="row">
      <h2>"Tasks"</h2>
      <button class="end" class.primary={desk.study.tasks.is_empty()} on.click={@is_adding = true}>
        <Icon name={icons.plus}/>"Add a task"
      </button>
    </div>
    if desk.study.tasks.is_empty() {
      <p class="empty">"What will you ask people to do? Three to five tasks fill a session."</p>
    } else {
      <Sortable
        items={desk.study.tasks}
        id={task => task.id}
        name={task => task.title}
        label="Tasks"
        on.move={desk.change("move a task", it => plan.move_task(edit it, value))}
      >
        view row(task) { <TaskRow task={task} on.edit={@editing = task}/> }
      </Sortable>
    }
    if @is_adding {
      <TaskDialog key="new" task={none} on.close={@is_adding = false}/>
    }
    if @editing is some(task) {
      <TaskDialog key={task.id} task={task} on.close={@editing = none}/>
    }
  </section>
}

view TaskRow(task: Task, on.edit) {
  <div class="task">
    <h3>{task.title}</h3>
    if not task.prompt.is_empty() { <p class="muted">{task.prompt}</p> }
    <p class="route">
      if task.route.is_empty() {
        "No expected screens, so no detours"
      } else {
        <Route study={desk.study} screens={task.route}/>
      }
    </p>
  </div>
  <IconButton icon={icons.pencil} verb="Edit" object={task.title} on.click={on.edit()}/>
  <IconButton
    icon={icons.trash_2}
    verb="Remove"
    object={task.title}
    on.click={desk.change("remove a task", it => plan.remove_task(edit it, task.id))}
  />
}

view Screens() {
  var renaming: Screen? = none

  fn rename(screen: Screen, name: Str) {
    if desk.change("rename a screen", it => plan.rename_screen(edit it, screen.id, name)) {
      @renaming = none
    }
  }

  <section class="panel">
    <h2>"Screens"</h2>
    if desk.study.screens.is_empty() {
      <p class="muted">
        "List the places that someone might get to. You can add more during a session."
      </p>
    } else {
      <Sortable
        items={desk.study.screens}
        id={screen => screen.id}
        name={screen => screen.name}
        label="Screens"
        on.move={desk.change("move a screen", it => plan.move_screen(edit it, value))}
      >
        view row(screen) {
          <ScreenRow screen={screen} on.rename={@renaming = screen}/>
        }
      </Sortable>
    }
    <NewScreen/>
    if @renaming is some(screen) {
      <NameDialog
        title="Rename screen"
        label="Name"
        current={desk.study.screens.first_where(it => it.id == screen.id)?.name else screen.name}
        on.submit={rename(screen, value)}
        on.close={@renaming = none}
      />
    }
  </section>
}

view ScreenRow(screen: Screen, on.rename) {
  <span class="screen">{screen.name}</span>
  <IconButton icon={icons.pencil} verb="Rename" object={screen.name} on.click={on.rename()}/>
  <IconButton
    icon={icons.trash_2}
    verb="Remove"
    object={screen.name}
    on.click={desk.change("remove a screen", it => plan.remove_screen(edit it, screen.id))}
  />
}

view NewScreen() {
  var name = ""

  fn add() {
    typed = copy @name
    if desk.change("add a screen", it => { plan.screen_named(edit it, typed) }) { @name = "" }
  }

  <form class="inline-form" on.submit={add()}>
    <input aria-label="New screen" placeholder="New screen" autocomplete="off" value={edit @name}/>
    <button disabled={@name.is_blank()}>"Add"</button>
  </form>
}
