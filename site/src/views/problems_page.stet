// Where problems are tidied between sessions.
import fields
import icons { Icon }
import extra/data_table { column }
import ../rules/ids { ProblemId }
import ../rules/ranking { evidence_count, rate_of }
import ../rules/study { Problem, Study }
import ../state/desk
import ./icon_button { IconButton }
import ./look_again { LookAgain }
import ./merge_dialog { MergeDialog }
import ./problem_dialog { ProblemDialog }
import ./unfiled { Unfiled }

data Row { id: Int, title: Text, screens: Text, met: Int, reached: Int, entries: Int }
pub Row is fields.Fields

fn row_for(study: Study, problem: Problem) -> Row {
  rate = rate_of(study.sessions, problem)
  Row {
    id: Int(problem.id),
    title: problem.title,
    screens: study.screen_names(problem.screens).join(", "),
    met: rate.count,
    reached: rate.out_of,
    entries: evidence_count(study.sessions, problem),
  }
}

pub view ProblemsPage() {
  <main class="flow">
    <header>
      <hgroup>
        <h1>"Problems"</h1>
        <p>"Names that were typed in a hurry often turn out to mean the same thing."</p>
      </hgroup>
    </header>
    <ProblemTable/>
    <Unfiled/>
  </main>
}

view ProblemTable() {
  var is_merging = false
  var editing: Problem? = none
  var looking_at: ProblemId? = none

  live rows = desk.study.problems.map(problem => row_for(desk.study, problem))

  // problems_page.css picks Problem and Recordings by these labels.
  live columns = [
    column("title", "Problem", cell_class: "wrap"),
    column("screens", "Screen", width: 116, cell_class: "wrap"),
    column("met", "Met it", width: 84),
    column("reached", "Reached its screen", width: 156),
    column("entries", "Entries", width: 90),
    column("recordings", "Recordings", width: 104, has_data: false),
    data_table.actions_column("Edit", width: 48),
  ]

  // Sorting by screen puts likely duplicates side by side.
  live table = data_table.table(
    @rows,
    row => "{row.id}",
    @columns,
    default_sort: "screens",
    is_paged: false,
    selectable: true,
  )
  live ticked = desk.study.problems.filter(problem => @table.selected.has("{Int(problem.id)}"))
  live is_in_session = desk.study.open_session is not none

  <section class="panel">
    <div class="row">
      <p class="muted">
        if @is_in_session {
          "Problems can be merged once this session has ended."
        } else {
          "Tick two problems to merge them."
        }
      </p>
      <button
        class="primary"
        disabled={@is_in_session or @ticked.size != 2}
        on.click={@is_merging = true}
      >
        <Icon name={icons.merge}/>"Merge…"
      </button>
    </div>
    // With `in-pane`, the rows become cards on a tablet too, where the columns wouldn't fit.
    <data_table.Table
      table={@table}
      label="Problems"
      class="in-pane"
      empty="Problems that you name during a session are listed here."
    >
      view cell(row, field) {
        match field {
          "title" => <strong>{row.title}</strong>
          "recordings" => <button
            class="link"
            aria-label="Look again for {row.title}"
            on.click={@looking_at = ProblemId(row.id)}
          >
            "Look again"
          </button>
          "actions" => <IconButton
            icon={icons.pencil}
            verb="Edit"
            object={row.title}
            on.click={@editing = desk.study.problem(ProblemId(row.id))}
          />
          else => "{@table.cell_text(row, field)}"
        }
      }
    </data_table.Table>
    if @editing is some(problem) {
      <ProblemDialog key={problem.id} problem={problem} on.close={@editing = none}/>
    }
    if @looking_at is some(id) and desk.study.problem(id) is some(problem) {
      <LookAgain key={id} problem={problem} on.close={@looking_at = none}/>
    }
    if @is_merging and @ticked is [first, second] {
      <MergeDialog
        first={first}
        second={second}
        on.merged={@table.clear_selection()}
        on.close={@is_merging = false}
      />
    }
  </section>
}
