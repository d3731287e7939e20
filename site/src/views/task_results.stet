// The report's table of unaided completion.
import fields
import extra/data_table { column }
import ../rules/completion { TaskResult, count_with, unaided_rate }
import ../rules/rate { Rate }
import ../rules/stopwatch { clock_text }
import ../rules/study { Study, Task }
import ../rules/timing { median_time }
import ./result_badge { ResultLegend }

// What the table sorts by. `number` is the task's place in the plan, from 1.
data Row { number: Int, title: Text, unaided: F64?, median: Int? }
pub Row is fields.Fields

fn row_for(study: Study, index: Int) -> Row {
  task = study.tasks[index]
  Row {
    number: index + 1,
    title: task.title,
    unaided: unaided_rate(study.sessions, task.id).fraction(),
    median: median_time(study.sessions, task.id),
  }
}

pub view TaskResults(study: Study) {
  live rows = List.filled_by(study.tasks.size, index => row_for(study, index))
  live columns = [
    column("title", "Task", cell_class: "wrap"),
    column("results", "How it went", width: 380, has_data: false),
    column("unaided", "Unaided", width: 140),
    column("median", "Median time", width: 130),
  ]
  live table = data_table.table(@rows, row => "{row.number}", @columns, is_paged: false)

  <section class="panel">
    <div class="row">
      <h2>"Unaided completion"</h2>
      <ResultLegend/>
    </div>
    <data_table.Table table={@table} label="Tasks" empty="The plan has no tasks.">
      view cell(row, field) {
        task = study.tasks.get(row.number - 1) else return
        match field {
          "title" => <strong>{row.title}</strong>
          "results" => <ResultBar study={study} task={task}/>
          "unaided" => <Unaided rate={unaided_rate(study.sessions, task.id)}/>
          else => <span class="median">{row.median.map(clock_text) else "–"}</span>
        }
      }
    </data_table.Table>
    <small class="muted">
      "Rates are out of those who tried the task. Times are of those who completed it."
    </small>
  </section>
}

view Unaided(rate: Rate) {
  <span class="unaided">
    <span class="muted">"{rate.text()} · "</span><strong>{rate.percent()}</strong>
  </span>
}

// The whole bar stands for every participant, so a task that some never tried has a shorter one.
view ResultBar(study: Study, task: Task) {
  <div class="results">
    for kind in TaskResult.all if kind != :not_tried {
      count = count_with(study.sessions, task.id, kind)
      if count == 0 { continue }
      <span
        role="img"
        aria-label="{kind.label}: {count}"
        data-tip={kind.label}
        class="result-{kind.name}"
        style.width="{count * 100 / study.sessions.size}%"
      >
        "{count}"
      </span>
    }
  </div>
}
