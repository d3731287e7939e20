import widgets/dialog
import widgets/toasts
import ../rules/merging { merge }
import ../rules/ranking { evidence_count, rate_of }
import ../rules/study { Problem, Study }
import ../state/desk
import ./findings { People }

// The dialog tries the merge on a copy, so what it promises is what will happen.
fn preview(take study: Study, kept: Problem, absorbed: Problem) -> (Study, Problem)? {
  merged = merge(edit study, kept, absorbed) catch _ { return none }
  (study, merged)
}

pub view MergeDialog(first: Problem, second: Problem, on.merged, on.close) {
  var keeps_first = true
  live kept = if @keeps_first { first } else { second }
  live absorbed = if @keeps_first { second } else { first }

  fn accept() {
    (into, from) = (copy @kept, copy @absorbed)
    if not desk.change("merge two problems", it => { merge(edit it, into, from) }) { return }
    toasts.show("Merged into “{into.title}”.", kind: :success)
    on.merged()
    on.close()
  }

  <dialog.Dialog aria-label="Merge two problems" on.close={on.close()}>
    <form on.submit={accept()}>
      <h2>"Merge two problems"</h2>
      <fieldset>
        <legend>"Which name should stay?"</legend>
        for problem in [first, second] {
          <div class="choice">
            <label>
              <input
                type="radio"
                name="kept"
                checked={problem.id == @kept.id}
                on.change={@keeps_first = problem.id == first.id}
              />
              {problem.title}
            </label>
            <Tally study={desk.study} problem={problem}/>
          </div>
        }
      </fieldset>
      if preview(desk.study, @kept, @absorbed) is some((study, merged)) {
        <div class="choice merged">
          <strong>"Together"</strong>
          <Tally study={study} problem={merged}/>
          <small>"Every note is kept, and anyone who met both counts once."</small>
        </div>
      }
      <footer>
        <button type="button" on.click={on.close()}>"Cancel"</button>
        <button class="primary">"Merge"</button>
      </footer>
    </form>
  </dialog.Dialog>
}

view Tally(study: Study, problem: Problem) {
  live entries = evidence_count(study.sessions, problem).with_noun("entry", "entries")

  <div class="row">
    <People sessions={study.sessions} problem={problem}/>
    <span class="end tally">"{rate_of(study.sessions, problem).text()} · {@entries}"</span>
  </div>
}
