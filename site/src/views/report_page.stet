// What the study has found so far.
import ../rules/completion { overall_unaided_rate }
import ../rules/ranking { ranked }
import ../rules/study { Study }
import ../rules/wording { in_progress_warning }
import ../state/address
import ../state/desk
import ./detour_list { DetourList }
import ./files { ExportMenu }
import ./findings { Findings }
import ./task_results { TaskResults }

pub view ReportPage() {
  <main class="flow">
    <header>
      <hgroup><p class="eyebrow">"Report"</p><h1>{desk.study.title}</h1></hgroup>
      <ExportMenu/>
    </header>
    if desk.study.sessions.is_empty() {
      <div class="empty">
        <p>"The report fills in as soon as the first session starts."</p>
        <button class="primary" on.click={address.show(:console)}>"Go to the console"</button>
      </div>
    } else {
      if in_progress_warning(desk.study) is some(warning) {
        <p class="alert warning">{warning}</p>
      }
      <Totals study={desk.study}/>
      <Findings study={desk.study}/>
      <TaskResults study={desk.study}/>
      <DetourList study={desk.study}/>
    }
  </main>
}

view Totals(study: Study) {
  live unaided = overall_unaided_rate(study.sessions, study.tasks.map(task => task.id))
  live hints =
    study.sessions.sum(session => session.entries.count(entry => entry.event is :hint(_)))
  live findings = ranked(study)

  <dl class="totals">
    <Total label="Participants" figure="{study.sessions.size}" detail="one session each"/>
    <Total
      label="Unaided completion"
      figure={@unaided.percent()}
      detail="{@unaided.text()} tasks tried"
    />
    <Total label="Hints given" figure="{@hints}" detail="in all sessions"/>
    <Total
      label="Problems met"
      figure="{@findings.count(it => it.rate.count > 0)}"
      detail="{@findings.count(it => it.rate.count > 1)} by more than one person"
    />
  </dl>
}

view Total(label: Str, figure: Str, detail: Str) {
  <div class="panel">
    <dt>{label}</dt><dd class="figure">{figure}</dd><dd class="muted">{detail}</dd>
  </div>
}
