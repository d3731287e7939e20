// The ranked problems, each with its timed notes and quotations.
import icons { Icon }
import ../rules/names { short_labels }
import ../rules/ranking { Encounter, Finding, encounter, evidence, place_of, ranked }
import ../rules/session { Session }
import ../rules/stopwatch { clock_text }
import ../rules/study { Problem, Study }
import ./log { EntryWords }

pub view Findings(study: Study) {
  live findings = ranked(study)

  <section class="panel">
    <div class="row">
      <h2>"Problems, by how many people met them"</h2>
      <ul class="bare-list legend">
        for kind in Encounter.all {
          <li><span class="person swatch person-{kind.name}"></span>{kind.label}</li>
        }
      </ul>
    </div>
    if @findings.is_empty() { <p class="muted">"No problem has been named yet."</p> }
    <div>
      for index, finding in @findings key finding.problem.id {
        <details class="finding" open={index == 0}>
          <summary>
            <FindingLine study={study} finding={finding} place={place_of(@findings, finding)}/>
            <Icon class="chevron" name={icons.chevron_down}/>
          </summary>
          <div class="evidence">
            for session in study.sessions if session.has_evidence_of(finding.problem.id) {
              <Evidence study={study} session={session} problem={finding.problem}/>
            }
          </div>
        </details>
      }
    </div>
    if not @findings.is_empty() { <LabelKey sessions={study.sessions}/> }
  </section>
}

// Paper has no hovering, so this says whose each label is.
view LabelKey(sessions: [Session]) {
  live names = sessions.map(session => session.participant)

  <ul class="bare-list legend label-key">
    for i, label in short_labels(@names) key i {
      if label != @names[i] { <li><b>{label}</b>" {@names[i]}"</li> }
    }
  </ul>
}

pub view FindingLine(study: Study, finding: Finding, place: Int) {
  <span class="line">
    <span class="place">"{place}"</span>
    <span class="about">
      <strong class="title">{finding.problem.title}</strong>
      <small class="muted">"On {study.screen_names(finding.problem.screens).join(", ")}"</small>
    </span>
    <span class="crowd"><People sessions={study.sessions} problem={finding.problem}/></span>
    <span class="figures">
      <strong class="rate">{finding.rate.text()}</strong>
      <small class="muted">{finding.rate.percent()}</small>
    </span>
  </span>
}

// A dot for each participant, which shows whether they met the problem.
pub view People(sessions: [Session], problem: Problem) {
  live labels = short_labels(sessions.map(session => session.participant))

  <span class="people">
    for i, session in sessions {
      <Person name={session.participant} label={@labels[i]} kind={encounter(session, problem)}/>
    }
  </span>
}

view Person(name: Str, label: Str, kind: Encounter) {
  <span
    role="img"
    class="person person-{kind.name}"
    aria-label="{name}: {kind.label}"
    data-tip="{name}: {kind.label}"
  >
    {label}
  </span>
}

view Evidence(study: Study, session: Session, problem: Problem) {
  live steps = evidence(session, problem)
  live tasks = Set.of(@steps.filter_map(step => step.task())).map(id => "{study.task_title(id)}")

  <article>
    <h3>"{session.participant} " <small class="muted">{@tasks.join(", ")}</small></h3>
    if encounter(session, problem) == :absent {
      <p class="warning">"Not counted: their log never reaches this problem's screen."</p>
    }
    <ol class="bare-list">
      for step in @steps key step.entry.id {
        <li><time>{clock_text(step.entry.at)}</time><div><EntryWords entry={step.entry}/></div></li>
      }
    </ol>
  </article>
}
