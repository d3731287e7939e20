// The first screen: what the page is for, and the studies that are saved here.
import icons { Icon }
import locale
import widgets/dialog
import ../rules/ranking { ranked }
import ../rules/study { Study }
import ../sample/sample { sample_study }
import ../state/address { Section }
import ../state/device
import ../state/sheets
import ../state/shelf
import ./files { OpenBackup }
import ./findings { FindingLine }
import ./name_dialog { NameDialog }
import ./timeline { Timeline }

pub view Home() {
  var is_naming = false

  <main class="flow">
    <div class="hero">
      <div class="pitch">
        <p class="eyebrow">"A note taker's console"</p>
        <h1>"Who got stuck, where, and how many of them?"</h1>
        <p class="lead">
          "Tap the task, the screen, each hint and each stumble while a volunteer tries your product. "
          "When the last one leaves, the problems are already ranked, with the quotes to back them up."
        </p>
        <div class="row">
          <button class="primary" on.click={@is_naming = true}>
            <Icon name={icons.plus}/>"New study"
          </button>
          <button on.click={shelf.add(sample_study(Clock.now()), :report)}>
            "Explore a sample"
          </button>
          <OpenBackup/>
        </div>
        <small class="muted">
          "There's no account and no server. Your notes stay in this browser."
        </small>
      </div>
      <Glimpse/>
    </div>
    if device.unreadable_count > 0 {
      <p class="alert warning">
        "{device.unreadable_count.with_noun("saved study", "saved studies")} couldn't be read."
      </p>
    }
    if not shelf.studies.is_empty() { <SavedStudies/> }
    if @is_naming {
      <NameDialog
        title="New study"
        label="What are you testing?"
        accept="Create"
        on.submit={shelf.add(Study { title: value.trim() }, :plan)}
        on.close={@is_naming = false}
      />
    }
  </main>
}

// A picture of what the page makes, drawn from the sample by the report's own views.
view Glimpse() {
  live study = sample_study(Moment.epoch())
  live findings = ranked(@study)
  live longest = @study.sessions.map(session => session.length()).max() else 0

  <div class="glimpse" aria-hidden="true">
    <div class="panel">
      <p class="eyebrow">"Five sessions with a bike hire app"</p>
      <div>
        for session in @study.sessions {
          <div class="lane">
            <small>{session.participant}</small>
            <Timeline study={@study} session={session} length={session.length()} scale={@longest}/>
          </div>
        }
      </div>
    </div>
    <div class="panel">
      <FindingLine study={@study} finding={@findings[0]} place={1}/>
      <p class="said">
        "“Anything to do with money is in my account, surely.” "
        <small class="muted">"Amara, 2:09"</small>
      </p>
    </div>
  </div>
}

view SavedStudies() {
  live sorted = {
    var studies = (copy shelf.studies).into_list()
    locale.sort_by(edit studies, ((_, study)) => study.title)
    studies
  }

  <section class="panel">
    <h2>"Your studies"</h2>
    <ul class="list">
      for (key, study) in @sorted key key {
        <li>
          <div>
            <a href={address.link(key, first_section(study))}>{study.title}</a>
            <small>
              "{study.sessions.size.with_noun("participant", "participants")} · "
              {study.problems.size.with_noun("problem", "problems")}
            </small>
          </div>
          if study.open_session is not none { <span class="badge danger">"In session"</span> }
          <button
            class="ghost icon"
            aria-label="Delete {study.title}"
            data-tip="Delete"
            on.click={ask_to_delete(key, study.title)}
          >
            <Icon name={icons.trash_2}/>
          </button>
        </li>
      }
    </ul>
  </section>
}

fn first_section(study: Study) -> Section {
  if study.open_session is not none { return :console }
  if study.sessions.is_empty() { :plan } else { :report }
}

action ask_to_delete(key: Text, title: Text) {
  skip if running

  detail = "Its sessions and notes go with it. This can't be undone."
  if await dialog.confirm(
    "Delete “{title}”?",
    detail: detail,
    accept: "Delete",
    is_destructive: true,
  ) {
    shelf.remove(key)
    sheets.erase_for(key)
  }
}
