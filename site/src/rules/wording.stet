// Words that the page shares with what it exports.
import ./session { Entry }
import ./study { Study }

pub fn headline(study: Study, entry: Entry) -> Text {
  match entry.event {
    :start(task) => "Started: {study.task_title(task)}"
    :hint(task) => "Hint: {study.task_title(task)}"
    :finish(task, :completed) => "Completed: {study.task_title(task)}"
    :finish(task, :gave_up) => "Gave up: {study.task_title(task)}"
    :visit(screen) => "Reached {study.screen_name(screen)}"
    :stumble(sign) => sign.label
    :note => "Note"
    :quote => "Quote"
  }
}

pub fn in_progress_warning(study: Study) -> Text? {
  session = try study.live_session()
  "{session.participant} is still in session, and is counted in these figures."
}
