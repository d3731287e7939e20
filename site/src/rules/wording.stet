// Words that the page shares with what it exports.
import ./session { Event, Mark }
import ./study { Study }

pub fn headline(study: Study, event: Event) -> Text {
  match event {
    :start(task) => "Started: {study.task_title(task)}"
    :start_over(task) => "Started over: {study.task_title(task)}"
    :hint(task) => "Hint: {study.task_title(task)}"
    :finish(task, :completed) => "Completed: {study.task_title(task)}"
    :finish(task, :gave_up) => "Gave up: {study.task_title(task)}"
    :visit(screen) => "Reached {study.screen_name(screen)}"
    :stumble(sign) => sign.label
    :note => "Note"
    :quote => "Quote"
  }
}

pub table mark_label(mark: Mark) -> Str {
  :added_later  => "added later"
  :corrected(_) => "corrected"
}

pub fn in_progress_warning(study: Study) -> Text? {
  session = try study.live_session()
  "{session.participant} is still in session, and is counted in these figures."
}
