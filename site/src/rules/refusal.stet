// Why a change to a study wasn't made, in words for the researcher.
pub table Refusal   | message: Str {
  blank_name        | "Type a name first."
  blank_note        | "A note or a quote needs some words."
  not_a_time        | "Type the time as m:ss or h:mm:ss, such as 4:05."
  too_late          | "That time is later than the session has run."
  screen_taken      | "There's already a screen with that name."
  task_taken        | "There's already a task with that name."
  problem_taken     | "There's already a problem with that name. If it's the same one, merge them."
  participant_taken | "That participant already has a session. Reopen it, or add an initial."
  screen_in_use     | "A session or a problem refers to this screen, so it can only be renamed."
  task_in_use       | "Someone has tried this task, so it can only be edited."
  first_logged      | "A corrected entry was first logged with this, and Put back needs it."
  no_screen         | "Choose the screen where the problem happens."
  wrong_screen      | "That problem doesn't happen on that screen. Choose one of its own."
  before_any_screen | "A new problem needs a screen, and none had been reached by then."
  unchosen_task     | "Choose the task."
  unchosen_screen   | "Choose the screen that was reached."
  no_task           | "That wasn't logged. Start a task first."
  session_open      | "End the current session first."
  no_session        | "That session has ended."
  same_problem      | "Choose two different problems."
  gone              | "That has been removed, perhaps in another tab."
}
