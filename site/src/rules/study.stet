// A study is its plan, the problems found so far, and a session for each participant.
import json { Json }
import ./ids { ProblemId, ScreenId, SessionId, TaskId }
import ./session { Event, Session }

pub data Screen { key id: ScreenId, name: Text }

// `route` has the screens that the task is expected to pass through.
pub data Task { key id: TaskId, title: Text, prompt: Text = "", route: List<ScreenId> = [] }

// A problem starts with one screen, and has more if it's merged with one from elsewhere.
pub data Problem { key id: ProblemId, title: Text, screens: List<ScreenId> }

pub data Study is Json {
  title: Text,
  screens: List<Screen> = [],
  tasks: List<Task> = [],
  problems: List<Problem> = [],
  sessions: List<Session> = [],
  open_session: SessionId? = none,
  next_id: Int = 1,
}

pub fn Study.new_id(edit self) -> Int {
  @next_id += 1
  @next_id - 1
}

pub fn Study.task(self, id: TaskId) -> read Task? { @tasks.first_where(task => task.id == id) }

pub fn Study.problem(self, id: ProblemId) -> edit Problem? {
  @problems.first_where(problem => problem.id == id)
}

pub fn Study.session(self, id: SessionId) -> edit Session? {
  @sessions.first_where(session => session.id == id)
}

// The session that the console is recording, if there is one.
pub fn Study.live_session(self) -> edit Session? { @session(try @open_session) }

pub fn Study.has_screen(self, id: ScreenId) -> Bool { @screens.any(screen => screen.id == id) }

// Whether the study has the task, the screen and the problem that an entry would name.
pub fn Study.knows(self, event: Event, problem: ProblemId?) -> Bool {
  if problem is some(id) and @problem(id) is none { return false }
  if event is :visit(screen) { return @has_screen(screen) }
  @task(event.task() else return true) is not none
}

pub fn Study.screen_name(self, id: ScreenId) -> Str {
  @screens.first_where(screen => screen.id == id)?.name else "a removed screen"
}

pub fn Study.screen_names(self, ids: [ScreenId]) -> List<Text> {
  ids.map(id => "{@screen_name(id)}")
}

pub fn Study.task_title(self, id: TaskId) -> Str { @task(id)?.title else "a removed task" }

pub fn Study.problem_title(self, id: ProblemId) -> Str {
  @problem(id)?.title else "a removed problem"
}
