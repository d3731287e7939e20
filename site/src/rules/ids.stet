// Each kind of record has its own kind of id, so that one can't be passed for another.
pub type ScreenId = distinct Int
pub type TaskId = distinct Int
pub type ProblemId = distinct Int
pub type SessionId = distinct Int
pub type EntryId = distinct Int
