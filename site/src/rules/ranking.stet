// How many people met each problem, and the order that puts the problems in.
import ./position { Step, steps }
import ./rate { Rate }
import ./session { Session }
import ./study { Problem, Study }

// What one participant had to do with one problem.
pub table Encounter | label: Str {
  met               | "Met it"
  passed            | "Didn't meet it"
  absent            | "Never reached its screen"
}

pub spec fn reached_its_screen(session: Session, problem: Problem) -> Bool {
  any screen in problem.screens {
    any entry in session.entries { entry.event == :visit(screen) }
  }
}

pub spec fn is_affected(session: Session, problem: Problem) -> Bool {
  reached_its_screen(session, problem)
    and any entry in session.entries { entry.problem == problem.id }
}

pub fn encounter(session: Session, problem: Problem) -> Encounter {
  claim (result == :met) == is_affected(session, problem)
  claim (result != :absent) == reached_its_screen(session, problem)

  if not problem.screens.any(screen => session.has_reached(screen)) { return :absent }
  if session.has_evidence_of(problem.id) { :met } else { :passed }
}

// Each participant counts once, however often they met the problem.
pub fn rate_of(sessions: [Session], problem: Problem) -> Rate {
  claim result.count == sessions.count(session => is_affected(session, problem))
  claim result.out_of == sessions.count(session => reached_its_screen(session, problem))

  Rate {
    count: sessions.count(session => encounter(session, problem) == :met),
    out_of: sessions.count(session => encounter(session, problem) != :absent),
  }
}

// Someone who never got to a problem's screen can't make it look rarer, or more common.
pub proof fn absence_changes_nothing(
  all: [Session],
  others: [Session],
  at: Size,
  problem: Problem,
) {
  require at < all.size and others == all[..at] + all[at + 1..]
  require not reached_its_screen(all[at], problem)
  claim rate_of(all, problem) == rate_of(others, problem)
}

pub data Finding { problem: Problem, rate: Rate }

// More people met it, or as many did and they were a larger share.
spec fn outranks(a: Rate, b: Rate) -> Bool {
  a.count > b.count or (a.count == b.count and a.count * b.out_of > b.count * a.out_of)
}

// Problems that more people met come first, and among those that are level, the higher rate does.
pub fn ranked(study: Study) -> List<Finding> {
  claim is_permutation(result.map(finding => finding.problem), study.problems)
  claim every finding in result { finding.rate == rate_of(study.sessions, finding.problem) }
  claim every i in 1..result.size { not outranks(result[i].rate, result[i - 1].rate) }

  var findings =
    study.problems.map(it => Finding { problem: it, rate: rate_of(study.sessions, it) })
  findings.sort_by(finding => (-finding.rate.count, finding.rate.out_of))
  findings
}

// Problems that as many people met, at the same rate, share a place.
pub fn place_of(findings: [Finding], finding: Finding) -> Int {
  claim result == 1 + findings.count(other => outranks(other.rate, finding.rate))

  1 + findings.count(other => is_ahead(other.rate, finding.rate))
}

// If nobody met either problem, it doesn't matter how many reached their screens.
fn is_ahead(a: Rate, b: Rate) -> Bool {
  claim result == outranks(a, b)

  a.count > b.count or (a.count == b.count and a.count > 0 and a.out_of < b.out_of)
}

// What one participant's log has under a problem, in order of time.
pub fn evidence(session: Session, problem: Problem) -> List<Step> {
  claim result.map(step => step.entry) == session.entries.filter(it => it.problem == problem.id)

  steps(session).filter(step => step.entry.problem == problem.id)
}

pub fn evidence_count(sessions: [Session], problem: Problem) -> Int {
  sessions.sum(session => session.entries.count(entry => entry.problem == problem.id))
}
