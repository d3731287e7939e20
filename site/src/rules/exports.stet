// The report as Markdown, and the logs as a spreadsheet.
import csv
import unicode
import ./completion { overall_unaided_rate, unaided_rate }
import ./detours { Detour, common_detours }
import ./position { steps }
import ./ranking { Finding, encounter, evidence, place_of, ranked }
import ./rate { Rate }
import ./session { Entry }
import ./stopwatch { clock_text }
import ./study { Study }
import ./wording { headline, in_progress_warning, mark_label }

pub fn report_markdown(study: Study) -> Text {
  var lines: List<Text> = [
    "# {escaped(study.title)}",
    "",
    study.sessions.size.with_noun("participant", "participants"),
  ]
  if in_progress_warning(study) is some(warning) { lines += ["", escaped(warning)] }
  lines += ["", "## Unaided completion", ""]
  lines += completion_lines(study)
  lines += ["", "## Common detours", ""]
  lines += common_detours(study).map(detour_line)
  lines += ["", "## Problems"]

  findings = ranked(study)
  for finding in findings {
    lines += ["", "### {place_of(findings, finding)}. {escaped(finding.problem.title)}", ""]
    lines += finding_lines(study, finding)
  }

  lines.join("\n") + "\n"
}

// Keeps what someone typed from being taken for markup.
fn escaped(typed: Str) -> Text {
  var text = ""
  for c in typed.chars {
    is_mark = c is '\\' | '`' | '*' | '_' | '[' | ']' | '<' | '>' | '&' | '~' | '#' | '$'
    is_bullet = c is '-' | '+' and text.is_empty()
    is_numbering = c is '.' | ')' and text.parse_digits(10) is not none
    if is_mark or is_bullet or is_numbering { text.push('\\') }
    text.push_char(c)
  }

  text
}

fn detour_line(detour: Detour) -> Text {
  (screen, task) = (escaped(detour.screen.name), escaped(detour.task.title))
  "- {detour.rate.text()} went to {screen} during “{task}”"
}

fn figures(rate: Rate) -> Text { "{rate.text()} ({rate.percent()})" }

fn completion_lines(study: Study) -> List<Text> {
  overall = overall_unaided_rate(study.sessions, study.tasks.map(task => task.id))
  study.tasks.map(
    task => "- {escaped(task.title)}: {figures(unaided_rate(study.sessions, task.id))}"
  ) + ["- All tasks: {figures(overall)}"]
}

fn finding_lines(study: Study, finding: Finding) -> List<Text> {
  screens = escaped(study.screen_names(finding.problem.screens).join(" or "))
  var lines: List<Text> = ["Met by {figures(finding.rate)} who reached {screens}.", ""]
  for session in study.sessions {
    caveat = if encounter(session, finding.problem) == :absent { " (not counted)" } else { "" }
    for step in evidence(session, finding.problem) {
      words = escaped(one_line(study, step.entry))
      time = clock_text(step.entry.at)
      mark = step.entry.mark.map(it => " ({mark_label(it)})") else ""
      lines.push("- {escaped(session.participant)}{caveat}, {time}{mark}: {words}")
    }
  }

  lines
}

fn one_line(study: Study, entry: Entry) -> Text {
  words = unicode.words(entry.text).join(" ")
  match entry.event {
    :quote => "“{words}”"
    :note => words
    else => if words.is_empty() {
      headline(study, entry.event)
    } else {
      "{headline(study, entry.event)}. {words}"
    }
  }
}

pub fn log_csv(study: Study) -> Text {
  var sheet = csv.Writer.for_people(',', columns: [
    :words, :general, :words, :words, :words, :words, :words, :words,
  ])
  sheet.write_row(["Participant", "Seconds", "Task", "Screen", "Entry", "Problem", "Words", "Mark"])
  for session in study.sessions {
    for step in steps(session) {
      sheet.write_row([
        session.participant,
        "{step.entry.at}",
        step.task().map(id => "{study.task_title(id)}") else "",
        step.position.screen.map(id => "{study.screen_name(id)}") else "",
        headline(study, step.entry.event),
        step.entry.problem.map(id => "{study.problem_title(id)}") else "",
        step.entry.text,
        step.entry.mark.map(it => "{mark_label(it)}") else "",
      ])
    }
  }

  // Excel takes a file for UTF-8 only if it starts with this mark.
  "\u{feff}" + sheet.take_text()
}
