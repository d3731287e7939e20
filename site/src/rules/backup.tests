import ../sample/sample { sample_study }

fn pedal() -> Study { sample_study(Moment.epoch() + 48h) }

expect read_back(write(pedal())) == pedal()
expect read_back("") is none
expect read_back(`{"title": "Some other program's file", "version": 3}`) is none

test "a file that would count someone twice, or has lost part of its plan, is refused" {
  study = pedal()
  expect read_back(write(Study { ..study, sessions: study.sessions + study.sessions })) is none
  expect read_back(write(study).replace("Chloe", "ben")) is none
  expect read_back(write(Study { ..study, screens: [] })) is none
  expect read_back(write(Study { ..study, tasks: [] })) is none
  expect read_back(write(Study { ..study, problems: [] })) is none
  expect read_back(write(Study { ..study, next_id: 1 })) is none
}
