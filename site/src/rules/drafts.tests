import ./fixtures { session_of }
import ./ids { ScreenId, TaskId }

expect quoted_words(`"Where is it?`) == "Where is it?"
expect quoted_words(" “Where is it?” ") == "Where is it?"
expect quoted_words(`"Pay" is read as "Pay later"`) is none
expect quoted_words("Where is it?") is none

test "a note is about the problem beside it, unless the participant has moved on" {
  var session = session_of([:visit(ScreenId(1)), :stumble(:trouble), :quote, :visit(ScreenId(2))])
  session.entries[1].problem = ProblemId(3)
  expect likely_topic(session, 5) == ProblemId(3)
  expect likely_topic(session, 25) == ProblemId(3)
  expect likely_topic(session, 35) is none
}

test "a note after Start over isn't about the problem before it" {
  var session = session_of([:stumble(:trouble), :start_over(TaskId(1))])
  session.entries[0].problem = ProblemId(3)
  expect likely_topic(session, 5) == ProblemId(3) and likely_topic(session, 15) is none
}
