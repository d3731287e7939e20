import ./corrections { Edits, correct_time_and_event, put_back }
import ./fixtures { ann, basket, events, home, pay, shop_with }
import ./session { Event }
import ./study { Problem }

const menu = Problem { id: ProblemId(104), title: "Tiny menu", screens: [home] }

fn shop_with_menu(logged: [Event]) -> Study { Study { ..shop_with(logged), problems: [menu] } }

test "a repeat is added, after the others of its second, and stays marked whatever is done to it" {
  event =
    each(Event.start(pay), Event.start_over(pay), Event.visit(home), Event.finish(pay, :gave_up))
  var study = shop_with_menu([event, :note])
  add_entry(edit study, ann, Logged { at: 0, event }, "", "Tiny menu")
  expect events(study) == [event, event, :note]
  expect study.sessions[0].entries[1]
    == Entry { id: EntryId(200), at: 0, event, mark: :added_later }

  correct_time_and_event(edit study, ann, EntryId(200), 10, Edits {})
  expect study.sessions[0].entries[2].mark == some(:added_later)
  expect put_back(edit study, ann, EntryId(200)) fails :gone
}

test "a note needs words, and a new problem that it's filed under gets the screen of its time" {
  var study = shop_with_menu([:start(pay), :visit(basket), :visit(home)])
  expect add_entry(edit study, ann, Logged { at: 9, event: :note }, " ", "") fails :blank_note
  expect add_entry(
    edit study,
    ann,
    Logged { at: 9, event: :note },
    "Oh",
    "Lost",
  ) fails :before_any_screen
  add_entry(edit study, ann, Logged { at: 10, event: :note }, "Oh", "Lost")
  add_entry(edit study, ann, Logged { at: 10, event: :note }, "Ah", "tiny  menu")
  expect study.problems.map(it => it.screens) == [[home], [basket]]
  expect study.sessions[0].entries[2..4].map(it => it.problem) == [study.problems[1].id, menu.id]
}

test "a problem's screen is added only if the log never reaches it, even later" {
  var study = shop_with_menu([:start(pay), :visit(home)])
  add_meeting(edit study, ann, 0, "Tiny menu", home, "")
  add_meeting(edit study, ann, 5, "Hidden total", basket, "")
  trouble = Event.stumble(:trouble)
  expect events(study) == [:start(pay), trouble, :visit(basket), trouble, :visit(home)]
  expect study.problems.map(it => it.screens) == [[home], [basket]]
}

test "a known problem isn't met on another screen, which would change everyone's rate" {
  var study = shop_with_menu([:visit(basket)])
  expect add_meeting(edit study, ann, 0, " TINY menu", basket, "") fails :wrong_screen
  expect study == shop_with_menu([:visit(basket)])
}
