# Usability Session Notes

A note taker's console for usability tests. You tap what happens while a volunteer tries a product,
and the page ranks the problems by how many people met them. It has no server, and keeps its studies
in the browser. It's written in Stet, whose pages are experimental, and has been tried only in
Chromium.

    stet run --watch    # serves the page, and prints its address (needs Node 22.15 or later)
    stet test
    stet prove
    stet release        # writes the site to site/dist

## Using it

Choose **Explore a sample** to see a made-up study, or start your own.

1. **Plan** the tasks, and the screens that you expect each to pass through.
2. On the **Console**, tap the task, the screen reached, each hint and each sign of trouble, and type
   notes and quotes. A problem that you name becomes a button for everyone after. `?` lists the keys.
   If the prototype crashes, tap **Start over** as the task begins again.
3. **Sessions** shows everyone on one time scale, and lets you reopen a log, or put it right from
   the recording.
4. Between sessions, merge duplicates and file loose notes under **Problems**, where Look again says
   which recordings to check for each. The sample's two problems on Payment are worth merging.
5. The **Report** has the ranked problems with their timed notes, unaided completion and common
   detours. It exports to paper, Markdown, a spreadsheet and a backup file.

Undo takes back the last 100 changes, until you reload, leave the study or save in another tab.

## The rules, and what's proved

Each rule is in bold. What's listed under it is proved, unless it says "only tested".

**A task finished after a hint never counts as unaided** (`completion.stet`).
- A task is unaided just when its last outcome is Completed, with no Start over since, and the log has no
  hint for it anywhere.
- The unaided rate is out of everyone whose log has a start, a Start over, a hint or an outcome for it.

**A problem's rate includes only participants who reached its screen** (`ranking.stet`).
- The rate is out of just those whose log reaches one of its screens. Each of them counts once if they have
  anything filed under it, and nobody else changes either number.
- The ranking has every problem, by how many met it and then by its rate. Equal ones share a place.
- A problem's evidence is all that's filed under it.

**Merging keeps every note, and counts each affected participant exactly once** (`merging.stet`).
- Every entry keeps its time, words, mark and place.
- The merged problem counts once each person who has evidence of either problem and reached a screen of
  either. Nobody who was counted is lost.
- The plan, the other problems and their rates stay as they were. No problem is added or listed twice.
- Between sessions, any two problems can be merged. A refused merge changes nothing.

**The log holds what was tapped** (`recording.stet`).
- During a session, a hint or a Start over for a planned task is always logged. After a hint the task
  isn't unaided, and after a Start over it's unfinished. The outcome that was tapped last stands.
- A screen is logged, unless it was the last one reached and no task has been started, or started over,
  since. An outcome is logged, unless it's that task's latest entry and no screen has been reached since.
  That going back to a task logs another start is only tested.
- Tapping or naming a problem leaves the participant counted for it. That a problem's button logs the
  right time, and nothing but the problem and its screen, is only tested.
- Any other tap, a pause or a session's end gets the clock's time. After a silence of over an hour, it gets
  the time of the last entry or pause.
- A note is saved with the words and the time that the console gives it. How the console works those out,
  tells a quote from a note and guesses which problem to file it under is only tested.
- None of these changes an earlier entry or another session.

**Start over changes no other entry, no other task's result and no problem's rate** (`starting_over.stet`).
- Those are the same with a Start over anywhere in a log as without it, so long as it isn't filed under a
  problem. That the page never files one is only tested.
- A result here is only the word, such as Unaided or Gave up. A Start over that's added in the middle of
  another task does change that task's time, path and detours.

**A task's time never includes anything before its last Start over** (`timing.stet`).
- A task that was started over has a time, which is no more than the session has run since.
- None of its stretches on the timeline begins before that Start over. That its time is the sum of those
  stretches is only tested.

**A correction changes only what it corrects** (`corrections.stet`).
- Retiming, changing, rewording, filing or removing an entry leaves every other entry as it was. A retimed
  entry goes after the others of its second, and any other keeps its place.
- Changing an entry's time or what happened never opens or shortens a session, or starts or stops a clock.
  Removing the open session's last entry isn't covered, and can set its clock back (see Limits).
- Removing a problem keeps its notes, and removing a session leaves the others.
- Editing the plan or a problem, or renaming a participant, changes no log. An edited problem has the title
  that was typed and every screen that was picked.
- Starting, pausing, ending or reopening a session changes no log, no problem and nothing in the plan,
  though End session first saves a note or a problem that's half typed.

**Put back restores what was first logged** (`corrections.stet`).
- No correction changes the record of an entry's first time and event. If it was logged live, Put back
  always restores exactly those.
- Such an entry is marked just while it differs from them. An added entry stays marked for good.

**Adding an entry changes no other** (`additions.stet`).
- The log gains just that entry, marked, after the others of its second, and filed only under the title
  that was given. No clock, no other log and no known problem changes.
- Anything in the plan can be added unfiled, even a repeat, though a note or a quote needs words.
- Adding a problem met leaves the participant counted. It adds the screen too, just when their log never
  reaches it.

**Look again lists just those who reached one of a problem's screens and have nothing filed under it**
(`stays.stet`).
- They're in session order. The times of their stays are only tested.

**A screen's whole name puts that screen first in the finder** (`keys.stet`).
- That's so whatever its case or stray spaces, and every command whose label has the typed text is still
  listed. That Enter runs the first, that nothing else is listed, and Turkish capitals are only tested.

**A study stays sound** (`soundness.stet`, `app.stet`, `backup.stet`). Several proofs above rely on this.
- Sound means that no name has two sessions, no two problems have one title, no id is used twice, every
  log is in order of time, every problem has a screen, nothing refers to something that's missing (even
  as first logged), an entry that's marked "corrected" differs from what was first logged, and only the
  open session's clock runs.
- A new study, the sample and an opened backup are sound, and every change on the page keeps a study so.
- A sound study's backup reads back as the same study, unless its ids or seconds have passed 10^15.

**Nothing else loses an entry** (`app.stet`).
- Every change on the page keeps every entry in its session, with its time, event, words and mark. This
  proof doesn't cover what an entry is filed under.
- There are three exceptions. Remove entry drops just its entry, Remove session drops just its session,
  and an entry's dialog may change that entry, but not what was first logged for it.
- A session is removed, a study deleted, or just one of two tabs' versions kept, only after a yes.

### Where the proofs stop

- A person is a name, whatever its case (but see Limits). Someone who's entered under two names counts
  twice.
- The proofs about logs begin at the rules' functions. That each button calls the right one, with the
  right task, screen, problem and time, is only tested.
- What the clock reads is only tested, and so is how something half typed affects a silence.
- A typed time is proved to be refused just when it can't be read or is past the session's limit, which
  for an ended session is its length. Reading the time, the open session's limit, and that the dialogs use
  this check are only tested.
- Undo and Redo go to another version of the study, so they can drop entries or a session without asking.
  That they and the browser's storage give back what was put in is only tested. The running page checks
  that a study is sound only when it opens a backup, though page tests do after every event.
- A choice between two tabs' versions also goes to another version. That it keeps the one that was chosen,
  and that no tab erases another's work unasked, is only tested.
- That a valid edit or filing is accepted is only tested. So is that an edit to the plan or to a
  participant's name takes effect, which screen a typed name means, which event a dialog's fields make,
  that retiming leaves a running clock alone, and that Remove session asks about the right person.
- The proofs don't cover an overflow or running out of memory. Those about every change on the page
  assume Stet's experimental model of a page.

**The rest is only tested:** exact times on task and their medians, paths, detours and their folding,
percentages, stray spaces in names, half-typed notes, the dots' labels, two tabs, what a dialog leaves
alone, where the cursor goes, the Markdown, the spreadsheet and all that's drawn. Page tests compare the
sample's figures with ones worked out by hand. `study.tests` compares generated, timed studies with a
plain tally, and `soundness.tests` makes generated runs of taps, additions, corrections and edits, with
Undo and a clock that jumps. `corrections.tests` compares generated corrections with a list on paper, and
`timing.tests` compares a task that was started over with one that was first begun then. `shelf.tests`
has two tabs take random turns while storage fills and empties. The layout for paper and for dark mode
has only been looked at, apart from a route's arrows.

## The keys

- `/` lists the commands whose labels have what you type. If that's a screen's whole name, whatever its
  case or stray spaces, the screen comes first, and Enter does just what its button does.
- In a field, letters are typed, and Escape hands the keys back. If you went there by `n` or `p`, so does
  an Enter that saves the note, quote or problem. If you went there any other way, even through `/`, or if
  nothing is saved, the cursor stays.

## Starting a task over

- The console's **Start over** is for the task that was last started, underway or finished, and is
  disabled before any. Every tap is logged, even a repeat, and works as a start does. It has no key of
  its own, but `/` finds it.
- That participant's result, time, path, detours and timeline bar for the task are worked out from its
  last Start over on. The log's order decides within a second. Until a new outcome the task is
  unfinished, and counts as tried. Sessions says "started over" beside its result.
- An earlier hint still counts. A task's own button gives no clean slate.
- Earlier entries stay in the log, and their screens and problems still count for problems and in Look
  again. No other entry, other task's result or problem's rate changes. Like any start, one that's added
  in the middle of another task ends that one's time and path there.
- It's added, corrected, marked, put back, removed and exported as a start is.

## Putting a log right

- Every log has **Add entry**, for a start, a Start over, a hint, an outcome, a screen, a sign, a note, a
  quote or a problem met. It's logged even if it's a repeat, and nothing is filed unasked. It never
  reopens a session, or starts or stops a clock.
- The task that was last started by that time is offered. If none had been, one has to be chosen.
- A known problem is met on one of its own screens, and a new one on any. If the log never reaches that
  screen, it's added just before, at the same time.
- An entry's dialog changes its time, task, screen, outcome or sign, or a note into a quote and back. A
  hint or an outcome keeps its task when it's retimed. Each save is one step of Undo.
- A time is m:ss or h:mm:ss, from 0:00 to the session's length or, in the open session, to the time that
  a tap would get. Anything else is refused with the reason, and the dialog keeps what was typed.
- An added or retimed entry goes after all others of that second, and so does one whose time is put
  back. One whose time is unchanged keeps its place. No other entry changes.
- Retiming never shortens a session. A silence is still measured from as far as its log had got.
- An added entry is marked "added later" for good. Any other is marked "corrected" while its time or
  what happened differs from what was first logged, and **Put back** restores exactly those. Words and
  filing don't count, and aren't put back. If some are being typed, the dialog stays open to save them.
  A task or a screen that Put back needs can't be removed.
- Marks show wherever an entry does, on paper, in the Markdown and in the spreadsheet's last column.
  Older studies and backups have none, so a hint that was moved back then counts as logged where it is.
- A problem's **Look again** lists, in session order, everyone who reached one of its screens and has
  nothing filed under it. A stay runs from reaching the screen to a different screen, even another of
  the problem's, or to the session's end. In the open session, that's the time that a tap would get.

## Two tabs, and full storage

- Tabs follow each other's changes, and no tab erases what another has saved unless you've chosen that.
  The limit is that if two save one study at the same instant, the later one wins.
- A save that fails says so, and the tab keeps its changes. The next change saves them all unasked, if no
  other tab has changed that study.
- If another tab has changed or deleted it, the first says that the two differ, and asks which to keep.
  The page doesn't combine them. **Keep both** makes this tab's version a study of its own, with "(copy)"
  after its title, and this tab goes on there. Keeping only one takes a yes, and can't be undone.
- Until you choose, taps are still logged in that tab, and other studies are still saved. But that study's
  changes are only in the tab, so closing or reloading it loses them. The browser asks first.
- If a half-typed note couldn't be stored, and another tab has typed one since, the first tab keeps its
  warning and stores no more half-typed notes until it's reloaded. Finished ones are saved as usual.

## Where the brief was silent

- A hint goes to the task that was started last, even one that's finished. It counts wherever it comes
  in the log, so starting the task again or over doesn't clear it. A mistaken one can be moved or
  removed. One that comes before any task is refused, with a message. For one between two tasks the
  console asks nothing, and a passing message names the finished task and says that the hint can be
  moved.
- For times, paths, detours and timelines, a task runs from its start to the last outcome logged for it
  before the next start of any task. Tapping the outcome that it has just had logs nothing, unless a
  screen has been reached since.
- A task that was started and never finished counts as tried. A session in progress is in the report,
  which says so. A task whose start was removed keeps its outcome, and has no time.
- Filing anything under a problem says that the participant met it. If their log never reaches its
  screen, the note is shown and they aren't counted. A problem's button logs its screen if need be.
- A merged problem has the screens of both, and its rate is out of those who reached any of them. It
  counts someone who has evidence of either and reached a screen of either, even if neither did before.
- Among problems that as many people met, the higher rate comes first. Equal ones share a place.
- A dot shows a name of up to three characters whole. A longer name, taken in the order of the sessions,
  gets its first two characters that aren't spaces, and if another has that label, the lowest number
  from 2 that makes it its own: Pa, Pa2, Pa3. The report has a key to them.
- A detour is a move, while a task is underway, to a screen that the task doesn't expect. The first
  screen tapped after a task starts is always logged, even the current one. Later repeats aren't.
- In a path or an expected route, each arrow points from the earlier screen to the later, even between
  Hebrew or Arabic names. Names are saved and exported as typed.
- With more than eight detours, the report folds those that only one person took behind a line that
  counts them. Paper and the Markdown keep them all.
- A note or a new problem is timed from its first letter. One that's half typed stays with its session,
  in every tab and through a reload, and ending the session saves it. Typing in a dialog isn't kept.
- A tap restarts a paused clock, even a repeat that isn't logged.
- A silence of over an hour is dropped by whatever breaks it: a tap, Pause, typing a note or a new
  problem, or ending the session. The clock carries on from the last entry or pause, and logged times
  stay. Something that's half typed counts as an entry at its first letter.
- On a laptop, long lists of tasks, screens and problems scroll separately, so that the outcomes, the
  words to read aloud and the current screen's problems (six or so, at 1280 by 800) stay in sight. Those
  problems come first once there are more than 8 problem buttons or 12 screens.
- On Problems, each problem's Look again and Edit are in sight from 360 pixels up, with no sideways
  scroll, and a word as long as "Misunderstands" stays whole. A much longer one may be broken. Under about
  890 pixels the table's rows are cards.
- Removing a session asks first, and names the participant. Undo still brings it back.
- A dialog saves only the fields that were edited in it. Until then they follow other tabs, and Save in an
  unedited Rename dialog just closes it.
- In the screen picker, a comma or a semicolon ends a name, so add a screen whose name has one under
  Screens on the Plan. Enter on a new name that's part of a known one picks the known one. To enter the
  new name, end it with a comma instead: `Pay,` adds Pay beside Payment.

## Limits

- After Start over, a problem's button doesn't log a screen that was reached before the crash, so the new
  path and its detours lack it. Tap the screen first.
- Nothing warns that a Start over which is added during another task cuts that one short. Give it a time
  outside that task, or add that task's start again after it.
- A stray tap on a finished task starts it again, and adds to its time. Undo it, or remove that start.
- Undoing or removing the open session's last entry can leave a silence of over an hour, and the next tap
  then sets the clock back without a word. Log the next tap first, and remove the mistake afterwards.
- A note is filed under the problem that was tapped last, however long ago, unless a task, an outcome, a
  screen or a sign has come since. It counts even if that tap is removed. Choose "Not filed" before
  saving it, or unfile it in the log.
- Typing a known problem's name as a new one on another screen adds that screen to it, which changes its
  rate for everyone. Use another name, or take the screen off with Edit on Problems.
- Part of a known name makes a new screen if you leave the screen picker or click Save, and a new problem
  if you press Enter in Add entry. Pick the known one from the list, or Undo.
- Remove session's question only says that a reload ends its Undo. So does leaving the study, or any save
  in another tab. Export a backup first if you're unsure.
- An opened backup has the same title as its study, and Your studies shows no dates. Rename one on its
  Plan before you delete either.
- A backup leaves out a half-typed note or problem. Save it first.
- The spreadsheet's Screen is the last one reached, even for a problem that happens on another. Tap the
  problem's screen first, or go by the Problem column.
- Undo doesn't take back the time that a reopened session's clock has run, and nothing shortens a session.
  If you reopen one by mistake, Undo at once.
- For people, problems and the plan, Turkish ı and İ aren't paired with I and i, so Işık and IŞIK are two
  people. Spell a name the same way each time.

## The code

In site/src, `rules/` has the types, plain functions and claims, `state/` has the vars and storage,
and `views/` has the markup and its styles. A session is only a log, and every figure is worked out
from the logs.

The page uses Stet's look, data tables, sortable lists, uploads, icons, dialogs, toasts, tabs, menus,
tooltips, shortcuts and comboboxes. It leaves out extra/panes, since the console's columns have to
stack on a tablet. The finder is a dialog and a combobox, since the shortcuts' own palette can't put a
screen first. The ranked problems are a list and not a data table, since their order is the
point and each opens to show its notes.
