# Usability Session Notes

This page is for the person who takes notes in a usability test. You tap what happens while a volunteer
tries a product, and the page ranks the problems by how many people met them. It has no server, and keeps
its studies in the browser. It's written in Stet, whose pages are experimental, and has been tried only in
Chromium.

## Running it

    stet run --watch    # serves the page, and prints its address (needs Node 22.15 or later)
    stet test           # runs the tests (needs Chromium, and takes several minutes)
    stet prove          # proves the claims
    stet release        # writes the site to site/dist

## From a session to a report

1. Choose **New study**. On the **Plan**, list the tasks and the screens that each should pass through.
2. On the **Console**, start a session. Tap the task, the screen reached, each hint and each sign of
   trouble, and type notes and quotes. A problem that you name becomes a button for everyone after.
3. In **Sessions**, see everyone on one time scale, and reopen a log or put it right from the recording.
4. In **Problems**, merge duplicates and file loose notes. Look again says which recordings to check.
5. Read the **Report**, which has the ranked problems with their timed notes, unaided completion and
   common detours. It exports to paper, Markdown, a spreadsheet and a backup file.

### An example

1. Choose **Explore a sample**, in which five people tried a bike hire app. The report has "Deposit looks
   like the price" at 3 of 5, and "Unsure what will be charged today" at 2 of 5.
2. On the Console, type Femi and choose Start session. Tap "Buy a day pass", "Deposit looks like the
   price", Hint given, Completed and End session.
3. In Problems, tick those two problems, and choose Merge… and then Merge.
4. Open the Report. "Deposit looks like the price" is first, at **5 of 6**, since Ben met both problems and
   counts once. "Buy a day pass" is unaided for **3 of 6**, since Femi had a hint. "Share icon isn't seen
   as download" is **1 of 3**, since only three people reached Receipts.

## What's proved and what's tested

The three rules of SPEC.md are proved.

- **A task finished after a hint never counts as unaided.** It's unaided just when its last outcome is
  Completed, with no Start over since, and the log has no hint for it anywhere. Its rate is out of everyone
  whose log has a start, a Start over, a hint or an outcome for it.
- **A problem's rate includes only participants who reached its screen.** It's out of just those who
  reached one of its screens, and each of them counts once if they have anything filed under it.
- **Merging two problems keeps every note and counts each affected participant exactly once.** Every entry
  keeps its time, words, mark and place. The merged problem has the screens of both, and counts whoever has
  something filed under either and reached a screen of either, even if neither counted them before. The
  plan, the other problems and their rates stay as they were.

So are three rules that protect your work.

- **Each change touches only what it's about.** Logging, adding, correcting or removing an entry changes
  no other entry. Editing the plan or a problem, or renaming a participant, changes no log. Starting,
  pausing, ending or reopening a session changes no log, problem or plan, once what's half typed is saved.
- **No entry is lost by accident.** Every change on the page keeps each entry's time, event, words and
  mark, except when you correct or remove that entry or remove its session. Removing a session, deleting a
  study and keeping just one of two tabs' versions each take a yes.
- **A study stays sound,** whether it's new, the sample or an opened backup. No name has two sessions, no
  two problems have one title, and no id is used twice. Logs are in order of time, every problem has a
  screen, and nothing refers to something that's missing, even as first logged. A corrected entry differs
  from what was first logged, and only the open session's clock runs. Several other proofs rely on this.

In the next section, a sentence that ends in "(proved)" is proved too. **Everything else is only tested,**
including times on task, medians, paths, detours, percentages, the Markdown, the spreadsheet and all that's
drawn. The layout for paper and for dark mode has only been looked at, apart from a route's arrows.

The proofs also stop at these edges, beyond which there are only tests.

- They begin at the rules' functions. They don't show that a button or a dialog passes the right task,
  screen, problem, time or person, what the clock reads, or what a typed name, time or note means.
- They don't show that every valid edit or filing is accepted, that an edit to the plan or to a name takes
  effect, that every other change leaves an entry's filing alone, or that a problem's button logs the right
  time and nothing but the problem and its screen.
- Undo, Redo and a choice between two tabs go to another version of the study, and Undo and Redo can drop
  entries or a session unasked. That they and the browser's storage give back the right version is only
  tested. The running page checks that a study is sound only when it opens a backup, though page tests do
  after every event.
- They don't cover an overflow or running out of memory, and those about every change on the page assume
  Stet's experimental model of a page.

The tests compare the sample's figures with ones worked out by hand, and generated studies and corrections
with plain tallies. They also make random changes with Undo and a clock that jumps, and have two tabs take
random turns while storage fills and empties.

## The rules and their limits

### Tasks and hints

- For times, paths, detours and timelines, a task runs from its start to its last outcome before the next
  start of any task. One whose start was removed keeps its outcome, and has no time.
- The outcome that was tapped last stands (proved). An outcome is logged unless it's already the task's
  latest entry and no screen has been reached since (proved).
- Going back to a task logs another start, so a stray tap on a finished one adds to its time. Undo it, or
  remove that start.
- A hint for a planned task is always logged (proved). It goes to the task that was started last. If that
  one is finished, a passing message names it and says that the hint can be moved. A hint before any task is
  refused, with a message.

### Starting a task over

- Tap **Start over** if the prototype crashes. It's for the task that was started last, underway or
  finished, and is disabled before any. It has no key, but the finder has it.
- Every tap is logged, even a repeat, and leaves the task unfinished until a new outcome (proved). Sessions
  says "started over" beside the result. It works as a start does, and is added, corrected, marked, put
  back, removed and exported as one.
- The task's result, time, path, detours and timeline are worked out from its last Start over on, and the
  log's order decides within a second. A task's own button gives no such clean slate. The task has a time,
  which is no more than the session has run since, and none of its timeline is earlier (proved).
- A Start over is never filed under a problem. Unfiled, it changes no problem's rate and no other task's
  result, such as Unaided (proved). Earlier screens and problems also count in Look again.
- Like any start, one that's added during another task cuts short that task's time, path and detours, with
  no warning. Give it a time outside that task, or add that task's start again after it.
- A problem's button doesn't log a screen that was reached before the crash, so the new path and its detours
  lack it. Tap the screen first.

### Screens and detours

- A screen is logged unless it was the last one reached and no task has been started, or started over,
  since (proved). A detour is a move, while a task is underway, to a screen that the task doesn't expect.
- In a path or an expected route, each arrow points from the earlier screen to the later, even between
  Hebrew or Arabic names, which are saved and exported as typed.
- In the screen picker, a comma or a semicolon ends a name, so add a name that has one under Screens on the
  Plan. Enter on part of a known name picks the known one. Ending it with a comma, leaving the picker or
  clicking Save makes a new screen, so `Pay,` adds Pay beside Payment. If you didn't mean to, Undo.

### Problems

- Tapping, naming or adding a problem met leaves the participant counted for it (proved). If their log never
  reaches its screen, that's logged just before, at the same time.
- Filing anything under a problem says that the participant met it. If they never reached its screen, the
  note is shown and they aren't counted.
- A known title means that problem wherever it's typed. Named on the console on another screen, the problem
  gains that screen, which changes its rate for everyone. Use another name, or take the screen off with
  Edit. In Add entry, a known problem is met on one of its own screens, and a new one on any.
- In Add entry, Enter on part of a known title makes a new problem. Pick the known one from the list, or
  Undo.
- An edited problem has the title that was typed and every screen that was picked (proved). Removing a
  problem keeps its notes (proved).
- Between sessions any two problems can be merged, no problem is added or listed twice, and a refused merge
  changes nothing (proved).
- **Look again** lists, in session order, just those who reached one of a problem's screens and have nothing
  filed under it (proved). A stay runs from reaching the screen to a different one, even another of the
  problem's, or to the session's end. In the open session, that's the time that a tap would get.

### Notes and the clock

- A note or a new problem is timed from its first letter. A note is saved with the words and the time that
  the console gives it (proved).
- A note is filed under the problem that was tapped last, however long ago, unless a task, an outcome, a
  screen or a sign has come since. It counts even if that tap is removed. Choose "Not filed" before saving
  it, or unfile it in the log.
- What's half typed stays with its session, in every tab and through a reload, and End session first saves
  it. A backup leaves it out, so save it first. Typing in a dialog isn't kept.
- A tap restarts a paused clock, even a repeat that isn't logged. A tap, a pause or a session's end gets the
  clock's time, or after a silence of over an hour, that of the last entry or pause (proved). The clock
  carries on from there. Typing a note or a new problem breaks a silence too, and counts as an entry at its
  first letter.
- Undoing or removing the open session's last entry can leave such a silence, and the next tap then sets the
  clock back without a word. Log the next tap first, and remove the mistake afterwards.

### Putting a log right

- Every log has **Add entry**, for a start, a Start over, a hint, an outcome, a screen, a sign, a note, a
  quote or a problem met. It offers the task that was last started by that time, and asks if there's none.
- Anything in the plan can be added unfiled, even a repeat, though a note or a quote needs words (proved).
  An addition is filed only under the title that was given, and changes no clock and no known problem
  (proved).
- An entry's dialog changes its time, words, filing, task, screen, outcome or sign, or a note into a quote
  and back, and can remove it. A hint or an outcome keeps its task when it's retimed. Each save is one step
  of Undo.
- A time is m:ss or h:mm:ss, from 0:00 to the session's length or, in the open session, to the time that a
  tap would get. The check refuses just those that it can't read or that are past the limit (proved). The
  dialog then gives the reason, and keeps what was typed.
- An entry that's added or gets another time, even by Put back, goes after all others of that second, and
  any other keeps its place (proved).
- Adding an entry, or changing its time or event, never reopens or shortens a session, or starts or stops a
  clock (proved). Retiming leaves a running clock alone, and a silence is measured from as far as the log
  had got.
- An added entry is marked "added later" for good (proved). Any other is marked "corrected" just while its
  time or event differs from what was first logged, which no correction changes and **Put back** always
  restores (proved). A task or a screen that Put back needs can't be removed.
- Put back leaves words and filing alone. If some are being typed, the dialog stays open to save them.
- Marks show wherever an entry does, on paper, in the Markdown and in the spreadsheet's last column. Older
  studies and backups have none, so a hint that was moved back then counts as logged where it is.

### The report

- The ranking has every problem, by how many met it and then by its rate, and equal ones share a place
  (proved). A problem's evidence is all that's filed under it (proved).
- A session in progress is in the report, which says so.
- A dot shows a name of up to three characters whole. A longer name, taken in the order of the sessions,
  gets its first two characters that aren't spaces, and if another has that label, the lowest number from 2
  that makes it its own, as in Pa, Pa2 and Pa3. The report has a key to them.
- With more than eight detours, those that only one person took are folded behind a line that counts them.
  Paper and the Markdown keep them all.
- The spreadsheet's Screen is the last one reached, even for a problem that happens on another. Tap the
  problem's screen first, or go by the Problem column.

### Names and keys

- A person is a name, whatever its case or stray spaces, so someone who's entered under two names counts
  twice. For people, problems and the plan, Turkish ı and İ aren't paired with I and i, so Işık and IŞIK are
  two people. Spell a name the same way each time.
- `?` lists the keys. `/` opens the finder, where Enter runs the first command, just as its button does.
- The finder lists every command whose label has what you type, and a screen's whole name puts that screen
  first, whatever its case or stray spaces (proved). Turkish capitals find a screen too, and nothing else
  is listed.
- In a field, letters are typed, and Escape hands the keys back. If you went there by `n` or `p`, so does
  an Enter that saves. If you went there any other way, even through `/`, or nothing is saved, the cursor
  stays.

### Undo and backups

- Undo takes back the last 100 changes, until you reload, leave the study or save in another tab.
- Removing a session leaves the others (proved). Its question names the participant, but warns only that a
  reload ends its Undo, so export a backup first if you're unsure.
- Undo doesn't take back the time that a reopened session's clock has run, and nothing shortens a session.
  If you reopen one by mistake, Undo at once.
- A sound study's backup reads back as the same study, unless its ids or seconds have passed 10^15 (proved).
  It opens with the same title, and Your studies shows no dates, so rename one on its Plan before you delete
  either.

### Two tabs and full storage

- Tabs follow each other's changes, and no tab erases what another has saved unless you've chosen that. But
  if two save one study at the same instant, the later one wins.
- A dialog saves only the fields that were edited in it, and until then they follow other tabs. Save in an
  unedited Rename dialog just closes it.
- A save that fails says so, and the tab keeps its changes. The next change saves them all unasked, if no
  other tab has changed that study.
- If another tab has changed or deleted it, the first asks which to keep, and never combines them. **Keep
  both** makes this tab's version a study of its own, with "(copy)" after its title, and this tab goes on
  there. Keeping only one can't be undone.
- Until you choose, taps are still logged in that tab, and other studies are still saved. But that study's
  changes are only in the tab, so closing or reloading it loses them. The browser asks first.
- If a half-typed note couldn't be stored, and another tab has typed one since, the first tab keeps its
  warning and stores only finished notes until it's reloaded.

### Layout

- On a laptop, the console's long lists scroll separately, so that the outcomes, the words to read aloud and
  the current screen's problems (six or so, at 1280 by 800) stay in sight. Those problems come first once
  there are more than 8 problem buttons or 12 screens.
- In Problems, each Look again and Edit is in sight from 360 pixels up, with no sideways scroll. A word as
  long as "Misunderstands" stays whole, though a much longer one may be broken. Under about 890 pixels the
  table's rows are cards.

## The code

The code is in site/src, with each file's tests beside it. A session is only a log, and every figure is
worked out from the logs.

`rules/` has the types, the plain functions and their claims. Start with `study.stet` and `session.stet`.

| To find | Look in |
|-|-|
| SPEC.md's three rules | `completion`, `ranking` and `merging` |
| What the console, Add entry and an entry's dialog do | `recording`, `additions` and `corrections` |
| Other changes to a study | `problems`, `participants`, `plan` and `undoing` |
| Times, detours, Look again and files | `timing`, `detours`, `stays`, `exports` and `backup` |
| The console's commands, and searching them | `commands` and `finder` |
| Definitions and proofs that never run | `soundness`, `keeping` and `starting_over` |

`state/` has the vars and the storage.

- The **shelf** is all the saved studies, as this tab has them. Its changes go through `recovery`, which
  holds them back after a failed save, to the `device`, which is the browser's storage.
- The **desk** is the one study that the `address` has open. Every change to it goes through `desk.change`,
  which gives it Undo.
- A **sheet** is what's half typed in one session. `sheets` stores it apart from the study, so that Undo
  leaves it alone, and `notepad` types on it.
- `console` is the session that's being recorded, `keys` runs the commands, and `cursor` moves the focus.

`views/` has the markup and its styles, and `sample/` has the sample. `app.stet` has the page's frame, and
the claims about every change on the page. The tests' shared helpers are in `steps.tests` and
`rules/fixtures.tests`. Their tallies, and the claims' spec functions, repeat the code on purpose, so that
one slip can't change both.

The page uses Stet's look, data tables, sortable lists, uploads, icons, dialogs, toasts, tabs, menus,
tooltips, shortcuts and comboboxes. It leaves out extra/panes, since the console's columns have to stack on
a tablet. The finder is a dialog and a combobox, since the shortcuts' own palette can't put a screen first.
The ranked problems are a list and not a data table, since their order is the point and each opens to show
its notes.
