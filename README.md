# Usability Session Notes

A note taker's console for usability tests. You tap what happens while a volunteer tries a product,
and the page ranks the problems by how many people met them. It has no server, and keeps its studies
in the browser. It's written in Stet, whose pages are experimental, and has been tried only in
Chromium.

    stet run --watch    # serves the page, and prints its address (needs Node 22.15 or later)
    stet test
    stet prove
    stet release        # writes the site to site/dist

## Using it

Choose **Explore a sample** to see a made-up study, or start your own.

1. **Plan** the tasks, and the screens that you expect each to pass through.
2. On the **Console**, tap the task, the screen reached, each hint and each sign of trouble, and type
   notes and quotes. A problem that you name becomes a button for everyone after. `?` lists the keys.
3. **Sessions** shows everyone on one time scale, and lets you correct or reopen a log.
4. Between sessions, merge duplicates and file loose notes under **Problems**. The sample's two
   problems on Payment are worth merging.
5. The **Report** has the ranked problems with their timed notes, unaided completion and common
   detours. It exports to paper, Markdown, a spreadsheet and a backup file.

Undo takes back the last 100 changes, until you reload, leave the study or save in another tab.

## The rules, and what's proved

**A task finished after a hint never counts as unaided** (`completion.stet`). It's proved that a task
is unaided just when its last outcome is Completed and the session's log has no hint for it, and that
the unaided rate is those people out of everyone who tried it.

**A problem's rate includes only participants who reached its screen** (`ranking.stet`). It's proved
that the rate is out of just those whose log reaches one of its screens, that it counts each of them
once if they have anything filed under it, and that nobody else changes either number. It's also
proved that the ranking has every problem, with those that more people met first, and that a problem's
evidence is all that's filed under it.

**Merging keeps every note, and counts each affected participant exactly once** (`merging.stet`). It's
proved that every entry keeps its time, words and place, that the merged problem counts once each
person who has evidence of either and reached a screen of either, and that nobody who was counted is
lost. Between sessions, any two of a study's problems can be merged, and a refused merge changes
nothing.

It's also proved that removing a problem keeps its notes, and that the function that deletes a study
is called only after a yes.

**The rest is only tested.** That includes that each button logs the right entry, that no name gets
two sessions, the clock, times on task, detours, percentages, the order of ties, Undo, saving, exports
and all that's drawn. Page tests compare the sample's figures with ones worked out by hand, and
generated studies are compared with a plain tally. The layout for paper and for dark mode has only
been looked at.

## Where the brief was silent

- A hint goes to the task that was started last, even one that's finished. It counts wherever it comes
  in the log, so restarting the task doesn't clear it. A mistaken one can be moved or removed.
- A task that was started and never finished counts as tried. A session in progress is in the report,
  which says so.
- Filing anything under a problem says that the participant met it. If their log never reaches its
  screen, the note is shown and they aren't counted. A problem's button logs its screen if need be.
- A merged problem has the screens of both, and its rate is out of those who reached any of them.
- Among problems that as many people met, the higher rate comes first. Equal ones share a place.
- A detour is a move, while a task is underway, to a screen that the task doesn't expect.
- A note or a new problem is timed from its first letter. Ending the session saves one that's half
  typed, but reloading or leaving the study loses it.
- A tap restarts a paused clock. A session that's ended after an hour's silence ends at its last entry
  or pause.
- Tabs follow each other's changes, but if two save one study at the same instant, the later one wins.

## The code

In site/src, `rules/` has the types, plain functions and claims, `state/` has the vars and storage,
and `views/` has the markup and its styles. A session is only a log, and every figure is worked out
from the logs.

The page uses Stet's look, data tables, sortable lists, uploads, icons, dialogs, toasts, tabs, menus,
tooltips, shortcuts and comboboxes. It leaves out extra/panes, since the console's columns have to
stack on a tablet. The ranked problems are a list and not a data table, since their order is the
point and each opens to show its notes.
