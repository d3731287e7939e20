# Reviews

## 2027-01-08, at 81c17b7

One small bug, and seven things for the owner to decide. Each was seen in the built page, in Chromium.
"Femi" is a sixth participant in a fresh sample.

### What was tried

- Start over with hints, a pause, problem buttons and added entries. Retiming, Put back, merging, Look
  again, the limits on a typed time, long silences, and a clock that's set back.
- Double clicks, keys inside dialogs, Undo and Redo, two tabs, a frozen tab, Back, a reload, a killed
  browser and full storage (that one in a page test). Backups that were cut short, edited or opened twice.
- Markup, formulas, emoji, broken characters and a 50,000-letter note, in the log and the exports. The
  report on paper, and Problems at 21 widths from 360 to 1920, with long names too.
- A generated study of 60 sessions, 120 problems and 18,000 entries. Every problem's rate, and every
  task's unaided rate and median, matched a separate tally. No page took over 1.5 seconds to show.

No proved rule was seen to fail.

### Bug

**A Rename dialog that wasn't edited takes back another tab's renaming.**

- Input: open the sample's Sessions in two tabs. In the first, choose Session options, Rename participant
  for Elif, and type nothing. In the second, rename Elif to P5. Press Save in the first.
- Right answer: she's still P5. README.md says "A dialog saves only the fields that were edited in it",
  and the dialog for a task does so.
- What it did: she's Elif again in both tabs, with no message, and the second tab's Undo is disabled.
  Rename screen (Map to Home) and Rename study (to Round 2) are taken back in the same way.

### For the owner to decide

These follow README.md, or could be meant, but each can put a misleading figure in the report.

1. **Should a problem's button log its screen again after Start over?** Femi starts "Find a bike nearby",
   reaches Payment at 0:10, starts over at 2:00, taps "Deposit looks like the price" at 2:10 and completes
   it. She has no path and no detour, since she reached Payment before the crash. If she first begins at
   2:00, the same taps give the path Payment and "1 of 6 went to Payment". The ticket says "as if they had
   first begun it then".
2. **Should a Start over that's added during another task cut that one short?** For Dev, add a Start over
   of "Buy a day pass" at 5:00. "Unlock the bike" stays Unaided, but goes from 1:00 to 0:05 and loses its
   path, and its three screens become detours of "Buy a day pass". Nothing warns of it. The ticket's "no
   other task's result" holds only if a result leaves out the time.
3. **Should a stray tap on a finished task add to its time?** Femi completes "Buy a day pass" in 0:30. Its
   button is tapped again at 0:35, and the session ends at 10:00. She's Unaided in 9:55, and the median
   goes from 2:08 to 2:22, where her 0:30 would give 1:55.
4. **Should Undo or Remove entry be able to make a silence?** Femi starts a task at 5:00, and Confused is
   tapped at 50:00. At 1:06:00, undo or remove that, and tap Completed. It's logged at 5:00, so she took
   0:00, though the last tap was 16 minutes before. Nothing says that the clock went back.
5. **Should a note be filed under a problem that was tapped long before?** Tap "Deposit looks like the
   price" for Femi at 0:05, and at 15:00 type "Asks for water" and Enter. The note is filed under it, as the
   log shows. Remove the tap as a mistake, and she still counts: 4 of 6.
6. **Should typing a known problem's name on another screen widen it unasked?** With Femi on Map, type
   "share icon isn't seen as download" as a new problem. It's now on Receipts and Map for everyone, and goes
   from 1 of 3 to 2 of 6, which now takes in Ben and Dev, who never saw Receipts. Add entry offers only a
   known problem's own screens.
7. **Which hints should count?** Hint, Start over, Completed gives "With a hint", which is README.md's open
   question. So does a hint that's tapped after Completed, with only a passing message.

Smaller: a backup leaves out a half-typed note. In the screen picker, Enter on the new name "Cc" picks
Account, as README.md warns.
