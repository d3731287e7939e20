# Reviews

## 2027-01-08, at 81c17b7

One small bug, and seven things for the owner to decide. Each was seen in the built page, in Chromium.
"Femi" is a sixth participant in a fresh sample.

### What was tried

- Start over with hints, a pause, problem buttons and added entries. Retiming, Put back, merging, Look
  again, the limits on a typed time, long silences, and a clock that's set back.
- Double clicks, keys inside dialogs, Undo and Redo, two tabs, a frozen tab, Back, a reload, a killed
  browser and full storage (that one in a page test). Backups that were cut short, edited or opened twice.
- Markup, formulas, emoji, broken characters and a 50,000-letter note, in the log and the exports. The
  report on paper, and Problems at 21 widths from 360 to 1920, with long names too.
- A generated study of 60 sessions, 120 problems and 18,000 entries. Every problem's rate, and every
  task's unaided rate and median, matched a separate tally. No page took over 1.5 seconds to show.

No proved rule was seen to fail.

### Bug

**A Rename dialog that wasn't edited takes back another tab's renaming.**

- Input: open the sample's Sessions in two tabs. In the first, choose Session options, Rename participant
  for Elif, and type nothing. In the second, rename Elif to P5. Press Save in the first.
- Right answer: she's still P5. README.md says "A dialog saves only the fields that were edited in it",
  and the dialog for a task does so.
- What it did: she's Elif again in both tabs, with no message, and the second tab's Undo is disabled.
  Rename screen (Map to Home) and Rename study (to Round 2) are taken back in the same way.

### For the owner to decide

These follow README.md, or could be meant, but each can put a misleading figure in the report.

1. **Should a problem's button log its screen again after Start over?** Femi starts "Find a bike nearby",
   reaches Payment at 0:10, starts over at 2:00, taps "Deposit looks like the price" at 2:10 and completes
   it. She has no path and no detour, since she reached Payment before the crash. If she first begins at
   2:00, the same taps give the path Payment and "1 of 6 went to Payment". The ticket says "as if they had
   first begun it then".
2. **Should a Start over that's added during another task cut that one short?** For Dev, add a Start over
   of "Buy a day pass" at 5:00. "Unlock the bike" stays Unaided, but goes from 1:00 to 0:05 and loses its
   path, and its three screens become detours of "Buy a day pass". Nothing warns of it. The ticket's "no
   other task's result" holds only if a result leaves out the time.
3. **Should a stray tap on a finished task add to its time?** Femi completes "Buy a day pass" in 0:30. Its
   button is tapped again at 0:35, and the session ends at 10:00. She's Unaided in 9:55, and the median
   goes from 2:08 to 2:22, where her 0:30 would give 1:55.
4. **Should Undo or Remove entry be able to make a silence?** Femi starts a task at 5:00, and Confused is
   tapped at 50:00. At 1:06:00, undo or remove that, and tap Completed. It's logged at 5:00, so she took
   0:00, though the last tap was 16 minutes before. Nothing says that the clock went back.
5. **Should a note be filed under a problem that was tapped long before?** Tap "Deposit looks like the
   price" for Femi at 0:05, and at 15:00 type "Asks for water" and Enter. The note is filed under it, as the
   log shows. Remove the tap as a mistake, and she still counts: 4 of 6.
6. **Should typing a known problem's name on another screen widen it unasked?** With Femi on Map, type
   "share icon isn't seen as download" as a new problem. It's now on Receipts and Map for everyone, and goes
   from 1 of 3 to 2 of 6, which now takes in Ben and Dev, who never saw Receipts. Add entry offers only a
   known problem's own screens.
7. **Which hints should count?** Hint, Start over, Completed gives "With a hint", which is README.md's open
   question. So does a hint that's tapped after Completed, with only a passing message.

Smaller: a backup leaves out a half-typed note. In the screen picker, Enter on the new name "Cc" picks
Account, as README.md warns.

## 2027-01-08, at a5351fc

A second review of the same code, which looked where the first didn't. It found two more bugs, and five
more things for the owner to decide. Each was seen in the built page, in Chromium. The Rename bug above is
still there.

### What was tried

- The `/` finder with every screen's name, shortcuts after a dialog or a button has gone, Ctrl+Z in a
  field, and names that are half typed or pasted in the pickers.
- The browser's own storage filling up and recovering, in one tab and in two. A study deleted in another
  tab during a session, a backup opened beside its study, and the page served without HTTPS.
- Hebrew, Arabic and Turkish names. Double taps on problem buttons that move, dragging a task during a
  session, sorting tables, a refused time on a phone, and 40 tasks printed from dark mode.
- Recording into a study of 18,000 entries. A tap showed in under 0.1 seconds, and none of 110 quick ones
  was lost. All of 120 problems could be scrolled to, at three widths.

No proved rule was seen to fail. Both bugs are in parts that README.md calls only tested.

### Bugs

**1. After a save has failed, a tab's next tap erases what another tab has saved since.**

- Input: start Femi's session and a task in one tab, and open Sessions in a second. With storage full, tap
  Map in the first, which says "Your changes couldn't be saved on this device". Make room again. (DevTools'
  quota override did both.) In the second tab, add a note to Dev's log at 1:00, and reload to see that it's
  saved. Twenty seconds later, log Completed in the first tab.
- Right answer: Dev's note stays, or the page warns that it's about to go. README.md says that tabs follow
  each other's changes, and that one wins only if both save "at the same instant".
- What it did: Dev's note is gone from the second tab at once, and after a reload. The first tab's warning
  clears, neither tab says anything, and Undo doesn't bring the note back. Without the failed save, the
  same steps keep it.

**2. Paths and expected routes point backwards when screens have Hebrew or Arabic names.**

- Input: on the sample's Plan, rename Map to خريطة and Station to محطة. Look at Elif's "Find a bike nearby"
  in Sessions.
- Right answer: the arrow points from Map's name to Station's. Her log has Map at 0:15 and Station at 0:33.
- What it did: Station's name is on the left and Map's on the right, and the arrow still points right, so
  it says that she went from Station to Map. With every screen named in Hebrew, every path is backwards, and
  so are the routes on the Plan and each detour's "Expected" in the report. The figures are right.

### For the owner to decide

The numbers go on from the first review's.

8. **Should a screen's whole name come first in the `/` finder?** For four of the sample's nine screens,
   the name and Enter log something else, which is listed above the screen. "Passes" and "Account" log
   the problem "Looks for passes under Account", so for Femi it goes from 3 of 5 to 4 of 6. "Unlock" and
   "Ride" start a task. If Femi begins "Unlock the bike", and `/`, Ride, Enter and `c` follow, that task is
   Unfinished and she's Unaided at "Get a receipt for the ride", which she never tried.
9. **Should the keys work again once a note is saved?** Enter leaves the cursor in the note field, so `h`
   types a letter and logs no hint. Tap Completed and End session, and Femi is Unaided, with a note "h".
   The list of keys does say to press Escape first. The stray letter also sets the next note's time: select
   it ten minutes later and type over it, and that note is logged at 0:01, under the problem of that moment.
10. **Should part of a known name make a new screen or problem unasked?** Edit "Share icon isn't seen as
    download", take Receipts off, type "Acc" and click Save. It's now on a new screen, Acc, and is 0 of 0,
    though Enter in that field picks a known screen. In Add entry it's Enter that does this: Met a problem,
    "Deposit" and Enter make a new problem, while the list offers "Deposit looks like the price".
11. **Should Remove session say what else ends its Undo?** It says "Undo brings it back, but not after a
    reload". Remove Elif's, click the logo and go Back, and it's gone for good. The same happens if another
    tab so much as opens a new sample. README.md gives these limits, but the question doesn't.
12. **Should an opened backup be told apart from its study?** Back up the sample, correct a log, and open
    the backup. Your studies has two rows that read the same, with no date, and Delete asks by title alone.
    Deleting the wrong one loses the corrections for good.

Smaller: the spreadsheet's Screen for a problem's tap is the last screen reached, so Payment, Help and then
"Deposit looks like the price, on Payment" gives Help. Reopen Elif's session by mistake and Undo ten minutes
later, and its length stays 16:55, not 6:55. Işık and IŞIK are taken for two people, though README.md says
that a name's case doesn't matter.
