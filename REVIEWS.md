# Reviews

## 2027-01-09, at 4281e9b

**No bug was found.** The gaps below are for the owner to decide.

### What was tried

The built page was run in Chromium, at a phone's size and a laptop's, with the device's clock faked.

- Nine random real evenings were played to the final, with late teams, changes, Undo, reloads and a
  second tab, at rests of 5, 20 and 60. Their calls, tables and champions matched a separate model
  of the rules. So did each of 680 corrections, of which 542 were taken and 12 withdrew a call.
- Warm-ups were taken from 300 points of real evenings, and each was played on with six sets of
  results. No team was called before its "earliest" time, and none that was out played again.
- Double taps on Arrived, Save score and Undo, Enter pressed twice, and Ctrl+Z inside a form.
- Scores such as `३०`, `+5`, `2,5` and `1e2`, names with markup or in Arabic, a team that's due in
  twelve hours, a saved evening cut short, and a killed browser.

Simulated evenings were only read, and not run. Nothing was tried on a real phone.

### For the owner to decide

Worst first. Each was seen, in a real evening that starts at 6:00 with 20 minutes' rest. README.md
already names or implies most of them.

1. **A clock that's put forward by mistake stops the evening, with no word of why.** At 6:25, put
   the device's date a day ahead, and then put it right. The page stays at tomorrow's 6:25, even
   after a reload. The next match is "Walking on, 3 min left" until then, and takes no score. The
   ways out are to leave the device wrong, or to replace the evening and lose it. A jump of an hour
   also calls teams at once that ended their last match a minute ago.
2. **A score that's entered for the wrong mat ends a match that's still being played.** At 6:10,
   enter 30–25 on Mat 2. The form doesn't query a ten-minute match, and B2 is called to that mat.
   From 6:13 Undo refuses. Correct score can mend the points but not the whistle, so the rest of
   Hupari and Ajara runs from 6:10, while they're still playing.
3. **A wrong score is there for good once it has sent the wrong team into a match that has
   started.** This is README.md's open question. With every pool score 30–20 and QF1 called at 8:26,
   correcting A5 to 20–30 at 8:29 is refused. A quarter-final can be called in the minute that the
   score is saved, so a captain may have just the three minutes that Undo gave.
4. **Two wrong scores can block each other.** Enter A1 as 25–20, A3 as 20–30 and the others as
   30–20, and let QF1 and QF3 start. Correcting A2 to 36–20 is refused, and so is correcting A6 to
   36–20, though with both the quarter-finals have the same teams.
5. **A correction can call a team that was shown as out, with no warm-up.** With the first scores
   of 4, Kagal's row says "Out". Correct A1 to 35–20 while QF1 is walking on, and Kagal are called to
   it in that minute. They still count as present, though they may have left.
6. **A killed browser loses a score without saying so.** A1's score was saved, and the browser was
   killed ten seconds later. It reopened without that score or the call of B2 that followed.
7. **A finished real evening is replaced without a question.** Run another evening, and then Replace
   this evening, drops all 31 results for good, though they may still need correcting.
8. **Holding Ctrl+Z takes back one score after another,** and there's no Redo. Scores from 6:24 and
   6:25 both went in one long press, and a double tap on Undo does the same.
9. **A rest can be up to a minute short,** since times are whole minutes. Scores that were saved at
   6:24:57 had their teams called at 6:44:00.
10. **A place can stay open when it's certain.** After A1 29–30, A2 20–24, A3 30–28, A4 22–30 and A5
    30–26, Kagal are second however A6 ends. The table shows 1–3.
11. **A walkover is hard to open on a phone.** A match that's scored three minutes after its call is
    under 5 px wide on the timeline, which is the only way to a pool match's Correct score. One tap
    in five opened its neighbor.
12. **An evening that's set up after midnight can't have started before it.** At 12:10 am, a start
    of 11:30 pm is taken as 23 hours away, and the mats say "Nothing is called before 11:30".
