# Reviews

## 2027-01-09, at 4281e9b

**No bug was found.** The gaps below are for the owner to decide.

### What was tried

The built page was run in Chromium, at a phone's size and a laptop's, with the device's clock faked.

- Nine random real evenings were played to the final, with late teams, changes, Undo, reloads and a
  second tab, at rests of 5, 20 and 60. Their calls, tables and champions matched a separate model
  of the rules. So did each of 680 corrections, of which 542 were taken and 12 withdrew a call.
- Warm-ups were taken from 300 points of real evenings, and each was played on with six sets of
  results. No team was called before its "earliest" time, and none that was out played again.
- Double taps on Arrived, Save score and Undo, Enter pressed twice, and Ctrl+Z inside a form.
- Scores such as `३०`, `+5`, `2,5` and `1e2`, names with markup or in Arabic, a team that's due in
  twelve hours, a saved evening cut short, and a killed browser.

Simulated evenings were only read, and not run. Nothing was tried on a real phone.

### For the owner to decide

Worst first. Each was seen, in a real evening that starts at 6:00 with 20 minutes' rest. README.md
already names or implies most of them.

1. **A clock that's put forward by mistake stops the evening, with no word of why.** At 6:25, put
   the device's date a day ahead, and then put it right. The page stays at tomorrow's 6:25, even
   after a reload. The next match is "Walking on, 3 min left" until then, and takes no score. The
   ways out are to leave the device wrong, or to replace the evening and lose it. A jump of an hour
   also calls teams at once that ended their last match a minute ago.
2. **A score that's entered for the wrong mat ends a match that's still being played.** At 6:10,
   enter 30–25 on Mat 2. The form doesn't query a ten-minute match, and B2 is called to that mat.
   From 6:13 Undo refuses. Correct score can mend the points but not the whistle, so the rest of
   Hupari and Ajara runs from 6:10, while they're still playing.
3. **A wrong score is there for good once it has sent the wrong team into a match that has
   started.** This is README.md's open question. With every pool score 30–20 and QF1 called at 8:26,
   correcting A5 to 20–30 at 8:29 is refused. A quarter-final can be called in the minute that the
   score is saved, so a captain may have just the three minutes that Undo gave.
4. **Two wrong scores can block each other.** Enter A1 as 25–20, A3 as 20–30 and the others as
   30–20, and let QF1 and QF3 start. Correcting A2 to 36–20 is refused, and so is correcting A6 to
   36–20, though with both the quarter-finals have the same teams.
5. **A correction can call a team that was shown as out, with no warm-up.** With the first scores
   of 4, Kagal's row says "Out". Correct A1 to 35–20 while QF1 is walking on, and Kagal are called to
   it in that minute. They still count as present, though they may have left.
6. **A killed browser loses a score without saying so.** A1's score was saved, and the browser was
   killed ten seconds later. It reopened without that score or the call of B2 that followed.
7. **A finished real evening is replaced without a question.** Run another evening, and then Replace
   this evening, drops all 31 results for good, though they may still need correcting.
8. **Holding Ctrl+Z takes back one score after another,** and there's no Redo. Scores from 6:24 and
   6:25 both went in one long press, and a double tap on Undo does the same.
9. **A rest can be up to a minute short,** since times are whole minutes. Scores that were saved at
   6:24:57 had their teams called at 6:44:00.
10. **A place can stay open when it's certain.** After A1 29–30, A2 20–24, A3 30–28, A4 22–30 and A5
    30–26, Kagal are second however A6 ends. The table shows 1–3.
11. **A walkover is hard to open on a phone.** A match that's scored three minutes after its call is
    under 5 px wide on the timeline, which is the only way to a pool match's Correct score. One tap
    in five opened its neighbor.
12. **An evening that's set up after midnight can't have started before it.** At 12:10 am, a start
    of 11:30 pm is taken as 23 hours away, and the mats say "Nothing is called before 11:30".

## 2027-01-09, a second review, at 7f9d483

**Two bugs were found.** Neither breaks a rule about calls or places, or loses anything from a real
evening. This review looked where the first didn't, and the first one's gaps still stand.

### Bugs

1. **On a phone, the lists under Change call, Choose next and Queue print over themselves.**
   - *Input.* On a touch screen 430 px wide, set up a real evening from 6:00, with Team 1 as
     `Shri Shivaji Krida Mandal` and Team 2 as `Jai Hanuman Sports Club`. Mark everyone at 5:50. At
     6:21, enter 30–25 on Mats 1 and 2. Open Choose next on Mat 1, and scroll to A3.
   - *Right answer.* Each match's teams and state can be read, in its own row. Names may have 30
     characters, and this list is where the organizer sees who's resting before overruling a call.
   - *What it did.* "Shri Shivaji Krida Mandal rest until 6:41" runs down through A4's row, over its
     teams and its state, so that its "6:41" can't be read. A4's state does the same to B3's row. At
     360 px the states cross the next row's teams, and so do the Queue's.
   - It doesn't take long names. On the page's first screen at 360 or 390 px, Change call prints
     "Choose" over "9 matches, 5 in a row", and each Call button hangs over the line into the next
     match's row. With only Pool A marked, at 390 px, "Kodoli haven't arrived" covers the end of
     "Gargoti v Kurundwad". The buttons can still be tapped.
2. **A change to a simulated evening can be confirmed and then lost, while another window plays it.**
   - *Input.* Open simulated evening 4 in two windows that are both in sight. Play it at 10× in the
     first. In the second, open D6 from the timeline, and press Hold for 15 minutes.
   - *Right answer.* D6 is held in both, and the first window stops its clock, as it does on most
     tries. If the hold can't be kept, the page shouldn't say that it was.
   - *What it did.* On 3 tries in 30, the second window said "D6 is held for 15 minutes", but the
     saved evening had no change, and the first window played on. Nothing said so. Replace this
     evening, with number 77, closed its form and left evening 4 playing on 4 tries in 30, and on 1
     in 30 at the default 3×.

### What was tried

The built page was run in Chromium. Nothing was tried on a real phone, or in another browser.

- 26 simulated evenings were played to the end, at rests from 0 to 60, with 840 random changes, 156
  Undos and 96 reloads. Calls, tables, bracket, statuses and summary matched a separate model that
  read the log. Each change gave the finish that it had previewed, and each Undo and reload brought
  back the same screen.
- Warm-ups were taken from 880 points of simulated evenings with changes, and each was played on with
  ten sets of results. No "earliest" time was too late, and no team that was out played again.
- Real evenings in seven languages and zones, among them Marathi, Arabic, Persian and Thai, and on
  the nights when clocks change.
- A real score, and a new real evening, were each saved 17 times within 24 ms of another window's
  change of minute. None was lost.
- Widths from 320 to 1440 px, a phone on its side, dark mode, typing a score as the minute turns,
  double clicks on Call, Line up and Hold, and bad numbers in the simulated form.
- With the processor slowed six times, Choose next opened in 2 seconds, or in 7 with a team that's
  due in twelve hours.

### For the owner to decide

Worst first. Each was seen. Real evenings start at 6:00, with 20 minutes' rest.

1. **A call that falls due by the clock comes with no alert.** Mark only Pool A, and score A1 and A2
   at 6:21. At 6:41, A3 and A4 are called with no message, and the ticker still shows 6:21's result.
   On a phone the mats may be scrolled out of sight, and in three minutes both count as playing.
2. **A team that's marked by mistake can't be made absent again, once Undo can't reach it.** Mark
   Kagal and Nesari, and then give Hupari a due time. Undo refuses. A1 is called at 6:00, and from
   6:03 only a score frees its mat. The same goes for a team that arrives and then leaves.
3. **The figure beside a warm-up can point the wrong way.** On the first screen, change Mat 3's call
   to C1. Vadgaon are called 27 minutes sooner, and show "+70". Shirol are put back 27 minutes, and
   show "−54". Each figure compares the warm-ups for two different matches.
4. **The setup form drops the names that were typed, without asking.** A tap just outside it, Escape,
   or a look at the Simulated tab is enough. And once the evening is set up, a name, a referee or
   the hall's closing time can be changed only by replacing it.
5. **A slip between am and pm isn't queried, and doesn't show.** Give 10:45 am as the hall's closing.
   The page says "8 in 10 futures end from 11:42 to 12:06. 100% end by 10:45, when the hall closes."
6. **A team can be called straight off its bus,** as README.md's limits allow. In simulated evening
   24, usual, Uttur's bus arrives at 5:41, and they're called in that minute.
7. **Teams can look alike.** `Shivaji A` and `Shivneri` are both "SHI" on the timeline. `Kagal A` is
   accepted twice if one has two spaces, and the two then look the same.
8. **Clearing the browser's data ends a real evening that's open, without a word.** The page turns to
   a simulated one. There's no way to keep a copy of the results outside the browser.
