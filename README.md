# Running Late

A console for a kabaddi tournament: sixteen teams, three mats and one evening. That's either a real
one, with your own teams and scores, or a simulated one, in which matches overrun, ties go to extra
raids and a bus is late. It calls a match whenever a mat is free, keeps the pool tables and the
bracket, and forecasts each team's warm-up and the finish.

It's a web page with no server, written in Stet. Stet's pages are experimental, and this one has
been tried only in Chromium.

    stet run --watch    # serves it, and prints its address
    stet test
    stet prove
    stet release        # writes the site to site/dist

## Using it

The page first opens on a simulated evening. Press **Play**, or step with **Next call**. Try to
finish before the hall closes at 10:45.

- **Change call** swaps a match during the three minutes that its teams walk on.
- **Choose next** keeps a mat for a match, even if the mat has to stand empty.
- **Click a match** on the timeline, in the queue or in the bracket to line it up, hold it for 15
  minutes, or leave it to the console again.
- **Injury** stops a match for ten minutes, to see how the console copes.

Each choice shows what it would do to the likely finish, and afterward the warm-up list shows whose
time moved. A team that has just been called, or whose call has just been withdrawn, has no figure
there, and isn't counted. **Undo** goes back to just before your last change, clock and all. The
evening is saved in the browser, and **New evening** sets the agreed rest and how much goes wrong.
If a saved evening can't be read, or has a change that can no longer be made, the page says so.

The top lines have the latest news, but not a withdrawal once its match has been called again. The
log has everything.

Every window shows the same evening, and one that's playing stops when another changes it. In either
kind of evening the clock is saved apart from what you do, so no window's clock can undo a change.

## A real evening

**New evening** also sets up a real one, with the same format, calls, changes, warm-ups and forecast.
It has no Play, speeds, skipping, Injury, running score, Try this one again or comparison.

- **Setting up.** Give sixteen teams in draw order, four referees, the start, the hall's closing
  time, the rest and the length of a half (5 to 20 minutes). The form offers the present evening's.
  Names are trimmed, and have 1 to 30 characters, where a letter with its marks counts as one. Two
  teams, or two referees, can't share a name, ignoring case. The start is today, and may be past.
  The hall closes at the first such time after it.
- **The clock** is the device's, and doesn't stop for a dialog. Nothing is called before the start.
  A call that falls due while the page is closed or asleep is made when it's next open, and timed
  from then. A page that's out of sight, behind another tab or a locked screen, counts as asleep,
  since nobody would announce its calls.
- **While the evening is ahead of the device,** it waits, and says by how much. It offers to go back
  to the device's minute, or to the minute that it was set up if that's later. Going back drops
  whatever is recorded after that minute, and the console calls afresh. It asks first, and names
  those things. If more is recorded while it asks, or the device catches up, it says so and stays.
- **Every call is told.** One that falls due by the clock, or is made as the page wakes or opens,
  brings a message with its time, match, teams and mat. That's in sight wherever you've scrolled, in
  every tab and after a reload, until you dismiss it, or the call is withdrawn, or the match is
  scored. So does a call that's made afresh after Undo or going back. One that follows at once from
  anything else that you do is told in a message that goes by itself.
- **The message of calls is in the way of nothing,** on screens from 320 by 568 up, either way
  round. It has the bottom of the window to itself, and the page and every dialog end above it. It
  takes a third of the height at most, and beyond that it scrolls, and says so. On a phone, typing
  doesn't make it grow. A warning about a saved evening, which also stays, has room in the same way.
  Short messages go above those, and over the page.
- **Arrivals.** A team is absent until you mark it, singly or with all the rest. It's due at the
  start unless you give another time, which is taken as the nearest such time to now, or to the
  start if that's still to come. From the minute after, it's overdue, and planned for as ten minutes
  away.
- **Scores.** After a match's walk on, enter its final score: whole numbers from 0 to 999, never
  level. The minute that you save is the final whistle. Until then the match goes on. It's forecast
  to end after its scheduled time and a usual evening's overrun, or in a minute if that has passed.
- **Correct score** is offered when you open a finished match, even once the evening is over, and as
  often as you like. It takes the same scores. The match keeps its call, mat, referee and final
  whistle, and all else goes by the new score. The log keeps the first result and gains the
  correction, with any place that it settles or reopens. Saving the score unchanged does nothing.
  - If it changes who's in a knockout match, or leaves that unsettled, a call that's still walking
    on is withdrawn, and the console calls afresh. A match that's lined up goes back to the console
    if it's unsettled again.
  - If a wrong score has sent the wrong team into a match that has started or is over, the
    correction is refused, and the page names that match. A match is only ever between the teams
    that the results settled on, and its teams are final from its first whistle.
  - Whenever a correction isn't taken, the page says why and changes nothing.
- **Undo** takes back the last thing that you did, if that was a score or a marking of arrival, and
  every match called since is still walking on. Those calls are withdrawn and leave the log, the
  console calls afresh, and the clock doesn't go back. Otherwise it says why it can't. Pressed
  again, it takes back the thing before, by the same rule. It never takes back a correction, or
  anything before one.
- **Keeping it.** The record has just the arrivals, scores and corrections that you entered, and the
  calls made while the page was open. A reload or a second tab never loses, adds or moves one.
  Replacing an unfinished real evening asks first. If one can't be saved, the page says so until it
  can.

## The rules

### Proved

These rules are about *the record*: the console's list of arrivals, calls and scores. They hold for
the console's calls and the organizer's alike, in both kinds of evening. They share three gaps:

- **The page around the record is only tested.** That includes passing on the team, match, score or
  time that you entered, saving the record, and showing it. So is who meets whom in the draw.
- **Times are whole minutes,** and a real evening's come from the device's clock. So a rest or a walk
  on can be up to a minute short, or far shorter if that clock jumps forward.
- **A step could still stop with an error.** The proofs cover the steps that finish.

**Calls**, which keep these rules after Undo, going back, a correction or a reload too (`day.stet`,
`evening.stet`)

- A match is called only when both of its teams are settled and have arrived, and each has had the
  agreed rest since its last final whistle. Nothing is called before the start.
- No team or referee is in two matches at once, and no mat has two.
- The matches on the mats are just those that the record has under way, each on its own mat and
  with its own teams.
- In a simulated evening, a late team is present from the minute that its own bus arrives, and any
  other from the start.
- The record never refuses a call that keeps those rules, once it has found both teams settled. It
  finds a match's winner when that match ends, and a pool's places by the end of its last match.

**The record** (`day.stet`, `evening.stet`, `play.stet`)

- Calling, withdrawing or finishing a match changes no other match, and nor does a team's arrival
  or a minute going by.
- A call can be withdrawn for three minutes. After that, its teams, mat and referee are final.
- A match never ends level. As an evening goes on, no final whistle moves, and nor does the agreed
  rest. No score changes, except by a correction in a real evening.
- **Those three rules aren't proved across Undo, going back, a reload, a change in another tab or a
  new evening,** since each builds the record afresh. A simulated evening's Undo drops every result
  since your last change, a real one's may drop a score, going back drops what's later than its
  minute, and New evening or Try this one again drops them all. That the rest comes back unchanged
  is only tested.
- The page builds an evening only to load one, to undo, to go back, to start one, or for the
  summary's comparison. It makes new corrections in just one function (`app.stet`).

**A real evening** (`evening.stet`, `day.stet`, `take_back.stet`)

- It begins with no arrival and no call. Marking teams adds just their arrivals, and entering a score
  just that result, at the present minute. Time passing or a change of calls adds neither.
- A score is taken if its match is past its walk on and has no score yet, and its points are from 0
  to 999 and not level. Any other is refused.
- A correction gives its match the new score, and keeps its teams, call, mat, referee and final
  whistle. It changes no other match's score, and moves no final whistle or arrival.
- After a correction, every match that has been called is still between the teams that the results
  settle on. To keep that so, the record withdraws only knockout matches that are still walking on.
- The record takes any new score for a finished match, unless a knockout match that has started
  would have a different team, or has a team from a pool that's still being played. In that last
  case it should refuse only if the team's place is in doubt, which is only tested.
- When a page wakes, every earlier call stays as it was, and any new one is timed from then.
- Each call that's made as time passes or a page wakes is put in the message of calls, and time
  passing takes none out. That message never has a match that has been withdrawn or scored. Showing
  it, and keeping it until it's dismissed, are only tested.
- The evening's clock doesn't go back with the device's, or with Undo. A reload opens no earlier than
  the minute that was saved.
- Going back is on offer just when the evening is later than both the device's minute and its own
  set-up, and to the later of those. It leaves the clock at the minute that it's given, and is done
  only after a yes. That it's given the right minute, and what it keeps and names, are only tested.

**Pools** (`pool.stet`, `day.stet`)

- A pool place is settled only when every way that the remaining matches could end gives it to the
  same team. That covers any score up to 999 points. A team's final place is always within the
  range worked out for it, and once a pool's matches are all played, every place is settled. All of
  that goes by the scores as they stand, so a correction or Undo can reopen a place or move it.
- The console lists the games that decide a place, and no other game can change who takes it. That
  the plan waits for the listed ones is only tested.
- Places go by each team's own scores. The wins, losses and score differences that a pool's table
  shows are added up separately, and are only tested.

**Warm-ups** (`warm_up.stet`)

These cover the warm-ups that are listed. That every team with a match to come has one, for the right
match, is only tested, and so is which rows are marked "earliest" or "just in case".

- No team's warm-up is due while it's on its bus or in a match. Nor is one listed for before the
  bus is due, or before the timeline ends that match.
- A team that's absent from a real evening is listed as due, or as overdue once its time has passed.
  Its warm-up is still to come, and no sooner than that time. If it's overdue, its warm-up is at
  least ten minutes away.
- A warm-up with neither mark starts ten minutes before the timeline's call to its match, or else as
  soon as the team is free. If that match has both teams settled, the row's team is one of them.
- A team is listed as absent or on a mat when it is, and at no other time. One that's listed as ready
  has had its rest, and one that's resting has the right time.
- A team that has gained or lost a call gets no figure beside its warm-up. Any other gets how far
  its warm-up has moved, if it has. That the page compares the evening from just before and just
  after what you did is only tested.

### Checked as it runs

- The plan only proposes calls. If the record refused one, that step would panic, and the call
  wouldn't be made.
- The warm-ups need a timeline that has each running match on its mat, with a minute or more to go.
  Every plan is proved to have that when it's made. That the page passes the present one is checked
  on every call.

### Only tested

- The draw: who meets whom, and which places and winners lead to which match.
- That a place is settled early when it can be. The check errs toward waiting, so in a rare
  coincidence of score differences it may wait for a match that couldn't have changed the place.
- That a quarter-final waits for just the games that could change who's in it.
- Which match a free mat gets, and that no mat stands idle while a match could be called, unless
  the organizer has asked for that. Whole evenings, with changes, are compared with a slow model.
- That the timeline keeps the rules and the organizer's orders from any point of an evening, and
  leaves a full rest for an unknown opponent, whoever wins.
- That the result on the record, and in the announcements, is the one that was played.
- That the top lines say a call is withdrawn only while its match is still to be called.
- That an evening ends whatever the organizer does, and comes back the same after a reload, and
  that Undo brings back the evening as it was before the change.
- That a real evening's record is the same after a reload and in a second tab, even one that has
  slept or saves at the same instant. That its Undo takes back just the one deed and the calls since,
  and never a match that has started.
- That going back leaves the evening as it was at that minute, in every tab, and drops nothing that
  its question didn't name. A test can't move a page's clock, so those save an evening that's ahead.
- That every call in a real evening is told, whatever led to it.
- That the page and each dialog and question have room above the message of calls, and that all of
  the message can be read. That's measured on six screens, with three calls and names of 30
  characters.
- That a change, a score, an Undo or a new evening outlasts another window's clock, even one that's
  saved at the same instant, and that the other window then stops playing.
- That a correction is in the log and outlasts a reload, that Undo stops at it, and that the plan
  and the organizer's line-ups follow it. That one isn't refused over a place that stays settled on
  the same team, in a pool that's still being played.
- The checks on the setup form, reading the device's clock, asking before a real evening is replaced,
  and saying when it can't be saved.
- That if matches end when the timeline says and the organizer changes nothing, a team that waits
  on a result is never called before its listed warm-up, whoever wins. A team that's listed as out
  plays no more. Both are tried on simulated evenings.
- The simulation and the forecast, and that the forecast doesn't use what tonight has in store. Of
  60 simulated evenings, at least 42 end within the range that was forecast. Over many more, it's
  about two in three (see Limits).
- Everything that the page draws, including the word "Now" and the order of a pool's table. The
  lists under Change call, Choose next and Queue are measured from 320 px up, with names of 30
  characters.

## What the brief left open

- **The format.** There are four pools of four, and the top two of each go to a knockout, which
  makes 31 matches. Pools go by wins, then score difference, then the draw. Every tie is played out.
- **A match** should take 21 minutes from its call: three to walk on, two halves of eight and a
  break of two. Rest runs to the next call, so the walk on isn't part of it. Four referees take turns.
- **How much depends on a match** is the longest run of matches that must follow it, one after
  another, and then the number in all. That's a rule of thumb, so an organizer can sometimes beat it.
  A pool game counts toward a place only while one of its teams can still finish that high.
- **An unknown opponent** could be anyone in the matches that decide it, so the plan leaves a full
  rest after all of those.
- **A warm-up** starts ten minutes before the likely call, but never on the bus or during a match.
  The real call can come sooner (see Limits).
- **While a team's next match has an unsettled side,** its warm-up goes by the earliest call that
  some result could bring it, whether it's already through or only may be. At that call both sides
  are settled, the two teams that would play are present and rested, a mat is available and any hold
  is over. A team that could be in either of two matches is given the one that could come sooner.
  Its row says "earliest", since the timeline may have the match later, or "Now, just in case" once
  that time has come. It names no mat for the match, since the call may go to another.
  - The deciding matches are taken to end when the timeline says. **A match can still end sooner
    than that,** by running short or by being called early, and a team may then be called with less
    than ten minutes' warm-up, or before its listed time.
  - Where there's doubt, the time errs toward early. Any score up to 999 counts as a result, and
    two matches that might want the same mat are both given it.
  - A team is never listed for a place that's settled on another, even if its range in the pool's
    table spans that place, as when it can only be first or third.
  - A pool's table sometimes leaves a team a chance that no score really gives it. That team stays
    in the list, at the timeline's time.
- **The likely finish** is the average of a hundred futures, with overruns from other simulated
  evenings. It uses only what the organizer can see, and not what tonight has in store. Its
  lateness is worded as a forecast until the evening ends.
- **A timeline that's too wide for the screen** opens at Now, and follows it until you scroll it.

## Limits

- **A call doesn't wait for a warm-up,** so a team can be called cold. A result elsewhere can bring a
  settled match forward. On usual evenings, about one team in 70 gets under five minutes, and the
  organizer's own changes can call a team with none.
- **The forecast doesn't play out results,** so it runs late. Of 1,000 usual evenings, 66% end within
  the range that holds eight futures in ten, and on average 3 minutes before the likely finish. With
  no rest, that's 61% and 5 minutes.
- **A pool's table errs toward leaving places open.** On about 7 usual evenings in 100, a team that
  no score can save still shows a chance, and is told to warm up. On 3 in 1,000, a place is locked a
  match later than it could be. A correction goes by the same table, so it too errs toward refusing.
- **A simulated evening doesn't ask before it drops results,** and there's no Redo.
- **Corrections are taken one at a time.** If two scores are wrong, and putting either right alone
  would change who's in a match that has started, neither is taken.
- **A score for the wrong mat ends that match.** Once Undo can't reach it, its whistle can't be moved.
- **A team that was marked by mistake** can't be made absent, once Undo can't reach that.
- **A correction can call a team that was shown as out,** with no warm-up.
- **A finished real evening is replaced without a question.** There's no copy outside the browser, so
  clearing its data ends the evening.
- **The setup form drops what was typed if it's closed.** Its names and times can't be changed
  afterward. A slip between am and pm isn't queried, and the start can't be yesterday.
- **Two teams can look alike on the timeline,** and a very short match is hard to tap there.
- **There's no walkover.** To finish an evening without a team that never comes, mark it arrived,
  and enter a score for each of its matches.
- **A real evening is kept in one browser on one device.** A browser that's killed, as by a flat
  battery, can lose its last minute of saves.
- **A phone's keyboard may hide the message of calls** until it's put away. The page asks the
  browser to shorten the window instead, which Chrome on Android does and an iPhone may not. It has
  been tried in a short window, but not with a real keyboard.
- **The page can't know which time is right.** A device's clock that's put forward by mistake takes
  the evening with it at once, which cuts short any rest or walk on, and may call teams. Nothing
  warns of that until the device is put right. Going back then drops all that's timed later, even a
  true score, and whatever you entered while the evening waited. Those have to be entered again,
  and are timed from then. If it's the device that's now wrong, put it right and don't go back.
- **An evening that was set up while the device was ahead** can't go back to before that. It waits
  until then, unless you replace it.

## The code

It's all in `site/src`. Only `session`, `keeping`, `app` and `views/` have vars or views.

| Files | Job |
|-|-|
| `draw`, `pool`, `day` | The tournament, and the record that keeps its rules |
| `needs`, `plan` | What depends on each match, and the plan that proposes calls |
| `play`, `luck` | The simulated matches and buses |
| `evening`, `diary` | Running an evening, changing it and replaying it |
| `kind`, `sheet` | The names and times of each kind of evening, and setting up a real one |
| `journal`, `take_back`, `keeping` | A real evening's journal, Undo and going back, and saving it |
| `forecast`, `warm_up`, `earliest`, `itinerary`, `review` | The figures that the page shows |
| `words`, `announcer` | Its sentences |

The page uses Stet's look, data tables, dialogs, tabs, menus, toasts, tooltips, shortcuts and icons.
It leaves out these parts:

- `extra/sortable`, since the queue isn't an order to drag. It follows from rest and results.
- `extra/data_table` for Arrivals, which is a list of buttons that flows into columns.
- `extra/undo`, since the saved diary is already a history, and one that outlasts a reload.
- `extra/zoomable` and `extra/panes`, since the whole evening fits a laptop's width, and scrolls
  sideways on a phone.
- `widgets/combobox`, since sixteen teams fit in a plain select.
