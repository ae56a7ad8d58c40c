# Running Late

Running Late helps an organizer get a kabaddi tournament of sixteen teams through three mats in one
evening. It calls a match whenever a mat is free, and gives every team its rest. It also keeps the
pool tables and the bracket, and forecasts each team's warm-up and the finish. You can run a real
evening, with your own teams and scores, or practice on a simulated one. It's a web page with no
server, written in Stet, whose pages are experimental. It has been tried only in Chromium.

## An example

1. Run `stet run --watch` in this folder, and open the address that it prints.
2. Open the **⋮** menu, choose **New evening…**, and then choose **Real**.
3. Set **Start, today** to the present time, and press **Replace this evening**.
4. Press **Mark all arrived**. The page says "A1 is called to Mat 1. A2 is called to Mat 2. B1 is
   called to Mat 3." The first mat now shows Kagal v Nesari.
5. Wait three minutes while the teams walk on, and then press **Score** on Mat 1.
6. Give Kagal 30 and Nesari 25, and press **Save score**. The page says "B2 is called to Mat 1."
   That mat now shows Shirol v Murgud, and Kagal are top of Pool A.

## Running a real evening

**Set it up** under New evening, with sixteen teams in draw order, four referees, the start, the
hall's closing time, the rest and the length of a half, from 5 to 20 minutes. The form offers the
present evening's. Names are trimmed, and have 1 to 30 characters, where a letter with its marks
counts as one. Two teams, or two referees, can't share a name, ignoring case. The start is today,
and may be past. The hall closes at the first such time after it. Replacing an unfinished real
evening asks first.

**Keep the page in sight.** The clock is the device's, and doesn't stop for a dialog. The page makes
no calls while it's closed or asleep, or behind another tab or a locked screen, since nobody would
announce them. A call that falls due then is made when you next see the page.

**Mark each team as it arrives,** singly or with all the rest. A team is due at the start unless you
give another time, which is taken as the nearest such time to now, or to the start if that's still
to come. From the minute after, the team is overdue, and is planned for as ten minutes away.

**Announce each call.** The page tells you of every one. A call that follows at once from something
that you do is told in a short message, which goes by itself. Any other goes in the *message of
calls*, with its time, match, teams and mat, and so does one that's made afresh after Undo or going
back. Unless the call is withdrawn or scored, it stays in sight until you dismiss it, wherever
you've scrolled, in every tab and after a reload.

**Enter each final score** with the mat's Score button. The minute that you save is the final
whistle. Until then the match goes on, and is forecast to end after its scheduled time and a usual
evening's overrun, or in a minute if that has passed.

**Overrule the console** when you like. Change call swaps a match while its teams walk on. Choose
next keeps a mat for a match, even if the mat has to stand empty. Click a match on the timeline, in
the queue or in the bracket to line it up, hold it for 15 minutes, or leave it to the console again.
Each choice shows what it would do to the likely finish. Afterward, the warm-up list shows whose
time moved, and a message counts those teams.

**Undo** takes back the last thing that you did, if that was a score or a marking of arrival, and
every match called since is still walking on. Those calls are withdrawn and leave the log, and the
console calls afresh. Otherwise it says why it can't. Pressed again, it takes back the thing before,
by the same rule. It never takes back a correction, or anything before one.

**Correct score** is offered when you open a finished match, as often as you like, even once the
evening is over. It takes the same scores, and all else then goes by the new one. The log keeps the
first result and gains the correction, with any place that it settles or reopens. If a knockout
match loses its call, the console calls afresh, and one that's lined up goes back to the console if
it's unsettled again. Saving the score unchanged does nothing. Whenever a correction isn't taken,
the page changes nothing and says why, naming any match that's in the way.

**Going back** is for an evening that's ahead of the device's clock. Such an evening waits, says by
how much, and offers to go back. That drops whatever is recorded after the minute that it goes back
to, and the console calls afresh. Its question names those things. If more is recorded while it
asks, or the device catches up, it says so and stays.

## A simulated evening

The page first opens on a simulated evening, in which matches overrun, ties go to extra raids and a
bus is late. Press **Play**, or step with **Next call**, and try to finish before the hall closes at
10:45. You can overrule the console as in a real evening, and **Injury** stops a match for ten
minutes. **Undo** goes back to just before your last change, clock and all. **New evening** sets the
agreed rest and how much goes wrong. Only a simulated evening has Play, speeds, skipping, Injury, a
running score, Try this one again, and a comparison with the console's own finish.

## How the console works

- **The format** is four pools of four, whose top two go to a knockout, which makes 31 matches.
  Pools go by wins, then score difference, then the draw. Every tie is played out.
- **A match** with halves of eight should take 21 minutes from its call, including three to walk on
  and a break of two. Rest runs to the next call, so it leaves out the walk on. Referees take turns.
- **A free mat gets the ready match** with the longest run of matches that must follow it, one after
  another, and then the most in all. That's a rule of thumb, so you can sometimes beat it. A pool
  game counts toward a place only while one of its teams can still finish that high.
- **For an unknown opponent,** the plan leaves a full rest after all the matches that decide it.
- **While a team's next match has an unsettled side,** its warm-up goes by the earliest call that
  some result could bring it, whether it's already through or only may be. At that call both sides
  are settled, their teams are present and rested, a mat is available and any hold is over. The row
  says "earliest", or "Now, just in case" once that time has come. It names no mat, and the timeline
  may have the match later. A team that could be in either of two matches is given the one that
  could come sooner. It's never listed for a place that's settled on another team, even if its range
  of places spans that one. The deciding matches are taken to end when the timeline says. Where
  there's doubt, the time errs toward early: any score up to 999 counts, and two matches that might
  want a mat are both given it.
- **The likely finish** is the average of a hundred futures, with overruns from other simulated
  evenings. It uses only what you can see, and not what tonight has in store. Until the evening
  ends, its lateness is worded as a forecast.
- **The evening is saved in the browser.** Every window shows the same one, and a window that's
  playing stops when another changes it. No window's clock can undo what you've done, and a reload
  or a second tab never loses, adds or moves an arrival, call, score or correction. If a saved
  evening can't be read, or has a change that can no longer be made, the page says so. If a real
  evening can't be saved, the page says so until it can.
- **The log has everything,** and the top lines have the latest news, though not a withdrawal once
  its match has been called again. A timeline that's too wide for the screen opens at Now, and
  follows it until you scroll it.
- **The message of calls covers nothing,** on screens from 320 by 568 up, either way round. It has
  the bottom of the window, and the page and every dialog end above it. Past a third of the height
  it scrolls, and says so. On a phone, typing doesn't make it grow. A warning about a saved evening
  also stays, and has room in the same way. Short messages go above those, and over the page.

## What is proved

The proofs are about *the record*, which is the console's list of arrivals, calls and scores. They
hold for the console's calls and yours alike. They all share three gaps:

- **The page around the record is only tested.** That includes passing on the team, match, score or
  time that you entered, saving the record, and showing it.
- **Times are whole minutes,** and a real evening's come from the device's clock. So a rest or a
  walk on can be up to a minute short, or far shorter if that clock jumps forward.
- **A step could still stop with an error.** The proofs cover the steps that finish.

**Calls** keep these rules, even after Undo, going back, a correction or a reload.

- A match is called only when both of its teams have arrived, and each has had the agreed rest since
  its last final whistle. Nothing is called before the start.
- Every match that has been called is between the two teams that the results have settled on.
- No team or referee is in two matches at once, and no mat has two. The matches on the mats are just
  those that the record has under way, each on its own mat and with its own teams.
- A simulated team is present from the start, or if it's late, from the minute that its bus arrives.
- The record never refuses a call that keeps those rules, once it has found both teams settled. It
  finds a match's winner when that match ends.

**The record** keeps these rules from one step to the next.

- A call, withdrawal or result changes no other match, and nor does an arrival or a passing minute.
- A call can be withdrawn for three minutes. After that, its teams, mat and referee are final.
- A match never ends level. No final whistle moves, and nor does the agreed rest. No score changes,
  except by a correction in a real evening, and just one function of the page makes new corrections.
- The page builds the record afresh only to load an evening, to undo, to go back, to start one, or
  for the summary's comparison. **The three rules above aren't proved across those,** or across a
  change in another tab, which is loaded. Undo, going back and a new evening all drop things on
  purpose, and that the rest comes back unchanged is only tested.

**A real evening** keeps these rules too.

- It begins with no arrival and no call. Marking teams adds just their arrivals, and a score just
  that result, at the present minute. Time passing or a change of calls adds neither.
- A score is taken if its match is past its walk on and has no score yet, and its points are whole
  numbers from 0 to 999 and not level. Any other is refused.
- A correction gives its match the new score, and keeps its teams, call, mat, referee and final
  whistle. It changes no other match's score, and moves no final whistle or arrival. If it changes
  who's in a knockout match that's walking on, or leaves that unsettled, the call is withdrawn. It
  never withdraws a pool match, or one that has started.
- A correction is refused if a knockout match that has started would have a different team. Any
  other new score for a finished match is taken, unless such a match has a team from a pool that's
  still being played. That it's then refused only over a place in doubt is only tested.
- When the page wakes, every earlier call stays as it was, and any new one is timed from then.
- Each call that's made as time passes or the page wakes is put in the message of calls, and time
  passing takes none out. That message never has a match that has been withdrawn or scored.
- The evening's clock doesn't go back with the device's, or with Undo. A reload opens no earlier
  than the minute that was saved.
- Going back is on offer just when the evening is later than both the device's minute and its own
  set-up, and it's offered to the later of those. It's done only after a yes, and leaves the clock
  at the minute that it's given. That it's given the right minute is only tested.

**Pools** keep these rules.

- A place is settled only when every way that the remaining matches could end, with any score up to
  999, gives it to the same team. A team's final place is always within the range worked out for it,
  and every place is settled once the pool's matches are all played. All of that goes by the scores
  as they stand, so a correction or Undo can reopen a place or move it.
- The console lists the games that decide a place, and no other game can change who takes it.
- Places go by each team's own scores. The wins, losses and score differences that a pool's table
  shows are added up separately, and are only tested.

**The warm-ups that are listed** keep these rules.

- No team's warm-up is due while it's on its bus or in a match. Nor is one listed for before the bus
  is due, or before the timeline ends that match.
- A team that's absent from a real evening is listed as due, or as overdue once its time has passed.
  Its warm-up is still to come, and no sooner than that time. If it's overdue, its warm-up is at
  least ten minutes away.
- A warm-up that isn't marked "earliest" or "just in case" starts ten minutes before the timeline's
  call, or else as soon as the team is free. If both sides are settled, the team is one of them.
- A team is listed as absent or on a mat when it is, and at no other time. One that's listed as
  ready has had its rest, and one that's resting has the right time.
- A team that has just gained or lost a call gets no figure beside its warm-up. Any other gets how
  far its warm-up has moved, if it has.

Two things are **checked on every call** instead. The plan only proposes calls, and if the record
refused one, that step would panic and the call wouldn't be made. And the warm-ups check that their
timeline has each running match on its mat with a minute or more to go, as every plan is proved to
when it's made.

## What is only tested

Any rule above that isn't listed as proved is only tested. So are the draw, the simulation, the
forecast, all that the page draws, and these rules:

- No mat stands idle while a match could be called, unless you've asked for that. An evening ends
  whatever you do. Whole evenings, with changes, are compared with a slow model of the calls.
- A place is settled early when it can be, within the limits below. A quarter-final waits for just
  the games that could change who's in it.
- The timeline keeps the rules and your orders from any point of an evening, whoever wins.
- The result on the record, and in the announcements, is the one that was played.
- What you do outlasts a window that has slept, or that saves its clock at the same instant.
- Every team with a match to come has a warm-up, for the right match and with the right mark. Its
  figure compares the evening from just before and just after what you did.
- If matches end when the timeline says and you change nothing, a team that waits on a result is
  never called before its listed warm-up, whoever wins. A team that's listed as out plays no more.
  Both are tried on simulated evenings.
- Of 60 simulated evenings, at least 42 end within the range that was forecast.

A test can't move a page's clock, so the tests of going back save an evening that's ahead. Layout is
measured with names of 30 characters: the message of calls with three calls on six screens, and the
lists under Change call, Choose next and Queue from 320 px up.

## Limits

- **A call doesn't wait for a warm-up.** A match can run short or be called early, and a result
  elsewhere can bring a settled match forward, so a team may be called before its listed time. On
  usual evenings, about one team in 70 gets under five minutes. Your own changes can call a team
  with no warm-up, and a correction can do that to a team that was shown as out.
- **The forecast doesn't play out results,** so it runs late. Of 1,000 usual evenings, 66% end
  within the range that holds eight futures in ten, and on average 3 minutes before the likely
  finish. With no rest, that's 61% and 5 minutes.
- **A pool's table errs toward leaving places open.** On about 7 usual evenings in 100, a team that
  no score can save still shows a chance, and is told to warm up at the timeline's time. On 3 in
  1,000, a place is settled a match later than it could be. A correction goes by the same table, so
  it too errs toward refusing.
- **Some mistakes stay, once Undo can't reach them.** A score for the wrong mat ends that match, and
  its whistle then can't be moved. A team that was marked by mistake then can't be made absent.
- **Corrections are taken one at a time.** If two scores are wrong, and putting either right alone
  would change who's in a match that has started, neither is taken.
- **There's no walkover.** If a team never comes, mark it arrived, and score each of its matches.
- **Some results are dropped without a question,** and there's no Redo. A finished real evening is
  replaced without one, and a simulated evening never asks.
- **A real evening is kept in one browser on one device.** There's no copy outside the browser, so
  clearing its data ends the evening. A flat battery or a crash can lose a minute of saves.
- **The setup form drops what was typed if it's closed,** and its names and times can't be changed
  afterward. A slip between am and pm isn't queried, and the start can't be yesterday.
- **Two teams can look alike on the timeline,** and a very short match is hard to tap there.
- **A phone's keyboard may hide the message of calls** until it's put away. The page asks the
  browser to shorten the window instead, which Chrome on Android does and an iPhone may not. It has
  been tried in a short window, but not with a real keyboard.
- **The page can't know which time is right.** A device's clock that's put forward by mistake takes
  the evening with it at once, and may call teams. Nothing warns of that until the device is put
  right. Going back then drops even a true score, and whatever you entered while the evening waited.
  Those have to be entered again, and are timed from then. If it's the device that's now wrong, put
  it right and don't go back. An evening that was set up while the device was ahead waits until that
  time, unless you replace it.

## The code

`stet test` runs the tests, `stet prove` proves the claims, and `stet release` writes the site to
`site/dist`. The code is in `site/src`, where only `app`, `state/` and `views/` have vars or views.

| Files | Job |
|-|-|
| `draw`, `pool`, `day` | The tournament, and the record that keeps its rules |
| `needs`, `plan` | What depends on each match, and the plan that proposes calls |
| `evening`, `kind` | What both kinds of evening do, and the names and times of each |
| `simulated_evening`, `play`, `luck`, `diary` | A simulated evening, its matches and buses, and what's saved of it |
| `real_evening`, `sheet`, `take_back`, `journal` | A real evening, its set-up, Undo and going back, and what's saved of it |
| `forecast`, `warm_up`, `earliest`, `itinerary`, `review` | The figures that the page shows |
| `words`, `announcer` | Words for how things stand, and for what has happened |
| `state/keeping` | Saving the evening, loading it and following other windows |
| `state/deeds`, `state/clocks` | What the organizer does, and what time does |
| `state/session` | The evening and its figures, as the views read them |
| `state/dialogs`, `state/playback`, `state/device`, `state/shifts` | What each window has of its own, and doesn't save |
| `app`, `views/` | The page |

A file's tests are beside it, in a `.tests` file of the same name. Those that span several files are
in `slow_model`, `whole_evening`, `going_back`, `state/windows`, `views/calls` and `views/lists`.
Shared helpers are in `helpers` and `page_helpers`.

The page uses Stet's look, data tables, dialogs, tabs, menus, toasts, tooltips, shortcuts and icons.
It leaves out `extra/sortable`, since the queue follows from rest and results, and `extra/undo`,
since the saved diary is a history that outlasts a reload. It needs no `extra/zoomable` or
`extra/panes`, since the evening fits a laptop and scrolls sideways on a phone. Sixteen teams fit a
plain select, without `widgets/combobox`, and Arrivals is buttons in columns, not a data table.
