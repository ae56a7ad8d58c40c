// The page's state: the evening that's being run, and its clock.
import tab
import widgets/dialog
import widgets/toasts
import ../announcer
import ../day { Minute, Refusal, Score }
import ../diary { Change }
import ../draw { MatchId }
import ../evening { Evening }
import ../forecast
import ../journal { Report }
import ../kind { Kind }
import ../take_back
import ../warm_up
import ../words
import ./device
import ./dialogs
import ./keeping
import ./playback
import ./shifts

pub live tonight = keeping.tonight
pub live kind = @tonight.kind
pub live is_real = @kind is :real(_)
pub live hall_closes = @kind.hall_closes()
pub live today = @tonight.today
pub live spread = forecast.spread(@tonight)
pub live likely_plan = forecast.likely_plan(@tonight, @spread.likely())
pub live waiting = @likely_plan.waiting(@today)
pub live settled_waiting = @waiting.filter(it => @tonight.needs[it.id].feeders.is_empty())
pub live notices = warm_up.notices(@tonight, @likely_plan)

// A simulated evening has no device to keep up with.
live device_minute = if @kind is :real(own) { device.minute_of(own) } else { @today.now }

pub live minutes_ahead = @today.now - @device_minute
pub live way_back = take_back.way_back(@tonight, @device_minute)

pub fn clock(minute: Minute) -> Text { words.clock(@kind, minute) }

pub fn full_clock(minute: Minute) -> Text { words.full_clock(@kind, minute) }

task run_clock {
  run while playback.is_playing and not @tonight.is_over()

  loop {
    await sleep(playback.speed.minute)
    keeping.check_other_tabs()
    if playback.is_playing { keeping.pass_time(it => it.tick()) }
  }
}

// A page that's out of sight makes no calls, since nobody would announce them. It looks at the
// clock every second, since that can jump.
task follow_device {
  run while tab.visible
  restart on @is_real

  loop {
    _ = bring_up_to_date()
    if not @is_real { return }
    await sleep(1s - Duration.from_ms(Clock.now().ms().floor_mod(1000)))
  }
}

live alert = announcer.alert(@tonight)

// The toast goes when this task does, so it never has a call that's been withdrawn or scored.
task tell_of_calls {
  restart on @alert

  seen = copy @tonight.alerts
  if seen.is_empty() { return }
  _ = await toasts.show_with_button(@alert, "Got it", kind: :warning, duration: 0s)
  if bring_up_to_date() { keeping.dismiss(seen) }
}

// This comes before all that the organizer does, since a tab that has slept may have missed the
// time, and another tab's saves. Returns false if that tab has replaced the evening.
fn bring_up_to_date() -> Bool {
  before = copy @kind
  keeping.check_other_tabs()
  device.read_clock()
  minute = @device_minute
  if minute > @today.now { keeping.pass_time(it => it.catch_up(minute)) }
  @kind == before
}

pub fn skip_to_next_call() {
  playback.pause()
  if bring_up_to_date() { keeping.do_deed(it => it.run_to_next_call()) }
}

pub fn skip_to_end() {
  if bring_up_to_date() { keeping.do_deed(it => it.run_to_end()) }
}

pub action start(wanted: Kind) {
  skip if running

  _ = bring_up_to_date()
  if @is_real and not @tonight.is_over() {
    is_agreed = await dialog.confirm(
      "Replace your real evening?",
      detail: "It isn't finished. Its arrivals, calls and scores will be lost for good.",
      accept: "Replace it",
      decline: "Keep it",
      is_destructive: true,
    )
    if not is_agreed { return }
  }

  playback.pause()
  dialogs.close()
  keeping.begin(match wanted {
    :simulated(setup) => Evening(setup)
    :real(own) => Evening.real(own)
  })
}

// Returns false, having said why, if the organizer's deed is refused.
fn attempt(deed: pure fn(Evening) -> Evening fails Refusal) -> Bool {
  if not bring_up_to_date() { return false }
  changed = deed(@tonight) catch reason {
    toasts.show("{words.refusal(@kind, reason)}.", kind: :error)
    return false
  }

  (earlier, notices_before) = (copy @today, copy @notices)
  keeping.do_deed(it => it = copy changed)
  shifts.show(warm_up.shifts(earlier, notices_before, @today, @notices))
  dialogs.close()
  true
}

pub fn make(change: Change) {
  (before, finish_before) = (copy @today, @spread.likely())
  if not attempt(it => it.changed(change)) { return }
  done = words.done(change)
  toasts.show("{done} {words.outcome(@kind, finish_before, @spread.likely(), shifts.by_team.size)}")
  if @is_real {
    tell(words.calls_since(before, @today).filter(call => call != done))
  }
}

pub fn report(what: Report) {
  before = copy @today
  if attempt(it => it.reported(what)) { tell(words.calls_since(before, @today)) }
}

// On a phone the mats may be out of sight, so this says what has been called as a result of a deed.
fn tell(calls: [Text]) {
  if not calls.is_empty() { toasts.show(calls.join(" ")) }
}

// `recorded` is the score that the form opened with. Saving that does nothing, even if another tab
// has corrected it since.
pub fn correct(id: MatchId, recorded: Score, score: Score) {
  if score == recorded {
    dialogs.close()
    return toasts.show("You didn't change {draw.code(id)}'s score, so nothing was corrected.")
  }

  if not bring_up_to_date() {
    return toasts.show(
      "Another tab has replaced that evening, so nothing was corrected.",
      kind: :error,
    )
  }

  heard = @tonight.news.size
  if not attempt(it => it.corrected(id, score)) { return }
  fresh = @tonight.news[heard..].filter(news => news.what is not :settled(_, _) | :reopened(_))
  toasts.show(fresh.map(news => announcer.say(@kind, news.what)).join(" "), duration: 10s)
}

pub fn undo() {
  if not bring_up_to_date() { return }
  if @is_real { return undo_report() }
  earlier = @tonight.diary().undone() else return
  playback.pause()
  keeping.do_deed(it => it = evening.replay(earlier))
  toasts.show("Back at {full_clock(earlier.now)}, before your change.")
}

fn undo_report() {
  undone = take_back.latest(@tonight) catch obstacle {
    toasts.show(words.obstacle(obstacle), kind: :error)
    return
  }

  before = copy @today
  keeping.do_deed(it => it = copy undone.evening)
  toasts.show(words.taken_back(undone, before), duration: 10s)
}

pub action go_back() {
  skip if running

  if not bring_up_to_date() { return }
  offered = @way_back else return
  (asked_of, dropped) = (copy @kind, announcer.later_than(@tonight, offered))
  is_agreed = await dialog.confirm(
    "Go back to {full_clock(offered)}?",
    detail: words.going_back(dropped),
    accept: "Go back",
    decline: "Keep waiting",
    is_destructive: true,
  )
  if not is_agreed { return }

  // The device and other tabs have gone on meanwhile, and nothing is dropped that wasn't named.
  _ = bring_up_to_date()
  if @way_back is some(minute)
      and @kind == asked_of
      and announcer.later_than(@tonight, offered) == dropped {
    earlier = take_back.to_minute(@tonight, max(minute, offered))
    keeping.do_deed(it => it = copy earlier)
  } else {
    toasts.show(
      "The evening has changed since you were asked, so it hasn't gone back.",
      kind: :error,
    )
  }
}
