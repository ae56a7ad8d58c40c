// The page's state: the evening that's being run, and its clock.
import storage
import widgets/toasts
import ./day { Mat, Minute }
import ./diary { Change, Diary, Setup }
import ./draw { MatchId, TeamId }
import ./evening { Evening }
import ./forecast
import ./warm_up
import ./words

pub table Speed | title: Str | minute: Duration {
  steady        | "1×"       | 1s
  brisk         | "3×"       | 333ms
  fast          | "10×"      | 100ms
}

pub type Dialog = change_call(Mat) | choose_next(Mat) | match_details(MatchId) | new_evening | help

live saved = storage.slot("evening", Diary {}, on.outside_change: follow_other_tab())

pub var tonight = load()
pub var is_playing = false
pub var speed = Speed.brisk
pub var dialog: Dialog? = none

// How far the latest change moved each team's warm-up. It's shown until the clock moves on.
pub var shifts = Map<TeamId, Int>()

pub live kind = @tonight.kind
pub live hall_closes = @kind.hall_closes()
pub live today = @tonight.today
pub live spread = forecast.spread(@tonight)
pub live likely_plan = forecast.likely_plan(@tonight, @spread.likely())
pub live waiting = @likely_plan.waiting(@today)
pub live settled_waiting = @waiting.filter(it => @tonight.needs[it.id].feeders.is_empty())
pub live notices = warm_up.notices(@tonight, @likely_plan)

pub fn clock(minute: Minute) -> Text { words.clock(@kind, minute) }

pub fn full_clock(minute: Minute) -> Text { words.full_clock(@kind, minute) }

task run_clock {
  run while @is_playing and not @tonight.is_over()

  loop {
    await sleep(@speed.minute)
    update(it => it.tick())
  }
}

live lost_count = @saved.value.changes.size - @tonight.changes.size

// What was saved may have come from another version of the page, and the next save replaces it.
task report_losses {
  restart on @lost_count, @saved.is_unreadable

  if @saved.is_unreadable {
    warn("Your saved evening couldn't be read, so this is a new one.")
  }

  if @lost_count > 0 {
    changes = @lost_count.with_noun("change", "changes")
    warn("Your saved evening is back without {changes} that can no longer be made.")
  }
}

fn warn(text: Str) { toasts.show(text, kind: :warning, duration: 0s) }

fn load() -> Evening { evening.replay(@saved.value) }

// Whatever this tab does to the evening goes through here, and so is saved.
fn update(change: pure fn(edit Evening)) {
  change(edit @tonight)
  @shifts = Map()
  @saved.set(@tonight.diary())
}

// There's one evening, so a tab stops its own clock and follows whichever was used last.
fn follow_other_tab() {
  @is_playing = false
  @shifts = Map()
  @tonight = load()
}

pub fn toggle_clock() { @is_playing = not @is_playing }

pub fn set_speed(chosen: Speed) { @speed = chosen }

pub fn skip_to_next_call() {
  @is_playing = false
  update(it => it.run_to_next_call())
}

pub fn skip_to_end() { update(it => it.run_to_end()) }

pub fn start(setup: Setup) {
  @is_playing = false
  close()
  update(it => it = Evening(setup))
}

// The clock stops, so that the choices stay true while the organizer thinks.
pub fn open(wanted: Dialog) {
  @is_playing = false
  @dialog = wanted
}

pub fn close() { @dialog = none }

pub fn make(change: Change) {
  changed = @tonight.changed(change) catch reason {
    toasts.show("{words.refusal(@kind, reason)}.", kind: :error)
    return
  }

  (finish_before, notices_before) = (@spread.likely(), copy @notices)
  update(it => it = copy changed)
  @shifts = warm_up.shifts(notices_before, @notices)
  close()
  toasts.show(
    "{words.done(change)} {words.outcome(@kind, finish_before, @spread.likely(), @shifts.size)}"
  )
}

pub fn undo() {
  earlier = @tonight.diary().undone() else return
  @is_playing = false
  update(it => it = evening.replay(earlier))
  toasts.show("Back at {full_clock(earlier.now)}, before your change.")
}
