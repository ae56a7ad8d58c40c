import random
import test_tabs { css, wait }
import ./announcer
import ./day { Rest, Score }
import ./diary
import ./helpers {
  after_any_deed, any_real_evening, due_times, everyone, mat_calls, real_evening, watch_until,
}
import ./page_helpers {
  deed_key, enter_score, give_time, hold, phone_in_hall, row_of, teams_on_mats, time_on, wait_until,
}
import ./sheet { Half }

fn after_first_score(take current: Evening) -> Evening {
  watch_until(edit current, 24)
  current.reported(:score(0, Score { home: 30, away: 25 }))
}

test "a score can be taken back until a match that was called since has started" {
  var current = after_first_score(real_evening(everyone))
  watch_until(edit current, 26)
  expect mat_calls(current) == ["B2 at 24", "A2 at 0", "B1 at 0"]
  undone = latest(current)
  expect mat_calls(undone.evening) == ["A1 at 0", "A2 at 0", "B1 at 0"] and undone.withdrawn == [7]
  expect undone.evening.today.now == 26 and undone.evening.today.finished_count() == 0
  expect latest(undone.evening) fails Obstacle.started(0)
  watch_until(edit current, 27)
  expect latest(current) fails Obstacle.started(7)
}

test "a call that didn't need what's taken back is made afresh, and timed from now" {
  var current = real_evening([1, 2]).reported(:arrived(everyone))
  watch_until(edit current, 2)
  once = latest(current).evening
  expect mat_calls(once) == ["A2 at 2", "free", "free"]
  expect once.today.arrivals[..4] == [none, -10, -10, none]
  expect latest(latest(once).evening) fails Obstacle.nothing_done
}

test "a match that was lined up is lined up again when its call is withdrawn" {
  current = after_first_score(real_evening([0, 3, 4, 7, 5, 6]))
  var kept = current.changed(:line_up(:two, 18)).reported(:arrived([12, 15]))
  kept = kept.reported(:score(6, Score { home: 1, away: 0 }))
  expect mat_calls(kept)[1] == "D1 at 24" and latest(kept).evening.orders.mat_for(18) == :two
}

test "a change or a due time can't be taken back, and nor can what came before it" {
  expect latest(real_evening([0]).changed(:hold(3))) fails Obstacle.was_change
  expect latest(real_evening([0]).reported(:due(1, 5))) fails Obstacle.was_due_time
}

test "nor can a correction, though a score that follows it can" {
  fixed = after_first_score(real_evening(everyone)).corrected(0, Score { home: 25, away: 30 })
  expect latest(fixed) fails Obstacle.was_correction
  undone = latest(fixed.reported(:score(1, Score { home: 28, away: 20 }))).evening
  expect undone.today == fixed.today and undone.news == fixed.news
  expect latest(undone) fails Obstacle.was_correction
}

// This looks only at the record, and knows nothing of the journal.
test "Undo leaves the record as it was before the deed, and never stops a match that has started" (
  rest: Rest,
  half: Half,
  seed: u16,
) {
  set_time_limit(120s)
  var rng = random.new(seed)
  before = any_real_evening(rest, half, edit rng)
  for _ in 0..5 {
    var after = after_any_deed(before, edit rng) catch _ { continue }
    watch_until(edit after, after.today.now + rng.below(6))
    (was, today) = (before.today, after.today)
    is_undoable = today.arrivals != was.arrivals or today.finished_count() != was.finished_count()
    has_started = any id, entry in today.bouts {
      was.bouts[id] is none and entry is some(bout) and today.now - bout.called >= 3
    }

    if has_started or not is_undoable {
      expect latest(after) fails _
      continue
    }

    undone = latest(after).evening
    expect undone.today.now == today.now and undone.today.arrivals == was.arrivals
    for id, entry in undone.today.bouts {
      expect entry == was.bouts[id] or was.bouts[id] is none and entry?.called == today.now
    }

    var asleep = copy before
    asleep.catch_up(today.now)
    expect undone.today == asleep.today and undone.orders == asleep.orders
  }
}

// This goes by the evening as it stood at the end of each minute, and knows nothing of the journal.
test "going back leaves the evening as it was at that minute, and names all that it drops" (
  rest: Rest,
  seed: u16,
) {
  set_time_limit(120s)
  Intl.utc_offset_seconds.answer_next(0)
  var rng = random.new(seed)
  var current = any_real_evening(rest, 8, edit rng)
  was = copy current
  minute = was.today.now + rng.below(4)
  current.catch_up(minute + [1, 2, 60, 24 * 60][rng.below(4)])
  for _ in 0..rng.below(8) {
    current = after_any_deed(current, edit rng) catch _ { continue }
    current.catch_up(current.today.now + rng.below(5))
  }

  expect way_back(current, minute) == minute
  back = to_minute(current, minute)
  var woken = copy was
  woken.catch_up(minute)
  expect back.today == woken.today and back.news == woken.news and back.changes() == woken.changes()
  expect back.orders == woken.orders and due_times(back) == due_times(woken)
  for id, entry in back.today.bouts {
    if entry != was.today.bouts[id] { expect back.in_message().has(id) }
  }

  expect announcer.later_than(current, minute).size
    == current.news.size - was.news.size + current.changes().size - was.changes().size
  expect back.journal() is some(own) and current.journal() is some(left) and own.is_ahead_of(left)
}

test "an evening goes back only if it's ahead, and never to before it was set up" {
  var current = real_evening(everyone)
  expect way_back(current, -60) is none
  watch_until(edit current, 25)
  expect [-60, -10, 24, 25, 26].map(device => way_back(current, device))
    == [-10, -10, 24, none, none]
  expect to_minute(current, -10).today == real_evening(everyone).today
  expect way_back(Evening(diary.Setup {}), -60) is none
}

test "going back names a change, a due time, an arrival and a correction too" {
  Intl.utc_offset_seconds.answer_next(0)
  var current = after_first_score(real_evening([0, 1, 2, 3]))
  current.catch_up(30)
  current = current.changed(:hold(5)).reported(:due(4, 45)).reported(:arrived([5]))
  current.catch_up(31)
  expect announcer.later_than(current.corrected(0, Score { home: 25, away: 30 }), 24) == [
    "6:30 A6 is held for 15 minutes.",
    "6:30 Panhala are due at 6:45.",
    "6:30 Shirol have arrived.",
    "6:31 A1: Kagal v Nesari is corrected from 30–25 to 25–30.",
  ]
}

fn phone_after_first_score() -> test_tabs.BrowserTab {
  tab = phone_in_hall()
  tab.click("Undo")
  expect tab.is_visible("There's nothing to undo.")
  tab.click("Mark all arrived")
  wait_until("6:24")
  enter_score(tab, :one, "30", "25")
  expect teams_on_mats(tab)[0] == "Shirol v Murgud"
  tab
}

test "the page's Undo puts a match back on its mat, and the clock stays" with test_tabs {
  set_time_limit(120s)
  tab = phone_after_first_score()
  wait_until("6:26")
  tab.click("Undo")
  expect tab.is_visible("A1's score is taken back. B2's call is withdrawn.")
  for _ in 0..2 {
    expect teams_on_mats(tab) == ["Kagal v Nesari", "Hupari v Ajara", "Panhala v Uttur"]
    expect tab.texts(css("#mat-one .status")) == ["Playing, called at 6:00"]
    expect row_of(tab, "Kagal", ".pool") == "Kagal|0–0|0|1–4" and time_on(tab) == "6:26 pm"
    tab.reload()
  }
}

test "the page says which match has started, and changes nothing" with test_tabs {
  set_time_limit(120s)
  tab = phone_after_first_score()
  wait_until("6:27")
  before = (tab.texts(css("main")), tab.stored(:local, deed_key))
  tab.click("Undo")
  expect tab.is_visible("It's too late to undo that, since B2 has started.")
  expect (tab.texts(css("main")), tab.stored(:local, deed_key)) == before
}

test "Undo says which arrivals it takes back, or why it takes back none" with test_tabs {
  set_time_limit(120s)
  tab = phone_in_hall()
  tab.click("Mark Kagal arrived")
  tab.click("Undo")
  expect tab.is_visible("Kagal's arrival is taken back.")
  tab.click("Mark all arrived")
  tab.press("ctrl+z")
  expect tab.is_visible("Those arrivals are taken back.") and tab.count(css(".arrivals li")) == 16

  only = "Undo takes back only a score or an arrival, and the last thing you did was"
  tab.click("Mark Kagal arrived")
  give_time(tab, "Hupari", "18:30")
  tab.click("Undo")
  expect tab.is_visible("{only} to say when a team is due.")
  wait(10s)
  hold(tab, "D6")
  tab.click("Undo")
  expect tab.is_visible("{only} to change the calls.")
  expect row_of(tab, "Kagal")?.starts_with("Kagal|Ready|") == true
}
