// Two windows on one evening.
import test_tabs { BrowserTab, css, open_tab, wait }
import ../day { Score }
import ../going_back { phone_an_hour_ahead }
import ../helpers { everyone, real_evening, watch_until }
import ../page_helpers {
  Writes, after_two_scores, clock_key, contents, correct_score, deed_key, enter_score, hold, log_on,
  open_correction, open_real_form, phone_with, record_on, record_with_calls_at,
  replace_with_simulated, second_window, time_on, type_score, wait_until,
}

with test_tabs

fn writes_since(before: Writes, tab: BrowserTab) -> Writes {
  keys = (before.keys() + tab.stored_keys(:local)).filter(
    key => tab.stored(:local, key) != (before.get(key) else none)
  )
  Map.of(keys, key => (Text(key), tab.stored(:local, key)))
}

// It's halfway through 4:32.
fn playing_window() -> BrowserTab {
  first = open_tab("/")
  first.click("10×")
  first.click("Play")
  wait(250ms)
  first
}

// The clock, the mats, the queue and the log.
fn evening_on(tab: BrowserTab) -> List<Text> {
  log = log_on(tab)
  tab.click("Queue")
  tab.texts(css("[role=timer], .mats, .boards tbody tr:has(button)")) + log
}

fn expect_both_show(first: BrowserTab, second: BrowserTab, expected: [Text]) {
  wait(2s)
  for tab in [first, second] {
    expect evening_on(tab) == expected and not tab.is_visible("Pause")
    tab.reload()
    expect evening_on(tab) == expected
  }
}

// Windows that hear of each other's saves.

test "a second tab stops its clock and follows the one that was used last" {
  first = open_tab("/")
  second = open_tab("/")
  first.click("1×")
  first.click("Play")
  wait(2500ms)
  expect second.texts(css("[role=timer]")) == ["4:32 pm"]
  second.click("Next call")
  wait(5s)
  expect first.texts(css("[role=timer]")) == ["4:51 pm"] and first.is_visible("Play")
}

test "nothing is called lost when another tab makes a change, or a save fails" {
  first = open_tab("/")
  second = open_tab("/")
  first.click("Change call on Mat 3")
  first.click("Call D2")
  expect second.texts(css("#mat-three .scoreboard")) == ["Malkapur 0–0 Bambavade"]
  second.set_storage_full(true)
  second.click("Undo")
  expect [first, second].all(tab => tab.count(css("[data-kind=warning]")) == 0)
}

test "two tabs make each call once, and a match takes only the first of their scores" {
  (first, second) = (after_two_scores("6:59"), open_tab("/"))
  wait_until("7:03")
  first.click("Enter score on Mat 1")
  type_score(first, "1", "2")
  enter_score(second, :one, "9", "8")
  first.click("Save score")
  expect first.is_visible("That match already has its score.")
  first.click("Cancel")
  for tab in [first, second] {
    expect record_on(tab) == ["7:03 A3: Kagal beat Ajara 9–8"] + record_with_calls_at("7:00")
  }
}

test "a tab that couldn't save still follows another" {
  tab = after_two_scores("7:00")
  tab.set_storage_full(true)
  tab.click("Mark Uttur arrived")
  expect tab.count(css(".top-bar .alert")) == 1
  tab.set_storage_full(false)
  tab.store(:local, deed_key, none)
  expect tab.is_visible("Play") and tab.count(css(".top-bar .alert")) == 0
}

test "a correction goes by what another tab has done since its form was opened" {
  set_time_limit(120s)
  (first, second) = (after_two_scores("6:41"), open_tab("/"))
  open_correction(first, "A2")
  correct_score(second, "A2", "20", "28")
  theirs = "6:41 A2: Hupari v Ajara is corrected from 28–20 to 20–28"
  (home, away, said, latest) = each(
    ("28", "20", "You didn't change A2's score", theirs),
    ("20", "28", "That match already has that score.", theirs),
    ("29", "20", "to 29–20.", "6:41 A2: Hupari v Ajara is corrected from 20–28 to 29–20"),
  )
  type_score(first, home, away)
  first.click("Save score")
  expect first.has_text(css(".toast"), said)
  first.reload()
  expect record_on(first)[0] == latest and record_on(first) == record_on(second)
}

// A window that has slept, and missed a save.

// What another tab would save after this deed, starting from what this one has saved.
fn saved_elsewhere(tab: BrowserTab, deed: fn(BrowserTab)) -> Text? {
  other = second_window(tab)
  deed(other)
  other.stored(:local, deed_key)
}

test "a window that missed a change stops at its next minute, and doesn't write over it" {
  set_time_limit(120s)
  first = playing_window()
  second = second_window(first)
  before = contents(second)
  hold(second, "D6")
  for key, text in writes_since(before, second) { first.store(:local, key, text, is_heard: false) }
  expect_both_show(first, second, evening_on(second))
}

test "a tab that slept through another's score doesn't write over it" {
  tab = after_two_scores("7:00")
  wait_until("7:03")
  tab.store(
    :local,
    deed_key,
    saved_elsewhere(tab, it => enter_score(it, :one, "9", "8")),
    is_heard: false,
  )
  if each(true, false) { wait(1m) } else { tab.click("Mark Uttur arrived") }
  tab.reload()
  expect record_on(tab)[0] == "7:03 A3: Kagal beat Ajara 9–8"
}

test "what's meant for one evening isn't entered in another that has replaced it" {
  tab = after_two_scores("7:00")
  replaced = saved_elsewhere(tab, other => {
    open_real_form(other)
    other.click("Replace this evening")
    other.click("Replace it")
  })

  tab.store(:local, deed_key, replaced, is_heard: false)
  tab.click("Mark Uttur arrived")
  expect tab.stored(:local, deed_key) == replaced and tab.is_visible("Mark all arrived")
}

test "a tab that slept says why its correction isn't taken, if the score or the evening has gone" {
  set_time_limit(120s)
  tab = after_two_scores("6:41")
  open_correction(tab, "A2")
  type_score(tab, "20", "28")
  is_replaced = each(false, true)
  elsewhere = saved_elsewhere(tab, other => {
    if not is_replaced { return other.click("Undo") }
    open_real_form(other)
    other.click("Replace this evening")
    other.click("Replace it")
  })

  tab.store(:local, deed_key, elsewhere, is_heard: false)
  tab.click("Save score")
  why = if is_replaced { "Another tab has replaced that evening" } else { "no score to correct" }
  expect tab.has_text(css(".toast"), why) and tab.stored(:local, deed_key) == elsewhere
}

test "a tab that slept through going back doesn't bring the wrong time back" {
  set_time_limit(120s)
  tab = phone_an_hour_ahead()
  other = second_window(tab)
  other.click("Go back to 6:29 pm")
  other.click("Go back")
  tab.store(:local, deed_key, other.stored(:local, deed_key), is_heard: false)
  wait_until("6:30")
  expect time_on(tab) == "6:30 pm" and log_on(tab) == log_on(other)
}

// Windows that save at the same instant.

// The second window does a deed while the first changes minute. The browser may put either save
// last, and where they have a key in common, both windows are left with that one.
fn race(first: BrowserTab, second: BrowserTab, minute_in: Duration, deed: fn()) {
  before = contents(first)
  deed()
  wait(minute_in)
  (earlier, later) = each((first, second), (second, first))
  (overtaken, last) = (writes_since(before, earlier), writes_since(before, later))
  expect not overtaken.is_empty() and not last.is_empty()
  for key, text in overtaken {
    if not last.has(key) { later.store(:local, key, text) }
  }

  for key, text in last { earlier.store(:local, key, text) }
}

test "a hold stands in both windows, and stops the one that's playing" {
  set_time_limit(120s)
  first = playing_window()
  second = second_window(first)
  race(first, second, 100ms, () => hold(second, "D6"))
  expect second.has_text(css(".toast"), "D6 is held for 15 minutes.")
  held = evening_on(second)
  expect held[0] == "4:32 pm"
  expect held.any(row => row.starts_with("D6") and row.ends_with("Held until 4:47"))
  expect_both_show(first, second, held)
}

test "a new evening stands in both windows" {
  set_time_limit(120s)
  alone = open_tab("/", browser: "alone")
  replace_with_simulated(alone, "77")
  first = playing_window()
  second = second_window(first)
  race(first, second, 100ms, () => replace_with_simulated(second, "77"))
  expect_both_show(first, second, evening_on(alone))
}

// The first window's clock is saved last, and the second is reloaded before it can hear of that.
fn expect_kept(first: BrowserTab, minute_in: Duration, deed: fn(BrowserTab)) {
  second = second_window(first)
  (before, untouched) = (contents(first), evening_on(second))
  deed(second)
  expect evening_on(second) != untouched
  wait(minute_in)
  expected = evening_on(second)
  ticked = writes_since(before, first)
  expect not ticked.is_empty()
  for key, text in ticked { second.store(:local, key, text, is_heard: false) }
  second.reload()
  expect evening_on(second) == expected
}

type Deed = hold | undo | skip | injure | restart | go_real | score | correct | arrive | simulate

fn do(tab: BrowserTab, deed: Deed) {
  match deed {
    :hold => hold(tab, "C5")
    :undo => tab.click("Undo")
    :skip => tab.click("Next call")
    :injure => tab.click("Simulate an injury on Mat 2")
    :restart => replace_with_simulated(tab, "4")
    :go_real => {
      open_real_form(tab)
      tab.click("Replace this evening")
    }
    :score => enter_score(tab, :two, "28", "20")
    :correct => correct_score(tab, "A1", "25", "30")
    :arrive => tab.click("Mark Kurundwad arrived")
    :simulate => replace_with_simulated(tab, "77")
  }

  if tab.is_visible("Replace it") { tab.click("Replace it") }
}

test "whatever is done to a simulated evening outlasts another window's clock" {
  set_time_limit(120s)
  deed = each(Deed.hold, Deed.undo, Deed.skip, Deed.injure, Deed.restart, Deed.go_real)
  first = open_tab("/")
  if deed == :undo { hold(first, "D5") }
  first.click("10×")
  first.click("Play")
  wait(450ms)
  expect_kept(first, 100ms, second => do(second, deed))
}

test "whatever is done to a real evening outlasts another window's clock" {
  set_time_limit(120s)
  deed =
    each(Deed.go_real, Deed.simulate, Deed.score, Deed.correct, Deed.arrive, Deed.undo, Deed.hold)
  var current = real_evening(everyone[..15])
  watch_until(edit current, 24)
  first = phone_with(current.reported(:score(0, Score { home: 30, away: 25 })))
  expect_kept(first, 1m, second => do(second, deed))
}

test "a score outlasts another tab's clock, saved at the same instant" {
  set_time_limit(120s)
  tab = after_two_scores("7:00")
  wait_until("7:03")
  ticked = tab.stored(:local, clock_key)?.replace(`"now":63`, `"now":64`)
  enter_score(tab, :one, "9", "8")

  // A tab that still has the last version of the page saves its clock under `deed_key`.
  tab.store(:local, each(clock_key, deed_key), ticked)
  tab.reload()
  expect record_on(tab)[0] == "7:03 A3: Kagal beat Ajara 9–8"
}

test "a correction outlasts another tab's clock, saved at the same instant" {
  set_time_limit(120s)
  tab = after_two_scores("6:41")
  ticked = tab.stored(:local, deed_key)?.replace(`"now":41`, `"now":42`)
  correct_score(tab, "A1", "25", "30")
  tab.store(:local, each(clock_key, deed_key), ticked)
  tab.reload()
  expect record_on(tab)[0] == "6:41 A1: Kagal v Nesari is corrected from 30–25 to 25–30"
}
