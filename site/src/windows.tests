// Two windows that save at the same instant. Each is in a browser of its own here, so that neither
// hears of the other's save until the test passes it on.
import test_tabs { BrowserTab, css, open_tab, wait }
import ./day { Score }
import ./helpers { everyone, real_evening, watch_until }
import ./page_helpers {
  Writes, contents, correct_score, enter_score, hold, log_on, open_real_form, phone_with,
  replace_with_simulated, second_window,
}

with test_tabs

fn writes_since(before: Writes, tab: BrowserTab) -> Writes {
  keys = (before.keys() + tab.stored_keys(:local)).filter(
    key => tab.stored(:local, key) != (before.get(key) else none)
  )
  Map.of(keys, key => (Text(key), tab.stored(:local, key)))
}

// The second window does a deed while the first changes minute. The browser may put either save
// last, and where they have a key in common, both windows are left with that one.
fn race(first: BrowserTab, second: BrowserTab, minute_in: Duration, deed: fn()) {
  before = contents(first)
  deed()
  wait(minute_in)
  (earlier, later) = each((first, second), (second, first))
  (overtaken, last) = (writes_since(before, earlier), writes_since(before, later))
  expect not overtaken.is_empty() and not last.is_empty()
  for key, text in overtaken {
    if not last.has(key) { later.store(:local, key, text) }
  }

  for key, text in last { earlier.store(:local, key, text) }
}

// It's halfway through 4:32.
fn playing_window() -> BrowserTab {
  first = open_tab("/")
  first.click("10×")
  first.click("Play")
  wait(250ms)
  first
}

// The clock, the mats, the queue and the log.
fn evening_on(tab: BrowserTab) -> List<Text> {
  log = log_on(tab)
  tab.click("Queue")
  tab.texts(css("[role=timer], .mats, .boards tbody tr:has(button)")) + log
}

fn expect_both_show(first: BrowserTab, second: BrowserTab, expected: [Text]) {
  wait(2s)
  for tab in [first, second] {
    expect evening_on(tab) == expected and not tab.is_visible("Pause")
    tab.reload()
    expect evening_on(tab) == expected
  }
}

test "a hold stands in both windows, and stops the one that's playing" {
  set_time_limit(120s)
  first = playing_window()
  second = second_window(first)
  race(first, second, 100ms, () => hold(second, "D6"))
  expect second.has_text(css(".toast"), "D6 is held for 15 minutes.")
  held = evening_on(second)
  expect held[0] == "4:32 pm"
  expect held.any(row => row.starts_with("D6") and row.ends_with("Held until 4:47"))
  expect_both_show(first, second, held)
}

test "a new evening stands in both windows" {
  set_time_limit(120s)
  alone = open_tab("/", browser: "alone")
  replace_with_simulated(alone, "77")
  first = playing_window()
  second = second_window(first)
  race(first, second, 100ms, () => replace_with_simulated(second, "77"))
  expect_both_show(first, second, evening_on(alone))
}

// The first window's clock is saved last, and the second is reloaded before it can hear of that.
fn expect_kept(first: BrowserTab, minute_in: Duration, deed: fn(BrowserTab)) {
  second = second_window(first)
  (before, untouched) = (contents(first), evening_on(second))
  deed(second)
  expect evening_on(second) != untouched
  wait(minute_in)
  expected = evening_on(second)
  ticked = writes_since(before, first)
  expect not ticked.is_empty()
  for key, text in ticked { second.store(:local, key, text, is_heard: false) }
  second.reload()
  expect evening_on(second) == expected
}

type Deed = hold | undo | skip | injure | restart | go_real | score | correct | arrive | simulate

fn do(tab: BrowserTab, deed: Deed) {
  match deed {
    :hold => hold(tab, "C5")
    :undo => tab.click("Undo")
    :skip => tab.click("Next call")
    :injure => tab.click("Simulate an injury on Mat 2")
    :restart => replace_with_simulated(tab, "4")
    :go_real => {
      open_real_form(tab)
      tab.click("Replace this evening")
    }
    :score => enter_score(tab, :two, "28", "20")
    :correct => correct_score(tab, "A1", "25", "30")
    :arrive => tab.click("Mark Kurundwad arrived")
    :simulate => replace_with_simulated(tab, "77")
  }

  if tab.is_visible("Replace it") { tab.click("Replace it") }
}

test "whatever is done to a simulated evening outlasts another window's clock" {
  set_time_limit(120s)
  deed = each(Deed.hold, Deed.undo, Deed.skip, Deed.injure, Deed.restart, Deed.go_real)
  first = open_tab("/")
  if deed == :undo { hold(first, "D5") }
  first.click("10×")
  first.click("Play")
  wait(450ms)
  expect_kept(first, 100ms, second => do(second, deed))
}

test "whatever is done to a real evening outlasts another window's clock" {
  set_time_limit(120s)
  deed =
    each(Deed.go_real, Deed.simulate, Deed.score, Deed.correct, Deed.arrive, Deed.undo, Deed.hold)
  var current = real_evening(everyone[..15])
  watch_until(edit current, 24)
  first = phone_with(current.reported(:score(0, Score { home: 30, away: 25 })))
  expect_kept(first, 1m, second => do(second, deed))
}

test "a window that missed a change stops at its next minute, and doesn't write over it" {
  set_time_limit(120s)
  first = playing_window()
  second = second_window(first)
  before = contents(second)
  hold(second, "D6")
  for key, text in writes_since(before, second) { first.store(:local, key, text, is_heard: false) }
  expect_both_show(first, second, evening_on(second))
}
