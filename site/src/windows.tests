// Two windows that save at the same instant. Each is in a browser of its own here, so that neither
// hears of the other's save until the test passes it on.
import test_tabs { BrowserTab, css, open_blank_tab, open_tab, wait }
import ./helpers { open_match }

with test_tabs

// What a window has saved under each key, or none where it has removed one.
type Writes = Map<Text, Text?>

fn contents(tab: BrowserTab) -> Writes {
  Map.of(tab.stored_keys(:local), key => (Text(key), tab.stored(:local, key)))
}

fn writes_since(before: Writes, tab: BrowserTab) -> Writes {
  keys = (before.keys() + tab.stored_keys(:local)).filter(
    key => tab.stored(:local, key) != (before.get(key) else none)
  )
  Map.of(keys, key => (Text(key), tab.stored(:local, key)))
}

fn second_window(first: BrowserTab) -> BrowserTab {
  second = open_blank_tab(browser: "second")
  for key, text in contents(first) { second.store(:local, key, text) }
  second.visit("/")
  second
}

// The second window does a deed while the first changes minute. The browser may put either save
// last, and where they have a key in common, both windows are left with that one.
fn race(first: BrowserTab, second: BrowserTab, minute_in: Duration, deed: fn()) {
  before = contents(first)
  deed()
  wait(minute_in)
  (earlier, later) = each((first, second), (second, first))
  (overtaken, last) = (writes_since(before, earlier), writes_since(before, later))
  expect not overtaken.is_empty() and not last.is_empty()
  for key, text in overtaken {
    if not last.has(key) { later.store(:local, key, text) }
  }

  for key, text in last { earlier.store(:local, key, text) }
}

// It's halfway through 4:32.
fn playing_window() -> BrowserTab {
  first = open_tab("/")
  first.click("10×")
  first.click("Play")
  wait(250ms)
  first
}

fn hold(tab: BrowserTab, code: Str) {
  open_match(tab, code)
  tab.click("Hold for 15 minutes")
}

fn replace_with_simulated(tab: BrowserTab, number: Str) {
  tab.click("More")
  tab.click("New evening…")
  tab.click("Simulated")
  tab.type(css("dialog label:nth-child(3) input"), number)
  tab.click("Replace this evening")
}

// The clock, the mats and the queue.
fn evening_on(tab: BrowserTab) -> List<Text> {
  tab.click("Queue")
  tab.texts(css("[role=timer], .mats, .boards tbody tr:has(button)"))
}

fn expect_both_show(first: BrowserTab, second: BrowserTab, expected: [Text]) {
  wait(2s)
  for tab in [first, second] {
    expect evening_on(tab) == expected and not tab.is_visible("Pause")
    tab.reload()
    expect evening_on(tab) == expected
  }
}

test "a hold stands in both windows, and stops the one that's playing" {
  set_time_limit(120s)
  first = playing_window()
  second = second_window(first)
  race(first, second, 100ms, () => hold(second, "D6"))
  expect second.has_text(css(".toast"), "D6 is held for 15 minutes.")
  held = evening_on(second)
  expect held[0] == "4:32 pm"
  expect held.any(row => row.starts_with("D6") and row.ends_with("Held until 4:47"))
  expect_both_show(first, second, held)
}

test "a new evening stands in both windows" {
  set_time_limit(120s)
  alone = open_tab("/", browser: "alone")
  replace_with_simulated(alone, "77")
  first = playing_window()
  second = second_window(first)
  race(first, second, 100ms, () => replace_with_simulated(second, "77"))
  expect_both_show(first, second, evening_on(alone))
}
