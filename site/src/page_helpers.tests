// Opening the page, using it and reading it back, for the tests.
import json
import test_tabs { BoundingBox, BrowserTab, css, open_blank_tab, wait }
import time
import ./day { Mat, Minute, Score }
import ./draw
import ./evening { Evening }
import ./helpers { real_evening, six_pm, watch_until }
import ./journal { Journal }

// The minutes from 6:00 pm to a time of the evening, such as "6:25".
pub fn minute_at(shown: Str) -> Minute {
  at = time.parse("2027-03-01T{shown.pad_start(5, fill: '0')}:00Z") else panic("it's a time")
  (at + 12h - six_pm).ms() / 60_000
}

pub fn wait_until_minute(minute: Minute) { wait(six_pm + 1m * minute + 500ms - Clock.now()) }

// Waits until the device's clock shows this time.
pub fn wait_until(shown: Str) { wait_until_minute(minute_at(shown)) }

pub fn open_real_form(tab: BrowserTab) {
  tab.click("More")
  tab.click("New evening…")
  tab.click("Real")
}

// A phone at 5:50, with the form filled in for an evening from 6:00 until 12:30.
pub fn phone_at_form() -> BrowserTab {
  tab = open_blank_tab()
  tab.resize(360, 740)
  wait_until("5:50")
  tab.visit("/")
  open_real_form(tab)
  tab.type("Start, today", "18:00")
  tab.type("Hall closes", "00:30")
  tab
}

pub fn phone_in_hall() -> BrowserTab {
  tab = phone_at_form()
  tab.click("Replace this evening")
  tab
}

// These are written out, since evenings that people have saved depend on them.
pub const deed_key = "real-evening"
pub const clock_key = "real-evening-clock"

pub fn store_journal(tab: BrowserTab, kept: Journal) {
  tab.store(:local, deed_key, json.encode(kept))
}

// Saves an evening of either kind, as another tab would after a deed.
pub fn store_evening(tab: BrowserTab, current: Evening) {
  match current.journal() {
    some(kept) => store_journal(tab, kept)
    none => tab.store(:local, "evening", json.encode(current.diary()))
  }
}

// Opens this evening in a blank tab, when the device's clock reaches this minute.
pub fn open_evening(tab: BrowserTab, current: Evening, device: Minute) {
  store_evening(tab, current)
  wait_until_minute(device)
  tab.visit("/")
}

// A phone that opens this evening at its present minute.
pub fn phone_with(current: Evening, has_touch_screen: Bool = false) -> BrowserTab {
  tab = open_blank_tab()
  if has_touch_screen { tab.add_touch_screen() }
  tab.resize(360, 740)
  open_evening(tab, current, current.today.now)
  tab
}

pub fn time_on(tab: BrowserTab) -> Text { tab.texts(css("[role=timer]")).join("") }

pub fn mark_pool_a(tab: BrowserTab) {
  for team in 0..4 { tab.click("Mark {draw.town(team)} arrived") }
}

pub fn teams_on_mats(tab: BrowserTab) -> List<Text> { tab.texts(css(".scoreboard")) }

// The rows of the warm-ups, or of another table of four columns, with bars between their cells.
pub fn rows_of(tab: BrowserTab, table: Str = ".warm-ups") -> List<Text> {
  tab.texts(css("{table} tbody tr:has(.team, .code) td")).chunks(4).map(cells => cells.join("|"))
}

// The row whose first cell is this name.
pub fn row_of(tab: BrowserTab, name: Str, table: Str = ".warm-ups") -> Text? {
  rows_of(tab, table).first_where(row => row.starts_with("{name}|"))
}

pub fn type_score(tab: BrowserTab, home: Str, away: Str) {
  tab.type(css("dialog label:first-child input"), home)
  tab.type(css("dialog label:last-child input"), away)
}

pub fn enter_score(tab: BrowserTab, mat: Mat, home: Str, away: Str) {
  tab.click("Enter score on {mat.title}")
  type_score(tab, home, away)
  tab.click("Save score")
}

pub fn open_match(tab: BrowserTab, code: Str) { tab.click(css(".block[aria-label^='{code},']")) }

pub fn open_correction(tab: BrowserTab, code: Str) {
  open_match(tab, code)
  tab.click("Correct score")
}

pub fn correct_score(tab: BrowserTab, code: Str, home: Str, away: Str) {
  open_correction(tab, code)
  type_score(tab, home, away)
  tab.click("Save score")
}

// The log, latest first.
pub fn log_on(tab: BrowserTab) -> List<Text> {
  tab.click("Log")
  lines = tab.texts(css(".log p"))
  tab.click("Pools")
  lines
}

// The messages that go by themselves, oldest first.
pub fn short_messages(tab: BrowserTab) -> List<Text> {
  tab.texts(css(".toast:not([data-kind=warning]) > span")).reversed()
}

pub fn give_time(tab: BrowserTab, name: Str, due: Str) {
  tab.click("Due 6:00: change the time for {name}")
  tab.type("Due at", due)
  tab.click("Save time")
}

pub fn hold(tab: BrowserTab, code: Str) {
  open_match(tab, code)
  tab.click("Hold for 15 minutes")
}

pub fn replace_with_simulated(tab: BrowserTab, number: Str) {
  tab.click("More")
  tab.click("New evening…")
  tab.click("Simulated")
  tab.type(css("dialog label:nth-child(3) input"), number)
  tab.click("Replace this evening")
}

// Only Pool A has come. A1 ended at 6:25 and A2 at 6:40, and the page was open until 6:41. This
// opens it when the device's clock says `shown`.
pub fn after_two_scores(shown: Str) -> BrowserTab {
  var current = real_evening([0, 1, 2, 3])
  watch_until(edit current, 25)
  current = current.reported(:score(0, Score { home: 30, away: 25 }))
  watch_until(edit current, 40)
  current = current.reported(:score(1, Score { home: 28, away: 20 }))
  watch_until(edit current, 41)
  tab = open_blank_tab()
  open_evening(tab, current, minute_at(shown))
  tab
}

// The calls and the results, latest first.
pub fn record_on(tab: BrowserTab) -> List<Text> {
  tab.click("Log")
  tab.texts(css(".log p"))
    .filter(line => not line.contains("arrived"))
    .map(line => Text(line.cut('.').0))
}

// The record after `after_two_scores`, once the next two matches have been called.
pub fn record_with_calls_at(shown: Str) -> List<Text> {
  [
    "{shown} A4: Hupari and Nesari to Mat 2",
    "{shown} A3: Kagal and Ajara to Mat 1",
    "6:40 A2: Hupari beat Ajara 28–20",
    "6:25 A1: Kagal beat Nesari 30–25",
    "6:00 A2: Hupari and Ajara to Mat 2",
    "6:00 A1: Kagal and Nesari to Mat 1",
  ]
}

// What a window has saved under each key, or none where it has removed one.
pub type Writes = Map<Text, Text?>

pub fn contents(tab: BrowserTab) -> Writes {
  Map.of(tab.stored_keys(:local), key => (Text(key), tab.stored(:local, key)))
}

// Opens a copy of what a window has saved, in another browser, so that neither hears of the other's
// saves until the test passes them on.
pub fn second_window(first: BrowserTab) -> BrowserTab {
  second = open_blank_tab(browser: "second")
  for key, text in contents(first) { second.store(:local, key, text) }
  second.visit("/")
  second
}

// Sizes are rounded, so half a pixel doesn't count.
pub fn inset(box: BoundingBox) -> BoundingBox {
  BoundingBox { x: box.x + 0.5, y: box.y + 0.5, width: box.width - 1.0, height: box.height - 1.0 }
}

pub fn holds(outer: BoundingBox, box: BoundingBox) -> Bool {
  inner = inset(box)
  outer.x <= inner.x
    and outer.y <= inner.y
    and inner.x + inner.width <= outer.x + outer.width
    and inner.y + inner.height <= outer.y + outer.height
}
