import test_tabs { BrowserTab, css, open_blank_tab, open_tab, wait }
import ../day { Score }
import ../helpers { real_evening, watch_until }
import ../page_helpers {
  correct_score, enter_score, minute_at, open_correction, open_evening, open_real_form, row_of,
  second_window, teams_on_mats, time_on, type_score, wait_until,
}

with test_tabs

// Only Pool A has come. A1 ended at 6:25 and A2 at 6:40, and the page was open until 6:41. This
// opens it when the device's clock says `shown`.
fn after_two_scores(shown: Str) -> BrowserTab {
  var current = real_evening([0, 1, 2, 3])
  watch_until(edit current, 25)
  current = current.reported(:score(0, Score { home: 30, away: 25 }))
  watch_until(edit current, 40)
  current = current.reported(:score(1, Score { home: 28, away: 20 }))
  watch_until(edit current, 41)
  tab = open_blank_tab()
  open_evening(tab, current, minute_at(shown))
  tab
}

// The calls and the results, latest first.
fn record_on(tab: BrowserTab) -> List<Text> {
  tab.click("Log")
  tab.texts(css(".log p"))
    .filter(line => not line.contains("arrived"))
    .map(line => Text(line.cut('.').0))
}

fn record_with_calls_at(shown: Str) -> List<Text> {
  [
    "{shown} A4: Hupari and Nesari to Mat 2",
    "{shown} A3: Kagal and Ajara to Mat 1",
    "6:40 A2: Hupari beat Ajara 28–20",
    "6:25 A1: Kagal beat Nesari 30–25",
    "6:00 A2: Hupari and Ajara to Mat 2",
    "6:00 A1: Kagal and Nesari to Mat 1",
  ]
}

test "a call that falls due while the page is closed is made when it opens, and then stays put" {
  after_two_scores("6:41").close()
  wait_until("7:10")
  tab = open_tab("/")
  wait_until("7:12")
  expect tab.is_enabled("Change call on Mat 1") and tab.is_enabled("Change call on Mat 2")
  wait_until("7:20")
  tab.reload()
  expect record_on(tab) == record_with_calls_at("7:10")
  tab.close()
  wait(7 * 24h)
  later = open_tab("/")
  expect teams_on_mats(later) == ["Kagal v Ajara", "Hupari v Nesari", "Free"]
  expect record_on(later) == record_with_calls_at("7:10")
}

test "a page that's out of sight makes its calls when it's next seen" {
  tab = after_two_scores("6:41")
  tab.hide()
  wait_until("7:10")
  tab.show()
  expect record_on(tab) == record_with_calls_at("7:10")
}

test "the evening waits for a device whose clock has gone back" {
  set_time_limit(120s)
  tab = after_two_scores("6:10")
  for device in ["6:11", "6:40", "6:41"] {
    wait_until(device)
    expect time_on(tab) == "6:41 pm"
    tab.reload()
    expect time_on(tab) == "6:41 pm"
  }

  wait_until("6:42")
  expect time_on(tab) == "6:42 pm"
  wait_until("7:00")
  expect record_on(tab) == record_with_calls_at("7:00")
}

test "two tabs make each call once, and a match takes only the first of their scores" {
  (first, second) = (after_two_scores("6:59"), open_tab("/"))
  wait_until("7:03")
  first.click("Enter score on Mat 1")
  type_score(first, "1", "2")
  enter_score(second, :one, "9", "8")
  first.click("Save score")
  expect first.is_visible("That match already has its score.")
  first.click("Cancel")
  for tab in [first, second] {
    expect record_on(tab) == ["7:03 A3: Kagal beat Ajara 9–8"] + record_with_calls_at("7:00")
  }
}

// What another tab would save after this deed, starting from what this one has saved.
fn saved_elsewhere(tab: BrowserTab, deed: fn(BrowserTab)) -> Text? {
  other = second_window(tab)
  deed(other)
  other.stored(:local, deed_key)
}

test "a tab that slept through another's score doesn't write over it" {
  tab = after_two_scores("7:00")
  wait_until("7:03")
  tab.store(
    :local,
    deed_key,
    saved_elsewhere(tab, it => enter_score(it, :one, "9", "8")),
    is_heard: false,
  )
  if each(true, false) { wait(1m) } else { tab.click("Mark Uttur arrived") }
  tab.reload()
  expect record_on(tab)[0] == "7:03 A3: Kagal beat Ajara 9–8"
}

test "a score outlasts another tab's clock, saved at the same instant" {
  set_time_limit(120s)
  tab = after_two_scores("7:00")
  wait_until("7:03")
  ticked = tab.stored(:local, clock_key)?.replace(`"now":63`, `"now":64`)
  enter_score(tab, :one, "9", "8")

  // A tab that still has the last version of the page saves its clock under `deed_key`.
  tab.store(:local, each(clock_key, deed_key), ticked)
  tab.reload()
  expect record_on(tab)[0] == "7:03 A3: Kagal beat Ajara 9–8"
}

test "what's meant for one evening isn't entered in another that has replaced it" {
  tab = after_two_scores("7:00")
  replaced = saved_elsewhere(tab, other => {
    open_real_form(other)
    other.click("Replace this evening")
    other.click("Replace it")
  })

  tab.store(:local, deed_key, replaced, is_heard: false)
  tab.click("Mark Uttur arrived")
  expect tab.stored(:local, deed_key) == replaced and tab.is_visible("Mark all arrived")
}

test "the page says so for as long as it can't save, and then saves all of it" {
  tab = after_two_scores("7:00")
  tab.set_storage_full(true)
  wait_until("7:03")
  enter_score(tab, :one, "9", "8")
  wait(2m)
  expect tab.has_text(css(".top-bar .alert"), "This evening can't be saved.")
  tab.set_storage_full(false)
  wait(1m)
  expect tab.count(css(".top-bar .alert")) == 0
  tab.reload()
  expect record_on(tab)[0] == "7:03 A3: Kagal beat Ajara 9–8"
}

test "a tab that couldn't save still follows another" {
  tab = after_two_scores("7:00")
  tab.set_storage_full(true)
  tab.click("Mark Uttur arrived")
  expect tab.count(css(".top-bar .alert")) == 1
  tab.set_storage_full(false)
  tab.store(:local, deed_key, none)
  expect tab.is_visible("Play") and tab.count(css(".top-bar .alert")) == 0
}

test "a real evening that can't be read, or not all of it, isn't dropped without a word" {
  tab = after_two_scores("6:41")
  saved = tab.stored(:local, deed_key)
  tab.close()
  wait(2m)
  (damaged, warning) = each(
    (saved?.replace(`"away":25`, `"away":30`), "Your real evening couldn't be read"),
    (saved?.replace(`"score":[1,`, `"score":[9,`), "is back without 1 change"),
  )
  again = open_blank_tab()
  again.store(:local, deed_key, damaged)
  again.visit("/")
  expect again.has_text(css("[data-kind=warning]"), warning)
}

test "an evening that was saved before there were corrections opens as it was, and takes one" {
  set_time_limit(120s)
  saved = concat([
    `{"sheet":{"id":"4a9d4987-eb2e-4a93-85e7-c1d42214a0ee","teams":["Kagal","Hupari","Ajara",`,
    `"Nesari","Panhala","Shirol","Murgud","Uttur","Vadgaon","Kodoli","Chandgad","Rukadi",`,
    `"Gargoti","Malkapur","Bambavade","Kurundwad"],"referees":["S. Patil","A. Shaikh",`,
    `"R. Kamble","M. Desai"],"starts":"2027-03-01T18:00:00.000Z","set_up":-10,"closes":390,`,
    `"rest":20,"half":8},"lines":[{"at":-10,"event":{"reported":{"arrived":[0,1,2,3,4,5,6,7,8,9,`,
    `10,11,12,13,14,15]}}},{"at":0,"event":{"called":["one",0]}},{"at":0,"event":{"called":`,
    `["two",1]}},{"at":0,"event":{"called":["three",6]}},{"at":24,"event":{"reported":{"score":`,
    `[0,{"home":30,"away":25}]}}},{"at":24,"event":{"called":["one",7]}}],"now":29,`,
    `"deed_count":2}`,
  ]).utf8_lossy()
  tab = open_blank_tab()
  tab.store(:local, deed_key, saved)
  wait_until("6:29")
  tab.visit("/")
  record: List<Text> = [
    "6:24 B2: Shirol and Murgud to Mat 1",
    "6:24 A1: Kagal beat Nesari 30–25",
    "6:00 B1: Panhala and Uttur to Mat 3",
    "6:00 A2: Hupari and Ajara to Mat 2",
    "6:00 A1: Kagal and Nesari to Mat 1",
  ]
  expect record_on(tab) == record and tab.count(css(".toast")) == 0
  wait_until("6:30")
  correct_score(tab, "A1", "25", "30")
  tab.reload()
  expect row_of(tab, "Nesari", ".pool") == "Nesari|1–0|+5|1–4"
  expect record_on(tab) == ["6:30 A1: Kagal v Nesari is corrected from 30–25 to 25–30"] + record
}

test "a correction goes by what another tab has done since its form was opened" {
  set_time_limit(120s)
  (first, second) = (after_two_scores("6:41"), open_tab("/"))
  open_correction(first, "A2")
  correct_score(second, "A2", "20", "28")
  theirs = "6:41 A2: Hupari v Ajara is corrected from 28–20 to 20–28"
  (home, away, said, latest) = each(
    ("28", "20", "You didn't change A2's score", theirs),
    ("20", "28", "That match already has that score.", theirs),
    ("29", "20", "to 29–20.", "6:41 A2: Hupari v Ajara is corrected from 20–28 to 29–20"),
  )
  type_score(first, home, away)
  first.click("Save score")
  expect first.has_text(css(".toast"), said)
  first.reload()
  expect record_on(first)[0] == latest and record_on(first) == record_on(second)
}

test "a tab that slept says why its correction isn't taken, if the score or the evening has gone" {
  set_time_limit(120s)
  tab = after_two_scores("6:41")
  open_correction(tab, "A2")
  type_score(tab, "20", "28")
  is_replaced = each(false, true)
  elsewhere = saved_elsewhere(tab, other => {
    if not is_replaced { return other.click("Undo") }
    open_real_form(other)
    other.click("Replace this evening")
    other.click("Replace it")
  })

  tab.store(:local, deed_key, elsewhere, is_heard: false)
  tab.click("Save score")
  why = if is_replaced { "Another tab has replaced that evening" } else { "no score to correct" }
  expect tab.has_text(css(".toast"), why) and tab.stored(:local, deed_key) == elsewhere
}

test "a correction outlasts another tab's clock, saved at the same instant" {
  set_time_limit(120s)
  tab = after_two_scores("6:41")
  ticked = tab.stored(:local, deed_key)?.replace(`"now":41`, `"now":42`)
  correct_score(tab, "A1", "25", "30")
  tab.store(:local, each(clock_key, deed_key), ticked)
  tab.reload()
  expect record_on(tab)[0] == "6:41 A1: Kagal v Nesari is corrected from 30–25 to 25–30"
}
