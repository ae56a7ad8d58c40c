import test_tabs { BrowserTab, css, open_tab, wait }
import ../draw
import ../helpers { everyone, play_until, real_evening }
import ../page_helpers {
  correct_score, deed_key, enter_score, log_on, mark_pool_a, open_correction, open_match,
  phone_in_hall, phone_with, row_of, rows_of, short_messages, teams_on_mats, time_on, type_score,
  wait_until,
}

with test_tabs

test "a score is taken after the walk on, and its minute starts the rest" {
  set_time_limit(120s)
  tab = phone_in_hall()
  mark_pool_a(tab)
  wait_until("6:02")
  expect tab.is_disabled("Enter score on Mat 1")
  wait_until("6:03")
  tab.click("Enter score on Mat 1")
  wait_until("6:25")
  range = "Give each team a whole number from 0 to 999."
  for (home, away, why) in [
    ("30", "30", "A match can't end level."),
    ("1000", "2", range),
    ("-1", "2", range),
    ("3.5", "2", range),
    ("3", "", range),
  ] {
    type_score(tab, home, away)
    tab.click("Save score")
    expect tab.texts(css("#winner")) == [why]
  }

  type_score(tab, "0", "999")
  expect tab.texts(css("#winner")) == ["Nesari win 999–0."]
  type_score(tab, "30", "25")
  expect tab.texts(css("#winner")) == ["Kagal win 30–25."]
  tab.click("Save score")
  expect row_of(tab, "Kagal", ".pool") == "Kagal|1–0|+5|1–4"
  expect row_of(tab, "Kagal")?.starts_with("Kagal|Rest to 6:45|") == true

  wait_until("6:40")
  expect teams_on_mats(tab) == ["Free", "Hupari v Ajara", "Free"]
  expect tab.texts(css("#mat-two .progress span")) == ["Playing, called at 6:00", "19 min over"]
  enter_score(tab, :two, "28", "20")
  wait_until("6:59")
  expect teams_on_mats(tab) == ["Free", "Free", "Free"]
  wait_until("7:00")
  expect teams_on_mats(tab) == ["Kagal v Ajara", "Hupari v Nesari", "Free"]
}

// A1 was entered as 30–25 at 6:24, and it's now 6:30.
fn phone_with_wrong_score() -> BrowserTab {
  tab = phone_in_hall()
  tab.click("Mark all arrived")
  wait_until("6:24")
  enter_score(tab, :one, "30", "25")
  wait_until("6:30")
  tab
}

fn pool_a(tab: BrowserTab) -> List<Text> { rows_of(tab, ".pool")[..4] }

// All that the page shows and has saved.
fn state_of(tab: BrowserTab) -> (List<Text>, List<Text>, Text?) {
  (tab.texts(css("main")), log_on(tab), tab.stored(:local, deed_key))
}

test "two scores that were swapped are put right, and the match keeps its times" {
  set_time_limit(120s)
  tab = phone_with_wrong_score()
  watching = open_tab("/")
  open_correction(tab, "A1")
  expect (tab.value("Kagal"), tab.value("Nesari")) == ("30", "25")
  type_score(tab, "25", "30")
  expect tab.texts(css("#winner")) == ["Nesari win 30–25."]
  tab.click("Save score")
  line = "A1: Kagal v Nesari is corrected from 30–25 to 25–30."
  expect tab.texts(css(".toast")).any(toast => toast.contains(line))

  expect_swap_corrected(tab)
  expect_swap_corrected(watching)
  tab.reload()
  expect_swap_corrected(tab)
}

fn expect_swap_corrected(tab: BrowserTab) {
  expect pool_a(tab)
    == ["Nesari|1–0|+5|1–4", "Hupari|0–0|0|1–4", "Ajara|0–0|0|1–4", "Kagal|0–1|−5|1–4"]
  for name in ["Kagal", "Nesari"] {
    expect row_of(tab, name)?.starts_with("{name}|Rest to 6:44|") == true
  }

  expect teams_on_mats(tab)[0] == "Shirol v Murgud"
  expect tab.texts(css("#mat-one .status")) == ["Playing, called at 6:24"]
  expect log_on(tab)[..3] == [
    "6:30 A1: Kagal v Nesari is corrected from 30–25 to 25–30.",
    "6:24 B2: Shirol and Murgud to Mat 1. 9 matches depend on it.",
    "6:24 A1: Kagal beat Nesari 30–25.",
  ]
  open_match(tab, "A1")
  expect tab.texts(css("dialog dd")) == ["6:00 on Mat 1", "S. Patil", "25–30, at 6:24"]
  tab.click("Close")
}

test "a score that's impossible or unchanged corrects nothing, and only a finished match has one" {
  set_time_limit(120s)
  tab = phone_with_wrong_score()
  before = state_of(tab)
  open_correction(tab, "A1")
  range = "Give each team a whole number from 0 to 999."
  for (home, away, why) in [
    ("30", "30", "A match can't end level."),
    ("1000", "2", range),
    ("", "25", range),
    ("3o", "25", range),
  ] {
    type_score(tab, home, away)
    tab.click("Save score")
    expect tab.texts(css("#winner")) == [why]
  }

  type_score(tab, "30", "25")
  tab.click("Save score")
  expect tab.is_visible("You didn't change A1's score, so nothing was corrected.")
  expect state_of(tab) == before
  for code in ["A1", "A2", "A3"] {
    open_match(tab, code)
    expect tab.is_visible("Correct score") == (code == "A1")
    tab.click("Close")
  }
}

test "a match can be corrected again, and Undo stops at a correction" {
  set_time_limit(120s)
  tab = phone_with_wrong_score()
  correct_score(tab, "A1", "25", "30")
  wait_until("6:31")
  before = state_of(tab)
  tab.click("Undo")
  expect tab.is_visible("Undo doesn't take back a correction, or anything before it.")
  expect state_of(tab) == before

  wait_until("6:32")
  correct_score(tab, "A1", "31", "25")
  expect pool_a(tab)[0] == "Kagal|1–0|+6|1–4"
  wait_until("6:33")
  enter_score(tab, :two, "28", "20")
  wait_until("6:34")
  tab.click("Undo")
  expect teams_on_mats(tab)[1] == "Hupari v Ajara" and pool_a(tab)[0] == "Kagal|1–0|+6|1–4"
  expect log_on(tab)[..2] == [
    "6:32 A1: Kagal v Nesari is corrected from 25–30 to 31–25.",
    "6:30 A1: Kagal v Nesari is corrected from 30–25 to 25–30.",
  ]
}

test "the places in a table go by the corrected score" {
  set_time_limit(120s)
  tab = phone_in_hall()
  mark_pool_a(tab)
  wait_until("6:21")
  enter_score(tab, :one, "30", "20")
  enter_score(tab, :two, "30", "20")
  wait_until("7:02")
  enter_score(tab, :one, "20", "30")
  enter_score(tab, :two, "30", "20")
  expect pool_a(tab).has("Ajara|1–1|0|1–4")
  wait_until("7:10")
  correct_score(tab, "A3", "30", "20")
  expect pool_a(tab)
    == ["Kagal|2–0|+20|1–2", "Hupari|2–0|+20|1–2", "Ajara|0–2|−20|3–4", "Nesari|0–2|−20|3–4"]
  wait_until("7:23")
  expect log_on(tab)[..2].map(line => Text(line.cut('.').0))
    == ["7:22 A6: Ajara and Nesari to Mat 2", "7:22 A5: Kagal and Hupari to Mat 1"]
}

test "scores can be corrected once the evening is over, and its finish stays" {
  set_time_limit(120s)
  var current = real_evening(everyone)
  play_until(edit current, it => it.is_over())
  tab = phone_with(current)
  wait_until("11:00")
  correct_score(tab, "A1", "35", "20")
  expect (pool_a(tab)[0], pool_a(tab)[3]) == ("Kagal|3–0|+35|1st", "Nesari|0–3|−35|4th")
  wait(10s)
  tab.click("Knockout")
  tab.click(css("[aria-label=Final] .fixture"))
  tab.click("Correct score")
  type_score(tab, "28", "31")
  tab.click("Save score")
  expect tab.texts(css("[aria-label=Final] .entrant")) == ["Kagal 28", "Panhala 31"]
  expect tab.texts(css(".summary :is(h2, p)")) == [
    "Panhala are district champions",
    "Final: Panhala beat Kagal 31–28.",
    "You finished at 10:52, with 1 h 38 min to spare.",
  ]
}

test "a simulated evening offers no correction" {
  set_time_limit(120s)
  tab = open_tab("/")
  tab.click("More")
  tab.click("Skip to the end")
  for id in 0..draw.match_count {
    open_match(tab, draw.code(id))
    expect tab.is_visible("Result") and not tab.is_visible("Correct score")
    tab.click("Close")
  }

  expect time_on(tab) == "10:36 pm"
}

test "a correction calls a quarter-final afresh, until it has started" {
  set_time_limit(120s)
  var current = real_evening(everyone)
  play_until(edit current, it => it.today.now == 149)
  tab = phone_with(current)
  expect teams_on_mats(tab) == ["Panhala v Hupari", "Gargoti v Malkapur", "Kagal v Shirol"]
  correct_score(tab, "A5", "20", "30")
  expect tab.has_text(css(".toast"), "QF3: the call is withdrawn. QF1: Hupari and Shirol to Mat 1.")
  for _ in 0..2 {
    expect teams_on_mats(tab) == ["Hupari v Shirol", "Gargoti v Malkapur", "Panhala v Kagal"]
    expect row_of(tab, "Kagal")?.starts_with("Kagal|On Mat 3|SF2") == true
    tab.reload()
  }

  wait_until("8:32")
  before = state_of(tab)
  correct_score(tab, "A5", "30", "20")
  expect tab.is_visible("That score could change who's in QF1, which has already started.")
  tab.click("Cancel")
  wait(10s)
  expect state_of(tab) == before
}

test "a correction that reopens a place takes its quarter-final off the mat that was kept for it" {
  set_time_limit(120s)
  var current = real_evening(everyone)
  play_until(edit current, it => it.today.now == 126)
  tab = phone_with(current)
  tab.click("Choose next on Mat 2")
  tab.click("Line up QF1")
  expect tab.has_text(css("#mat-two .next small"), "Your choice")
  expect tab.texts(css("#mat-two .next > span")) == ["QF1 Kagal v Shirol"]

  wait(6s)
  correct_score(tab, "A3", "20", "30")
  expect short_messages(tab) == ["A3: Kagal v Ajara is corrected from 30–20 to 20–30."]
  expect log_on(tab)[..3] == [
    "8:06 Pool A second is no longer settled.",
    "8:06 Pool A winner is no longer settled.",
    "8:06 A3: Kagal v Ajara is corrected from 30–20 to 20–30.",
  ]
  expect not tab.has_text(css(".mats"), "Your choice")

  tab.reload()
  tab.click("Queue")
  expect row_of(tab, "QF1 Pool A winner v Shirol", ".boards")?.ends_with("|Waits for A6") == true
}
