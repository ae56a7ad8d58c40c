// A real evening that's ahead of the device. A test can't put a tab's clock forward or back, so
// these save what a tab would have saved while it was forward.
import json
import random
import test_tabs { BrowserTab, css, open_blank_tab, open_tab, wait }
import ./day { Score }
import ./evening { Evening }
import ./helpers {
  after_first_round, any_real_evening, everyone, real_evening, six_pm, usual_form, watch_until,
}
import ./journal { Journal }
import ./page_helpers {
  deed_key, enter_score, log_on, minute_at, open_evening, phone_with, row_of, store_evening,
  teams_on_mats, time_on, wait_until,
}

with test_tabs

fn notice_on(tab: BrowserTab) -> Text { tab.texts(css(".top-bar .waiting span")).join("") }

fn question_on(tab: BrowserTab) -> Text { tab.texts(css("dialog :is(h2, p)")).join(" ") }

test "an evening that's a day ahead says so, and goes back with nothing dropped" {
  set_time_limit(120s)
  var current = real_evening(everyone)
  watch_until(edit current, 25)
  (tab, other) = (phone_with(current), open_tab("/"))
  expect notice_on(tab) == ""
  current.catch_up(25 + 24 * 60)
  store_evening(tab, current)
  wait_until("6:26")
  for _ in 0..2 {
    expect notice_on(tab) == "This evening is waiting, about 24 hours ahead of the device's clock."
    tab.reload()
  }

  tab.click("Go back to 6:26 pm")
  expect question_on(tab).ends_with("Nothing was recorded later, so nothing is dropped.")
  tab.click("Go back")
  for window in [tab, other] {
    expect time_on(window) == "6:26 pm" and notice_on(window) == ""
    expect teams_on_mats(window) == ["Kagal v Nesari", "Hupari v Ajara", "Panhala v Uttur"]
    expect window.texts(css(".progress span")).chunks(2).map(it => it.join(", "))
      == List<Text>.filled(3, "Playing, called at 6:00, 5 min over")
  }

  wait_until("6:27")
  enter_score(tab, :one, "30", "25")
  expect teams_on_mats(tab)[0] == "Shirol v Murgud"
  wait_until("6:29")
  expect tab.is_disabled("Enter score on Mat 1")
  wait_until("6:30")
  tab.reload()
  expect tab.is_enabled("Enter score on Mat 1")
    and tab.texts(css(".mats")) == other.texts(css(".mats"))
}

// Only Pool A has come. At 6:25 the device jumped an hour, and at its 7:29 A3 was scored. It has
// been put right, to 6:29.
pub fn phone_an_hour_ahead() -> BrowserTab {
  var current = after_first_round(real_evening([0, 1, 2, 3]))
  tab = phone_with(current)
  current.catch_up(85)
  watch_until(edit current, 89)
  store_evening(tab, current.reported(:score(2, Score { home: 30, away: 20 })))
  wait_until("6:29")
  tab
}

test "going back names what it drops, and drops just that, once it's agreed" {
  set_time_limit(120s)
  tab = phone_an_hour_ahead()
  expect notice_on(tab) == "This evening is waiting, 1 h ahead of the device's clock."
  before = (tab.texts(css("main")), log_on(tab))
  tab.click("Go back to 6:29 pm")
  expect question_on(tab).ends_with(
    [
      "This drops for good:",
      "7:25 A3, Kagal v Ajara, is called to Mat 1.",
      "7:25 A4, Hupari v Nesari, is called to Mat 2.",
      "7:29 A3: Kagal beat Ajara 30–20.",
    ].join(" ")
  )
  tab.click("Keep waiting")
  tab.reload()
  expect (tab.texts(css("main")), log_on(tab)) == before and time_on(tab) == "7:29 pm"

  tab.click("Go back to 6:29 pm")
  tab.click("Go back")
  expect log_on(tab) == before.1[3..] and teams_on_mats(tab) == ["Free", "Free", "Free"]
  expect row_of(tab, "Kagal", ".pool") == "Kagal|1–0|+5|1–4" and tab.count(css(".toast")) == 0
  expect row_of(tab, "Kagal")?.starts_with("Kagal|Rest to 6:41|") == true
  wait_until("6:40")
  expect teams_on_mats(tab) == ["Free", "Free", "Free"]
  wait_until("6:41")
  expect teams_on_mats(tab) == ["Kagal v Ajara", "Hupari v Nesari", "Free"]
  expect tab.has_text(css(".toast"), "6:41 A3, Kagal v Ajara, is called to Mat 1.")
}

// What the page's clock shows, this many minutes after 6:00 pm.
fn clock_at(minute: Int) -> Text {
  hour = (18 + minute.floor_div(60)) % 24
  "{(hour + 11) % 12 + 1}:{minute.floor_mod(60).zero_pad(2)} {if hour < 12 { "am" } else { "pm" }}"
}

test "however far ahead an evening is, it says so, and can go back with all up to that minute" {
  set_time_limit(240s)
  (seed, jump) = each((1, 1), (2, 60), (3, 24 * 60), (4, 400 * 24 * 60), (5, 7), (6, 30))
  var rng = random.new(seed)
  var current = any_real_evening(20, 8, edit rng)

  // The evening was set up at 5:50.
  device = if seed == 6 { -40 } else { rng.between(-10, current.today.now) }
  minute = max(device, -10)
  current.catch_up(current.today.now + jump)
  tab = open_blank_tab()
  open_evening(tab, current, device)
  expect notice_on(tab).starts_with("This evening is waiting")

  tab.click("Go back to {clock_at(minute)}")
  tab.click("Go back")
  tab.reload()
  expect time_on(tab) == clock_at(minute)
  expect (notice_on(tab) == "") == (device == minute) and tab.count(css(".waiting button")) == 0

  kept = (current.journal()?.lines else []).filter(line => line.at <= minute)
  saved = json.decode<Journal>(tab.stored(:local, deed_key) else "").lines
  expect saved[..kept.size] == kept
  expect saved[kept.size..].all(line => line.at == minute and line.event is :called(_, _))
}

test "a yes drops nothing that the question didn't name" {
  set_time_limit(120s)
  tab = phone_an_hour_ahead()
  other = open_tab("/")
  tab.click("Go back to 6:29 pm")
  if each(true, false) { other.click("Mark Uttur arrived") } else { wait_until("7:30") }
  before = log_on(other)
  tab.click("Go back")
  expect tab.is_visible("The evening has changed since you were asked, so it hasn't gone back.")
  expect log_on(other) == before and time_on(other).starts_with("7:")
}

test "a late yes goes back to the device's minute by then, and tells of the calls that are due" {
  set_time_limit(120s)
  tab = phone_an_hour_ahead()
  tab.click("Go back to 6:29 pm")
  wait_until("6:50")
  tab.click("Go back")
  wait(10s)
  expect time_on(tab) == "6:50 pm"
  expect tab.has_text(css(".toast"), "6:50 A3, Kagal v Ajara, is called to Mat 1.")
}

test "an evening can't go back to before it was set up, and says so until then" {
  set_time_limit(120s)
  tab = open_blank_tab()
  open_evening(tab, Evening.real(usual_form().checked("tonight", six_pm - 10m)), minute_at("5:20"))
  expect time_on(tab) == "5:50 pm"
  expect tab.texts(css(".top-bar .waiting > *")) == [
    "This evening is waiting, 30 min ahead of the device's clock.",
    "It can't go back to before it was set up.",
  ]
  wait_until("5:49")
  expect notice_on(tab) == "This evening is waiting, 1 min ahead of the device's clock."
  wait_until("5:50")
  expect tab.count(css(".top-bar .waiting")) == 0 and time_on(tab) == "5:50 pm"
}
