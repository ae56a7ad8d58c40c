// The page tells of every call in a real evening.
import random { Rng }
import test_tabs { BrowserTab, css, open_tab, wait }
import ../day { Mat }
import ../draw
import ../helpers { everyone, real_evening, usual_form }
import ../page_helpers {
  enter_score, hold, log_on, mark_pool_a, open_match, phone_in_hall, phone_with, short_messages,
  type_score, wait_until,
}
import ../sheet { Form }

with test_tabs

fn messages(tab: BrowserTab) -> Text { tab.texts(css(".toast")).join(" ") }

// Only Pool A has come, and A1 and A2 have been scored at 6:21.
fn phone_after_first_round() -> BrowserTab {
  tab = phone_in_hall()
  mark_pool_a(tab)
  wait_until("6:00")
  expect messages(tab).contains("6:00 A1, Kagal v Nesari, is called to Mat 1.")
  expect messages(tab).contains("6:00 A2, Hupari v Ajara, is called to Mat 2.")
  wait_until("6:21")
  enter_score(tab, :one, "30", "25")
  expect not messages(tab).contains("A1") and messages(tab).contains("A2")
  enter_score(tab, :two, "30", "25")
  expect messages(tab) == ""
  tab
}

fn expect_second_round(tab: BrowserTab, called: Str) {
  expect messages(tab).contains("{called} A3, Kagal v Ajara, is called to Mat 1.")
  expect messages(tab).contains("{called} A4, Hupari v Nesari, is called to Mat 2.")
}

test "a call by the clock brings a message that's in sight, and stays until it's dismissed" {
  set_time_limit(120s)
  tab = phone_after_first_round()
  other = open_tab("/")
  tab.scroll_by(css(".boards .footnote"), 0.0, 9000.0)
  wait_until("6:41")
  expect_second_round(tab, "6:41")
  (box, mats) = (tab.bounding_box(css(".toast")), tab.bounding_box(css(".mats")))
  expect mats.y + mats.height < 0.0
  expect 0.0 <= box.x
    and box.x + box.width <= 360.0
    and 0.0 <= box.y
    and box.y + box.height <= 740.0

  wait_until("6:45")
  expect_second_round(tab, "6:41")
  expect_second_round(other, "6:41")
  tab.reload()
  expect_second_round(tab, "6:41")
  tab.click("Dismiss")
  wait_until("6:46")
  expect messages(tab) == "" and messages(other) == ""
  tab.reload()
  expect messages(tab) == ""
}

test "so does a call that's made as the page opens or wakes" {
  set_time_limit(120s)
  var tab = phone_after_first_round()
  wait_until("6:30")
  is_closed = each(true, false)
  if is_closed { tab.close() } else { tab.hide() }
  wait_until("7:10")
  if is_closed { tab = open_tab("/") } else { tab.show() }
  wait(10s)
  expect_second_round(tab, "7:10")
}

test "a hold tells of the call that takes its mat, and no message still has the held match" {
  set_time_limit(120s)
  tab = phone_in_hall()
  tab.click("Mark all arrived")
  wait_until("6:01")
  open_match(tab, "A1")
  tab.click("Hold for 15 minutes")
  expect tab.is_visible("B2 is called to Mat 1.") and not messages(tab).contains("A1, Kagal")
}

test "a call that follows a change is told once, in a short message" {
  set_time_limit(120s)
  tab = phone_with(real_evening(everyone))
  wait_until("6:01")
  tab.click("Change call on Mat 3")
  tab.click("Call C1")
  expect short_messages(tab)
    == ["C1 is called to Mat 3. The likely finish goes from 11:54 to 11:55, and 4 warm-ups move."]
  (first, second) =
    ("6:00 A1, Kagal v Nesari, is called to Mat 1.", "6:00 A2, Hupari v Ajara, is called to Mat 2.")
  message_of_calls = css(".toast[data-kind=warning] > span")
  expect tab.texts(message_of_calls) == ["{first} {second}"]

  wait(6s)
  hold(tab, "A1")
  expect short_messages(tab) == [
    "A1 is held for 15 minutes. The likely finish goes from 11:55 to 12:00, and 6 warm-ups move.",
    "B1 is called to Mat 1.",
  ]
  expect tab.texts(message_of_calls) == [second]
}

// Clicks one of the buttons whose label starts like this. Returns false if none can be clicked.
fn click_any(tab: BrowserTab, label: Str, edit rng: Rng) -> Bool {
  endings = Mat.all.map(mat => Text(mat.title)) + List.filled_by(12, id => draw.code(id))
  offered = endings
    .map(ending => "{label} {ending}")
    .filter(it => tab.count(css("button[aria-label='{it}']:not(:disabled)")) > 0)
  if offered.is_empty() { return false }
  tab.click(offered[rng.below(offered.size)])
  true
}

// Lets time pass, with the page in sight or not, or does something that may lead to a call.
fn take_any_step(tab: BrowserTab, edit rng: Rng) {
  match rng.below(9) {
    0..=1 => wait(1m * rng.between(1, 6))
    2 => {
      tab.hide()
      wait(1m * rng.between(1, 16))
      if rng.chance(0.5) { tab.reload() }
      tab.show()
    }
    3..=4 => if click_any(tab, "Enter score on", edit rng) {
      type_score(tab, "30", "20")
      tab.click("Save score")
    }
    5 => if click_any(tab, "Change call on", edit rng) { _ = click_any(tab, "Call", edit rng) }
    6 => if click_any(tab, "Choose next on", edit rng) { _ = click_any(tab, "Line up", edit rng) }
    7 => {
      open_match(tab, tab.texts(css(".mat .code"))[rng.below(3)])
      order =
        ["Leave it to the console", "Hold for 15 minutes"].first_where(it => tab.is_visible(it))
      if order is some(label) { tab.click(label) }
    }
    else => tab.click("Undo")
  }

  if tab.count(css("dialog")) > 0 { tab.click("Close") }
}

test "whatever leads to a call, a message gives its match and mat" {
  set_time_limit(240s)
  var rng = random.new(each(0..3)), told = 0
  tab = phone_with(real_evening(everyone[..8], Form { ..usual_form(), rest: 5 }))
  tab.resize(1280, 800)
  wait_until("5:59")
  for _ in 0..32 {
    before = log_on(tab)
    take_any_step(tab, edit rng)
    said = messages(tab).split('.').list()
    for line in log_on(tab).filter(it => it.contains(" to Mat ") and not before.has(it)) {
      code = line.words().list()[1].cut(':').0
      mat = Mat.all.first_where(it => line.contains(it.title)) else panic("a call has a mat")
      expect said.any(it => it.contains(code) and it.ends_with("to {mat.title}"))
      told += 1
    }

    // No old message may stand in for a new one.
    while tab.is_visible("Dismiss") { tab.click(css(".toast:last-of-type [aria-label=Dismiss]")) }
  }

  expect told >= 5
}
