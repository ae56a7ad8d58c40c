// A message that stays up is in sight, and in the way of nothing.
import test_tabs { BoundingBox, BrowserTab, css, role, wait }
import ../day { Mat }
import ../draw { TeamId }
import ../helpers {
  everyone, holds, inset, log_on, phone_with, real_evening, type_score, usual_form, wait_until,
}
import ../sheet { Form, Teams }

with test_tabs

const message = css(".toast[data-kind=warning]")
const club = "Shri Shivaji Krida Mandal No"

fn numbered(stem: Str) -> Teams { List.filled_by(16, at => "{stem}{(at + 1).zero_pad(2)}") }

// A touch screen at 6:00, when the first calls have just been made.
fn phone_at_start(
  width: Int,
  height: Int,
  teams: Teams = usual_form().teams,
  arrived: [TeamId] = everyone,
) -> BrowserTab {
  tab = phone_with(real_evening(arrived, Form { ..usual_form(), teams }), has_touch_screen: true)
  tab.resize(width, height)
  wait_until("6:00")
  tab
}

// The matches that the message has.
fn told(tab: BrowserTab) -> List<Text> {
  words = tab.texts(message).join(" ").words().list()
  draw_codes = List.filled_by(draw.match_count, id => draw.code(id))
  draw_codes.filter(code => words.has("{code},"))
}

fn scroll_to_end(tab: BrowserTab, target: Str) { tab.scroll_by(target, 0.0, 99999.0) }

// All of each match is above the message, and isn't cut off by the top of the window or by a
// dialog.
fn expect_clear(tab: BrowserTab, target: Str) {
  top = tab.bounding_box(message).y
  dialogs = if tab.count(css("dialog")) > 0 { tab.bounding_boxes(css("dialog")) } else { [] }
  for box in tab.bounding_boxes(target).map(inset) {
    expect 0.0 <= box.y and box.y + box.height <= top
    expect dialogs.is_empty() or dialogs.any(dialog => holds(dialog, box))
  }
}

fn save_score(tab: BrowserTab) {
  scroll_to_end(tab, css("#winner"))
  expect_clear(tab, css("dialog footer button"))
  tab.tap("Save score")
}

fn score_30_25(tab: BrowserTab, mat: Mat, winner: Str) {
  tab.tap("Enter score on {mat.title}")
  before = tab.bounding_box(message)
  type_score(tab, "30", "25")
  expect tab.bounding_box(message) == before
  expect tab.texts(css("#winner")) == ["{winner} win 30–25."]
  expect_clear(tab, css("dialog input, #winner"))
  save_score(tab)
}

test "the first scores are typed and saved on a phone, with the message of calls up" {
  set_time_limit(240s)
  (width, height) = each((320, 568), (360, 640), (390, 664))
  teams = each(usual_form().teams, numbered(club))
  tab = phone_at_start(width, height, teams: teams)
  wait_until("6:21")
  calls = [
    "6:00 A1, {teams[0]} v {teams[3]}, is called to Mat 1.",
    "6:00 A2, {teams[1]} v {teams[2]}, is called to Mat 2.",
    "6:00 B1, {teams[4]} v {teams[7]}, is called to Mat 3.",
  ]
  text = css(".toast > span", text: calls.join(" "))
  expect holds(tab.bounding_box(message), tab.bounding_box(text))

  score_30_25(tab, :one, teams[0])
  expect tab.texts(css(".mat > header .code")) == ["B2", "A2", "B1"] and told(tab) == ["A2", "B1"]
  wait(10s)
  score_30_25(tab, :two, teams[1])
  expect tab.texts(css(".mat > header .code")) == ["B2", "C1", "B1"] and told(tab) == ["B1"]
}

test "on a phone's side, the field that's being typed in is clear of the message" {
  set_time_limit(120s)
  tab = phone_at_start(740, 360)
  wait_until("6:21")
  tab.tap("Enter score on Mat 1")
  for digit in ["3", "0"] {
    tab.press(digit)
    expect_clear(tab, css("dialog input"))
  }

  expect tab.value(role(:field, "Kagal")) == "30"
  tab.type(role(:field, "Nesari"), "25")
  save_score(tab)
  expect tab.texts(css(".mat > header .code")) == ["B2", "A2", "B1"]
}

test "a call is told while a score is being typed, and the score can still be saved" {
  set_time_limit(120s)
  tab = phone_at_start(360, 640, arrived: [0, 1, 2, 3, 4, 7])
  wait_until("6:21")
  score_30_25(tab, :one, "Kagal")
  score_30_25(tab, :two, "Hupari")
  wait_until("6:40")
  tab.tap("Enter score on Mat 3")
  type_score(tab, "28", "20")
  wait_until("6:41")
  expect tab.has_text(message, "6:41 A3, Kagal v Ajara, is called to Mat 1.")
  expect tab.has_text(message, "6:41 A4, Hupari v Nesari, is called to Mat 2.")
  window = BoundingBox { x: 0.0, y: 0.0, width: 360.0, height: 640.0 }
  expect holds(window, tab.bounding_box(css(".toast > span")))
  expect tab.value(role(:field, "Panhala")) == "28" and tab.value(role(:field, "Uttur")) == "20"
  save_score(tab)
  expect told(tab) == ["A3", "A4"]
  expect log_on(tab).has("6:41 B1: Panhala beat Uttur 28–20.")
}

test "the ends of the page, a list, a form and a question are clear of the message" {
  set_time_limit(120s)
  tab = phone_at_start(360, 640)
  wait_until("6:01")
  scroll_to_end(tab, css(".boards .footnote"))
  expect_clear(tab, css(".pool tr", showing: "Kurundwad"))
  expect_clear(tab, css(".boards .footnote"))

  tab.tap("Change call on Mat 1")
  scroll_to_end(tab, css("dialog .matches"))
  expect_clear(tab, css("tr:has([aria-label='Call B6']) .state span"))
  tab.tap("Close")

  helpers.open_real_form(tab)
  scroll_to_end(tab, css("dialog"))
  expect_clear(tab, "Replace this evening")
  tab.tap("Replace this evening")
  expect_clear(tab, css(".confirm-buttons button"))
  tab.tap("Keep it")
  expect told(tab) == ["A1", "A2", "B1"]
}
