// A message that stays up is in sight, and in the way of nothing.
import test_tabs { BoundingBox, BrowserTab, css, role, wait }
import ../day { Mat, Score }
import ../draw { TeamId }
import ../helpers { after_first_round, everyone, numbered, real_evening, usual_form, watch_until }
import ../page_helpers {
  enter_score, holds, inset, log_on, open_correction, open_match, open_real_form, phone_with,
  store_evening, store_journal, type_score, wait_until,
}
import ../sheet { Form, Teams }
import ../state/dialogs { Dialog }

with test_tabs

const message = css(".toast[data-kind=warning]")
const club = "Shri Shivaji Krida Mandal No"

// A touch screen at 6:00, when the first calls have just been made.
fn phone_at_start(
  width: Int,
  height: Int,
  teams: Teams = usual_form().teams,
  arrived: [TeamId] = everyone,
) -> BrowserTab {
  tab = phone_with(real_evening(arrived, Form { ..usual_form(), teams }), has_touch_screen: true)
  tab.resize(width, height)
  wait_until("6:00")
  tab
}

// The matches that the message has.
fn told(tab: BrowserTab) -> List<Text> {
  words = tab.texts(message).join(" ").words().list()
  draw_codes = List.filled_by(draw.match_count, id => draw.code(id))
  draw_codes.filter(code => words.has("{code},"))
}

fn scroll_to_end(tab: BrowserTab, target: Str) { tab.scroll_by(target, 0.0, 99999.0) }

// All of each match is above the message, and isn't cut off by the top of the window or by a
// dialog.
fn expect_clear(tab: BrowserTab, target: Str) {
  top = tab.bounding_box(message).y
  dialogs = if tab.count(css("dialog")) > 0 { tab.bounding_boxes(css("dialog")) } else { [] }
  for box in tab.bounding_boxes(target).map(inset) {
    expect 0.0 <= box.y and box.y + box.height <= top
    expect dialogs.is_empty() or dialogs.any(dialog => holds(dialog, box))
  }
}

fn save_score(tab: BrowserTab) {
  scroll_to_end(tab, css("#winner"))
  expect_clear(tab, css("dialog footer button"))
  tab.tap("Save score")
}

fn score_30_25(tab: BrowserTab, mat: Mat, winner: Str) {
  tab.tap("Enter score on {mat.title}")
  before = tab.bounding_box(message)
  type_score(tab, "30", "25")
  expect tab.bounding_box(message) == before
  expect tab.texts(css("#winner")) == ["{winner} win 30–25."]
  expect_clear(tab, css("dialog input, #winner"))
  save_score(tab)
}

test "the first scores are typed and saved on a phone, with the message of calls up" {
  set_time_limit(240s)
  (width, height) = each((320, 568), (360, 640), (390, 664))
  teams = each(usual_form().teams, numbered(club))
  tab = phone_at_start(width, height, teams: teams)
  wait_until("6:21")
  calls = [
    "6:00 A1, {teams[0]} v {teams[3]}, is called to Mat 1.",
    "6:00 A2, {teams[1]} v {teams[2]}, is called to Mat 2.",
    "6:00 B1, {teams[4]} v {teams[7]}, is called to Mat 3.",
  ]
  text = css(".toast > span", text: calls.join(" "))
  expect holds(tab.bounding_box(message), tab.bounding_box(text))

  score_30_25(tab, :one, teams[0])
  expect tab.texts(css(".mat > header .code")) == ["B2", "A2", "B1"] and told(tab) == ["A2", "B1"]
  wait(10s)
  score_30_25(tab, :two, teams[1])
  expect tab.texts(css(".mat > header .code")) == ["B2", "C1", "B1"] and told(tab) == ["B1"]
}

test "on a phone's side, the field that's being typed in is clear of the message" {
  set_time_limit(120s)
  tab = phone_at_start(740, 360)
  wait_until("6:21")
  tab.tap("Enter score on Mat 1")
  for digit in ["3", "0"] {
    tab.press(digit)
    expect_clear(tab, css("dialog input"))
  }

  expect tab.value(role(:field, "Kagal")) == "30"
  tab.type(role(:field, "Nesari"), "25")
  save_score(tab)
  expect tab.texts(css(".mat > header .code")) == ["B2", "A2", "B1"]
}

test "a call is told while a score is being typed, and the score can still be saved" {
  set_time_limit(120s)
  tab = phone_at_start(360, 640, arrived: [0, 1, 2, 3, 4, 7])
  wait_until("6:21")
  score_30_25(tab, :one, "Kagal")
  score_30_25(tab, :two, "Hupari")
  wait_until("6:40")
  tab.tap("Enter score on Mat 3")
  type_score(tab, "28", "20")
  wait_until("6:41")
  expect tab.has_text(message, "6:41 A3, Kagal v Ajara, is called to Mat 1.")
  expect tab.has_text(message, "6:41 A4, Hupari v Nesari, is called to Mat 2.")
  window = BoundingBox { x: 0.0, y: 0.0, width: 360.0, height: 640.0 }
  expect holds(window, tab.bounding_box(css(".toast > span")))
  expect tab.value(role(:field, "Panhala")) == "28" and tab.value(role(:field, "Uttur")) == "20"
  save_score(tab)
  expect told(tab) == ["A3", "A4"]
  expect log_on(tab).has("6:41 B1: Panhala beat Uttur 28–20.")
}

test "the ends of the page, a list, a form and a question are clear of the message" {
  set_time_limit(120s)
  tab = phone_at_start(360, 640)
  wait_until("6:01")
  scroll_to_end(tab, css(".boards .footnote"))
  expect_clear(tab, css(".pool tr", showing: "Kurundwad"))
  expect_clear(tab, css(".boards .footnote"))

  tab.tap("Change call on Mat 1")
  scroll_to_end(tab, css("dialog .matches"))
  expect_clear(tab, css("tr:has([aria-label='Call B6']) .state span"))
  tab.tap("Close")

  open_real_form(tab)
  scroll_to_end(tab, css("dialog"))
  expect_clear(tab, "Replace this evening")
  tab.tap("Replace this evening")
  expect_clear(tab, css(".confirm-buttons button"))
  tab.tap("Keep it")
  expect told(tab) == ["A1", "A2", "B1"]
}

// The message has B1, A3 and A4. A1 is over, A3 is walking on, B1 needs a score and most teams are
// absent. The device is behind, so the top bar is tall, and going back has a long question.
fn phone_with_everything(teams: Teams, has_touch_screen: Bool = true) -> BrowserTab {
  var current = real_evening([0, 1, 2, 3, 4, 7], Form { ..usual_form(), teams })
  tab = phone_with(current, has_touch_screen: has_touch_screen)
  current = after_first_round(current)
  watch_until(edit current, 41)
  store_evening(tab, current)
  expect told(tab) == ["A3", "A4", "B1"]
  tab
}

const every_dialog: List<Dialog> = [
  :change_call(:one),
  :choose_next(:one),
  :match_details(0),
  :due_time(15),
  :score(6),
  :correction(0, recorded: Score { home: 30, away: 25 }),
  :new_evening,
  :help,
]

// A new kind of dialog needs an arm here, and then belongs in `every_dialog` too.
fn open(tab: BrowserTab, dialog: Dialog) {
  match dialog {
    :change_call(mat) => tab.click("Change call on {mat.title}")
    :choose_next(mat) => tab.click("Choose next on {mat.title}")
    :match_details(id) => open_match(tab, draw.code(id))
    :due_time(_) => tab.click(css(".arrivals li:last-child [aria-label^=Due]"))
    :score(_) => tab.click("Enter score on Mat 3")
    :correction(id, _) => open_correction(tab, draw.code(id))
    :new_evening => open_real_form(tab)
    :help => {
      tab.click("More")
      tab.click("How it works")
    }
  }
}

const screens = [(320, 568), (390, 664), (568, 320), (740, 360), (768, 1024), (1280, 720)]

// The least height in which a field or a button can be used.
const finger = 44.0

// The messages that stay are in the window. Whatever else is open is wholly above them, and has
// room to scroll in, beside any bar that doesn't scroll.
fn expect_room(tab: BrowserTab, width: Int, height: Int) {
  window = BoundingBox { x: 0.0, y: 0.0, width: F64(width), height: F64(height) }
  staying = tab.bounding_boxes(message)
  expect staying.all(box => holds(window, box))
  above = BoundingBox { ..window, height: staying.map(box => box.y).min() else panic("one's up") }
  if tab.count(css("dialog")) == 0 {
    scroll_to_end(tab, css(".top-bar"))
    (bar, page) = (tab.bounding_box(css(".top-bar")), tab.bounding_box(css("main")))
    expect bar.y + bar.height + finger <= above.height
    expect page.y + page.height <= above.height + 1.0
    return
  }

  boxes = tab.bounding_boxes(css("dialog"))
  expect boxes.all(box => holds(above, box))
  if tab.count(css("dialog fieldset ~ footer")) > 0 {
    expect tab.bounding_box(css("dialog fieldset ~ footer")).height + finger <= boxes[0].height
  }
}

fn expect_room_on_every_screen(tab: BrowserTab) {
  for (width, height) in screens {
    tab.resize(width, height)
    expect_room(tab, width, height)
  }
}

test "on any screen, the page and every dialog and question have room beside the message" {
  set_time_limit(240s)
  (teams, has_touch_screen) =
    each((usual_form().teams, true), (numbered("W".repeat(28)), true), (numbered(club), false))
  tab = phone_with_everything(teams, has_touch_screen: has_touch_screen)
  for dialog in every_dialog {
    open(tab, dialog)
    expect_room_on_every_screen(tab)
    if dialog == :new_evening {
      tab.click("Replace this evening")
      expect_room_on_every_screen(tab)
      tab.click("Keep it")
      tab.type("Team 2", teams[0])
      tab.click("Replace this evening")
      expect tab.is_visible(css("dialog .alert"))
      expect_room_on_every_screen(tab)
    }

    tab.click("Close")
  }

  tab.click("Go back to 5:50 pm")
  expect_room_on_every_screen(tab)
  tab.click("Keep waiting")
  expect_room_on_every_screen(tab)
  tab.set_storage_full(true)
  tab.click("Mark {teams[15]} arrived")
  expect tab.count(css(".top-bar .alert")) == 2
  expect_room_on_every_screen(tab)
  expect told(tab) == ["A3", "A4", "B1"]
}

test "on any screen, all of the message can be read, and typing doesn't change it on a phone" {
  set_time_limit(240s)
  tab = phone_with_everything(each(usual_form().teams, numbered(club), numbered("W".repeat(28))))
  text = css(".toast > span")
  for (width, height) in screens {
    tab.resize(width, height)
    tab.reload()
    before = tab.bounding_box(message)
    open(tab, :score(6))
    type_score(tab, "30", "25")
    expect tab.bounding_box(message) == before and not tab.overflows_horizontally(message)

    start = tab.bounding_box(text)
    scroll_to_end(tab, message)
    end = tab.bounding_box(text)
    expect before.y <= start.y and end.y + end.height <= before.y + before.height
    expect tab.is_visible("Scroll") == (end != start)
    expect holds(before, tab.bounding_box("Dismiss"))
  }
}

test "short messages come and go above the message of calls, and never move it" {
  set_time_limit(120s)
  (width, height) = each((320, 568), (740, 360))
  tab = phone_at_start(width, height)
  wait_until("6:21")
  for _ in 0..6 {
    tab.press("ctrl+z")
    expect_room(tab, width, height)
  }

  // This message of calls is newer than the short one.
  wait(10s)
  enter_score(tab, :one, "30", "25")
  expect_clear(tab, css(".toast", showing: "B2 is called to Mat 1."))
  before = tab.bounding_box(message)
  wait(6s)
  expect tab.count(css(".toast")) == 1 and tab.bounding_box(message) == before
}

test "any other message that stays has room too, and each gives it back when it's dismissed" {
  set_time_limit(120s)
  var current = real_evening(everyone)
  tab = phone_with(current, has_touch_screen: true)
  watch_until(edit current, 0)
  var kept = current.journal() else panic("it's a real evening")
  kept.lines.push(kept.lines.last() else panic("it has calls"))
  store_journal(tab, kept)
  wait_until("6:01")
  expect tab.count(message) == 2
  open(tab, :help)
  expect_room_on_every_screen(tab)

  tab.resize(360, 640)
  for _ in 0..2 {
    before = tab.bounding_box(css("dialog")).height
    tab.tap(css(".toast:last-of-type [aria-label=Dismiss]"))
    wait(1s)
    expect tab.bounding_box(css("dialog")).height > before
  }

  box = tab.bounding_box(css("dialog"))
  expect tab.count(message) == 0 and box.y + box.height == 640.0 - box.y
}

test "F8 and Enter dismiss the message, in a window of any size" {
  set_time_limit(120s)
  tab = phone_with_everything(usual_form().teams, has_touch_screen: false)
  tab.resize(each(360, 1280), 640)
  tab.press("F8")
  expect tab.is_focused("Got it") and holds(tab.bounding_box(message), tab.bounding_box("Got it"))
  tab.press("enter")
  expect tab.count(message) == 0
}

test "a call that comes while a field is being typed in leaves that field in sight" {
  set_time_limit(120s)
  (width, height, field) = each((360, 640, "Team 3"), (320, 568, "Team 1"), (568, 320, "Team 9"))
  tab = phone_with(real_evening(everyone), has_touch_screen: true)
  tab.resize(width, height)
  open_real_form(tab)
  tab.tap(field)
  wait_until("6:00")
  expect_clear(tab, field)
  expect not tab.bounding_box(field).overlaps(tab.bounding_box(css("dialog footer")))
}

// A test has no keyboard on its screen, so this leaves the window as short as one would.
test "above a phone's keyboard, the message and the field that's typed in are both in sight" {
  set_time_limit(120s)
  (width, height) = each((320, 280), (740, 160))
  tab = phone_with_everything(numbered(club))
  for dialog in [Dialog.score(6), :due_time(15), :new_evening] {
    tab.resize(width, 568)
    open(tab, dialog)
    tab.resize(width, height)
    expect tab.bounding_box(message).y + tab.bounding_box(message).height <= F64(height) + 0.5
    field = if dialog == :new_evening { "Team 9" } else { css("dialog [autofocus]") }
    tab.tap(field)
    tab.press("1")
    expect_clear(tab, field)
    expect not tab.bounding_box(field).overlaps(tab.bounding_box(css("dialog footer")))
    tab.press("escape")
  }
}
