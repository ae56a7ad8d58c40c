import json
import random { Rng }
import test_tabs { BoundingBox, BrowserTab, css, open_blank_tab, wait }
import time
import ./day { Day, Mat, Points, Referee, Rest, Score }
import ./diary { Change, Setup }
import ./draw { MatchId, TeamId }
import ./evening { Evening }
import ./pool
import ./sheet { Form }

// A day on which every team has arrived.
pub fn full_hall(rest: Rest = 20) -> Day {
  var today = Day(rest)
  for team in 0..draw.team_count { today.check_in(team) }
  today
}

pub fn pass(edit today: Day, minutes: Int) { today.advance_to(today.now + minutes) }

// Plays a match on Mat 1, and waits until its teams have rested.
pub fn play_out(edit today: Day, id: MatchId, home: Points, away: Points) {
  today.call(id, :one, :patil)
  pass(edit today, 21)
  today.finish(id, Score { home, away })
  pass(edit today, today.rest)
}

// A change of any kind, to a match that's still to be played. Late in an evening, most generated
// changes name one that's over, and are refused.
pub fn any_change(evening: Evening, edit rng: Rng) -> Change {
  open = List<MatchId>
    .filled_by(draw.match_count, id => id)
    .filter(id => not evening.today.is_finished(id))
  (mat, id) = (Mat.all[rng.below(Mat.all.size)], open[rng.below(open.size)])
  match rng.below(5) {
    0 => :call_instead(mat, id)
    1 => :line_up(mat, id)
    2 => :hold(id)
    3 => :release(id)
    else => :injure(mat)
  }
}

// An evening that's stopped at any stage before its end, with a change about every ten minutes.
pub fn meddled_evening(setup: Setup, edit rng: Rng) -> Evening {
  var evening = Evening(setup)
  played = rng.below(draw.match_count - 2)
  while evening.today.finished_count() < played {
    evening = evening.changed(any_change(evening, edit rng)) catch _ { copy evening }
    for _ in 0..rng.below(20) {
      if evening.today.finished_count() < played { evening.tick() }
    }
  }

  evening
}

// A test's clock starts on the morning of this day.
pub const six_pm = time.parse("2027-03-01T18:00:00Z") else panic("it's a time")

// Today's names, from 6:00 pm until 12:30 am.
pub fn usual_form() -> Form {
  Form {
    teams: List.filled_by(draw.team_count, team => Text(draw.town(team))),
    referees: Referee.all.map(referee => Text(referee.title)),
    starts: six_pm,
    closes: six_pm + 390m,
    rest: 20,
    half: 8,
  }
}

pub const everyone: List<TeamId> = List.filled_by(draw.team_count, team => team)

// A real evening at 5:50, when these teams have been marked.
pub fn real_evening(arrived: [TeamId], form: Form = usual_form()) -> Evening {
  Evening.real(form.checked("tonight", six_pm - 10m)).reported(:arrived(arrived))
}

// Keeps a real evening's page open until this minute.
pub fn watch_until(edit current: Evening, minute: Int) {
  while current.today.now < minute { current.catch_up(current.today.now + 1) }
}

// Runs a real evening in which the first-named team wins each match 30–20, 21 minutes after its
// call.
pub fn play_until(edit current: Evening, is_done: fn(Evening) -> Bool) {
  while not is_done(current) {
    watch_until(edit current, current.today.now + 1)
    for id in 0..draw.match_count {
      if current.today.bouts[id]?.called != current.today.now - 21 { continue }
      current = current.reported(:score(id, Score { home: 30, away: 20 }))
    }
  }
}

// Each mat's match, and the minute of its call.
pub fn mat_calls(current: Evening) -> List<Text> {
  Mat.all.map(mat => {
    id = current.today.on_mat(mat) else return "free"
    "{draw.code(id)} at {current.today.bouts[id]?.called else panic("it's on a mat")}"
  })
}

pub fn due_times(current: Evening) -> List<Int> { everyone.map(team => current.due(team)) }

// A result of any size, though most are close, since that's where score differences decide.
pub fn any_score(edit rng: Rng) -> Score {
  margin = rng.between(1, [3, 12, 40, pool.max_points][rng.below(4)])
  if rng.chance(0.5) { Score { home: margin, away: 0 } } else { Score { home: 0, away: margin } }
}

// A real evening after something that its organizer might do, which may be refused.
pub fn after_any_deed(current: Evening, edit rng: Rng) -> Evening {
  team = rng.below(draw.team_count)
  id = current.today.on_mat(Mat.all[rng.below(Mat.all.size)]) else rng.below(draw.match_count)
  match rng.below(23) {
    0 => current.reported(:arrived(everyone[..team + 1]))
    1..=4 => current.reported(:arrived([team]))
    5..=6 => current.reported(:due(team, current.today.now + rng.between(-5, 60)))
    7..=9 => current.changed(any_change(current, edit rng))
    10..=12 => current.corrected(rng.below(draw.match_count), any_score(edit rng))
    else => current.reported(:score(id, any_score(edit rng)))
  }
}

// A real evening that's stopped at any stage before its end, or before its start.
pub fn any_real_evening(rest: Rest, half: sheet.Half, edit rng: Rng) -> Evening {
  var current = real_evening([0], Form { ..usual_form(), rest, half })
  for _ in 0..rng.below([10, 200][rng.below(2)]) {
    if current.today.finished_count() == draw.match_count - 1 { break }
    current = after_any_deed(current, edit rng) catch _ { copy current }
    current.catch_up(current.today.now + rng.between(-2, 9))
  }

  current
}

// Waits until the device's clock shows a time of the evening, such as "6:25".
pub fn wait_until(shown: Str) {
  at = time.parse("2027-03-01T{shown.pad_start(5, fill: '0')}:00Z") else panic("it's a time")
  wait(at + 12h + 500ms - Clock.now())
}

pub fn open_real_form(tab: BrowserTab) {
  tab.click("More")
  tab.click("New evening…")
  tab.click("Real")
}

// A phone at 5:50, with the form filled in for an evening from 6:00 until 12:30.
pub fn phone_at_form() -> BrowserTab {
  tab = open_blank_tab()
  tab.resize(360, 740)
  wait_until("5:50")
  tab.visit("/")
  open_real_form(tab)
  tab.type("Start, today", "18:00")
  tab.type("Hall closes", "00:30")
  tab
}

pub fn phone_in_hall() -> BrowserTab {
  tab = phone_at_form()
  tab.click("Replace this evening")
  tab
}

// A phone that opens this evening at its present minute.
pub fn phone_with(current: Evening, has_touch_screen: Bool = false) -> BrowserTab {
  tab = open_blank_tab()
  if has_touch_screen { tab.add_touch_screen() }
  tab.resize(360, 740)
  tab.store(:local, "real-evening", json.encode(current.journal()))
  wait(six_pm + 1m * current.today.now + 500ms - Clock.now())
  tab.visit("/")
  tab
}

pub fn time_on(tab: BrowserTab) -> Text { tab.texts(css("[role=timer]")).join("") }

pub fn mark_pool_a(tab: BrowserTab) {
  for team in 0..4 { tab.click("Mark {draw.town(team)} arrived") }
}

pub fn teams_on_mats(tab: BrowserTab) -> List<Text> { tab.texts(css(".scoreboard")) }

// A team's row in the warm-ups, or in the table that's named.
pub fn row_of(tab: BrowserTab, name: Str, table: Str = ".warm-ups") -> Text? {
  tab.texts(css("{table} tbody td")).chunks(4).first_where(cells => cells[0] == name)?.join("|")
}

pub fn type_score(tab: BrowserTab, home: Str, away: Str) {
  tab.type(css("dialog label:first-child input"), home)
  tab.type(css("dialog label:last-child input"), away)
}

pub fn enter_score(tab: BrowserTab, mat: Mat, home: Str, away: Str) {
  tab.click("Enter score on {mat.title}")
  type_score(tab, home, away)
  tab.click("Save score")
}

pub fn open_match(tab: BrowserTab, code: Str) { tab.click(css(".block[aria-label^='{code},']")) }

pub fn open_correction(tab: BrowserTab, code: Str) {
  open_match(tab, code)
  tab.click("Correct score")
}

pub fn correct_score(tab: BrowserTab, code: Str, home: Str, away: Str) {
  open_correction(tab, code)
  type_score(tab, home, away)
  tab.click("Save score")
}

// The log, latest first.
pub fn log_on(tab: BrowserTab) -> List<Text> {
  tab.click("Log")
  lines = tab.texts(css(".log p"))
  tab.click("Pools")
  lines
}

// Sizes are rounded, so half a pixel doesn't count.
pub fn inset(box: BoundingBox) -> BoundingBox {
  BoundingBox { x: box.x + 0.5, y: box.y + 0.5, width: box.width - 1.0, height: box.height - 1.0 }
}

pub fn holds(outer: BoundingBox, box: BoundingBox) -> Bool {
  inner = inset(box)
  outer.x <= inner.x
    and outer.y <= inner.y
    and inner.x + inner.width <= outer.x + outer.width
    and inner.y + inner.height <= outer.y + outer.height
}

// The messages that go by themselves, oldest first.
pub fn short_messages(tab: BrowserTab) -> List<Text> {
  tab.texts(css(".toast:not([data-kind=warning]) > span")).reversed()
}

pub fn give_time(tab: BrowserTab, name: Str, due: Str) {
  tab.click("Due 6:00: change the time for {name}")
  tab.type("Due at", due)
  tab.click("Save time")
}

pub fn hold(tab: BrowserTab, code: Str) {
  open_match(tab, code)
  tab.click("Hold for 15 minutes")
}

pub fn replace_with_simulated(tab: BrowserTab, number: Str) {
  tab.click("More")
  tab.click("New evening…")
  tab.click("Simulated")
  tab.type(css("dialog label:nth-child(3) input"), number)
  tab.click("Replace this evening")
}
