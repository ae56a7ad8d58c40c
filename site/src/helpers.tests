// Days and evenings for the tests to start from. page_helpers.tests has what drives the page.
import random { Rng }
import time
import ./day { Day, Mat, Points, Referee, Rest, Score }
import ./diary { Change, Setup }
import ./draw { MatchId, TeamId }
import ./evening { Evening }
import ./pool
import ./sheet { Form, Teams }

// A day on which every team has arrived.
pub fn full_hall(rest: Rest = 20) -> Day {
  var today = Day(rest)
  for team in 0..draw.team_count { today.check_in(team) }
  today
}

pub fn pass(edit today: Day, minutes: Int) { today.advance_to(today.now + minutes) }

// Plays a match on Mat 1, and waits until its teams have rested.
pub fn play_out(edit today: Day, id: MatchId, home: Points, away: Points) {
  today.call(id, :one, :patil)
  pass(edit today, 21)
  today.finish(id, Score { home, away })
  pass(edit today, today.rest)
}

// A change of any kind, to a match that's still to be played. Late in an evening, most generated
// changes name one that's over, and are refused.
pub fn any_change(evening: Evening, edit rng: Rng) -> Change {
  open = List<MatchId>
    .filled_by(draw.match_count, id => id)
    .filter(id => not evening.today.is_finished(id))
  (mat, id) = (Mat.all[rng.below(Mat.all.size)], open[rng.below(open.size)])
  match rng.below(5) {
    0 => :call_instead(mat, id)
    1 => :line_up(mat, id)
    2 => :hold(id)
    3 => :release(id)
    else => :injure(mat)
  }
}

// The minutes between one change and the next.
pub type Gap = Int where 0 <= it <= 40
pub type Steps = List<(Gap, Change)> where it.size <= 8

// An evening that's stopped at any stage before its end, with a change about every ten minutes.
pub fn meddled_evening(setup: Setup, edit rng: Rng) -> Evening {
  var evening = Evening(setup)
  played = rng.below(draw.match_count - 2)
  while evening.today.finished_count() < played {
    evening = evening.changed(any_change(evening, edit rng)) catch _ { copy evening }
    for _ in 0..rng.below(20) {
      if evening.today.finished_count() < played { evening.tick() }
    }
  }

  evening
}

// A test's clock starts on the morning of this day.
pub const six_pm = time.parse("2027-03-01T18:00:00Z") else panic("it's a time")

// Today's names, from 6:00 pm until 12:30 am.
pub fn usual_form() -> Form {
  Form {
    teams: List.filled_by(draw.team_count, team => Text(draw.town(team))),
    referees: Referee.all.map(referee => Text(referee.title)),
    starts: six_pm,
    closes: six_pm + 390m,
    rest: 20,
    half: 8,
  }
}

// Sixteen names that end in 01, 02 and so on.
pub fn numbered(stem: Str) -> Teams { List.filled_by(16, at => "{stem}{(at + 1).zero_pad(2)}") }

pub const everyone: List<TeamId> = List.filled_by(draw.team_count, team => team)

// A real evening at 5:50, when these teams have been marked.
pub fn real_evening(arrived: [TeamId], form: Form = usual_form()) -> Evening {
  Evening.real(form.checked("tonight", six_pm - 10m)).reported(:arrived(arrived))
}

// Keeps a real evening's page open until this minute.
pub fn watch_until(edit current: Evening, minute: Int) {
  while current.today.now < minute { current.catch_up(current.today.now + 1) }
}

// The evening at 6:21, when A1 and A2 have just been scored 30–25.
pub fn after_first_round(take current: Evening) -> Evening {
  watch_until(edit current, 21)
  for id in 0..2 {
    current = current.reported(:score(id, Score { home: 30, away: 25 }))
  }

  current
}

// Runs a real evening in which the first-named team wins each match 30–20, 21 minutes after its
// call.
pub fn play_until(edit current: Evening, is_done: fn(Evening) -> Bool) {
  while not is_done(current) {
    watch_until(edit current, current.today.now + 1)
    for id in 0..draw.match_count {
      if current.today.bouts[id]?.called != current.today.now - 21 { continue }
      current = current.reported(:score(id, Score { home: 30, away: 20 }))
    }
  }
}

// Each mat's match, and the minute of its call.
pub fn mat_calls(current: Evening) -> List<Text> {
  Mat.all.map(mat => {
    id = current.today.on_mat(mat) else return "free"
    "{draw.code(id)} at {current.today.bouts[id]?.called else panic("it's on a mat")}"
  })
}

pub fn due_times(current: Evening) -> List<Int> { everyone.map(team => current.due(team)) }

// A result of any size, though most are close, since that's where score differences decide.
pub fn any_score(edit rng: Rng) -> Score {
  margin = rng.between(1, [3, 12, 40, pool.max_points][rng.below(4)])
  if rng.chance(0.5) { Score { home: margin, away: 0 } } else { Score { home: 0, away: margin } }
}

// A real evening after something that its organizer might do, which may be refused.
pub fn after_any_deed(current: Evening, edit rng: Rng) -> Evening {
  team = rng.below(draw.team_count)
  id = current.today.on_mat(Mat.all[rng.below(Mat.all.size)]) else rng.below(draw.match_count)
  match rng.below(23) {
    0 => current.reported(:arrived(everyone[..team + 1]))
    1..=4 => current.reported(:arrived([team]))
    5..=6 => current.reported(:due(team, current.today.now + rng.between(-5, 60)))
    7..=9 => current.changed(any_change(current, edit rng))
    10..=12 => current.corrected(rng.below(draw.match_count), any_score(edit rng))
    else => current.reported(:score(id, any_score(edit rng)))
  }
}

// A real evening that's stopped at any stage before its end, or before its start.
pub fn any_real_evening(rest: Rest, half: sheet.Half, edit rng: Rng) -> Evening {
  var current = real_evening([0], Form { ..usual_form(), rest, half })
  for _ in 0..rng.below([10, 200][rng.below(2)]) {
    if current.today.finished_count() == draw.match_count - 1 { break }
    current = after_any_deed(current, edit rng) catch _ { copy current }
    current.catch_up(current.today.now + rng.between(-2, 9))
  }

  current
}
