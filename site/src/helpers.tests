import random { Rng }
import time
import ./day { Day, Mat, Points, Referee, Rest, Score }
import ./diary { Change, Setup }
import ./draw { MatchId }
import ./evening { Evening }
import ./sheet { Form }

// A day on which every team has arrived.
pub fn full_hall(rest: Rest = 20) -> Day {
  var today = Day(rest)
  for team in 0..draw.team_count { today.check_in(team) }
  today
}

pub fn pass(edit today: Day, minutes: Int) {
  for _ in 0..minutes { today.tick() }
}

// Plays a match on Mat 1, and waits until its teams have rested.
pub fn play_out(edit today: Day, id: MatchId, home: Points, away: Points) {
  today.call(id, :one, :patil)
  pass(edit today, 21)
  today.finish(id, Score { home, away })
  pass(edit today, today.rest)
}

// A change of any kind, to a match that's still to be played. Late in an evening, most generated
// changes name one that's over, and are refused.
pub fn any_change(evening: Evening, edit rng: Rng) -> Change {
  open = List<MatchId>
    .filled_by(draw.match_count, id => id)
    .filter(id => not evening.today.is_finished(id))
  (mat, id) = (Mat.all[rng.below(Mat.all.size)], open[rng.below(open.size)])
  match rng.below(5) {
    0 => :call_instead(mat, id)
    1 => :line_up(mat, id)
    2 => :hold(id)
    3 => :release(id)
    else => :injure(mat)
  }
}

// An evening that's stopped at any stage before its end, with a change about every ten minutes.
pub fn meddled_evening(setup: Setup, edit rng: Rng) -> Evening {
  var evening = Evening(setup)
  played = rng.below(draw.match_count - 2)
  while evening.today.finished_count() < played {
    evening = evening.changed(any_change(evening, edit rng)) catch _ { copy evening }
    for _ in 0..rng.below(20) {
      if evening.today.finished_count() < played { evening.tick() }
    }
  }

  evening
}

// A test's clock starts on the morning of this day.
pub const six_pm = time.parse("2027-03-01T18:00:00Z") else panic("it's a time")

// Today's names, from 6:00 pm until 12:30 am.
pub fn usual_form() -> Form {
  Form {
    teams: List.filled_by(draw.team_count, team => Text(draw.town(team))),
    referees: Referee.all.map(referee => Text(referee.title)),
    starts: six_pm,
    closes: six_pm + 390m,
    rest: 20,
    half: 8,
  }
}
