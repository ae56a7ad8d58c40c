import ./day { Day, Points, Rest, Score }
import ./draw { MatchId }

// A day on which every team has arrived.
pub fn full_hall(rest: Rest = 20) -> Day {
  var today = Day(rest)
  for team in 0..draw.team_count { today.check_in(team) }
  today
}

pub fn pass(edit today: Day, minutes: Int) {
  for _ in 0..minutes { today.tick() }
}

// Plays a match on Mat 1, and waits until its teams have rested.
pub fn play_out(edit today: Day, id: MatchId, home: Points, away: Points) {
  today.call(id, :one, :patil)
  pass(edit today, 21)
  today.finish(id, Score { home, away })
  pass(edit today, today.rest)
}
