import ./helpers { full_hall, pass, play_out }

// A day on which every team but one has arrived.
fn day_without(missing: TeamId, rest: Rest = 20) -> Day {
  var day = Day(rest)
  for team in 0..team_count {
    if team != missing { day.check_in(team) }
  }

  day
}

test "a team that hasn't arrived isn't called" {
  var day = day_without(3)
  expect day.call(0, :one, :patil) fails Refusal.absent(3)
  day.check_in(3)
  day.call(0, :one, :patil)
  expect day.bouts[0] == Bout { home: 0, away: 3, mat: :one, referee: :patil, called: 0 }
}

test "a match, a team, a mat and a referee are each used once at a time" {
  var day = day_without(15)
  day.call(0, :one, :patil)
  expect day.call(0, :two, :desai) fails Refusal.already_called
  expect day.call(2, :two, :desai) fails Refusal.playing(0)
  expect day.call(3, :two, :desai) fails Refusal.playing(3)
  expect day.call(1, :one, :desai) fails Refusal.mat_in_use
  expect day.call(1, :two, :patil) fails Refusal.referee_in_use
  day.call(1, :two, :desai)
}

test "rest runs from the final whistle, however late that is, to the minute" {
  var day = day_without(15)
  day.call(0, :one, :patil)
  pass(edit day, 37)
  day.finish(0, Score { home: 30, away: 20 })
  pass(edit day, 19)
  expect day.call(2, :one, :patil) fails Refusal.resting(0, 57)
  day.tick()
  day.call(2, :one, :patil)
}

test "a call can be withdrawn until the first whistle, which frees everyone" {
  var day = day_without(15)
  day.call(0, :one, :patil)
  pass(edit day, 2)
  day.withdraw(0)
  day.call(2, :one, :patil)
  pass(edit day, 3)
  expect not day.can_withdraw(2) and not day.can_withdraw(0)
  expect day.withdraw(2) fails Refusal.too_late
}

test "a quarter-final waits for its places, but not for games that can't change them" {
  var day = day_without(15)
  for id in [0, 1, 2, 3, 4, 6, 7, 8, 9] { play_out(edit day, id, 30, 20) }
  expect day.entrant(:place(0, 1)) == 0
  expect day.call(24, :one, :patil) fails Refusal.unsettled

  play_out(edit day, 10, 20, 30)
  expect day.teams(24) == (0, 4) and day.teams(26) == (5, 1)
  play_out(edit day, 24, 20, 21)
  expect day.entrant(:winner(24)) == 4
  expect day.call(28, :one, :patil) fails Refusal.unsettled
}

test "withdrawing or finishing one quarter-final leaves the next on its mat" {
  var day = full_hall()
  for id in 0..draw.pool_match_count { play_out(edit day, id, 30, 20) }
  day.call(25, :two, :desai)
  before = copy day.bouts
  day.call(24, :one, :patil)
  day.withdraw(24)
  expect day.bouts == before

  day.call(24, :one, :patil)
  day.finish(24, Score { home: 30, away: 20 })
  expect day.bouts[..24] == before[..24] and day.bouts[25..] == before[25..]
}

test "nothing is called before the start" {
  var day = Day(20, now: -1)
  for team in 0..team_count { day.check_in(team) }
  expect day.call(0, :one, :patil) fails Refusal.before_start
  day.tick()
  expect day.call(0, :one, :patil) succeeds
}
