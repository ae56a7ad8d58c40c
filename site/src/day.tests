import ./helpers { full_hall, pass, play_out }

// A day on which every team but one has arrived.
fn day_without(missing: TeamId, rest: Rest = 20) -> Day {
  var day = Day(rest)
  for team in 0..team_count {
    if team != missing { day.check_in(team) }
  }

  day
}

test "a team that hasn't arrived isn't called" {
  var day = day_without(3)
  expect day.call(0, :one, :patil) fails Refusal.absent(3)
  day.check_in(3)
  day.call(0, :one, :patil)
  expect day.bouts[0] == Bout { home: 0, away: 3, mat: :one, referee: :patil, called: 0 }
}

test "a match, a team, a mat and a referee are each used once at a time" {
  var day = day_without(15)
  day.call(0, :one, :patil)
  expect day.call(0, :two, :desai) fails Refusal.already_called
  expect day.call(2, :two, :desai) fails Refusal.playing(0)
  expect day.call(3, :two, :desai) fails Refusal.playing(3)
  expect day.call(1, :one, :desai) fails Refusal.mat_in_use
  expect day.call(1, :two, :patil) fails Refusal.referee_in_use
  day.call(1, :two, :desai)
}

test "rest runs from the final whistle, however late that is, to the minute" {
  var day = day_without(15)
  day.call(0, :one, :patil)
  pass(edit day, 37)
  day.finish(0, Score { home: 30, away: 20 })
  pass(edit day, 19)
  expect day.call(2, :one, :patil) fails Refusal.resting(0, 57)
  pass(edit day, 1)
  day.call(2, :one, :patil)
}

test "a call can be withdrawn until the first whistle, which frees everyone" {
  var day = day_without(15)
  day.call(0, :one, :patil)
  pass(edit day, 2)
  day.withdraw(0)
  day.call(2, :one, :patil)
  pass(edit day, 3)
  expect not day.can_withdraw(2) and not day.can_withdraw(0)
  expect day.withdraw(2) fails Refusal.too_late
}

test "a quarter-final waits for its places, but not for games that can't change them" {
  var day = day_without(15)
  for id in [0, 1, 2, 3, 4, 6, 7, 8, 9] { play_out(edit day, id, 30, 20) }
  expect day.entrant(:place(0, 1)) == 0
  expect day.call(24, :one, :patil) fails Refusal.unsettled

  play_out(edit day, 10, 20, 30)
  expect day.teams(24) == (0, 4) and day.teams(26) == (5, 1)
  play_out(edit day, 24, 20, 21)
  expect day.entrant(:winner(24)) == 4
  expect day.call(28, :one, :patil) fails Refusal.unsettled
}

test "withdrawing or finishing one quarter-final leaves the next on its mat" {
  var day = full_hall()
  for id in 0..draw.pool_match_count { play_out(edit day, id, 30, 20) }
  day.call(25, :two, :desai)
  before = copy day.bouts
  day.call(24, :one, :patil)
  day.withdraw(24)
  expect day.bouts == before

  day.call(24, :one, :patil)
  day.finish(24, Score { home: 30, away: 20 })
  expect day.bouts[..24] == before[..24] and day.bouts[25..] == before[25..]
}

test "nothing is called before the start" {
  var day = Day(20, now: -1)
  for team in 0..team_count { day.check_in(team) }
  expect day.call(0, :one, :patil) fails Refusal.before_start
  pass(edit day, 1)
  expect day.call(0, :one, :patil) succeeds
}

test "a correction changes a finished match's score, and nothing else" {
  var day = full_hall()
  expect day.correct(0, Score { home: 1, away: 0 }) fails Refusal.no_score
  play_out(edit day, 0, 30, 25)
  day.call(1, :two, :desai)
  expect day.correct(1, Score { home: 1, away: 0 }) fails Refusal.no_score
  expect day.correct(0, Score { home: 30, away: 25 }) fails Refusal.same_score

  before = copy day
  day.correct(0, Score { home: 25, away: 30 })
  finish = Finish { at: 21, score: Score { home: 25, away: 30 } }
  expect day.bouts[0] == Bout { home: 0, away: 3, mat: :one, referee: :patil, called: 0, finish }
  expect day.bouts[1..] == before.bouts[1..] and day.rested_at(3) == 41
}

// The first-named team has won every pool match 30–20.
fn day_after_pools() -> Day {
  var day = full_hall()
  for id in 0..draw.pool_match_count { play_out(edit day, id, 30, 20) }
  day
}

test "a correction withdraws just the calls whose teams it changes" {
  var day = day_after_pools()
  day.call(24, :one, :patil)
  day.call(25, :two, :desai)
  day.call(26, :three, :kamble)
  pass(edit day, 2)
  before = copy day.bouts
  day.correct(4, Score { home: 31, away: 20 })
  expect day.bouts[24..] == before[24..]

  // Hupari now win Pool A, and Kagal are second.
  day.correct(4, Score { home: 20, away: 30 })
  expect day.bouts[24..27] == [none, before[25], none]
  expect day.teams(24) == (1, 5) and day.teams(26) == (4, 0)
}

test "a correction can't change the teams of a match that has started, or is over" {
  var day = day_after_pools()
  day.call(26, :two, :desai)
  pass(edit day, 3)
  if each(false, true) { day.finish(26, Score { home: 30, away: 20 }) }
  day.call(24, :one, :patil)
  before = copy day
  expect day.correct(4, Score { home: 20, away: 30 }) fails Refusal.would_upset(26)
  expect day == before

  // This only swaps third and fourth.
  expect day.correct(5, Score { home: 20, away: 30 }) succeeds
}

test "nor can it reopen a place that such a match rests on" {
  var day = full_hall()
  for id in [0, 1, 2, 3, 4, 6, 7, 8, 9, 10] { play_out(edit day, id, 30, 20) }
  day.call(24, :one, :patil)

  // Kagal would still be top of Pool A, but Ajara could catch them in A6.
  var early = copy day
  early.correct(2, Score { home: 29, away: 30 })
  expect early.bouts[24] is none and early.entrant(:place(0, 1)) is none
  pass(edit day, 3)
  expect day.correct(2, Score { home: 29, away: 30 }) fails Refusal.would_upset(24)
}

test "a knockout match's winner can be changed until the next round starts, and its points after" {
  var day = day_after_pools()
  for id in 24..draw.final_match { play_out(edit day, id, 30, 20) }
  day.correct(28, Score { home: 20, away: 30 })
  expect day.teams(draw.final_match) == (8, 4)
  play_out(edit day, draw.final_match, 30, 20)
  expect day.correct(28, Score { home: 30, away: 20 }) fails Refusal.would_upset(30)
  expect day.correct(24, Score { home: 20, away: 30 }) fails Refusal.would_upset(28)
  expect day.correct(24, Score { home: 999, away: 0 }) succeeds
  day.correct(draw.final_match, Score { home: 28, away: 31 })
  expect day.entrant(:winner(draw.final_match)) == 4
}
