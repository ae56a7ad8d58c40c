import ./helpers { full_hall, play_out }

fn stakes_of(today: Day, id: MatchId) -> Stakes {
  all = of_all(today)
  all[id].stakes(matches_left(today, all))
}

test "an opening match holds up its teams' other games, and its pool's part of the knockout" {
  // Each team has two more games. Then come two quarter-finals, both semi-finals and the final.
  expect stakes_of(full_hall(), 0) == Stakes { chain: 5, followers: 9 }
}

test "a team that has fallen behind raises the stakes of its matches" {
  var today = full_hall()
  for id in [1, 2, 4] { play_out(edit today, id, 30, 20) }
  for id in [6, 7] { play_out(edit today, id, 30, 20) }

  // Team 3 has all three games left, and its opponent only this one.
  expect stakes_of(today, 0) == Stakes { chain: 5, followers: 7 }
  expect stakes_of(today, 8) == Stakes { chain: 4, followers: 7 }
}

test "nothing depends on a game that can't change who goes through" {
  var today = full_hall()
  for id in 0..5 { play_out(edit today, id, 30, 20) }
  expect stakes_of(today, 5) == Stakes { chain: 0, followers: 0 }
}

test "nothing depends on a game between two teams that are out, even while the places are open" {
  // Teams 0 and 1 have each beaten 2 and 3, so A5 alone decides who's first and who's second.
  var today = full_hall()
  for id in 0..4 { play_out(edit today, id, 30, 20) }
  expect stakes_of(today, 4) == Stakes { chain: 3, followers: 5 }
  expect stakes_of(today, 5) == Stakes { chain: 0, followers: 0 }
}

test "a quarter-final needs the team that's settled, and the games that decide the other" {
  var today = full_hall()
  for id in [0, 1, 2, 3, 4, 6, 7, 8, 9] { play_out(edit today, id, 30, 20) }
  needs = of_all(today)[24]
  expect needs.teams == [0] and needs.feeders == [10, 11]
  expect stakes_of(today, 24) == Stakes { chain: 2, followers: 2 }
}
