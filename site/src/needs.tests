import random
import ./helpers { full_hall, play_out }

fn stakes_of(today: Day, id: MatchId) -> Stakes {
  all = of_all(today)
  all[id].stakes(matches_left(today, all))
}

test "an opening match holds up its teams' other games, and its pool's part of the knockout" {
  // Each team has two more games. Then come two quarter-finals, both semi-finals and the final.
  expect stakes_of(full_hall(), 0) == Stakes { chain: 5, followers: 9 }
}

test "a team that has fallen behind raises the stakes of its matches" {
  var today = full_hall()
  for id in [1, 2, 4] { play_out(edit today, id, 30, 20) }
  for id in [6, 7] { play_out(edit today, id, 30, 20) }

  // Team 3 has all three games left, and its opponent only this one.
  expect stakes_of(today, 0) == Stakes { chain: 5, followers: 7 }
  expect stakes_of(today, 8) == Stakes { chain: 4, followers: 7 }
}

test "nothing depends on a game that can't change who goes through" {
  var today = full_hall()
  for id in 0..5 { play_out(edit today, id, 30, 20) }
  expect stakes_of(today, 5) == Stakes { chain: 0, followers: 0 }
}

test "nothing depends on a game between two teams that are out, even while the places are open" {
  // Teams 0 and 1 have each beaten 2 and 3, so A5 alone decides who's first and who's second.
  var today = full_hall()
  for id in 0..4 { play_out(edit today, id, 30, 20) }
  expect stakes_of(today, 4) == Stakes { chain: 3, followers: 5 }
  expect stakes_of(today, 5) == Stakes { chain: 0, followers: 0 }
}

test "a quarter-final needs the team that's settled, and the games that decide the other" {
  var today = full_hall()
  for id in [0, 1, 2, 3, 4, 6, 7, 8, 9] { play_out(edit today, id, 30, 20) }
  needs = of_all(today)[24]
  expect needs.teams == [0] and needs.feeders == [10]
  expect stakes_of(today, 24) == Stakes { chain: 2, followers: 2 }
}

// Whether some results of the other games leave it to this one who takes a place. This goes by the
// final table alone.
fn could_change(results: pool.Results, game: pool.Game, place: Int) -> Bool {
  var ending = copy results
  if pool.games.first_where(it => it != game and results[it] is none) is some(other) {
    return [-pool.max_points, -1, 1, pool.max_points].any(margin => {
      ending[other] = margin
      could_change(ending, game, place)
    })
  }

  var holders = Set<pool.Seat>()
  for size in List.filled_by(40, at => at + 1) + [pool.max_points] {
    for margin in [size, -size] {
      ending[game] = margin
      holders.add(pool.standings(ending)[place - 1].seat)
    }
  }

  holders.size > 1
}

test "a quarter-final waits for just the games that could change who's in it" (seed: u16) {
  // The stronger team usually wins, which is how games come to decide nothing.
  var rng = random.new(seed), today = full_hall()
  strengths = rng.sample([0, 1, 2, 3], 4)
  for id in rng.sample(pool.games, rng.between(3, 5)) {
    (home, away) = pool.pairing(id)
    is_home_win = (strengths[home] > strengths[away]) == rng.chance(0.85)
    play_out(edit today, id, 20 + rng.between(1, 6) * (2 * Int(is_home_win) - 1), 20)
  }

  results = today.results(0)
  for (id, place) in [(24, 1), (26, 2)] {
    feeders = of_all(today)[id].feeders.filter(feeder => feeder < pool.game_count)
    deciding =
      pool.games.filter(game => results[game] is none and could_change(results, game, place))

    // The record may be late to see that a place is settled, and there's then a game to wait for.
    is_late = deciding.is_empty() and today.entrant(:place(0, place)) is none
    expect if is_late { not feeders.is_empty() } else { feeders == deciding }
  }
}
