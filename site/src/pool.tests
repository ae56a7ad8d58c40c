import random

// The games are, by seat: 0–3, 1–2, 0–2, 1–3, 0–1 and 2–3.

fn holders(results: Results) -> List<Seat?> {
  List.filled_by(4, above => holder(results, above + 1))
}

test "nothing is settled before a game has been played" {
  results: Results = List.filled(6, none)
  expect holders(results) == [none, none, none, none]
  expect reach(results, 2) == Reach { best: 1, worst: 4 }
}

test "two wins out of two take a team through, but not yet to the top" {
  results: Results = [5, 5, 5, 5, none, none]
  expect reach(results, 0) == Reach { best: 1, worst: 2 }
  expect reach(results, 3) == Reach { best: 3, worst: 4 }
  expect holders(results) == [none, none, none, none]
}

test "the top places are settled while a game that can't affect them is still to come" {
  expect holders([5, 5, 5, 5, -1, none]) == [1, 0, none, none]
}

test "a place that a big enough win could take isn't settled" {
  // Seat 1 has two wins and is 59 points up. Seat 2 would join it by beating seat 3.
  results: Results = [1, 30, -1, 30, 1, none]
  expect holder(results, 1) is none
  expect reach(results, 1) == Reach { best: 1, worst: 2 }
  expect reach(results, 2) == Reach { best: 1, worst: 4 }
}

test "a place is settled if either winner of the last game is sure to pass the team" {
  // Seat 0 has two wins and is 18 points down. Seats 2 and 3 have a win each, and meet last.
  results: Results = [1, -9, 1, -9, -20, none]
  expect reach(results, 0) == Reach { best: 2, worst: 2 }
}

test "teams that are level on wins go by score difference, and then by the draw" {
  expect holders([4, 4, -4, 4, 4, 4]) == [0, 1, 2, 3]
  expect holders([4, 4, -9, 4, 4, 4]) == [2, 1, 0, 3]
}

test "the table counts only the games that have finished" {
  expect standings([-3, 7, none, 2, none, none]) == [
    Tally { seat: 1, played: 2, wins: 2, difference: 9 },
    Tally { seat: 3, played: 2, wins: 1, difference: 1 },
    Tally { seat: 0, played: 1, wins: 0, difference: -3 },
    Tally { seat: 2, played: 1, wins: 0, difference: -7 },
  ]
}

test "once every game is played, every place is settled as the table shows it" (
  a: Margin,
  b: Margin,
  c: Margin,
  d: Margin,
  e: Margin,
  f: Margin,
) {
  results: Results = [a, b, c, d, e, f]
  expect holders(results) == standings(results).map(tally => some(tally.seat))
}

test "a place that's settled stays settled as the other results come in" (
  a: Margin,
  b: Margin,
  c: Margin,
  d: Margin,
  e: Margin,
  f: Margin,
  first: Game,
) {
  margins = [a, b, c, d, e, f]
  var results: Results = List.filled(6, none)
  for step in 0..game_count {
    earlier = holders(results)
    game = (first + step) % game_count
    results[game] = margins[game]
    for at, seat in holders(results) { expect earlier[at] is none or earlier[at] == seat }
  }
}

test "a place could be settled before the last game, but only by the games that decide it" {
  // Seats 0 and 1 have two wins each, so whoever wins game 4 is first, however game 5 goes.
  results: Results = [5, 5, 5, 5, none, none]
  expect could_settle(results, [4], 0, 1) and could_settle(results, [4], 0, 2)
  expect not could_settle(results, [5], 0, 1) and not could_settle(results, [4, 5], 2, 2)
}

test "a place that needs a win of just the right size is found, unless there's no such size" {
  // If seat 2 beats seat 3, both are level on wins with seat 0, which is 10 points up. Seat 3 is
  // 14 up, so it must lose by 4 or more. Seat 2 is 6 up and may win by 4, or 7 up and may not.
  expect could_settle([-13, -7, 1, -1, 22, none], [5], 0, 1)
  expect not could_settle([-13, -8, 1, -1, 22, none], [5], 0, 1)
}

// Six margins of about one size, which is often small enough for score differences to be close.
fn any_ending(edit rng: random.Rng) -> Results {
  widest = [2, 6, 30, max_points][rng.below(4)]
  List.filled_by(game_count, _ => some(rng.between(1, widest) * (2 * rng.below(2) - 1)))
}

fn without(results: Results, open: [Game]) -> Results {
  List.filled_by(game_count, game => if open.has(game) { none } else { results[game] })
}

test "no results settle a place on a team that was told that they couldn't" (seed: u16) {
  var rng = random.new(seed)
  for _ in 0..50 {
    open = rng.sample(games, rng.between(1, game_count))
    later_count = rng.below(min(open.size, 3))
    after = without(any_ending(edit rng), open[..later_count])
    for at, found in holders(after) {
      seat = found else continue
      expect could_settle(without(after, open), open[later_count..], seat, at + 1)
    }
  }
}

test "no results leave a game with nothing to decide if it was told that they couldn't" (
  seed: u16,
) {
  var rng = random.new(seed)
  for _ in 0..50 {
    open = rng.sample(games, rng.between(1, game_count))
    later_count = rng.between(1, min(open.size, 2))
    after = without(any_ending(edit rng), open[..later_count])
    is_moot = not deciding_games(after, 2).has(open[0])
    expect could_both_be_out(after, [], open[0]) == is_moot
    if is_moot {
      expect could_both_be_out(without(after, open), open[later_count..], open[0])
    }
  }
}

test "with one game to come, a place could be settled just if one of its margins settles it" (
  seed: u16,
) {
  set_time_limit(120s)
  var rng = random.new(seed)
  open = rng.sample(games, rng.between(1, 3))
  before = without(any_ending(edit rng), open)
  var after = copy before, settled = Set<(Seat, Int)>()
  for size in 1..=max_points {
    for margin in [size, -size] {
      after[open[0]] = margin
      for place in 1..=2 {
        if holder(after, place) is some(seat) { settled.add((seat, place)) }
      }
    }
  }

  for seat in 0..seat_count {
    for place in 1..=2 {
      expect could_settle(before, open[..1], seat, place) == settled.has((seat, place))
    }
  }
}
