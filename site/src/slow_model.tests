// Slow models of the console's calls and of a correction, written from README.md, and the tests
// that compare whole evenings with them. They stay apart from the code, so that one slip can't
// change both.
import random
import ./day { Bout, Day, Mat, Referee, Refusal, Score }
import ./diary { Setup }
import ./draw { MatchId, Side, TeamId, match_count }
import ./evening { Evening, restore }
import ./helpers { after_any_deed, any_change, any_score, everyone, real_evening, usual_form }
import ./needs { Stakes }
import ./plan { Orders }
import ./pool
import ./sheet

// The calls. This model asks Day what's allowed, and knows nothing of the plan or of Needs.

const all_matches: List<MatchId> = List.filled_by(match_count, id => id)

fn sides_of(id: MatchId) -> List<Side> { [draw.sides(id).0, draw.sides(id).1] }

fn known_teams(today: Day, id: MatchId) -> List<TeamId> {
  sides_of(id).filter_map(side => today.entrant(side))
}

// The highest that a team can finish, with its own games won by as much as they can be.
fn highest_place(results: pool.Results, seat: pool.Seat) -> Int {
  game = results.find(none)
    else return 1
      + (pool.standings(results).find_where(it => it.seat == seat) else panic("it's seated"))

  (home, away) = pool.pairing(game)
  margins: List<pool.Margin> = if seat == home {
    [pool.max_points]
  } else if seat == away {
    [-pool.max_points]
  } else {
    [1, -1]
  }

  var after = copy results, highest = pool.seat_count
  for margin in margins {
    after[game] = margin
    highest = min(highest, highest_place(after, seat))
  }

  highest
}

// With margins of hundreds, a pool's table often leaves a chance that no score gives (README.md,
// Limits). The calls go by the table.
fn highest_in_table(results: pool.Results, seat: pool.Seat) -> Int {
  pool.reach(results, seat).best
}

type Highest = fn(pool.Results, pool.Seat) -> Int

// The matches with an unsettled side that this one has a say in.
fn decided_by(today: Day, id: MatchId, highest: Highest) -> List<MatchId> {
  all_matches.filter(later => sides_of(later).any(side => match side {
    :team(_) => false
    :place(group, place) => id / 6 == group
      and today.entrant(side) is none
      and known_teams(today, id).any(team => highest(today.results(group), team % 4) <= place)
    :winner(earlier) => earlier == id
  }))
}

fn model_stakes(today: Day, id: MatchId, highest: Highest) -> Stakes {
  var rounds = 0, later = Set<MatchId>(), round = decided_by(today, id, highest)
  while not round.is_empty() {
    rounds += 1
    for next in round { later.add(next) }
    round = round.flat_map(next => decided_by(today, next, highest))
  }

  // A team that wins by hundreds can be in a quarter-final before its last pool game.
  uncalled = all_matches.filter(other => other != id and today.bouts[other] is none)
  others =
    known_teams(today, id).map(team => uncalled.count(other => known_teams(today, other).has(team)))
  Stakes { chain: rounds + (others.max() else 0), followers: later.size + others.sum() }
}

// The record once this match is called to this mat, if the rules allow that.
fn with_call(today: Day, id: MatchId, mat: Mat) -> Day? {
  referee =
    try Referee.all.first_where(it => today.find_current(bout => bout.referee == it) is none)
  var after = copy today
  after.call(id, mat, referee) catch _ { return none }
  after
}

fn model_choice(today: Day, orders: Orders, mat: Mat, highest: Highest) -> MatchId? {
  if orders.lined_up.get(mat) is some(id) and today.bouts[id] is none { return id }
  kept = orders.lined_up.values()
    .filter(id => today.bouts[id] is none)
    .flat_map(id => known_teams(today, id))
  all_matches
    .filter(id => today.bouts[id] is none and (orders.held_until.get(id) else 0) <= today.now)
    .filter(id => with_call(today, id, mat) is not none)
    .filter(id => not known_teams(today, id).any(team => kept.has(team)))
    .max_by(id => (model_stakes(today, id, highest), -id))
}

fn model_calls(before: Day, orders: Orders, highest: Highest) -> List<(Mat, MatchId)> {
  var today = copy before, calls = List<(Mat, MatchId)>()
  for mat in Mat.all {
    if today.find_current(bout => bout.mat == mat) is not none { continue }
    id = model_choice(today, orders, mat, highest) else continue
    today = with_call(today, id, mat) else continue
    calls.push((mat, id))
  }

  calls
}

fn expect_model_calls(evening: Evening, orders: Orders, highest: Highest) {
  // Taking back this minute's calls gives the record that the console chose from.
  var before = copy evening.today, calls = List<(Mat, MatchId)>()
  for mat in Mat.all {
    id = before.on_mat(mat) else continue
    if before.bouts[id]?.called != before.now { continue }
    before.withdraw(id)
    calls.push((mat, id))
  }

  expect calls == model_calls(before, orders, highest)
}

test "each free mat gets the organizer's choice, or else the ready match that most depends on" (
  setup: Setup,
  seed: u16,
) {
  set_time_limit(120s)
  var evening = Evening(setup), rng = random.new(seed)
  while not evening.is_over() {
    if rng.chance(0.1) {
      evening = evening.changed(any_change(evening, edit rng)) catch _ { continue }
      expect model_calls(evening.today, evening.orders, highest_place).is_empty()
    }

    orders = copy evening.orders
    evening.tick()
    expect_model_calls(evening, orders, highest_place)
  }
}

test "a real evening makes the same choices, whenever its page is open, and comes to an end" (
  rest: day.Rest,
  half: sheet.Half,
  seed: u16,
) {
  set_time_limit(120s)
  var evening = real_evening([0], sheet.Form { ..usual_form(), rest, half })
  var rng = random.new(seed)
  while not evening.is_over() {
    evening = after_any_deed(evening, edit rng) catch _ { copy evening }
    expect model_calls(evening.today, evening.orders, highest_in_table).is_empty()

    orders = copy evening.orders
    evening.catch_up(evening.today.now + rng.between(1, 9))
    expect_model_calls(evening, orders, highest_in_table)
  }
}

// A correction.

// Who would take a side if one match had this score. It works from the scores alone.
fn model_entrant(today: Day, side: Side, id: MatchId, score: Score) -> TeamId? {
  scores =
    all_matches.map(it => if it == id { some(score) } else { today.bouts[it]?.finish?.score })
  margins: List<pool.Margin?> = scores.map(entry => entry.map(it => it.home - it.away))
  match side {
    :team(team) => team
    :place(group, place) => 4 * group + (try pool.holder(margins[6 * group..6 * group + 6], place))
    :winner(earlier) => {
      bout = try today.bouts[earlier]
      if (try margins[earlier]) > 0 { bout.home } else { bout.away }
    }
  }
}

fn expect_model_correction(before: Evening, id: MatchId, score: Score) {
  was = before.today
  some(Bout { finish: some(end), .. }) = was.bouts[id] else {
    expect before.corrected(id, score) fails Refusal.no_score
    return
  }

  upset = all_matches.filter(
    other => was.bouts[other] is some(bout)
      and sides_of(other).map(side => model_entrant(was, side, id, score))
        != [some(bout.home), some(bout.away)]
  )
  has_started = any other in upset {
    was.bouts[other] is some(bout) and was.now - bout.called >= 3
  }

  if has_started or score == end.score {
    expect before.corrected(id, score) fails _
    return
  }

  after = before.corrected(id, score)
  expect after.today.now == was.now and after.today.arrivals == was.arrivals
  for other, entry in after.today.bouts {
    if other == id {
      expect entry == was.bouts[id].map(it => Bout { ..it, finish: day.Finish { ..end, score } })
    } else if was.bouts[other] is none or upset.has(other) {
      expect entry is none or entry?.called == was.now and entry?.finish is none
    } else {
      expect entry == was.bouts[other]
    }
  }

  expect after.news[..before.news.size] == before.news and after.needs == needs.of_all(after.today)
  expect model_calls(after.today, after.orders, highest_in_table).is_empty()
  again = restore(after.journal() else panic("it's real"))
  expect again.today == after.today and again.news == after.news and again.orders == after.orders
}

test "a correction is taken unless a match that has started rests on the old score" (
  rest: day.Rest,
  seed: u16,
) {
  set_time_limit(120s)
  var evening = real_evening(everyone, sheet.Form { ..usual_form(), rest })
  var rng = random.new(seed)

  // Most can go wrong in the minutes after a knockout match's call.
  awaited = rng.between(draw.pool_match_count - 2, draw.final_match)
  while evening.today.bouts[awaited] is none {
    evening = after_any_deed(evening, edit rng) catch _ { copy evening }
    evening.catch_up(evening.today.now + rng.below(9))
  }

  evening.catch_up(evening.today.now + rng.below(4))
  for _ in 0..4 {
    expect_model_correction(evening, rng.below(awaited), any_score(edit rng))
  }
}
