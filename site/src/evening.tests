import random
import ./announcer
import ./helpers {
  Gap, Steps, after_any_deed, any_change, any_score, everyone, mat_calls, play_until, real_evening,
  usual_form, watch_until,
}
import ./luck { Luck }
import ./pool
import ./words

fn finished_evening(setup: Setup) -> Evening {
  var evening = Evening(setup)
  evening.run_to_end()
  evening
}

test "an evening plays all of its matches, whatever goes wrong" (setup: Setup) {
  set_time_limit(120s)
  evening = finished_evening(setup)
  expect every id in 0..match_count { evening.today.is_finished(id) }
  expect evening.steady_plan().finish() == evening.today.now
  expect evening.news.count(news => news.what is :settled(_, _)) == 8
}

test "the record and the announcements have each match as it was played" (setup: Setup) {
  set_time_limit(120s)
  evening = finished_evening(setup)
  for id, entry in evening.today.bouts {
    bout = entry else panic("every match is played")
    var alone = Play(setup.seed, id, bout.home, bout.away), at = bout.called
    while alone.period != :over {
      alone.step(setup.luck.stoppage_chance)
      at += 1
    }

    expect bout.finish
      == day.Finish { at, score: day.Score { home: alone.home.points, away: alone.away.points } }
    expect evening.news.has(News { at, what: :finished(id, bout) })
  }

  for news in evening.news {
    if news.what is :settled(side, team) { expect evening.today.entrant(side) == team }
  }
}

// This asks Day about every match, and knows nothing of the plan.
test "no mat stands idle while a match could be called" {
  for seed in 1..=3 {
    var evening = Evening(Setup { seed, luck: :rough })
    while not evening.is_over() {
      if Mat.all.first_where(mat => evening.play_on(mat) is none) is some(mat) {
        var today = copy evening.today
        for id in 0..match_count {
          expect today.call(id, mat, evening.freshest_referee()) fails _
        }
      }

      evening.tick()
    }
  }
}

test "a late team's matches wait for its bus, whose first estimate slips" {
  evening = finished_evening(Setup {})
  [bus] = Luck.usual.buses(Setup {}.seed) else panic("one bus is late")
  expect evening.today.arrivals[bus.team] == bus.arrives and bus.arrives > bus.promised
  expect evening.news.filter(news => news.what is :bus_late(_, _) | :bus_arrived(_)) == [
    News { at: 0, what: :bus_late(bus.team, bus.promised) },
    News { at: bus.promised - 10, what: :bus_late(bus.team, bus.arrives) },
    News { at: bus.arrives, what: :bus_arrived(bus.team) },
  ]
}

test "each of three late teams is absent until its own bus arrives" {
  setup = Setup { luck: :rough }
  buses = setup.luck.buses(setup.seed).sorted_by(bus => bus.arrives)
  expect buses[0].arrives < buses[1].arrives < buses[2].arrives
  var evening = Evening(setup)
  for arrived, bus in buses {
    evening.run_until(bus.arrives - 1)
    expect evening.today.arrivals.count(arrival => arrival is none) == 3 - arrived
    evening.tick()
    expect evening.today.arrivals[bus.team] == bus.arrives
  }
}

test "the referees take turns" {
  bouts = finished_evening(Setup {}).today.bouts.filter_map(entry => entry)
  for referee in Referee.all {
    expect 6 <= bouts.count(bout => bout.referee == referee) <= 9
  }
}

fn calm_evening() -> Evening { Evening(Setup { luck: :calm }) }

fn end_of(evening: Evening, id: MatchId) -> Minute {
  evening.today.bouts[id]?.finish?.at else panic("the match has finished")
}

fn on_mats(evening: Evening) -> List<Text> {
  Mat.all.map(mat => evening.play_on(mat).map(current => draw.code(current.id)) else "free")
}

test "a game that decides nothing doesn't take a mat from one that the knockout waits for" {
  // It's 7:07. Murgud and Uttur, who meet in B6, are both out, and Pool C is wide open.
  var evening = Evening(Setup { seed: 2 })
  evening.run_until(157)
  expect on_mats(evening)[2] == "C5"
}

test "a call can be changed to one that needs the same team, until the whistle" {
  var evening = calm_evening().changed(:call_instead(:three, 8))
  expect on_mats(evening) == ["A1", "A2", "B3"]
  expect evening.changed(:call_instead(:three, 2)) fails Refusal.playing(0)
  expect evening.changed(:call_instead(:three, 24)) fails Refusal.unsettled
  evening.run_until(3)
  expect evening.changed(:call_instead(:three, 6)) fails Refusal.too_late
}

test "a changed call goes to the organizer's mat, even if another is free" {
  // Mat 1 stands empty for A5, since Hupari are in A2.
  var evening = calm_evening().changed(:line_up(:one, 4)).changed(:hold(0))
  expect on_mats(evening)[0] == "free"
  evening = evening.changed(:call_instead(:three, 18))
  expect on_mats(evening) == ["free", "A2", "D1"]
}

test "holding a match that has just been called gives its mat to the next" {
  held = calm_evening().changed(:hold(1))
  expect on_mats(held) == ["A1", "B2", "B1"]
  expect held.orders.held_until.get(1) == 15
  expect held.changed(:release(1)).orders == Orders {}
}

test "a match that's lined up gets its mat as soon as its teams have rested" {
  var evening = calm_evening().changed(:line_up(:two, 4)).changed(:line_up(:one, 4))
  expect evening.orders.lined_up.keys() == [:one]
  evening.run_to_end()
  rested = max(end_of(evening, 0), end_of(evening, 1)) + 20
  expect evening.today.bouts[4] is some(Bout { mat: :one, called, .. }) and called == rested
  expect evening.orders == Orders {}
}

test "only a settled match that's still waiting can be lined up" {
  expect calm_evening().changed(:line_up(:one, 24)) fails Refusal.unsettled
  expect calm_evening().changed(:line_up(:one, 1)) fails Refusal.already_called
}

test "an injury puts a match's finish back ten minutes" {
  var evening = calm_evening()
  expect evening.changed(:injure(:one)) fails Refusal.too_late
  evening.run_until(3)
  var injured = evening.changed(:injure(:one))
  evening.run_to_end()
  injured.run_to_end()
  expect end_of(injured, 0) == end_of(evening, 0) + 10
}

test "whatever the organizer does, the evening ends, and its diary brings it back" (
  setup: Setup,
  steps: List<(Gap, Change)>,
) {
  set_time_limit(120s)
  var evening = Evening(setup)
  for (gap, change) in steps {
    evening.run_until(evening.today.now + gap)
    evening = evening.changed(change) catch _ { continue }
    expect evening.needs == needs.of_all(evening.today)
  }

  again = replay(evening.diary())
  expect again.today == evening.today and again.news == evening.news
  expect again.steady_plan() == evening.steady_plan() and again.orders == evening.orders
  evening.run_until(evening.today.now + 3000)
  expect evening.is_over()
}

test "each Undo brings back the evening as it was just before a change" (
  setup: Setup,
  steps: Steps,
) {
  set_time_limit(120s)
  var evening = Evening(setup), earlier = List<Evening>()
  for (gap, change) in steps {
    evening.run_until(evening.today.now + gap)
    next = evening.changed(change) catch _ { continue }
    earlier.push(replace(edit evening, next))
  }

  evening.run_until(evening.today.now + 30)
  for before in reverse earlier {
    evening = replay(evening.diary().undone() else panic("there's a change to undo"))
    expect evening.today == before.today and evening.news == before.news
    expect evening.orders == before.orders and evening.steady_plan() == before.steady_plan()
  }

  expect evening.diary().undone() is none
}

test "a real evening calls the teams that have been marked, from its start" {
  var evening = real_evening([0, 1, 2, 3]).reported(:due(4, 5))
  watch_until(edit evening, -1)
  expect mat_calls(evening) == ["free", "free", "free"]
  watch_until(edit evening, 2)
  evening = evening.reported(:arrived([7]))
  watch_until(edit evening, 7)
  expect mat_calls(evening) == ["A1 at 0", "A2 at 0", "free"]
  expect mat_calls(evening.reported(:arrived([4])))[2] == "B1 at 7"
  expect evening.reported(:arrived([7])) fails BadReport.already_here
  expect evening.reported(:arrived(everyone)).today.arrivals[3..8] == [-10, 7, 7, 7, 2]
}

test "a real match takes one score, after its walk on, and goes on until then" {
  won = Report.score(0, Score { home: 30, away: 25 })
  var evening = real_evening([0, 1, 2, 3])
  expect evening.reported(won) fails BadReport.not_started
  watch_until(edit evening, 2)
  expect evening.reported(won) fails BadReport.not_started
  watch_until(edit evening, 3)
  expect end_of(evening.reported(won), 0) == 3
  expect evening.changed(:injure(:one)) fails _
  watch_until(edit evening, 90)
  expect evening.reported(won).today.rested_at(0) == 110
  expect evening.reported(won).reported(won) fails BadReport.already_scored
}

test "a real evening in which every match takes its 21 minutes keeps to the programme" {
  var evening = real_evening(everyone)
  play_until(edit evening, it => it.is_over())
  expect [24, 25, 26, 27, 30].map(id => words.versus(evening, id)) == [
    "Kagal v Shirol",
    "Vadgaon v Malkapur",
    "Panhala v Hupari",
    "Gargoti v Kodoli",
    "Kagal v Panhala",
  ]
  expect end_of(evening, draw.final_match) == 4 * 60 + 52
}

const swapped = Score { home: 20, away: 30 }

fn announced_since(before: Evening, after: Evening) -> List<Text> {
  after.news[before.news.size..].map(news => announcer.say(after.kind, news.what))
}

test "a correction that swaps two places has their quarter-finals called afresh" {
  var evening = real_evening(everyone)
  play_until(edit evening, it => it.today.now == 149)
  expect mat_calls(evening) == ["QF3 at 147", "D5 at 147", "QF1 at 147"]
  after = evening.corrected(4, swapped)
  expect mat_calls(after) == ["QF1 at 149", "D5 at 147", "QF3 at 149"]
  expect announced_since(evening, after) == [
    "A5: Kagal v Hupari is corrected from 30–20 to 20–30.",
    "Hupari are settled as Pool A winner.",
    "Kagal are settled as Pool A second.",
    "QF1: the call is withdrawn.",
    "QF3: the call is withdrawn.",
    "QF1: Hupari and Shirol to Mat 1. 2 matches depend on it.",
    "QF3: Panhala and Kagal to Mat 3. 2 matches depend on it.",
  ]

  watch_until(edit evening, 150)
  expect evening.corrected(4, swapped) fails Refusal.would_upset(24)
}

test "a mat isn't kept for a match that a correction unsettles" {
  var evening = real_evening(everyone)
  play_until(edit evening, it => it.today.now == 126)
  evening = evening.changed(:line_up(:two, 24)).changed(:line_up(:one, 22)).changed(:hold(26))
  expect evening.corrected(4, swapped).orders == evening.orders

  // With a win in A6, Ajara could now pass both Kagal and Hupari.
  var after = evening.corrected(2, swapped)
  expect announced_since(evening, after) == [
    "A3: Kagal v Ajara is corrected from 30–20 to 20–30.",
    "Pool A winner is no longer settled.",
    "Pool A second is no longer settled.",
  ]
  expect after.orders.lined_up.values() == [22] and after.orders.is_holding(26, 126)
  play_until(edit after, it => it.is_over())
}

// Who would take a side if one match had this score. It works from the scores alone.
fn model_entrant(today: Day, side: Side, id: MatchId, score: Score) -> TeamId? {
  scores =
    all_matches.map(it => if it == id { some(score) } else { today.bouts[it]?.finish?.score })
  margins: List<pool.Margin?> = scores.map(entry => entry.map(it => it.home - it.away))
  match side {
    :team(team) => team
    :place(group, place) => 4 * group + (try pool.holder(margins[6 * group..6 * group + 6], place))
    :winner(earlier) => {
      bout = try today.bouts[earlier]
      if (try margins[earlier]) > 0 { bout.home } else { bout.away }
    }
  }
}

fn expect_model_correction(before: Evening, id: MatchId, score: Score) {
  was = before.today
  some(Bout { finish: some(end), .. }) = was.bouts[id] else {
    expect before.corrected(id, score) fails Refusal.no_score
    return
  }

  upset = all_matches.filter(
    other => was.bouts[other] is some(bout)
      and sides_of(other).map(side => model_entrant(was, side, id, score))
        != [some(bout.home), some(bout.away)]
  )
  has_started = any other in upset {
    was.bouts[other] is some(bout) and was.now - bout.called >= 3
  }

  if has_started or score == end.score {
    expect before.corrected(id, score) fails _
    return
  }

  after = before.corrected(id, score)
  expect after.today.now == was.now and after.today.arrivals == was.arrivals
  for other, entry in after.today.bouts {
    if other == id {
      expect entry == was.bouts[id].map(it => Bout { ..it, finish: day.Finish { ..end, score } })
    } else if was.bouts[other] is none or upset.has(other) {
      expect entry is none or entry?.called == was.now and entry?.finish is none
    } else {
      expect entry == was.bouts[other]
    }
  }

  expect after.news[..before.news.size] == before.news and after.needs == needs.of_all(after.today)
  expect model_calls(after.today, after.orders, highest_in_table).is_empty()
  again = restore(after.journal() else panic("it's real"))
  expect again.today == after.today and again.news == after.news and again.orders == after.orders
}

test "a correction is taken unless a match that has started rests on the old score" (
  rest: day.Rest,
  seed: u16,
) {
  set_time_limit(120s)
  var evening = real_evening(everyone, sheet.Form { ..usual_form(), rest })
  var rng = random.new(seed)

  // Most can go wrong in the minutes after a knockout match's call.
  awaited = rng.between(draw.pool_match_count - 2, draw.final_match)
  while evening.today.bouts[awaited] is none {
    evening = after_any_deed(evening, edit rng) catch _ { copy evening }
    evening.catch_up(evening.today.now + rng.below(9))
  }

  evening.catch_up(evening.today.now + rng.below(4))
  for _ in 0..4 {
    expect_model_correction(evening, rng.below(awaited), any_score(edit rng))
  }
}

// What follows is a slow model of the console's calls, from README.md. It asks Day what's allowed,
// and knows nothing of the plan or of Needs.
const all_matches: List<MatchId> = List.filled_by(match_count, id => id)

fn sides_of(id: MatchId) -> List<Side> { [draw.sides(id).0, draw.sides(id).1] }

fn known_teams(today: Day, id: MatchId) -> List<TeamId> {
  sides_of(id).filter_map(side => today.entrant(side))
}

// The highest that a team can finish, with its own games won by as much as they can be.
fn highest_place(results: pool.Results, seat: pool.Seat) -> Int {
  game = results.find(none)
    else return 1
      + (pool.standings(results).find_where(it => it.seat == seat) else panic("it's seated"))

  (home, away) = pool.pairing(game)
  margins: List<pool.Margin> = if seat == home {
    [pool.max_points]
  } else if seat == away {
    [-pool.max_points]
  } else {
    [1, -1]
  }

  var after = copy results, highest = pool.seat_count
  for margin in margins {
    after[game] = margin
    highest = min(highest, highest_place(after, seat))
  }

  highest
}

// With margins of hundreds, a pool's table often leaves a chance that no score gives (README.md,
// Limits). The calls go by the table.
fn highest_in_table(results: pool.Results, seat: pool.Seat) -> Int {
  pool.reach(results, seat).best
}

type Highest = fn(pool.Results, pool.Seat) -> Int

// The matches with an unsettled side that this one has a say in.
fn decided_by(today: Day, id: MatchId, highest: Highest) -> List<MatchId> {
  all_matches.filter(later => sides_of(later).any(side => match side {
    :team(_) => false
    :place(group, place) => id / 6 == group
      and today.entrant(side) is none
      and known_teams(today, id).any(team => highest(today.results(group), team % 4) <= place)
    :winner(earlier) => earlier == id
  }))
}

fn model_stakes(today: Day, id: MatchId, highest: Highest) -> Stakes {
  var rounds = 0, later = Set<MatchId>(), round = decided_by(today, id, highest)
  while not round.is_empty() {
    rounds += 1
    for next in round { later.add(next) }
    round = round.flat_map(next => decided_by(today, next, highest))
  }

  // A team that wins by hundreds can be in a quarter-final before its last pool game.
  uncalled = all_matches.filter(other => other != id and today.bouts[other] is none)
  others =
    known_teams(today, id).map(team => uncalled.count(other => known_teams(today, other).has(team)))
  Stakes { chain: rounds + (others.max() else 0), followers: later.size + others.sum() }
}

// The record once this match is called to this mat, if the rules allow that.
fn with_call(today: Day, id: MatchId, mat: Mat) -> Day? {
  referee =
    try Referee.all.first_where(it => today.find_current(bout => bout.referee == it) is none)
  var after = copy today
  after.call(id, mat, referee) catch _ { return none }
  after
}

fn model_choice(today: Day, orders: Orders, mat: Mat, highest: Highest) -> MatchId? {
  if orders.lined_up.get(mat) is some(id) and today.bouts[id] is none { return id }
  kept = orders.lined_up.values()
    .filter(id => today.bouts[id] is none)
    .flat_map(id => known_teams(today, id))
  all_matches
    .filter(id => today.bouts[id] is none and (orders.held_until.get(id) else 0) <= today.now)
    .filter(id => with_call(today, id, mat) is not none)
    .filter(id => not known_teams(today, id).any(team => kept.has(team)))
    .max_by(id => (model_stakes(today, id, highest), -id))
}

fn model_calls(before: Day, orders: Orders, highest: Highest) -> List<(Mat, MatchId)> {
  var today = copy before, calls = List<(Mat, MatchId)>()
  for mat in Mat.all {
    if today.find_current(bout => bout.mat == mat) is not none { continue }
    id = model_choice(today, orders, mat, highest) else continue
    today = with_call(today, id, mat) else continue
    calls.push((mat, id))
  }

  calls
}

test "each free mat gets the organizer's choice, or else the ready match that most depends on" (
  setup: Setup,
  seed: u16,
) {
  set_time_limit(120s)
  var evening = Evening(setup), rng = random.new(seed)
  while not evening.is_over() {
    if rng.chance(0.1) {
      evening = evening.changed(any_change(evening, edit rng)) catch _ { continue }
      expect model_calls(evening.today, evening.orders, highest_place).is_empty()
    }

    orders = copy evening.orders
    evening.tick()
    expect_model_calls(evening, orders, highest_place)
  }
}

fn expect_model_calls(evening: Evening, orders: Orders, highest: Highest) {
  // Taking back this minute's calls gives the record that the console chose from.
  var before = copy evening.today, calls = List<(Mat, MatchId)>()
  for mat in Mat.all {
    id = before.on_mat(mat) else continue
    if before.bouts[id]?.called != before.now { continue }
    before.withdraw(id)
    calls.push((mat, id))
  }

  expect calls == model_calls(before, orders, highest)
}

test "a real evening makes the same choices, whenever its page is open, and comes to an end" (
  rest: day.Rest,
  half: sheet.Half,
  seed: u16,
) {
  set_time_limit(120s)
  var evening = real_evening([0], sheet.Form { ..usual_form(), rest, half })
  var rng = random.new(seed)
  while not evening.is_over() {
    evening = after_any_deed(evening, edit rng) catch _ { copy evening }
    expect model_calls(evening.today, evening.orders, highest_in_table).is_empty()

    orders = copy evening.orders
    evening.catch_up(evening.today.now + rng.between(1, 9))
    expect_model_calls(evening, orders, highest_in_table)
  }
}
