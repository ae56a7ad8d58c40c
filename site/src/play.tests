// Every state of a match, a minute apart.
fn story(seed: Int, stoppage_chance: F64 = 0.1) -> List<Play> {
  var current = Play(seed, 0, 0, 1), states = [copy current].list()
  while current.period != :over {
    current.step(stoppage_chance)
    states.push(copy current)
  }

  states
}

test "a match that isn't stopped or tied takes its 21 minutes, and the clock counts them down" {
  states = story(1, stoppage_chance: 0.0)
  expect states.map(it => it.scheduled_left()) == List.filled_by(22, minute => 21 - minute)
}

test "a match ends with a winner, and has extra play just when it's tied" (seed: u32) {
  states = story(seed)
  after_regulation =
    states.first_where(it => Int(it.period) > Int(Period.second_half)) else panic("a match ends")
  expect (after_regulation.period == :extra_raids) == (after_regulation.lead() == 0)
  expect states.last()?.final_score() is not none
  expect states.all(it => 1 <= it.home.on_court <= 7 and 1 <= it.away.on_court <= 7)
}

test "a stoppage delays a match, and doesn't change how it goes" {
  var stopped = Play(5, 0, 0, 1)
  for _ in 0..3 { stopped.step(0.0) }
  stopped.stop_for(Halt { reason: :injury, minutes_left: 10 })
  for _ in 0..10 { stopped.step(0.0) }
  expect stopped.period == :first_half and stopped.minutes_left == 8 and stopped.halt is none
  expect length_of(stopped, 0.0) == length_of(Play(5, 0, 0, 1), 0.0) - 3
}

test "an all out is worth two more points, and brings the side back" {
  var scorers = Squad { team: 0, on_court: 4 }, losers = Squad { team: 1, on_court: 1 }
  expect put_out(edit scorers, edit losers, 1, :touch) == :all_out
  expect scorers == Squad { team: 0, points: 3, on_court: 5 } and losers.on_court == 7
}

test "most matches overrun, some are tied, and the stronger side usually wins" {
  stories = List.filled_by(200, seed => story(seed))
  expect stories.count(states => states.size > 22) > 140
  expect 20 <= stories.count(states => states.any(it => it.period == :extra_raids)) <= 60
  expect 110 <= stories.count(states => states[states.size - 1].lead() > 0) <= 180
}
