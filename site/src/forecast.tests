import ./day { Mat }
import ./diary { Setup }
import ./helpers { everyone, real_evening, six_pm, usual_form }
import ./sheet { Form }
import ./warm_up

test "the printed programme is twelve turns of 21 minutes and two rests" {
  // The pools take eight turns, the quarter-finals two, and the semi-finals and the final one each.
  expect programme(:simulated(Setup {})).finish() == 12 * 21 + 2 * 20
}

test "a real evening's programme goes by its own halves and rest" {
  own = Form { ..usual_form(), half: 10, rest: 15 }.checked("", six_pm)
  expect programme(:real(own)).finish() == 12 * 25 + 2 * 15
}

test "a real match is allowed a usual overrun, and after that is a minute from its end" {
  var current = real_evening(everyone, Form { ..usual_form(), half: 10 })
  for (now, end) in [(-10, 31), (0, 31), (24, 31), (30, 31), (45, 46)] {
    current.catch_up(now)
    expect likely_plan(current, spread(current).likely()).bookings[0]
      == plan.Booking { id: 0, mat: :one, start: 0, end }
  }
}

test "a spread gives its average, its middle eight tenths and its bars" {
  even = Spread { finishes: List.filled_by(100, at => 301 + at) }
  expect even.likely() == 351 and even.range() == (311, 390)
  expect even.percent_by(375) == 75 and even.percent_by(300) == 0
  expect even.bars() == List.filled_by(20, at => Bar { until: 305 + 5 * at, count: 5 })
}

test "once the evening is over, every future is what happened" {
  var current = Evening(Setup {})
  current.run_to_end()
  expect spread(current).finishes == List.filled(100, current.today.now)
}

test "an injury in the final puts the likely finish back by all of its ten minutes" {
  var current = Evening(Setup {})
  while not Mat.all.any(
    mat => current.play_on(mat) is some(it) and it.id == draw.final_match and it.can_halt()
  ) {
    current.tick()
  }

  expect spread(current.changed(:injure(:one))).likely() == spread(current).likely() + 10
}

test "of 60 evenings, 42 to 56 end within the range that was forecast" {
  set_time_limit(120s)
  var hits = 0, error = 0
  for seed in 1..=60 {
    var current = Evening(Setup { seed })
    current.run_until(seed * 4)
    forecast = spread(current)
    (earliest, latest) = forecast.range()
    current.run_to_end()
    hits += Int(earliest <= current.today.now <= latest)
    error += current.today.now - forecast.likely()
  }

  expect 42 <= hits <= 56
  expect (error / 60).abs() <= 3
}

test "the plan that's shown ends near the likely finish, and has no call that's overdue" {
  for seed in 1..=40 {
    var current = Evening(Setup { seed })
    current.run_until(seed * 8 - 8)
    finish = spread(current).likely()
    shown = likely_plan(current, finish)
    expect (shown.finish() - finish).abs() <= 3
    expect shown.waiting(current.today).all(booking => booking.start > current.today.now)
  }
}

// The plan that's shown, the spread and the warm-ups.
fn outlook(current: Evening) -> (Plan, Spread, List<warm_up.Notice>) {
  finishes = spread(current)
  shown = likely_plan(current, finishes.likely())
  (shown, finishes, warm_up.notices(current, shown))
}

test "evenings that look alike have the same outlook, whatever they have in store" {
  var seen = Map<(draw.TeamId, Minute), Evening>(), pairs = 0
  for seed in 1..=60 {
    // Until the first raid, all that shows of an evening is whose bus is late, and its promise.
    var current = Evening(Setup { seed })
    current.run_until(3)
    [bus] = current.buses() else panic("one bus is late")
    other = seen.get_or_insert((bus.team, bus.promised), copy current)
    if other.buses() != current.buses() {
      expect outlook(current) == outlook(other)
      pairs += 1
    }
  }

  expect pairs >= 5
}
