import random
import ./day { Referee, Rest, Score }
import ./diary { Setup }
import ./evening { Evening }
import ./forecast
import ./helpers { any_real_evening, full_hall, meddled_evening, pass, play_out }
import ./sheet { Half }

fn steady(minutes: Int) -> Timings {
  Timings { durations: List.filled(match_count, minutes), arrivals: List.filled(team_count, 0) }
}

fn plan_for(today: Day, orders: Orders = Orders {}, timings: Timings = steady(20)) -> Plan {
  make(today, needs.of_all(today), orders, timings)
}

fn called_at(plan: Plan, minute: Minute) -> List<Text> {
  plan.bookings
    .filter(it => it.start == minute)
    .sorted_by(it => Int(it.mat))
    .map(it => draw.code(it.id))
}

test "every team plays once before any plays twice, and the knockout waits for rest" {
  plan = plan_for(full_hall())
  expect called_at(plan, 0) == ["A1", "A2", "B1"]
  expect called_at(plan, 20) == ["B2", "C1", "C2"]
  expect called_at(plan, 40) == ["D1", "D2", "A3"]

  // The pools take eight turns. Two quarter-finals can follow at once, and two after a rest.
  expect called_at(plan, 160) == ["QF1", "QF3"] and called_at(plan, 180) == ["QF2", "QF4"]
  expect called_at(plan, 220) == ["SF1", "SF2"] and called_at(plan, 260) == ["Final"]
  expect plan.finish() == 280
}

test "a game that decides nothing gives way to a later one that does" {
  var today = full_hall()
  for id in 0..5 { play_out(edit today, id, 30, 20) }
  plan = plan_for(today)
  expect called_at(plan, today.now) == ["B1", "B2", "C1"]
  expect called_at(plan, today.now + 20) == ["C2", "D1", "D2"]

  // It gets a mat once everything else is waiting for rest.
  expect called_at(plan, today.now + 40) == ["B3", "B4", "A6"]
}

test "a team that's overdue isn't planned for the present minute" {
  var today = Day(20)
  for team in 1..team_count { today.check_in(team) }
  expect called_at(plan_for(today), 0) == ["A2", "B1", "B2"]
}

test "a mat waits for the match that's lined up for it, whose teams are kept fresh" {
  var today = full_hall(), orders = Orders {}
  today.call(0, :one, :patil)
  orders.lined_up[:two] = 2
  plan = plan_for(today, orders: orders)
  expect plan.bookings[2] == Booking { id: 2, mat: :two, start: 40, end: 60 }
  expect plan.bookings.all(it => it.mat != :two or it.start >= 40)
  expect plan.bookings[1].start >= 80
}

test "a match that's held back isn't called until the hold is over" {
  var orders = Orders {}
  orders.held_until[0] = 15
  plan = plan_for(full_hall(), orders: orders)
  expect called_at(plan, 0) == ["A2", "B1", "B2"] and plan.bookings[0].start == 20
}

// Day refuses any call that breaks a rule, so here it judges a plan that was made before any
// result was known.
test "a plan keeps every rule, whoever wins" (seed: u16, rest: Rest) {
  var rng = random.new(seed)
  timings = Timings {
    durations: List.filled_by(match_count, _ => rng.between(5, 45)),
    arrivals: List.filled_by(team_count, _ => rng.between(1, 90)),
  }

  var today = Day(rest)
  plan = plan_for(today, timings: timings)
  while today.now < plan.finish() {
    pass(edit today, 1)
    for team, arrival in timings.arrivals {
      if arrival == today.now { today.check_in(team) }
    }

    for booking in plan.bookings.filter(it => it.end == today.now) {
      today.finish(booking.id, Score { home: 2 * rng.below(20), away: 1 + 2 * rng.below(20) })
    }

    for booking in plan.bookings.filter(it => it.start == today.now) {
      today.call(booking.id, booking.mat, Referee.all[Int(booking.mat)])
    }
  }

  expect every id in 0..match_count { today.is_finished(id) }
}

test "the timeline keeps every rule and order from any point of an evening, whoever wins" (
  setup: Setup,
  seed: u16,
) {
  set_time_limit(120s)
  var rng = random.new(seed)
  current = meddled_evening(setup, edit rng)
  expect_timeline_keeps_rules(current, edit rng)
}

test "so does a real evening's timeline" (rest: Rest, half: Half, seed: u16) {
  set_time_limit(120s)
  var rng = random.new(seed)
  current = any_real_evening(rest, half, edit rng)
  expect_timeline_keeps_rules(current, edit rng)
}

fn expect_timeline_keeps_rules(current: Evening, edit rng: random.Rng) {
  plan = forecast.likely_plan(current, forecast.spread(current).likely())
  waiting = plan.waiting(current.today)
  for id, until in current.orders.held_until { expect plan.bookings[id].start >= until }
  for mat, id in current.orders.lined_up {
    expect waiting.first_where(it => it.mat == mat)?.id == id
  }

  var today = copy current.today
  while today.now < plan.finish() {
    pass(edit today, 1)
    for bus in current.buses() {
      if bus.due(current.today.now) == today.now { today.check_in(bus.team) }
    }

    for team in 0..team_count {
      if current.kind is :real(_) and current.expected_at(team) == today.now {
        today.check_in(team)
      }
    }

    for booking in plan.bookings.filter(it => it.end == today.now) {
      today.finish(booking.id, Score { home: 2 * rng.below(20), away: 1 + 2 * rng.below(20) })
    }

    for booking in waiting.filter(it => it.start == today.now) {
      referee =
        Referee.all.first_where(it => today.find_current(bout => bout.referee == it) is none)
      today.call(booking.id, booking.mat, referee else panic("one of the four is always free"))
    }
  }

  expect every id in 0..match_count { today.is_finished(id) }
}
