import random
import ./day { Referee, Score }
import ./diary { Change, Setup }
import ./forecast
import ./needs
import ./words { clock }

fn notices_of(current: Evening) -> List<Notice> { notices(current, current.steady_plan()) }

test "a team warms up ten minutes before its likely call" {
  // On a calm evening, a plan allows each match 24 minutes.
  all = notices_of(Evening(Setup { luck: :calm }))
  expect all[5] == Notice {
    team: 5,
    status: :ready,
    next: Next {
      booking: Booking { id: 7, mat: :one, start: 24, end: 48 },
      warm_up: 14,
      depends_on: none,
    },
  }

  expect all[0].status == :playing(:one) and all[0].next?.warm_up == 38
}

test "nobody is told to warm up on a bus, or in the middle of a match" (seed: diary.Seed) {
  set_time_limit(120s)
  var current = Evening(Setup { seed, rest: 0, luck: :rough })
  current.run_until(seed % 150)
  likely = current.steady_plan()
  for notice in notices(current, likely) {
    next = notice.next else continue
    expect current.today.now <= next.warm_up <= next.booking.start
    if notice.status is :on_bus(due) { expect next.warm_up >= due }
    if notice.status is :playing(mat) {
      expect next.warm_up >= likely.bookings[current.plays[mat].id].end
    }
  }
}

test "a team is told of a match for as long as it has one to come, and is out only when it hasn't" {
  for seed in 1..=3 {
    var current = Evening(Setup { seed }), ended = Evening(Setup { seed })
    ended.run_to_end()
    while not current.is_over() {
      for notice in notices_of(current) {
        to_come = ended.today.bouts
          .filter_map(entry => entry)
          .filter(bout => bout.has(notice.team) and bout.called > current.today.now)
        if not to_come.is_empty() { expect notice.next is not none and notice.status != :out }
        if notice.next is some(next) and next.depends_on is none {
          expect ended.today.bouts[next.booking.id]?.has(notice.team) == true
        }
      }

      current.run_until(current.today.now + 7)
    }

    expect notices_of(ended).count(it => it.status == :out) == 15
    expect notices_of(ended).count(it => it.status == :champions) == 1
  }
}

test "changing a call moves the warm-ups of the teams that it affects" {
  before = Evening(Setup { luck: :calm })
  moved = shifts(notices_of(before), notices_of(before.changed(:line_up(:one, 18))))
  expect moved.get(12) == -24 and moved.get(15) == -24 and not moved.has(5)
}

fn evening_at(setup: Setup, time: Str) -> Evening {
  var current = Evening(setup)
  while clock(current.today.now) != time { current.tick() }
  current
}

// The plan that the page shows.
fn timeline_of(current: Evening) -> Plan {
  forecast.likely_plan(current, forecast.spread(current).likely())
}

// The next match and the warm-up of each of these teams.
fn listed(current: Evening, towns: [Str]) -> List<Text> {
  all = notices(current, timeline_of(current))
  towns.map(town => {
    next = all.first_where(it => draw.town(it.team) == town)?.next else return "Out"
    time = if next.warm_up == current.today.now { "Now" } else { clock(next.warm_up) }
    "{draw.code(next.booking.id)} {time}"
  })
}

fn calls_of(current: Evening) -> List<Text> {
  current.today.bouts
    .filter_map(entry => entry)
    .filter(bout => bout.called == current.today.now)
    .map(bout => "{draw.town(bout.home)} v {draw.town(bout.away)}, {bout.mat.title}")
}

test "teams that will have rested warm up for the final whistle of the match that they wait on" {
  // Bambavade are playing D6, which the timeline ends at 7:58, and later at 7:57.
  towns: List<Str> = ["Vadgaon", "Kodoli", "Gargoti", "Malkapur", "Bambavade"]
  expect listed(evening_at(Setup {}, "7:40"), towns)
    == ["QF4 7:48", "QF2 7:48", "QF2 7:48", "QF2 7:48", "QF2 8:08"]
  expect listed(evening_at(Setup {}, "7:50"), towns)
    == ["QF4 Now", "QF2 Now", "QF2 Now", "QF2 Now", "QF2 8:07"]
}

test "a team's warm-up leaves a rest for its opponent, if every possible one needs it" {
  // It's Kagal or Ajara, who meet in A3 until 8:31.
  expect listed(evening_at(Setup {}, "7:50"), ["Shirol"]) == ["QF3 8:41"]
}

test "once both sides are settled, the warm-up goes by the likely call" {
  var current = evening_at(Setup {}, "7:56")
  expect calls_of(current) == ["Malkapur v Vadgaon, Mat 1"]
  expect listed(current, ["Kodoli", "Bambavade", "Murgud", "Vadgaon", "Malkapur"])
    == ["QF2 8:06", "QF2 8:06", "SF1 8:51", "SF2 9:26", "SF2 9:26"]
  current.run_to_end()
  expect clock(current.today.now) == "10:36"
}

test "teams are warming up when a pool's last result calls them at once" {
  (setup, before, called, rested) = each(
    (Setup { seed: 2 }, "8:18", "8:23", "8:34"),
    (Setup { seed: 15, luck: :calm }, "7:50", "7:54", "8:04"),
  )
  times = listed(evening_at(setup, before), ["Vadgaon", "Malkapur", "Bambavade", "Kurundwad"])
  expect times.map(it => it[4..]) == ["Now", "Now", rested, rested]
  expect calls_of(evening_at(setup, called)).any(it => it.starts_with("Vadgaon v Malkapur"))
}

// A result of any size, though most are close, since that's where score differences decide.
fn any_score(edit rng: random.Rng) -> Score {
  margin = rng.between(1, [3, 12, 40, pool.max_points][rng.below(4)])
  if rng.chance(0.5) { Score { home: margin, away: 0 } } else { Score { home: 0, away: margin } }
}

// Plays on as the console would, with drawn results, and with each match as long as the timeline
// has it. It stops at a match that ends sooner than the timeline says.
fn play_on(current: Evening, likely: Plan, edit rng: random.Rng) -> Day {
  var today = copy current.today, all = copy current.needs
  var timings = current.timings(_ => 0)
  timings.durations = likely.bookings.map(it => it.end - it.start)
  while today.finished_count() < draw.match_count {
    today.tick()
    for bus in current.buses {
      if timings.arrivals[bus.team] == today.now { today.check_in(bus.team) }
    }

    for mat in Mat.all {
      id = today.find_current(bout => bout.mat == mat) else continue
      if today.bouts[id]?.called != today.now - timings.durations[id] { continue }
      if today.now < likely.bookings[id].end { return today }
      today.finish(id, any_score(edit rng))
      all = needs.of_all(today)
    }

    if Mat.all.all(mat => today.find_current(bout => bout.mat == mat) is not none) { continue }
    for booking in plan.make(today, all, current.orders, timings).waiting(today) {
      if booking.start > today.now { break }
      referee =
        Referee.all.first_where(it => today.find_current(bout => bout.referee == it) is none)
      today.call(booking.id, booking.mat, referee else panic("one of the four is always free"))
    }
  }

  today
}

// When a team is next called, after this minute.
fn next_call(today: Day, team: TeamId, after: Minute) -> Minute? {
  today.bouts
    .filter_map(entry => entry)
    .filter(bout => bout.has(team) and bout.called > after)
    .map(bout => bout.called)
    .min()
}

type Gap = Int where 0 <= it <= 25
type Steps = List<(Gap, Change)> where it.size <= 8

// Runs an evening into its last round of pool matches or beyond, with the organizer's changes.
fn late_evening(setup: Setup, steps: Steps, edit rng: random.Rng) -> Evening {
  var current = Evening(setup)
  played = rng.between(14, 25)
  while current.today.finished_count() < played { current.tick() }
  for (gap, change) in steps {
    current.run_until(current.today.now + gap / 4)
    current = current.changed(change) catch _ { continue }
  }

  current
}

// This knows nothing of how a warm-up is worked out. The calls are the console's own.
test "whoever wins, a team that waits on a result isn't called before its warm-up" (
  setup: Setup,
  steps: Steps,
  seed: u16,
) {
  set_time_limit(120s)
  var rng = random.new(seed)
  current = late_evening(setup, steps, edit rng)
  likely = timeline_of(current)
  all = notices(current, likely)
  for _ in 0..6 {
    later = play_on(current, likely, edit rng)
    for notice in all {
      next = notice.next else continue
      if current.today.teams(next.booking.id) is not none { continue }
      called = next_call(later, notice.team, current.today.now) else continue
      expect called >= next.warm_up
    }
  }
}
