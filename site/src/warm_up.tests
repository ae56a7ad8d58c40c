import random
import ./day { Referee }
import ./diary { Change, Setup }
import ./forecast
import ./helpers { Steps, any_score, meddled_evening, pass, real_evening }
import ./needs
import ./words { clock }

fn notices_of(current: Evening) -> List<Notice> { notices(current, current.steady_plan()) }

test "a team warms up ten minutes before its likely call" {
  // On a calm evening, a plan allows each match 24 minutes.
  all = notices_of(Evening(Setup { luck: :calm }))
  expect all[5] == Notice {
    team: 5,
    status: :ready,
    next: Next {
      booking: Booking { id: 7, mat: :one, start: 24, end: 48 },
      warm_up: 14,
      depends_on: none,
    },
  }

  expect all[0].status == :playing(:one) and all[0].next?.warm_up == 38
}

test "nobody is told to warm up on a bus, or in the middle of a match" (seed: diary.Seed) {
  set_time_limit(120s)
  var current = Evening(Setup { seed, rest: 0, luck: :rough })
  current.run_until(seed % 9)
  while not current.is_over() {
    likely = current.steady_plan()
    for notice in notices(current, likely) {
      next = notice.next else continue
      expect current.today.now <= next.warm_up <= next.booking.start
      if notice.status is :on_bus(due) { expect next.warm_up >= due > current.today.now }
      if notice.status is :playing(mat) {
        id = current.play_on(mat)?.id else panic("a team that's playing has a match")
        expect next.warm_up >= likely.bookings[id].end > current.today.now
      }
    }

    current.run_until(current.today.now + 9)
  }
}

test "a team is told of a match for as long as it has one to come, and is out only when it hasn't" {
  for seed in 1..=3 {
    var current = Evening(Setup { seed }), ended = Evening(Setup { seed })
    ended.run_to_end()
    while not current.is_over() {
      for notice in notices_of(current) {
        to_come = ended.today.bouts
          .filter_map(entry => entry)
          .filter(bout => bout.has(notice.team) and bout.called > current.today.now)
        if not to_come.is_empty() { expect notice.next is not none and notice.status != :out }
        if notice.next is some(next) and next.depends_on is none {
          expect ended.today.bouts[next.booking.id]?.has(notice.team) == true
        }
      }

      current.run_until(current.today.now + 7)
    }

    expect notices_of(ended).count(it => it.status == :out) == 15
    expect notices_of(ended).count(it => it.status == :champions) == 1
  }
}

test "changing a call moves the warm-ups of the teams that it affects" {
  before = Evening(Setup { luck: :calm })
  after = before.changed(:line_up(:one, 18))
  moved = shifts(before.today, notices_of(before), after.today, notices_of(after))
  expect moved.get(12) == -24 and moved.get(15) == -24 and not moved.has(5)
}

test "an absent team is planned for when it's due, and once overdue, as ten minutes away" {
  var current = real_evening([0, 1, 2, 3, 7]).reported(:due(4, 5))
  expect notices_of(current)[5].status == :awaited(0)
    and notices_of(current)[0].next?.warm_up == -10
  current.catch_up(5)
  expect notices_of(current)[4].status == :awaited(5) and notices_of(current)[4].next?.warm_up == 6
  current.catch_up(6)
  expect notices_of(current)[4].status == :overdue(5) and notices_of(current)[4].next?.warm_up == 16
}

fn run_to(take current: Evening, time: Str) -> Evening {
  while clock(current.kind, current.today.now) != time and not current.is_over() { current.tick() }
  current
}

fn evening_at(setup: Setup, time: Str) -> Evening { run_to(Evening(setup), time) }

// The plan that the page shows.
fn timeline_of(current: Evening) -> Plan {
  forecast.likely_plan(current, forecast.spread(current).likely())
}

// The next match and the warm-up of each of these teams.
fn listed(current: Evening, towns: [Str]) -> List<Text> {
  all = notices(current, timeline_of(current))
  towns.map(town => {
    next = all.first_where(it => draw.town(it.team) == town)?.next else return "Out"
    time = if next.warm_up == current.today.now { "Now" } else { clock(current.kind, next.warm_up) }
    "{draw.code(next.booking.id)} {time}"
  })
}

fn calls_of(current: Evening) -> List<Text> {
  current.today.bouts
    .filter_map(entry => entry)
    .filter(bout => bout.called == current.today.now)
    .map(bout => "{draw.town(bout.home)} v {draw.town(bout.away)}, {bout.mat.title}")
}

test "teams that will have rested warm up for the final whistle of the match that they wait on" {
  // Bambavade are playing D6, which the timeline ends at 7:58, and later at 7:57.
  towns: List<Str> = ["Vadgaon", "Kodoli", "Gargoti", "Malkapur", "Bambavade"]
  expect listed(evening_at(Setup {}, "7:40"), towns)
    == ["QF4 7:48", "QF2 7:48", "QF2 7:48", "QF2 7:48", "QF2 8:08"]
  expect listed(evening_at(Setup {}, "7:50"), towns)
    == ["QF4 Now", "QF2 Now", "QF2 Now", "QF2 Now", "QF2 8:07"]
}

test "a team's warm-up leaves a rest for its opponent, if every possible one needs it" {
  // It's Kagal or Ajara, who meet in A3 until 8:31.
  expect listed(evening_at(Setup {}, "7:50"), ["Shirol"]) == ["QF3 8:41"]
}

test "an opponent needs its rest after a match that another result would have made moot" {
  // B5 could settle Pool B at 9:10, and its teams rest until 9:55. A team that comes through B6 at
  // 9:39 instead rests until 10:24.
  current = evening_at(Setup { seed: 49, rest: 45, luck: :rough }, "8:50")
  expect listed(current, ["Kagal"]) == ["QF1 9:45"]
}

test "once both sides are settled, the warm-up goes by the likely call" {
  var current = evening_at(Setup {}, "7:56")
  expect calls_of(current) == ["Malkapur v Vadgaon, Mat 1"]
  expect listed(current, ["Kodoli", "Bambavade", "Murgud", "Vadgaon", "Malkapur"])
    == ["QF2 8:06", "QF2 8:06", "SF1 8:51", "SF2 9:26", "SF2 9:26"]
  current.run_to_end()
  expect clock(current.kind, current.today.now) == "10:36"
}

test "teams are warming up when a pool's last result calls them at once" {
  // On evening 2, it takes an early call to B6 to leave D6 until last.
  (start, before, called, rested) = each(
    (
      evening_at(Setup { seed: 2 }, "7:07").changed(:call_instead(:three, 11)),
      "8:18",
      "8:23",
      "8:34",
    ),
    (Evening(Setup { seed: 15, luck: :calm }), "7:50", "7:54", "8:04"),
  )
  times = listed(run_to(start, before), ["Vadgaon", "Malkapur", "Bambavade", "Kurundwad"])
  expect times.map(it => it[4..]) == ["Now", "Now", rested, rested]
  expect calls_of(run_to(start, called)).any(it => it.starts_with("Vadgaon v Malkapur"))
}

test "a warm-up allows for a place that's settled before its pool is over" {
  // If Nesari win A1, which ends at 7:45, they're second whatever happens in A3 at 8:05.
  expect listed(evening_at(Setup {}, "7:40"), ["Shirol", "Nesari", "Kagal"])
    == ["QF3 7:55", "QF3 7:55", "A3 7:55"]
}

test "a warm-up waits for a hold, and goes by the team's other match if that could come sooner" {
  held = evening_at(Setup {}, "7:50").changed(:hold(25))

  // QF2 is held until 8:05. Malkapur could also be in QF4, but Kodoli and Gargoti couldn't.
  expect listed(held, ["Kodoli", "Malkapur", "Gargoti"]) == ["QF2 7:55", "QF4 Now", "QF2 7:55"]
  all = notices(held, timeline_of(held))
  expect all[13].next?.depends_on == Side.place(3, 1) and all[9].next?.depends_on is none
}

test "a warm-up waits for a mat" {
  // Panhala and Shirol will have rested at 7:41, when every mat is in use. One comes free at 7:43.
  // The timeline gives that to C6, but C6 will decide nothing if Vadgaon win C1.
  expect listed(evening_at(Setup { seed: 11 }, "7:09"), ["Kagal", "Panhala"])
    == ["QF1 7:33", "QF1 7:33"]
}

test "a mat that's kept for the organizer's choice isn't free for an earlier call" {
  // D5 could settle QF4, whose teams would have rested at 7:56. If Mat 1 waits for A3 at 8:08, the
  // first free mat is D6's, at 8:03.
  current = evening_at(Setup {}, "7:30")
  expect listed(current, ["Vadgaon"]) == ["QF4 7:46"]
  expect listed(current.changed(:line_up(:one, 2)), ["Vadgaon"]) == ["QF4 7:53"]
}

test "a semi-final's warm-up leaves a rest after the later of its quarter-finals" {
  // QF1 ends at 8:00, and the timeline ends QF2 at 8:43.
  expect listed(evening_at(Setup {}, "7:40"), ["Hupari"]) == ["SF1 8:53"]
}

test "a team keeps the timeline's time if only the pool table gives it a chance" {
  // Malkapur need Kurundwad to win D6 by 7 or more, to pass Bambavade, but by 4 or less, to stay
  // above Kurundwad.
  current = evening_at(Setup { seed: 3 }, "7:45")
  likely = timeline_of(current)
  expect not earliest.calls(current, likely).has(13)
    and clock(current.kind, likely.bookings[25].start) == "8:35"
  expect listed(current, ["Malkapur", "Kurundwad"]) == ["QF2 8:25", "QF2 8:25"]
}

test "a team that can only be first or third isn't listed for the match of its pool's second" {
  // Kurundwad are second whoever wins D5, and are in QF2. Gargoti or Malkapur will be in QF4.
  expect listed(evening_at(Setup { seed: 8 }, "7:32"), ["Gargoti", "Malkapur", "Kurundwad"])
    == ["QF4 7:49", "QF4 7:49", "QF2 7:42"]

  // Panhala and Murgud are in B3 until after QF1 is called, and its winner goes to QF3.
  current = evening_at(Setup { seed: 100, rest: 0, luck: :rough }, "8:07")
  expect listed(current, ["Panhala", "Murgud"]).map(it => it[..3]) == ["QF3", "QF3"]
}

// Plays on as the console would, with drawn results, and with each match as long as the timeline
// has it. It stops at a match that ends sooner than the timeline says.
fn play_on(current: Evening, likely: Plan, edit rng: random.Rng) -> Day {
  var today = copy current.today, all = copy current.needs
  var timings = current.timings(_ => 0)
  timings.durations = likely.bookings.map(it => it.end - it.start)
  while today.finished_count() < draw.match_count {
    pass(edit today, 1)
    for bus in current.buses() {
      if timings.arrivals[bus.team] == today.now { today.check_in(bus.team) }
    }

    for mat in Mat.all {
      id = today.find_current(bout => bout.mat == mat) else continue
      if today.bouts[id]?.called != today.now - timings.durations[id] { continue }
      if today.now < likely.bookings[id].end { return today }
      today.finish(id, any_score(edit rng))
      all = needs.of_all(today)
    }

    if Mat.all.all(mat => today.find_current(bout => bout.mat == mat) is not none) { continue }
    for booking in plan.make(today, all, current.orders, timings).waiting(today) {
      if booking.start > today.now { break }
      referee =
        Referee.all.first_where(it => today.find_current(bout => bout.referee == it) is none)
      today.call(booking.id, booking.mat, referee else panic("one of the four is always free"))
    }
  }

  today
}

// When a team is next called, after this minute.
fn next_call(today: Day, team: TeamId, after: Minute) -> Minute? {
  today.bouts
    .filter_map(entry => entry)
    .filter(bout => bout.has(team) and bout.called > after)
    .map(bout => bout.called)
    .min()
}

// Runs an evening into its last round of pool matches or beyond, with the organizer's changes.
fn late_evening(setup: Setup, steps: Steps, edit rng: random.Rng) -> Evening {
  var current = Evening(setup)
  played = rng.between(14, 25)
  while current.today.finished_count() < played { current.tick() }
  for (gap, change) in steps {
    current.run_until(current.today.now + gap / 6)
    current = current.changed(change) catch _ { continue }
  }

  current
}

// This knows nothing of how a warm-up is worked out. The calls are the console's own.
test "whoever wins, a team that waits on a result isn't called before its warm-up" (
  setup: Setup,
  steps: Steps,
  seed: u16,
) {
  set_time_limit(120s)
  var rng = random.new(seed)
  current = late_evening(setup, steps, edit rng)
  likely = timeline_of(current)
  all = notices(current, likely)
  for _ in 0..6 {
    later = play_on(current, likely, edit rng)
    for notice in all {
      next = notice.next else continue
      if current.today.teams(next.booking.id) is some((home, away)) {
        expect notice.team == home or notice.team == away
        continue
      }

      called = next_call(later, notice.team, current.today.now) else continue
      expect called >= next.warm_up

      // It gets all ten minutes, or else starts as soon as it's free to.
      playing = current.today.find_current(bout => bout.has(notice.team))
      soonest = playing.map(id => likely.bookings[id].end) else current.today.now
      expect next.warm_up <= max(called - 10, soonest)
    }
  }
}

test "a team that's out plays no more, and a row is marked just while it waits on a result" (
  setup: Setup,
  seed: u16,
) {
  set_time_limit(120s)
  var rng = random.new(seed)
  current = meddled_evening(setup, edit rng)
  likely = timeline_of(current)
  later = play_on(current, likely, edit rng)
  for notice in notices(current, likely) {
    next = notice.next else {
      expect next_call(later, notice.team, current.today.now) is none
      continue
    }

    (home, away) = draw.sides(next.booking.id)
    is_in = [home, away].any(side => current.today.entrant(side) == notice.team)
    expect is_in == (next.depends_on is none)
    expect next.is_earliest == (current.today.teams(next.booking.id) is none)
  }
}

// A list that said "Now" to everyone would pass the test above.
test "some result does bring the call that a team warms up for, or gives away the last mat" {
  set_time_limit(120s)
  var rng = random.new(1)
  for seed in 1..=12 {
    var current = Evening(Setup { seed })
    while current.today.bouts[..draw.pool_match_count].has(none) { current.tick() }
    likely = timeline_of(current)
    futures = List.filled_by(150, _ => play_on(current, likely, edit rng))
    for notice in notices(current, likely) {
      next = notice.next else continue
      if not next.is_earliest or draw.round_of(next.booking.id) != :quarter_final { continue }
      real = futures.filter_map(it => next_call(it, notice.team, current.today.now)).min()
      if real is none or next.warm_up == current.today.now { continue }
      call = next.warm_up + 10
      expect real == call or futures.any(later => loses_last_mat(later, notice.team, call))
    }
  }
}

// Whether a quarter-final without this team takes the last free mat at this minute.
fn loses_last_mat(today: Day, team: TeamId, minute: Minute) -> Bool {
  on_mats = today.bouts
    .filter_map(entry => entry)
    .filter(bout => bout.called <= minute < (bout.finish?.at else Int.max_value()))
  on_mats.size == Mat.all.size
    and today.bouts[24..28].any(
      entry => entry is some(bout) and bout.called == minute and not bout.has(team)
    )
}
