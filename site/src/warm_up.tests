import ./diary { Setup }

fn notices_of(current: Evening) -> List<Notice> { notices(current, current.steady_plan()) }

test "a team warms up ten minutes before its likely call" {
  // On a calm evening, a plan allows each match 24 minutes.
  all = notices_of(Evening(Setup { luck: :calm }))
  expect all[5] == Notice {
    team: 5,
    status: :ready,
    next: Next {
      booking: Booking { id: 7, mat: :one, start: 24, end: 48 },
      warm_up: 14,
      depends_on: none,
    },
  }

  expect all[0].status == :playing(:one) and all[0].next?.warm_up == 38
}

test "nobody is told to warm up on a bus, or in the middle of a match" (seed: diary.Seed) {
  set_time_limit(120s)
  var current = Evening(Setup { seed, rest: 0, luck: :rough })
  current.run_until(seed % 150)
  likely = current.steady_plan()
  for notice in notices(current, likely) {
    next = notice.next else continue
    expect current.today.now <= next.warm_up <= next.booking.start
    if notice.status is :on_bus(due) { expect next.warm_up >= due }
    if notice.status is :playing(mat) {
      expect next.warm_up >= likely.bookings[current.plays[mat].id].end
    }
  }
}

test "a team is told of a match for as long as it has one to come, and is out only when it hasn't" {
  for seed in 1..=3 {
    var current = Evening(Setup { seed }), ended = Evening(Setup { seed })
    ended.run_to_end()
    while not current.is_over() {
      for notice in notices_of(current) {
        to_come = ended.today.bouts
          .filter_map(entry => entry)
          .filter(bout => bout.has(notice.team) and bout.called > current.today.now)
        if not to_come.is_empty() { expect notice.next is not none and notice.status != :out }
        if notice.next is some(next) and next.depends_on is none {
          expect ended.today.bouts[next.booking.id]?.has(notice.team) == true
        }
      }

      current.run_until(current.today.now + 7)
    }

    expect notices_of(ended).count(it => it.status == :out) == 15
    expect notices_of(ended).count(it => it.status == :champions) == 1
  }
}

test "changing a call moves the warm-ups of the teams that it affects" {
  before = Evening(Setup { luck: :calm })
  moved = shifts(notices_of(before), notices_of(before.changed(:line_up(:one, 18))))
  expect moved.get(12) == -24 and moved.get(15) == -24 and not moved.has(5)
}
