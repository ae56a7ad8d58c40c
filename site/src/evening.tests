fn finished_evening(setup: Setup) -> Evening {
  var evening = Evening(setup)
  evening.run_to_end()
  evening
}

test "an evening plays all of its matches, whatever goes wrong" (setup: Setup) {
  set_time_limit(120s)
  evening = finished_evening(setup)
  expect every id in 0..match_count { evening.today.is_finished(id) }
  expect evening.likely_plan().finish() == evening.today.now
  expect evening.news.count(news => news.what is :settled(_, _)) == 8
}

// This asks Day about every match, and knows nothing of the plan.
test "no mat stands idle while a match could be called" {
  for seed in 1..=3 {
    var evening = Evening(Setup { seed, luck: :rough })
    while not evening.is_over() {
      if Mat.all.first_where(mat => not evening.plays.has(mat)) is some(mat) {
        var today = copy evening.today
        for id in 0..match_count {
          expect today.call(id, mat, evening.freshest_referee()) fails _
        }
      }

      evening.tick()
    }
  }
}

test "a late team's matches wait for its bus, whose first estimate slips" {
  evening = finished_evening(Setup {})
  [bus] = Luck.usual.buses(1) else panic("one bus is late")
  expect evening.today.arrivals[bus.team] == bus.arrives and bus.arrives > bus.promised
  expect evening.news.filter(news => news.what is :bus_late(_, _) | :bus_arrived(_)) == [
    News { at: 0, what: :bus_late(bus.team, bus.promised) },
    News { at: bus.promised - 10, what: :bus_late(bus.team, bus.arrives) },
    News { at: bus.arrives, what: :bus_arrived(bus.team) },
  ]
}

test "the referees take turns" {
  bouts = finished_evening(Setup {}).today.bouts.filter_map(entry => entry)
  for referee in Referee.all {
    expect 6 <= bouts.count(bout => bout.referee == referee) <= 9
  }
}
