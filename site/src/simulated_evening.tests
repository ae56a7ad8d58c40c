import ./helpers { Gap, Steps }
import ./luck { Luck }

fn finished_evening(setup: Setup) -> Evening {
  var evening = Evening(setup)
  evening.run_to_end()
  evening
}

test "an evening plays all of its matches, whatever goes wrong" (setup: Setup) {
  set_time_limit(120s)
  evening = finished_evening(setup)
  expect every id in 0..match_count { evening.today.is_finished(id) }
  expect evening.steady_plan().finish() == evening.today.now
  expect evening.news.count(news => news.what is :settled(_, _)) == 8
}

test "the record and the announcements have each match as it was played" (setup: Setup) {
  set_time_limit(120s)
  evening = finished_evening(setup)
  for id, entry in evening.today.bouts {
    bout = entry else panic("every match is played")
    var alone = Play(setup.seed, id, bout.home, bout.away), at = bout.called
    while alone.period != :over {
      alone.step(setup.luck.stoppage_chance)
      at += 1
    }

    expect bout.finish
      == day.Finish { at, score: day.Score { home: alone.home.points, away: alone.away.points } }
    expect evening.news.has(News { at, what: :finished(id, bout) })
  }

  for news in evening.news {
    if news.what is :settled(side, team) { expect evening.today.entrant(side) == team }
  }
}

test "a late team's matches wait for its bus, whose first estimate slips" {
  evening = finished_evening(Setup {})
  [bus] = Luck.usual.buses(Setup {}.seed) else panic("one bus is late")
  expect evening.today.arrivals[bus.team] == bus.arrives and bus.arrives > bus.promised
  expect evening.news.filter(news => news.what is :bus_late(_, _) | :bus_arrived(_)) == [
    News { at: 0, what: :bus_late(bus.team, bus.promised) },
    News { at: bus.promised - 10, what: :bus_late(bus.team, bus.arrives) },
    News { at: bus.arrives, what: :bus_arrived(bus.team) },
  ]
}

test "each of three late teams is absent until its own bus arrives" {
  setup = Setup { luck: :rough }
  buses = setup.luck.buses(setup.seed).sorted_by(bus => bus.arrives)
  expect buses[0].arrives < buses[1].arrives < buses[2].arrives
  var evening = Evening(setup)
  for arrived, bus in buses {
    evening.run_until(bus.arrives - 1)
    expect evening.today.arrivals.count(arrival => arrival is none) == 3 - arrived
    evening.tick()
    expect evening.today.arrivals[bus.team] == bus.arrives
  }
}

test "an injury puts a match's finish back ten minutes" {
  var evening = calm_evening()
  expect evening.changed(:injure(:one)) fails Refusal.too_late
  evening.run_until(3)
  var injured = evening.changed(:injure(:one))
  evening.run_to_end()
  injured.run_to_end()
  expect end_of(injured, 0) == end_of(evening, 0) + 10
}

test "whatever the organizer does, the evening ends, and its diary brings it back" (
  setup: Setup,
  steps: List<(Gap, Change)>,
) {
  set_time_limit(120s)
  var evening = Evening(setup)
  for (gap, change) in steps {
    evening.run_until(evening.today.now + gap)
    evening = evening.changed(change) catch _ { continue }
    expect evening.needs == needs.of_all(evening.today)
  }

  again = replay(evening.diary())
  expect again.today == evening.today and again.news == evening.news
  expect again.steady_plan() == evening.steady_plan() and again.orders == evening.orders
  evening.run_until(evening.today.now + 3000)
  expect evening.is_over()
}

test "each Undo brings back the evening as it was just before a change" (
  setup: Setup,
  steps: Steps,
) {
  set_time_limit(120s)
  var evening = Evening(setup), earlier = List<Evening>()
  for (gap, change) in steps {
    evening.run_until(evening.today.now + gap)
    next = evening.changed(change) catch _ { continue }
    earlier.push(replace(edit evening, next))
  }

  evening.run_until(evening.today.now + 30)
  for before in reverse earlier {
    evening = replay(evening.diary().undone() else panic("there's a change to undo"))
    expect evening.today == before.today and evening.news == before.news
    expect evening.orders == before.orders and evening.steady_plan() == before.steady_plan()
  }

  expect evening.diary().undone() is none
}

test "the referees take turns" {
  bouts = finished_evening(Setup {}).today.bouts.filter_map(entry => entry)
  for referee in Referee.all {
    expect 6 <= bouts.count(bout => bout.referee == referee) <= 9
  }
}
