// A simulated evening, whose matches and buses move on a minute at a time.
part of evening

data Hall {
  plays: Map<Mat, Play> = Map(),
  // The buses that are still on the road.
  buses: List<Bus>,
  // For the diary.
  changes: List<Entry> = [],
}

fn Source.hall(self) -> edit Hall {
  :simulated(hall) = edit self else panic("only a simulated evening has a hall")
  hall
}

// The simulated match on a mat. A real evening has none.
pub fn Evening.play_on(self, mat: Mat) -> Play? {
  claim every id: MatchId {
    (result?.id == id) == (@kind is :simulated(_) and @today.under_way(id)?.mat == mat)
  }

  claim if result is some(current) {
    @today.bouts[current.id] is some(bout)
      and (bout.home, bout.away) == (current.home.team, current.away.team)
  }

  if @source is :simulated(hall) { hall.plays.get(mat) } else { none }
}

// The buses that are still on the road. A real evening has none.
pub fn Evening.buses(self) -> [Bus] {
  if @source is :simulated(hall) { hall.buses } else { [] }
}

spec fn late_buses(kind: Kind) -> [Bus] {
  if kind is :simulated(setup) { setup.luck.buses(setup.seed) } else { [] }
}

// The page draws the courts from `play_on`, so this is the rule as the organizer sees it.
pub proof fn no_team_is_shown_on_two_mats(evening: Evening, first: Mat, second: Mat) {
  require first != second
  claim if evening.play_on(first) is some(a) and evening.play_on(second) is some(b) {
    a.home.team != b.home.team
      and a.home.team != b.away.team
      and a.away.team != b.home.team
      and a.away.team != b.away.team
      and evening.today.bouts[a.id]?.referee != evening.today.bouts[b.id]?.referee
  }
}

pub fn Evening.new(setup: Setup) -> Evening {
  claim result.kind == :simulated(setup)

  buses = setup.luck.buses(setup.seed)
  var today = Day(setup.rest)
  for team in 0..team_count {
    if not buses.any(bus => bus.team == team) { today.check_in(team) }
  }

  var evening = Evening {
    kind: :simulated(setup),
    needs: needs.of_all(today),
    today,
    source: :simulated(Hall { buses }),
  }

  for bus in buses { evening.announce(:bus_late(bus.team, bus.promised)) }
  evening.make_calls()
  evening
}

// Lets a minute go by.
pub fn Evening.tick(edit self) {
  require @kind is :simulated(_)

  if @is_over() { return }
  @advance_clock()
  for mat in Mat.all { @play_minute(mat) }
  @make_calls()
}

pub fn Evening.run_until(edit self, minute: Minute) {
  while @today.now < minute and not @is_over() { @tick() }
}

pub fn Evening.run_to_end(edit self) { @run_until(Int.max_value()) }

pub fn Evening.run_to_next_call(edit self) {
  @tick()
  while not @is_over() and not @today.bouts.any(entry => entry?.called == @today.now) { @tick() }
}

// The buses move with the clock, so that no minute has a team absent whose bus has come.
fn Evening.advance_clock(edit self) {
  require @kind is :simulated(_)

  @today.advance_to(@today.now + 1)
  now = @today.now
  on_road = copy @source.hall().buses
  for at, bus in on_road {
    invariant every done in on_road[..at] {
      if now == done.arrives { @today.arrivals[done.team] == now }
    }

    invariant every team in 0..team_count {
      @today.arrivals[team] == old @today.arrivals[team]
        or @today.arrivals[team] == now
          and any come in on_road { come.team == team and come.arrives == now }
    }

    if now == bus.arrives { @today.check_in(bus.team) }
  }

  @source.hall().buses.retain(bus => now < bus.arrives)
  for bus in on_road {
    if now == bus.corrected_at() { @announce(:bus_late(bus.team, bus.arrives)) }
    if now == bus.arrives { @announce(:bus_arrived(bus.team)) }
  }
}

fn Evening.play_minute(edit self, mat: Mat) {
  before = @play_on(mat) else return
  var after = before
  after.step(@kind.luck().stoppage_chance)
  if before.halt is none and after.halt is some(halt) { @announce(:halted(after.id, halt.reason)) }
  if before.period == :second_half and after.period == :extra_raids {
    @announce(:tied(after.id, after.home.points))
  }

  if after.final_score() is some(score) {
    @record_result(after.id, score)
  } else {
    @source.hall().plays[mat] = after
  }
}

fn Evening.injure(edit self, mat: Mat) {
  var current = @play_on(mat) else fail Refusal.too_late
  if not current.can_halt() { fail Refusal.too_late }
  current.stop_for(Halt { reason: :injury, minutes_left: diary.injury_minutes })
  @source.hall().plays[mat] = current
  @announce(:halted(current.id, :injury))
}

pub fn Evening.diary(self) -> Diary {
  :simulated(setup) = @kind else panic("only a simulated evening has a diary")
  Diary { setup, changes: @source.hall().changes, now: @today.now }
}

// Runs an evening again from its diary. A change that can't be made is passed over, since a saved
// diary may have come from another version of the page.
pub fn replay(kept: Diary) -> Evening {
  var evening = Evening(kept.setup)
  for entry in kept.changes {
    evening.run_until(entry.at)
    evening = evening.changed(entry.change) catch _ { continue }
  }

  evening.run_until(kept.now)
  evening
}
