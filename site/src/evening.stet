// Runs an evening: the simulated hall or the organizer says what happens, the plan proposes calls,
// and Day has the last word on each.
import ./day { Bout, Day, Mat, Minute, Referee, Refusal, Score }
import ./diary { Change, Diary, Entry, Setup }
import ./draw { MatchId, Side, TeamId, match_count, team_count }
import ./journal { BadReport, Event, Journal, Line, Report }
import ./kind { Kind }
import ./luck { Bus }
import ./needs { Needs, Stakes }
import ./plan { Orders, Plan, Timings }
import ./play { Halt, Play, Stoppage }
import ./sheet { Sheet }

pub type Happening =
  | called(MatchId, Bout, Stakes)
  | withdrawn(MatchId)
  | halted(MatchId, Stoppage)
  | tied(MatchId, points: Int)
  | finished(MatchId, Bout)
  | corrected(MatchId, Bout, was: Score)
  | settled(Side, TeamId)
  | reopened(Side)
  | bus_late(TeamId, due: Minute)
  | bus_arrived(TeamId)
  | due(TeamId, Minute)
  | arrived(TeamId)

pub data News { at: Minute, what: Happening }

pub type Evening {
  pub readonly kind: Kind,
  pub readonly today: Day,
  // This changes only with a result, and is costly to work out, so it's kept.
  pub readonly needs: List<Needs>,
  // The simulated matches. A real evening has none, and no buses.
  pub readonly plays: Map<Mat, Play> = Map(),
  pub readonly orders: Orders = Orders {},
  pub readonly news: List<News> = [],
  pub readonly changes: List<Entry> = [],
  // The buses that are still on the road.
  pub readonly buses: List<Bus> = [],
  // When each team of a real evening is due.
  pub readonly due: List<Minute> = List.filled(team_count, 0),
  // The matches that a real evening's clock has called, whose message hasn't been dismissed.
  pub readonly in_message: List<MatchId> = [],
  // These two are for a real evening's journal.
  lines: List<Line> = [],
  deed_count: Int = 0,
}
  // What's on a mat is a match that the record has under way there, between the same two teams.
  claim every mat, current in @plays {
    @today.under_way(current.id) is some(bout)
      and bout.mat == mat
      and bout.home == current.home.team
      and bout.away == current.away.team
  }
  // Every simulated match that the record has under way is on its mat.
  claim every id in 0..match_count {
    if @kind is :simulated(_) and @today.under_way(id) is some(bout) {
      @plays.get(bout.mat)?.id == id
    }
  }
  // A late team is present from the minute that its own bus arrives, and any other from the start.
  claim every bus in late_buses(@kind) {
    if @today.now < bus.arrives {
      @today.arrivals[bus.team] is none and @buses.has(bus)
    } else {
      @today.arrivals[bus.team] == bus.arrives
    }
  }
  claim every team in 0..team_count {
    @kind is :real(_)
      or @today.arrivals[team] == 0
      or any bus in late_buses(@kind) { bus.team == team }
  }
  claim every bus in @buses { late_buses(@kind).has(bus) and @today.now < bus.arrives }
  claim @due.size == team_count
  // No message calls teams to a match that has been withdrawn or scored.
  claim every id in @in_message { @today.under_way(id) is not none }
  // Nothing in a real evening is simulated.
  claim if @kind is :real(_) { @plays.is_empty() and @buses.is_empty() }
  // The record keeps the rest that was agreed, and is never swapped for one that has lost a match.
  claim @today.rest == @kind.rest()
  claim every method { carries_on(old self, self) }
  // Only a correction changes a score. `enter` says so of the other events.
  claim every method except [correct, enter] { day.keeps_results(old @today.bouts, @today.bouts) }

spec fn late_buses(kind: Kind) -> [Bus] {
  if kind is :simulated(setup) { setup.luck.buses(setup.seed) } else { [] }
}

spec fn carries_on(before: Evening, after: Evening) -> Bool {
  after.kind == before.kind
    and after.today.now >= before.today.now
    and (before.kind is :real(_) or day.keeps_results(before.today.bouts, after.today.bouts))
    and day.keeps_whistles(before.today.bouts, after.today.bouts)
    and day.keeps_started(before.today, after.today)
}

// No team has arrived and no match has ended. Any new call is timed from the later record's minute.
spec fn only_adds_calls(before: Day, after: Day) -> Bool {
  after.arrivals == before.arrivals and every id in 0..match_count {
    after.bouts[id] == before.bouts[id]
      or before.bouts[id] is none and after.under_way(id)?.called == after.now
  }
}

spec fn has_same_reports(before: Day, after: Day) -> Bool {
  after.arrivals == before.arrivals
    and every id in 0..match_count { after.bouts[id]?.finish == before.bouts[id]?.finish }
}

spec fn fits(report: Report, today: Day) -> Bool {
  match report {
    :arrived(teams) => any team in teams { today.arrivals[team] is none }
    :due(team, _) => today.arrivals[team] is none
    :score(id, _) => today.under_way(id) is some(bout) and today.now - bout.called >= 3
  }
}

// The record has gained just the arrivals or the score that were reported, as of this minute.
spec fn only_adds(report: Report, before: Day, after: Day) -> Bool {
  after.now == before.now
    and (every team in 0..team_count {
      if report is :arrived(teams) and teams.has(team) and before.arrivals[team] is none {
        after.arrivals[team] == before.now
      } else {
        after.arrivals[team] == before.arrivals[team]
      }
    })
    and every id in 0..match_count {
      if report is :score(scored, score) and scored == id {
        after.bouts[id]?.finish == day.Finish { at: before.now, score }
      } else {
        after.bouts[id]?.finish == before.bouts[id]?.finish
      }
    }
}

// The page draws the courts from `plays`, so this is the rule as the organizer sees it.
pub proof fn no_team_is_shown_on_two_mats(evening: Evening, first: Mat, second: Mat) {
  require first != second
  claim if evening.plays.get(first) is some(a) and evening.plays.get(second) is some(b) {
    a.home.team != b.home.team
      and a.home.team != b.away.team
      and a.away.team != b.home.team
      and a.away.team != b.away.team
      and evening.today.bouts[a.id]?.referee != evening.today.bouts[b.id]?.referee
  }
}

pub fn Evening.new(setup: Setup) -> Evening {
  claim result.kind == :simulated(setup)

  buses = setup.luck.buses(setup.seed)
  var today = Day(setup.rest)
  for team in 0..team_count {
    if not buses.any(bus => bus.team == team) { today.check_in(team) }
  }

  var evening = Evening { kind: :simulated(setup), needs: needs.of_all(today), today, buses }
  for bus in buses { evening.announce(:bus_late(bus.team, bus.promised)) }
  evening.make_calls()
  evening
}

pub fn Evening.real(own: Sheet) -> Evening {
  claim result.kind == :real(own)
  claim every arrival in result.today.arrivals { arrival is none }
  claim every entry in result.today.bouts { entry is none }

  today = Day(own.rest, now: own.set_up)
  Evening { kind: :real(own), needs: needs.of_all(today), today }
}

pub fn Evening.is_over(self) -> Bool { @today.finished_count() == match_count }

fn Evening.announce(edit self, what: Happening) { @news.push(News { at: @today.now, what }) }

// Lets a minute go by.
pub fn Evening.tick(edit self) {
  require @kind is :simulated(_)

  if @is_over() { return }
  @advance_clock()
  for mat in Mat.all { @play_minute(mat) }
  @make_calls()
}

pub fn Evening.run_until(edit self, minute: Minute) {
  while @today.now < minute and not @is_over() { @tick() }
}

pub fn Evening.run_to_end(edit self) { @run_until(Int.max_value()) }

pub fn Evening.run_to_next_call(edit self) {
  @tick()
  while not @is_over() and not @today.bouts.any(entry => entry?.called == @today.now) { @tick() }
}

// Brings a real evening up to the device's clock. Nothing is called in the minutes between, since
// nobody was there to see it.
pub fn Evening.catch_up(edit self, minute: Minute) {
  require @kind is :real(_)
  claim @today.now == max(old @today.now, minute)
  claim only_adds_calls(old @today, @today)

  // Each new call brings a message, and time passing takes none away.
  claim every id in 0..match_count {
    @in_message.has(id) == ((old @in_message).has(id) or @today.bouts[id] != old @today.bouts[id])
  }

  before = copy @today
  @today.advance_to(minute)
  @make_calls()
  ids = List<MatchId>.filled_by(match_count, id => id)
  @in_message += ids.filter(id => @today.bouts[id] != before.bouts[id])
}

// This is a deed, so that it outlasts another tab's clock, but it's nothing for Undo to take back.
pub fn Evening.dismiss(edit self, seen: [MatchId]) {
  claim every id in 0..match_count {
    @in_message.has(id) == ((old @in_message).has(id) and not seen.has(id))
  }

  claim @today == old @today

  @in_message.retain(id => not seen.has(id))
  @deed_count += 1
}

// The buses move with the clock, so that no minute has a team absent whose bus has come.
fn Evening.advance_clock(edit self) {
  @today.advance_to(@today.now + 1)
  now = @today.now
  on_road = copy @buses
  for at, bus in on_road {
    invariant every done in on_road[..at] {
      if now == done.arrives { @today.arrivals[done.team] == now }
    }

    invariant every team in 0..team_count {
      @today.arrivals[team] == old @today.arrivals[team]
        or @today.arrivals[team] == now
          and any come in on_road { come.team == team and come.arrives == now }
    }

    if now == bus.arrives { @today.check_in(bus.team) }
  }

  @buses.retain(bus => now < bus.arrives)
  for bus in on_road {
    if now == bus.corrected_at() { @announce(:bus_late(bus.team, bus.arrives)) }
    if now == bus.arrives { @announce(:bus_arrived(bus.team)) }
  }
}

fn Evening.play_minute(edit self, mat: Mat) {
  before = copy @plays.get(mat) else return
  var after = before
  after.step(@kind.luck().stoppage_chance)
  if before.halt is none and after.halt is some(halt) { @announce(:halted(after.id, halt.reason)) }
  if before.period == :second_half and after.period == :extra_raids {
    @announce(:tied(after.id, after.home.points))
  }

  if after.final_score() is some(score) {
    @record_result(after.id, score)
  } else {
    @plays[mat] = after
  }
}

fn Evening.record_result(edit self, id: MatchId, score: Score) {
  before = copy @today
  @plays.retain((_, current) => current.id != id)
  @in_message.retain(other => other != id)
  @today.finish(id, score)
  @needs = needs.of_all(@today)
  @announce(:finished(id, @today.bouts[id] else panic("a match that finishes was called")))
  @announce_places(before)
}

fn Evening.announce_places(edit self, before: Day) {
  for side in draw.qualifying_places() {
    holder = @today.entrant(side)
    if holder == before.entrant(side) { continue }
    @announce(if holder is some(team) { :settled(side, team) } else { :reopened(side) })
  }
}

// How much depends on a match that hasn't been called.
pub fn Evening.stakes(self, id: MatchId) -> Stakes {
  @needs[id].stakes(needs.matches_left(@today, @needs))
}

pub const overdue_minutes = 10

pub fn Evening.is_overdue(self, team: TeamId) -> Bool { @due[team] < @today.now }

// When a team that's absent from a real evening is planned for.
pub fn Evening.expected_at(self, team: TeamId) -> Minute {
  if @is_overdue(team) { @today.now + overdue_minutes } else { max(@due[team], @today.now + 1) }
}

// Guesses from what the organizer can see. `overrun` is how far a whole match would run over. A
// simulated one that's under way gets the share of that which it has left to play. A real one gets
// all of it, since the console isn't told of its stoppages.
pub fn Evening.timings(self, overrun: pure fn(MatchId) -> Int) -> Timings {
  var durations = List.filled_by(match_count, id => @kind.match_minutes() + overrun(id))
  for _, current in @plays {
    left = current.scheduled_left()
    stopped_for = current.halt?.minutes_left else 0
    durations[current.id] = left + stopped_for + overrun(current.id) * left / play.scheduled_minutes
  }

  var arrivals = List.filled(team_count, 0)
  for bus in @buses { arrivals[bus.team] = bus.due(@today.now) }
  if @kind is :real(_) {
    for team in 0..team_count { arrivals[team] = @expected_at(team) }
    for id, entry in @today.bouts {
      if entry is some(bout) and bout.finish is none { durations[id] -= @today.now - bout.called }
    }
  }

  Timings { durations, arrivals }
}

pub fn Evening.plan_with(self, timings: Timings) -> Plan {
  plan.make(@today, @needs, @orders, timings)
}

// The plan if every match from here on overruns by the usual amount.
pub fn Evening.steady_plan(self) -> Plan {
  overrun = @kind.luck().allowance()
  @plan_with(@timings(_ => overrun))
}

fn Evening.make_calls(edit self) {
  claim @today.now == old @today.now and only_adds_calls(old @today, @today)
  claim @in_message == old @in_message

  if Mat.all.all(mat => @today.on_mat(mat) is not none) { return }
  for booking in @steady_plan().waiting(@today).filter(it => it.start == @today.now) {
    invariant @today.now == old @today.now and only_adds_calls(old @today, @today)

    @call_by_plan(booking.id, booking.mat) catch refusal {
      panic("the plan broke a rule: {refusal}")
    }
  }
}

fn Evening.call_by_plan(edit self, id: MatchId, mat: Mat) {
  claim @today.now == old @today.now and only_adds_calls(old @today, @today)
  claim @in_message == old @in_message

  @call(id, mat)
  @write_down(:called(mat, id))
}

// Keeps what it takes to bring the evening back.
fn Evening.write_down(edit self, event: Event) {
  if event is :changed(change) { @changes.push(Entry { at: @today.now, change }) }
  if @kind is :real(_) {
    @lines.push(Line { at: @today.now, event })
    @deed_count += Int(event is not :called(_, _))
  }
}

fn Evening.call(edit self, id: MatchId, mat: Mat) {
  at_stake = @stakes(id)
  @today.call(id, mat, @freshest_referee())
  bout = copy @today.bouts[id] else panic("the call was accepted")
  if @kind is :simulated(setup) { @plays[mat] = Play(setup.seed, id, bout.home, bout.away) }
  @orders.forget(id)
  @announce(:called(id, bout, at_stake))
}

// The referee who has been off the mats for longest. With four for three mats, one always is off.
fn Evening.freshest_referee(self) -> Referee {
  var off_since = List.filled(Referee.all.size, -1)
  for entry in @today.bouts {
    bout = entry else continue
    at = Int(bout.referee)
    off_since[at] = max(off_since[at], bout.finish?.at else Int.max_value())
  }

  Referee.all.min_by(referee => off_since[Int(referee)]) else panic("there are referees")
}

fn Evening.withdraw(edit self, id: MatchId) {
  @today.withdraw(id)
  @plays.retain((_, current) => current.id != id)
  @in_message.retain(other => other != id)
  @announce(:withdrawn(id))
}

// The evening as it would be after a deed of the organizer's, and the calls that follow from it.
// The deed is done to a copy, so that no part of one that fails is left.
fn Evening.after<E>(self, deed: pure fn(edit Evening) fails E) -> Evening fails E {
  var next = copy self
  deed(edit next)
  next.make_calls()
  next
}

// Fails with a Refusal if the change can't be made.
pub fn Evening.changed(self, change: Change) -> Evening {
  claim if succeeds { carries_on(self, result) and result.today.now == @today.now }
  claim if succeeds { has_same_reports(@today, result.today) }

  @after(it => it.carry_out(change))
}

fn Evening.carry_out(edit self, change: Change) {
  claim @today.now == old @today.now and has_same_reports(old @today, @today)

  match change {
    :call_instead(mat, id) => {
      @withdraw(@today.on_mat(mat) else fail Refusal.too_late)
      @call(id, mat)
    }
    :line_up(mat, id) => {
      if @today.bouts[id] is not none { fail Refusal.already_called }

      // A mat that waited for an unsettled match might be the one that's needed to settle it.
      if @today.teams(id) is none { fail Refusal.unsettled }
      @orders.forget(id)
      @orders.lined_up[mat] = id
    }
    :hold(id) => {
      if @today.bouts[id] is not none { @withdraw(id) }
      @orders.forget(id)
      @orders.held_until[id] = @today.now + diary.hold_minutes
    }
    :release(id) => @orders.forget(id)
    :injure(mat) => {
      edit current = @plays.get(mat) else fail Refusal.too_late
      if not current.can_halt() { fail Refusal.too_late }
      current.stop_for(Halt { reason: :injury, minutes_left: diary.injury_minutes })
      @announce(:halted(current.id, :injury))
    }
  }

  @write_down(:changed(change))
}

// Fails with a BadReport if the report doesn't fit the record.
pub fn Evening.reported(self, report: Report) -> Evening {
  require @kind is :real(_)
  claim succeeds == fits(report, @today)
  claim if succeeds {
    carries_on(self, result) and only_adds(report, @today, result.today)
  }

  @after(it => it.take_down(report))
}

fn Evening.take_down(edit self, report: Report) {
  require @kind is :real(_)
  claim succeeds == fits(report, old @today)
  claim if succeeds { only_adds(report, old @today, @today) }

  match report {
    :arrived(teams) => {
      absent = teams.filter(team => @today.arrivals[team] is none)
      if absent.is_empty() { fail BadReport.already_here }
      for team in absent {
        @today.check_in(team)
        @announce(:arrived(team))
      }
    }
    :due(team, minute) => {
      if @today.arrivals[team] is not none { fail BadReport.already_here }
      @due[team] = minute
      @announce(:due(team, minute))
    }
    :score(id, score) => {
      if @today.is_finished(id) { fail BadReport.already_scored }
      if @today.bouts[id] is none or @today.can_withdraw(id) { fail BadReport.not_started }
      @record_result(id, score)
    }
  }

  @write_down(:reported(report))
}

// Puts a finished match's score right. Fails with a Refusal if the record won't take the score.
pub fn Evening.corrected(self, id: MatchId, score: Score) -> Evening {
  require @kind is :real(_)
  claim succeeds == @today.can_correct(id, score)
  claim if succeeds {
    carries_on(self, result) and day.only_rescores(@today, result.today, id, score)
  }

  @after(it => it.correct(id, score))
}

fn Evening.correct(edit self, id: MatchId, score: Score) {
  require @kind is :real(_)
  claim succeeds == (old @today).can_correct(id, score)
  claim if succeeds { day.only_rescores(old @today, @today, id, score) }

  before = copy @today
  @today.correct(id, score)
  @in_message.retain(other => @today.bouts[other] is not none)
  @needs = needs.of_all(@today)

  // As in `carry_out`, no mat may wait for a match that isn't settled.
  @orders.lined_up.retain((_, kept) => @today.teams(kept) is not none)

  was = before.bouts[id]?.finish?.score else panic("a match that's corrected had a score")
  @announce(:corrected(id, @today.bouts[id] else panic("it's still on the record"), was))
  @announce_places(before)
  for other, entry in before.bouts {
    if entry is not none and @today.bouts[other] is none { @announce(:withdrawn(other)) }
  }

  @write_down(:corrected(id, score))
}

pub fn Evening.diary(self) -> Diary {
  :simulated(setup) = @kind else panic("only a simulated evening has a diary")
  Diary { setup, changes: @changes, now: @today.now }
}

// Runs an evening again from its diary. A change that can't be made is passed over, since a saved
// diary may have come from another version of the page.
pub fn replay(kept: Diary) -> Evening {
  var evening = Evening(kept.setup)
  for entry in kept.changes {
    evening.run_until(entry.at)
    evening = evening.changed(entry.change) catch _ { continue }
  }

  evening.run_until(kept.now)
  evening
}

pub fn Evening.journal(self) -> Journal? {
  :real(own) = @kind else return none
  Journal {
    sheet: own,
    lines: @lines,
    now: @today.now,
    deed_count: @deed_count,
    in_message: @in_message,
  }
}

// Brings a real evening back, and makes no call of its own. Each line goes through Day again, and
// one that's refused is passed over, as in `replay`.
pub fn restore(kept: Journal) -> Evening {
  claim result.kind == :real(kept.sheet) and result.today.now >= kept.now
  claim if kept.sheet.set_up <= kept.now and kept.lines.all(line => line.at <= kept.now) {
    result.today.now == kept.now
  }

  var evening = Evening.real(kept.sheet)
  for line in kept.lines {
    evening.today.advance_to(line.at)
    var next = copy evening
    next.enter(line.event) catch _ { continue }
    evening = next
  }

  evening.today.advance_to(kept.now)
  evening.deed_count = kept.deed_count
  evening.in_message =
    kept.in_message.filter(id => evening.today.bouts[id] is some(bout) and bout.finish is none)
  evening
}

// Does again what a line of the journal says was done.
fn Evening.enter(edit self, event: Event) {
  require @kind is :real(_)
  claim @today.now == old @today.now
  claim event is :corrected(_, _) or day.keeps_results(old @today.bouts, @today.bouts)

  match event {
    :called(mat, id) => @call_by_plan(id, mat)
    :changed(change) => @carry_out(change)
    :reported(report) => @take_down(report)
    :corrected(id, score) => @correct(id, score)
  }
}
