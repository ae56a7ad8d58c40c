// Runs an evening: the simulated hall or the organizer says what happens, the plan proposes calls,
// and Day has the last word on each. This file has what both kinds of evening do, and its two parts
// have the rest.
import ./day { Bout, Day, Mat, Minute, Referee, Refusal, Score }
import ./diary { Change, Diary, Entry, Setup }
import ./draw { MatchId, Side, TeamId, match_count, team_count }
import ./journal { BadReport, Event, Journal, Line, Report }
import ./kind { Kind }
import ./luck { Bus }
import ./needs { Needs, Stakes }
import ./plan { Orders, Plan, Timings }
import ./play { Halt, Play, Stoppage }
import ./sheet { Sheet }

part simulated_evening, real_evening

pub type Happening =
  | called(MatchId, Bout, Stakes)
  | withdrawn(MatchId)
  | halted(MatchId, Stoppage)
  | tied(MatchId, points: Int)
  | finished(MatchId, Bout)
  | corrected(MatchId, Bout, was: Score)
  | settled(Side, TeamId)
  | reopened(Side)
  | bus_late(TeamId, due: Minute)
  | bus_arrived(TeamId)
  | due(TeamId, Minute)
  | arrived(TeamId)

pub data News { at: Minute, what: Happening }

// Who says what happens, with all that only that kind of evening has.
type Source = simulated(Hall) | real(Desk)

pub type Evening {
  pub readonly kind: Kind,
  pub readonly today: Day,
  // This changes only with a result, and is costly to work out, so it's kept.
  pub readonly needs: List<Needs>,
  pub readonly orders: Orders = Orders {},
  pub readonly news: List<News> = [],
  source: Source,
}
  // Nothing in a real evening is simulated.
  claim (@kind is :real(_)) == (@source is :real(_))
  // What's on a mat is a match that the record has under way there, between the same two teams.
  claim if @source is :simulated(hall) {
    every mat, current in hall.plays {
      @today.under_way(current.id) is some(bout)
        and bout.mat == mat
        and bout.home == current.home.team
        and bout.away == current.away.team
    }
  }
  // Every simulated match that the record has under way is on its mat.
  claim every id in 0..match_count {
    if @source is :simulated(hall) and @today.under_way(id) is some(bout) {
      hall.plays.get(bout.mat)?.id == id
    }
  }
  // A late team is present from the minute that its own bus arrives, and any other from the start.
  claim every bus in late_buses(@kind) {
    if @today.now < bus.arrives {
      @today.arrivals[bus.team] is none and @source is :simulated(hall) and hall.buses.has(bus)
    } else {
      @today.arrivals[bus.team] == bus.arrives
    }
  }
  claim every team in 0..team_count {
    @kind is :real(_)
      or @today.arrivals[team] == 0
      or any bus in late_buses(@kind) { bus.team == team }
  }
  claim if @source is :simulated(hall) {
    every bus in hall.buses { late_buses(@kind).has(bus) and @today.now < bus.arrives }
  }
  claim if @source is :real(desk) { desk.due.size == team_count }
  // No message calls teams to a match that has been withdrawn or scored.
  claim if @source is :real(desk) {
    every id in desk.in_message { @today.under_way(id) is not none }
  }
  // The record keeps the rest that was agreed, and is never swapped for one that has lost a match.
  claim @today.rest == @kind.rest()
  claim every method { carries_on(old self, self) }
  // Only a correction changes a score. `enter` says so of the other events.
  claim every method except [correct, enter] { day.keeps_results(old @today.bouts, @today.bouts) }

spec fn carries_on(before: Evening, after: Evening) -> Bool {
  after.kind == before.kind
    and after.today.now >= before.today.now
    and (before.kind is :real(_) or day.keeps_results(before.today.bouts, after.today.bouts))
    and day.keeps_whistles(before.today.bouts, after.today.bouts)
    and day.keeps_started(before.today, after.today)
}

// No team has arrived and no match has ended. Any new call is timed from the later record's minute.
spec fn only_adds_calls(before: Day, after: Day) -> Bool {
  after.arrivals == before.arrivals and every id in 0..match_count {
    after.bouts[id] == before.bouts[id]
      or before.bouts[id] is none and after.under_way(id)?.called == after.now
  }
}

spec fn has_same_reports(before: Day, after: Day) -> Bool {
  after.arrivals == before.arrivals
    and every id in 0..match_count { after.bouts[id]?.finish == before.bouts[id]?.finish }
}

pub fn Evening.is_over(self) -> Bool { @today.finished_count() == match_count }

fn Evening.announce(edit self, what: Happening) { @news.push(News { at: @today.now, what }) }

// A match that's over or withdrawn leaves its simulated mat, or the message of calls.
fn Source.keep_under_way(edit self, today: Day) {
  match edit self {
    :simulated(hall) => hall.plays.retain((_, current) => today.is_under_way(current.id))
    :real(desk) => desk.in_message.retain(id => today.is_under_way(id))
  }
}

fn Evening.record_result(edit self, id: MatchId, score: Score) {
  before = copy @today
  @today.finish(id, score)
  @source.keep_under_way(@today)
  @needs = needs.of_all(@today)
  @announce(:finished(id, @today.bouts[id] else panic("a match that finishes was called")))
  @announce_places(before)
}

fn Evening.announce_places(edit self, before: Day) {
  for side in draw.qualifying_places() {
    holder = @today.entrant(side)
    if holder == before.entrant(side) { continue }
    @announce(if holder is some(team) { :settled(side, team) } else { :reopened(side) })
  }
}

// How much depends on a match that hasn't been called.
pub fn Evening.stakes(self, id: MatchId) -> Stakes {
  @needs[id].stakes(needs.matches_left(@today, @needs))
}

// Guesses from what the organizer can see. `overrun` is how far a whole match would run over. A
// simulated one that's under way gets the share of that which it has left to play. A real one gets
// all of it, since the console isn't told of its stoppages.
pub fn Evening.timings(self, overrun: pure fn(MatchId) -> Int) -> Timings {
  var durations = List.filled_by(match_count, id => @kind.match_minutes() + overrun(id))
  var arrivals = List.filled(team_count, 0)
  match @source {
    :simulated(hall) => {
      for bus in hall.buses { arrivals[bus.team] = bus.due(@today.now) }
      for _, current in hall.plays {
        left = current.scheduled_left()
        stopped_for = current.halt?.minutes_left else 0
        share = overrun(current.id) * left / play.scheduled_minutes
        durations[current.id] = left + stopped_for + share
      }
    }
    :real(_) => {
      for team in 0..team_count { arrivals[team] = @expected_at(team) }
      for id, entry in @today.bouts {
        if entry is some(bout) and bout.finish is none { durations[id] -= @today.now - bout.called }
      }
    }
  }

  Timings { durations, arrivals }
}

pub fn Evening.plan_with(self, timings: Timings) -> Plan {
  plan.make(@today, @needs, @orders, timings)
}

// The plan if every match from here on overruns by the usual amount.
pub fn Evening.steady_plan(self) -> Plan {
  overrun = @kind.luck().allowance()
  @plan_with(@timings(_ => overrun))
}

fn Evening.make_calls(edit self) {
  claim @today.now == old @today.now and only_adds_calls(old @today, @today)
  claim @in_message() == old @in_message()

  if Mat.all.all(mat => @today.on_mat(mat) is not none) { return }
  for booking in @steady_plan().waiting(@today).filter(it => it.start == @today.now) {
    invariant @today.now == old @today.now and only_adds_calls(old @today, @today)

    @call_by_plan(booking.id, booking.mat) catch refusal {
      panic("the plan broke a rule: {refusal}")
    }
  }
}

fn Evening.call_by_plan(edit self, id: MatchId, mat: Mat) {
  claim @today.now == old @today.now and only_adds_calls(old @today, @today)
  claim @in_message() == old @in_message()

  @call(id, mat)
  @write_down(:called(mat, id))
}

// Keeps what it takes to bring the evening back. A simulated one needs only its changes, since it
// makes the same calls whenever it's run.
fn Evening.write_down(edit self, event: Event) {
  at = @today.now
  match edit @source {
    :simulated(hall) => if event is :changed(change) { hall.changes.push(Entry { at, change }) }
    :real(desk) => {
      desk.lines.push(Line { at, event })
      desk.deed_count += Int(event is not :called(_, _))
    }
  }
}

// The organizer's changes to the calls, in order.
pub fn Evening.changes(self) -> List<Entry> {
  match @source {
    :simulated(hall) => hall.changes
    :real(desk) => desk.lines.filter_map(line => if line.event is :changed(change) {
      Entry { at: line.at, change }
    } else {
      none
    })
  }
}

fn Evening.call(edit self, id: MatchId, mat: Mat) {
  at_stake = @stakes(id)
  @today.call(id, mat, @freshest_referee())
  bout = copy @today.bouts[id] else panic("the call was accepted")
  if @kind is :simulated(setup) {
    @source.hall().plays[mat] = Play(setup.seed, id, bout.home, bout.away)
  }

  @orders.forget(id)
  @announce(:called(id, bout, at_stake))
}

// The referee who has been off the mats for longest. With four for three mats, one always is off.
fn Evening.freshest_referee(self) -> Referee {
  var off_since = List.filled(Referee.all.size, -1)
  for entry in @today.bouts {
    bout = entry else continue
    at = Int(bout.referee)
    off_since[at] = max(off_since[at], bout.finish?.at else Int.max_value())
  }

  Referee.all.min_by(referee => off_since[Int(referee)]) else panic("there are referees")
}

fn Evening.withdraw(edit self, id: MatchId) {
  @today.withdraw(id)
  @source.keep_under_way(@today)
  @announce(:withdrawn(id))
}

// The evening as it would be after a deed of the organizer's, and the calls that follow from it.
// The deed is done to a copy, so that no part of one that fails is left.
fn Evening.after<E>(self, deed: pure fn(edit Evening) fails E) -> Evening fails E {
  var next = copy self
  deed(edit next)
  next.make_calls()
  next
}

// Fails with a Refusal if the change can't be made.
pub fn Evening.changed(self, change: Change) -> Evening {
  claim if succeeds { carries_on(self, result) and result.today.now == @today.now }
  claim if succeeds { has_same_reports(@today, result.today) }

  @after(it => it.carry_out(change))
}

fn Evening.carry_out(edit self, change: Change) {
  claim @today.now == old @today.now and has_same_reports(old @today, @today)

  match change {
    :call_instead(mat, id) => {
      @withdraw(@today.on_mat(mat) else fail Refusal.too_late)
      @call(id, mat)
    }
    :line_up(mat, id) => {
      if @today.bouts[id] is not none { fail Refusal.already_called }

      // A mat that waited for an unsettled match might be the one that's needed to settle it.
      if @today.teams(id) is none { fail Refusal.unsettled }
      @orders.forget(id)
      @orders.lined_up[mat] = id
    }
    :hold(id) => {
      if @today.bouts[id] is not none { @withdraw(id) }
      @orders.forget(id)
      @orders.held_until[id] = @today.now + diary.hold_minutes
    }
    :release(id) => @orders.forget(id)
    :injure(mat) => @injure(mat)
  }

  @write_down(:changed(change))
}
