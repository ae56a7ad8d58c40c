// Where each team is, and when it should start to warm up. A team whose next match isn't settled
// warms up for the earliest call that some result could bring it.
import ./day { Bout, Day, Mat, Minute }
import ./draw { MatchId, Side, TeamId, team_count }
import ./earliest { Call, Calls }
import ./evening { Evening }
import ./plan { Booking, Plan }
import ./pool

pub const warm_up_minutes = 10

// Whether a side is a team's, or could yet be.
fn could_take(today: Day, team: TeamId, side: Side) -> Bool {
  claim if today.entrant(side) is some(holder) { result == (holder == team) }

  // A team's range of places may span one that's settled, as when it can only be first or third.
  if today.entrant(side) is some(holder) { return holder == team }
  match side {
    :team(_) => false
    :place(group, place) => {
      if draw.pool_of(team) != group { return false }
      reach = pool.reach(today.results(group), team % pool.seat_count)
      reach.best <= place <= reach.worst
    }
    :winner(id) => side_for(today, team, id) is not none
  }
}

fn side_for(today: Day, team: TeamId, id: MatchId) -> Side? {
  (home, away) = draw.sides(id)
  [home, away].first_where(side => could_take(today, team, side))
}

pub data Next {
  booking: Booking,
  warm_up: Minute,
  // The side that the team has still to earn. It's none if the team is sure to be in the match.
  depends_on: Side?,
  // Until both sides are settled, the warm-up goes by the earliest call, and not by the booking.
  is_earliest: Bool = false,
}

pub type Status =
  | on_bus(due: Minute)
  // These two are for a team that's absent from a real evening.
  | awaited(due: Minute)
  | overdue(due: Minute)
  | playing(Mat)
  | resting(until: Minute)
  | ready
  | out
  | champions

pub data Notice { key team: TeamId, status: Status, next: Next? }

// Where the notice says that a team is, the record, the buses and the mats agree.
spec fn is_placed_rightly(current: Evening, notice: Notice) -> Bool {
  (notice.status is :on_bus(_) | :awaited(_) | :overdue(_))
      == (current.today.arrivals[notice.team] is none)
    and (if notice.status is :on_bus(due) {
      any bus in current.buses() {
        bus.team == notice.team and due == bus.due(current.today.now)
      }
    })
    and (if notice.status is :awaited(due) | :overdue(due) {
      current.kind is :real(_) and due == current.due(notice.team)
    })
    and every mat: Mat {
      (notice.status == :playing(mat))
        == (current.today.on_mat(mat) is some(id)
          and current.today.bouts[id] is some(bout)
          and day.plays_in(notice.team, bout))
    }
}

// The word beside a team, such as "Ready", is true of the record.
spec fn is_labeled_rightly(today: Day, notice: Notice) -> Bool {
  match notice.status {
    :ready => today.is_fit(notice.team)
    :resting(until) => today.now < until and today.rested_at(notice.team) == until
    :champions => today.bouts[draw.final_match]?.winner() == notice.team
    :out => notice.next is none and today.bouts[draw.final_match]?.winner() != notice.team
    :on_bus(due) => today.now < due
    :awaited(due) => today.now <= due
    :overdue(due) => due < today.now
    :playing(_) => true
  }
}

// When a team will be off its bus or its mat, as far as the organizer knows.
spec fn free_from(current: Evening, likely: Plan, status: Status) -> Minute {
  match status {
    :on_bus(due) => due
    :awaited(due) => max(due, current.today.now + 1)
    :overdue(_) => current.today.now + 10
    :playing(mat) if current.today.on_mat(mat) is some(id) => likely.bookings[id].end
    else => current.today.now
  }
}

// No warm-up starts before its team is free. One for a settled match starts ten minutes before the
// call, or as soon after that as it can.
spec fn is_timed_rightly(next: Next, free: Minute) -> Bool {
  next.warm_up >= free and (next.is_earliest or next.warm_up == max(next.booking.start - 10, free))
}

// A row that isn't marked goes by the timeline's own booking, of a match that's still to be called.
spec fn is_from_timeline(today: Day, likely: Plan, next: Next) -> Bool {
  next.is_earliest or likely.bookings.has(next.booking) and today.bouts[next.booking.id] is none
}

// No team is sent to a match by way of a side that's settled on another.
spec fn is_open_to(today: Day, team: TeamId, next: Next) -> Bool {
  (if next.depends_on is some(side) and today.entrant(side) is some(holder) { holder == team })
    and (if not next.is_earliest and today.teams(next.booking.id) is some((home, away)) {
      team == home or team == away
    })
}

// The page says "Now" once a warm-up's minute has come. No team reads that on a bus or a mat.
spec fn is_harmless(today: Day, notice: Notice) -> Bool {
  if notice.next is some(next) and next.warm_up <= today.now {
    today.arrivals[notice.team] is not none and every id in 0..draw.match_count {
      if today.under_way(id) is some(bout) { not day.plays_in(notice.team, bout) }
    }
  }
}

fn next_match(
  current: Evening,
  waiting: [Booking],
  calls: Calls,
  team: TeamId,
  free_at: Minute,
) -> Next? {
  claim if result is some(next) { is_timed_rightly(next, free_at) }
  claim if result is some(next) { is_open_to(current.today, team, next) }
  claim if result is some(next) { next.is_earliest or waiting.has(next.booking) }

  first = try waiting.first_where(it => side_for(current.today, team, it.id) is not none)
  is_earliest = not current.needs[first.id].feeders.is_empty()

  // A team has no earliest call if its pool's table allows it a place that no score really gives
  // it. The plan's time then stands.
  var call = Call { booking: first, at: first.start }
  if is_earliest and calls.get(team) is some(soonest) { call = soonest }
  id = call.booking.id
  Next {
    booking: call.booking,
    warm_up: max(call.at - warm_up_minutes, free_at),
    depends_on: if current.needs[id].teams.has(team) {
      none
    } else {
      side_for(current.today, team, id)
    },
    is_earliest,
  }
}

fn notice_for(
  current: Evening,
  likely: Plan,
  waiting: [Booking],
  calls: Calls,
  team: TeamId,
) -> Notice {
  proved require likely.follows(current.today)
  claim result.team == team and is_placed_rightly(current, result)
  claim if result.next is some(next) {
    is_timed_rightly(next, free_from(current, likely, result.status))
  }

  claim is_labeled_rightly(current.today, result)
  claim is_harmless(current.today, result)
  claim if result.next is some(next) { is_open_to(current.today, team, next) }
  claim if result.next is some(next) { next.is_earliest or waiting.has(next.booking) }

  today = current.today
  if current.buses().first_where(bus => bus.team == team) is some(bus) {
    due = bus.due(today.now)
    return Notice {
      team,
      status: :on_bus(due),
      next: next_match(current, waiting, calls, team, due),
    }
  }

  if today.arrivals[team] is none {
    due = current.due(team)
    return Notice {
      team,
      status: if current.is_overdue(team) { :overdue(due) } else { :awaited(due) },
      next: next_match(current, waiting, calls, team, current.expected_at(team)),
    }
  }

  if today.find_current(bout => bout.has(team)) is some(id) {
    booking = likely.bookings[id]
    next = next_match(current, waiting, calls, team, booking.end)
    return Notice { team, status: :playing(booking.mat), next }
  }

  next = next_match(current, waiting, calls, team, today.now)
  status: Status = if next is none {
    if today.entrant(:winner(draw.final_match)) == team { :champions } else { :out }
  } else if today.hindrance(team) is some(:resting(_, until)) {
    :resting(until)
  } else {
    :ready
  }

  Notice { team, status, next }
}

// A notice for every team, by its number.
pub fn notices(current: Evening, likely: Plan) -> List<Notice> {
  require likely.follows(current.today)
  claim result.size == team_count
  claim every team, notice in result { notice.team == team and is_placed_rightly(current, notice) }
  claim every notice in result {
    if notice.next is some(next) {
      is_timed_rightly(next, free_from(current, likely, notice.status))
    }
  }

  claim every notice in result { is_labeled_rightly(current.today, notice) }
  claim every notice in result { is_harmless(current.today, notice) }
  claim every notice in result {
    if notice.next is some(next) { is_open_to(current.today, notice.team, next) }
  }

  claim every notice in result {
    if notice.next is some(next) { is_from_timeline(current.today, likely, next) }
  }

  waiting = likely.waiting(current.today)

  // The search is slowest early in the evening, when every team has a settled match to go by.
  settled = waiting.filter(it => current.needs[it.id].feeders.is_empty())
  booked = Set.of(settled.flat_map(it => current.needs[it.id].teams))
  calls = if booked.size == team_count { Calls() } else { earliest.calls(current, likely) }
  List.filled_by(team_count, team => notice_for(current, likely, waiting, calls, team))
}

// Every call that a team has on the one record is on the other too.
spec fn keeps_calls(one: Day, other: Day, team: TeamId) -> Bool {
  every id in 0..draw.match_count {
    if one.bouts[id] is some(bout) and day.plays_in(team, bout) {
      other.bouts[id] is some(same) and day.is_same_call(bout, same)
    }
  }
}

// A team that has gained or lost a call has no figure. Every other has how far its time has moved.
spec fn figure(earlier: Day, was: Notice, today: Day, now: Notice, team: TeamId) -> Int? {
  if keeps_calls(earlier, today, team)
      and keeps_calls(today, earlier, team)
      and was.next is some(from)
      and now.next is some(to)
      and to.warm_up != from.warm_up {
    to.warm_up - from.warm_up
  } else {
    none
  }
}

// A team's call to a match, apart from how that has ended.
fn call_of(entry: Bout?, team: TeamId) -> Bout? {
  if entry is some(bout) and bout.has(team) { Bout { ..bout, finish: none } } else { none }
}

fn has_same_calls(earlier: Day, today: Day, team: TeamId) -> Bool {
  claim result == (keeps_calls(earlier, today, team) and keeps_calls(today, earlier, team))

  every id in 0..draw.match_count {
    call_of(today.bouts[id], team) == call_of(earlier.bouts[id], team)
  }
}

// How many minutes later each team's warm-up is after a change, for those whose time has moved. A
// team that the change has called or sent back is left out, since its two warm-ups are for
// different matches.
pub fn shifts(earlier: Day, before: [Notice], today: Day, after: [Notice]) -> Map<TeamId, Int> {
  require before.size == team_count and after.size == team_count
  claim every team in 0..team_count {
    result.get(team) == figure(earlier, before[team], today, after[team], team)
  }

  var moved = Map<TeamId, Int>()
  for team, notice in after {
    invariant every done in 0..team {
      moved.get(done) == figure(earlier, before[done], today, after[done], done)
    }

    invariant every done, _ in moved { done < team }

    if not has_same_calls(earlier, today, team) { continue }
    if notice.next is some(now) and before[team].next is some(was) and now.warm_up != was.warm_up {
      moved[team] = now.warm_up - was.warm_up
    }
  }

  moved
}
