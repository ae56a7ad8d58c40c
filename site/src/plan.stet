// Lays out the rest of the evening on the mats. The console makes the calls that the plan has for
// the present minute, so what it shows and what it does come from the same place.
import ./day { Day, Mat, Minute }
import ./draw { MatchId, TeamId, match_count, team_count }
import ./needs { Needs, Stakes }

// What the organizer has asked for.
pub data Orders {
  // A mat waits for the match that's lined up for it, and that match's teams play no other first.
  lined_up: Map<Mat, MatchId> = Map(),
  held_until: Map<MatchId, Minute> = Map(),
}

pub fn Orders.is_holding(self, id: MatchId, minute: Minute) -> Bool {
  @held_until.get(id) is some(until) and minute < until
}

pub fn Orders.mat_for(self, id: MatchId) -> Mat? {
  Mat.all.first_where(mat => @lined_up.get(mat) == id)
}

pub fn Orders.covers(self, id: MatchId, minute: Minute) -> Bool {
  @is_holding(id, minute) or @mat_for(id) is not none
}

pub fn Orders.forget(edit self, id: MatchId) {
  @lined_up.retain((_, kept) => kept != id)
  _ = @held_until.swap_remove(id)
}

// Guesses at what nobody knows yet.
pub data Timings {
  // For each match, the minutes until its final whistle: from now if it's on, or else from its
  // call.
  durations: List<Int>,
  // For each team that isn't here, when it will be.
  arrivals: List<Minute>,
}

pub data Booking { key id: MatchId, mat: Mat, start: Minute, end: Minute }

// A booking for every match, by its number. Those that are over have their real times.
pub data Plan { bookings: List<Booking> }

// The plan has each match that's under way on its own mat, with at least a minute to go.
pub fn Plan.follows(self, today: Day) -> Bool {
  @bookings.size == match_count and every id, entry in today.bouts {
    entry is none
      or entry?.finish is not none
      or entry?.mat == @bookings[id].mat and today.now < @bookings[id].end
  }
}

pub fn Plan.finish(self) -> Minute { @bookings.map(booking => booking.end).max() else 0 }

// The matches that haven't been called, in the order that they will be.
pub fn Plan.waiting(self, today: Day) -> List<Booking> {
  @bookings.filter(it => today.bouts[it.id] is none).sorted_by(it => (it.start, Int(it.mat)))
}

// A plan that's partly made.
type Draft {
  rest: Int,
  bookings: List<Booking?> = List.filled(match_count, none),
  waiting: List<MatchId> = [],
  mat_free_at: List<Minute> = List.filled(Mat.all.size, 0),
  team_ready_at: List<Minute> = List.filled(team_count, 0),
  matches_left: List<Int>,
}
  claim @bookings.size == match_count

// The matches that have been called are booked as they are, and aren't booked again.
spec fn Draft.follows(self, today: Day) -> Bool {
  (every id in @waiting { today.bouts[id] is none })
    and every id in 0..match_count { @has_running(today, id) }
}

spec fn Draft.has_running(self, today: Day, id: MatchId) -> Bool {
  if today.under_way(id) is some(bout) {
    @bookings[id] is some(booking) and booking.mat == bout.mat and today.now < booking.end
  }
}

// Starts from what has happened. Whatever is still awaited is at least a minute away, even if it's
// overdue, so the calls for the present minute never rest on a guess.
fn Draft.new(today: Day, all: [Needs], timings: Timings) -> Draft {
  claim result.follows(today)

  var draft = Draft { rest: today.rest, matches_left: needs.matches_left(today, all) }
  for team, arrival in today.arrivals {
    draft.team_ready_at[team] = arrival else max(timings.arrivals[team], today.now + 1)
  }

  for id, entry in today.bouts {
    if entry is some(bout) {
      end = bout.finish?.at else (today.now + max(timings.durations[id], 1))
      draft.record(Booking { id, mat: bout.mat, start: bout.called, end }, all[id].teams)
    } else {
      draft.waiting.push(id)
    }
  }

  draft
}

fn Draft.record(edit self, booking: Booking, teams: [TeamId]) {
  @bookings[booking.id] = booking
  @mat_free_at[Int(booking.mat)] = max(@mat_free_at[Int(booking.mat)], booking.end)
  for team in teams {
    @team_ready_at[team] = max(@team_ready_at[team], booking.end + @rest)
  }
}

fn Draft.book(edit self, booking: Booking, teams: [TeamId]) {
  claim every id in @waiting { (old @waiting).has(id) }
  claim every id in 0..match_count { id == booking.id or @bookings[id] == old @bookings[id] }

  @record(booking, teams)
  @waiting.retain(id => id != booking.id)
  for team in teams { @matches_left[team] -= 1 }
}

// A side that isn't settled could go to any team in its feeders, so the match waits out a full
// rest after every one of them.
fn Draft.is_ready(self, wanted: Needs, minute: Minute) -> Bool {
  wanted.teams.all(team => @team_ready_at[team] <= minute)
    and wanted.feeders.all(id => @bookings[id] is some(feeder) and feeder.end + @rest <= minute)
}

// Whether a match would use a team that's being kept for one that the organizer has lined up.
fn Draft.is_spoken_for(self, id: MatchId, all: [Needs], orders: Orders) -> Bool {
  orders.lined_up.any(
    (_, kept) => @bookings[kept] is none and all[kept].teams.any(team => all[id].teams.has(team))
  )
}

// The match for a free mat: the organizer's choice if there is one, or else the ready match that
// the most depends on. Of equals, the earlier in the programme goes first.
fn Draft.choose(self, mat: Mat, minute: Minute, all: [Needs], orders: Orders) -> MatchId? {
  claim if result is some(id) { @bookings[id] is none or @waiting.has(id) }

  if orders.lined_up.get(mat) is some(id) and @bookings[id] is none {
    return if @is_ready(all[id], minute) { id } else { none }
  }

  var best: (Stakes, MatchId)? = none
  for id in @waiting {
    if not @is_ready(all[id], minute) or @is_spoken_for(id, all, orders) { continue }
    if orders.is_holding(id, minute) { continue }
    stakes = all[id].stakes(@matches_left)
    if best is none or best is some((highest, _)) and stakes > highest { best = (stakes, id) }
  }

  (try best).1
}

pub fn make(today: Day, all: [Needs], orders: Orders, timings: Timings) -> Plan {
  claim result.follows(today)

  var draft = Draft(today, all, timings), minute = today.now
  while not draft.waiting.is_empty() {
    invariant draft.follows(today)

    for mat in Mat.all {
      if draft.mat_free_at[Int(mat)] > minute { continue }
      id = draft.choose(mat, minute, all, orders) else continue
      end = minute + timings.durations[id]
      draft.book(Booking { id, mat, start: minute, end }, all[id].teams)
    }

    minute = max(minute + 1, draft.mat_free_at.min() else 0)
  }

  Plan { bookings: draft.bookings.map(booking => booking else panic("no match is left waiting")) }
}
