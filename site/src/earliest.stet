// The earliest call that some result could bring a team, to a match with a side that isn't settled.
// The plan leaves a rest after every match that decides a side, but teams that sat those out can be
// called as soon as they end. Here the deciding matches end when the plan says, and anyone may win.
import ./day { Day, Mat, Minute }
import ./draw { MatchId, PoolId, Side, TeamId }
import ./evening { Evening }
import ./plan { Booking, Plan }
import ./pool

// A team that some result could give a side, and the first minute at which it could take it.
data Contender { team: TeamId, from: Minute }

// A place can be settled before its pool is over, so this tries each final whistle in turn.
fn pool_contenders(today: Day, likely: Plan, group: PoolId, place: Int) -> List<Contender> {
  results = today.results(group)
  ends = pool.games.map(game => likely.bookings[draw.match_in(group, game)].end)
  var found = List<Contender>()
  for from in ends.filter(end => end > today.now).sorted() {
    coming = pool.games.filter(game => today.now < ends[game] <= from)
    for seat in 0..pool.seat_count {
      team = draw.team_in(group, seat)
      if not found.any(it => it.team == team) and pool.could_settle(results, coming, seat, place) {
        found.push(Contender { team, from })
      }
    }
  }

  found
}

// The contenders for each side of the knockout.
fn contenders(today: Day, likely: Plan) -> Map<Side, List<Contender>> {
  var all = Map<Side, List<Contender>>()
  for id in draw.pool_match_count..draw.match_count {
    (home, away) = draw.sides(id)
    for side in [home, away] {
      if today.entrant(side) is some(team) {
        all[side] = [Contender { team, from: today.now }]
      } else if side is :place(group, place) {
        all[side] = pool_contenders(today, likely, group, place)
      }
    }

    rested = likely.bookings[id].end + today.rest
    all[:winner(id)] = (all[home] + all[away]).map(it => Contender { ..it, from: rested })
  }

  all
}

// The first minute at which both teams of a pool match could be out, if that's before its call.
fn both_out_from(today: Day, likely: Plan, booking: Booking) -> Minute? {
  group = booking.id / pool.game_count
  ends = pool.games.map(game => likely.bookings[draw.match_in(group, game)].end)
  for from in [today.now] + ends.filter(end => today.now < end <= booking.start).sorted() {
    coming = pool.games.filter(game => today.now < ends[game] <= from)
    if pool.could_both_be_out(today.results(group), coming, booking.id % pool.game_count) {
      return from
    }
  }

  none
}

// Goes through the rest of the evening a minute at a time.
type Search {
  current: read Evening,
  likely: read Plan,
  contenders: Map<Side, List<Contender>>,
  both_out_from: List<Minute?>,
  // The matches that could by now have been called ahead of the plan, and how soon.
  sooner: Map<MatchId, Minute> = Map(),
}

fn Search.could_fill(self, side: Side, minute: Minute) -> Bool {
  @contenders[side].any(it => it.from <= minute)
}

// Whether a pool match could have nothing left to decide by this minute, and so give way to others.
fn Search.could_be_moot(self, id: MatchId, minute: Minute) -> Bool {
  if id >= draw.pool_match_count { return false }
  if @both_out_from[id] is some(from) and from <= minute { return true }
  [1, 2].all(place => @could_fill(:place(id / pool.game_count, place), minute))
}

// The bookings that would come before a call at this minute, whoever wins. The console keeps to the
// plan until a result lets it call something else. After that, a booking is sure of its turn only
// if it's lined up, or outranks this match by being earlier in the programme and not moot.
fn Search.ahead_of(self, id: MatchId, minute: Minute) -> List<Booking> {
  now = @current.today.now
  var as_planned_until = minute
  for other, call in @sooner {
    if other != id { as_planned_until = min(as_planned_until, call) }
  }

  for it in @likely.bookings {
    if @could_be_moot(it.id, it.start) and not @could_be_moot(it.id, now) {
      as_planned_until = min(as_planned_until, it.start)
    }
  }

  @likely.bookings
    .filter(
      it => it.start < as_planned_until
        or @current.orders.mat_for(it.id) is not none
        or it.start <= minute and it.id < id and not @could_be_moot(it.id, it.start)
    )
    .map(it => Booking { ..it, end: (@sooner.get(it.id) else it.start) + it.end - it.start })
}

// The teams that could take a side at this minute, rested from the matches that earned it and from
// any that are ahead. A team has to play to earn a side, so it's present too.
fn Search.ready_for(self, side: Side, minute: Minute, ahead: [Booking]) -> List<TeamId> {
  var ready = List<TeamId>()
  for Contender { team, from } in @contenders[side] {
    played = @likely.bookings.filter(it => it.end <= from) + ahead
    own = played.filter(it => @current.needs[it.id].teams.has(team))
    if from <= minute and own.all(it => it.end + @current.today.rest <= minute) { ready.push(team) }
  }

  ready
}

// The teams that could be called to a match at this minute.
fn Search.callable(self, id: MatchId, minute: Minute) -> List<TeamId> {
  (home, away) = draw.sides(id)
  if not @could_fill(home, minute) or not @could_fill(away, minute) { return [] }
  if @current.orders.is_holding(id, minute) { return [] }
  ahead = @ahead_of(id, minute)
  if Mat.all.all(mat => ahead.any(it => it.mat == mat and minute < it.end)) { return [] }
  (homes, aways) = (@ready_for(home, minute, ahead), @ready_for(away, minute, ahead))
  if homes.is_empty() or aways.is_empty() { [] } else { homes + aways }
}

// The match as the plan has it, and when it could be called.
pub data Call { booking: Booking, at: Minute }
pub type Calls = Map<TeamId, Call>

// For each team that could be in a match that isn't settled, the soonest call to one.
pub fn calls(current: Evening, likely: Plan) -> Calls {
  unsettled =
    likely.waiting(current.today).filter(it => not current.needs[it.id].feeders.is_empty())
  var search = Search {
    current,
    likely,
    contenders: contenders(current.today, likely),
    both_out_from: likely.bookings[..draw.pool_match_count].map(
      it => both_out_from(current.today, likely, it)
    ),
  }

  var found = Calls()
  for minute in current.today.now + 1..likely.finish() {
    for booking in unsettled {
      if booking.start < minute { continue }
      for team in search.callable(booking.id, minute) {
        _ = found.get_or_insert(team, Call { booking, at: minute })
        if minute < booking.start { _ = search.sooner.get_or_insert(booking.id, minute) }
      }
    }
  }

  found
}
