// The record of the evening: who has arrived, and which matches have been called and played.
// The tournament's rules are claims on Day, so nothing that's built on it can break them.
import json { Json }
import ./draw { MatchId, PoolId, Side, TeamId, match_count, team_count }
import ./pool

// Minutes since the evening's start. A real evening can be set up before that.
pub type Minute = Int

pub type Rest = Int where 0 <= it <= 60, "Agree on a rest of 0 to 60 minutes."
pub type Points = Int where 0 <= it <= pool.max_points

// The time between a call and the first whistle, in which the call can still be changed.
pub const walk_on_minutes = 3

pub table Mat | title: Str {
  one         | "Mat 1"
  two         | "Mat 2"
  three       | "Mat 3"
}

pub Mat is Json

pub table Referee | title: Str {
  patil           | "S. Patil"
  shaikh          | "A. Shaikh"
  kamble          | "R. Kamble"
  desai           | "M. Desai"
}

// A tie is played out, so a finished match always has a winner.
pub data Score is Json { home: Points, away: Points } where home != away

pub type BadScore = out_of_range | level

pub fn Score.checked(home: Int, away: Int) -> Score {
  claim succeeds == (0 <= home <= 999 and 0 <= away <= 999 and home != away)
  claim if succeeds { result.home == home and result.away == away }

  (some(first), some(second)) = (Points.of(home), Points.of(away)) else fail BadScore.out_of_range
  if first == second { fail BadScore.level }
  Score { home: first, away: second }
}

pub data Finish { at: Minute, score: Score }

// A match that has been called. It has its teams, its mat and its referee until it finishes.
pub data Bout {
  home: TeamId,
  away: TeamId,
  mat: Mat,
  referee: Referee,
  called: Minute,
  finish: Finish? = none,
}

// The rules are stated with spec functions like this one, so that a slip in the code can't move
// them.
pub spec fn plays_in(team: TeamId, bout: Bout) -> Bool { team == bout.home or team == bout.away }

pub fn Bout.has(self, team: TeamId) -> Bool {
  claim result == plays_in(team, self)

  @home == team or @away == team
}

pub fn Bout.winner(self) -> TeamId? {
  claim every team: TeamId { (result == team) == has_won(self, team) }

  score = (try @finish).score
  if score.home > score.away { @home } else { @away }
}

// There's an entry for each match, which is none until it's called.
type Bouts = List<Bout?> where it.size == match_count
type Arrivals = List<Minute?> where it.size == team_count

fn margin_of(bout: Bout?) -> pool.Margin? {
  claim match bout?.finish {
    some(end) => result is some(margin) and end.score.home == end.score.away + margin
    none => result is none
  }

  score = (try (try bout).finish).score
  score.home - score.away
}

fn results_of(bouts: Bouts, group: PoolId) -> pool.Results {
  claim every game in 0..pool.game_count { result[game] == margin_of(bouts[group * 6 + game]) }

  List.filled_by(pool.game_count, game => margin_of(bouts[draw.match_in(group, game)]))
}

spec fn has_won(bout: Bout, team: TeamId) -> Bool {
  bout.finish is some(end)
    and (team == bout.home and end.score.home > end.score.away
      or team == bout.away and end.score.away > end.score.home)
}

// This side belongs to this team, whatever happens from here on.
spec fn is_settled(bouts: Bouts, side: Side, team: TeamId) -> Bool {
  opaque
  match side {
    :team(drawn) => drawn == team
    :place(group, place) =>
      team / 4 == group and pool.is_certain(results_of(bouts, group), team % 4, place)
    :winner(id) => bouts[id] is some(bout) and has_won(bout, team)
  }
}

pub spec fn keeps_results(before: Bouts, after: Bouts) -> Bool {
  every id in 0..match_count {
    if before[id]?.finish is not none { after[id] == before[id] }
  }
}

// A match that's over is still there, with the same call and the same final whistle.
pub spec fn keeps_whistles(before: Bouts, after: Bouts) -> Bool {
  every id in 0..match_count {
    if before[id] is some(was) and was.finish is some(end) {
      after[id] is some(bout) and is_same_call(was, bout) and bout.finish?.at == end.at
    }
  }
}

// More results only rule out ways for a pool to end.
proof fn all_stay_settled(before: Bouts, after: Bouts) {
  require keeps_results(before, after)
  claim every side: Side, team: TeamId {
    if is_settled(before, side, team) { is_settled(after, side, team) }
  }
}

spec fn had_arrived(arrivals: Arrivals, team: TeamId, by: Minute) -> Bool {
  arrivals[team] is some(arrival) and arrival <= by
}

spec fn ended_by(bout: Bout, minute: Int) -> Bool { bout.finish is some(end) and end.at <= minute }

spec fn are_apart(a: Bout, b: Bout, gap: Int) -> Bool {
  ended_by(a, b.called - gap) or ended_by(b, a.called - gap)
}

spec fn can_both_be(a: Bout, b: Bout, rest: Int) -> Bool {
  (if plays_in(b.home, a) or plays_in(b.away, a) { are_apart(a, b, rest) })
    and (if a.referee == b.referee or a.mat == b.mat { are_apart(a, b, 0) })
}

// The three minutes are written out, so that they don't follow a slip in `walk_on_minutes`.
spec fn is_walking_on(entry: Bout?, now: Minute) -> Bool {
  entry is some(bout) and bout.finish is none and now - bout.called < 3
}

pub spec fn is_same_call(a: Bout, b: Bout) -> Bool {
  (a.home, a.away, a.mat, a.referee, a.called) == (b.home, b.away, b.mat, b.referee, b.called)
}

// A match that's past its first whistle is still there, with the same teams, mat and referee.
pub spec fn keeps_started(before: Day, after: Day) -> Bool {
  every id, entry in before.bouts {
    if entry is some(was) and not is_walking_on(entry, before.now) {
      after.bouts[id] is some(bout) and is_same_call(was, bout)
    }
  }
}

pub type Day {
  pub readonly now: Minute,
  pub readonly rest: Rest,
  pub readonly arrivals: Arrivals,
  pub readonly bouts: Bouts,
}
  // Both teams of every match that has been called are the ones that the draw settled on.
  claim every id, entry in @bouts {
    if entry is some(bout) {
      is_settled(@bouts, draw.sides(id).0, bout.home)
        and is_settled(@bouts, draw.sides(id).1, bout.away)
    }
  }
  // They were both in the hall when it was called.
  claim every entry in @bouts {
    if entry is some(bout) {
      had_arrived(@arrivals, bout.home, bout.called)
        and had_arrived(@arrivals, bout.away, bout.called)
    }
  }
  // A team's matches have the agreed rest between them, and a referee's or a mat's don't overlap.
  claim every i, first in @bouts {
    every j, second in @bouts {
      if i != j and first is some(a) and second is some(b) { can_both_be(a, b, @rest) }
    }
  }
  // Nothing is called before the start or recorded ahead of the clock, and no match ends before its
  // call.
  claim every arrival in @arrivals {
    if arrival is some(at) { at <= @now }
  }
  claim every entry in @bouts {
    if entry is some(bout) {
      0 <= bout.called <= @now and (if bout.finish is some(end) { bout.called <= end.at <= @now })
    }
  }
  // Only a correction changes a score.
  claim every method except [correct] { keeps_results(old @bouts, @bouts) }
  // A final whistle is never moved or taken back, and nor is the agreed rest.
  claim every method { keeps_whistles(old @bouts, @bouts) and @rest == old @rest }
  // Nor is a call, once its first whistle has blown.
  claim every method { keeps_started(old self, self) }
  // The clock never goes back, and an arrival is never changed.
  claim every method { old @now <= @now }
  claim every method {
    every team, arrival in old @arrivals { arrival is none or @arrivals[team] == arrival }
  }

pub spec fn Day.under_way(self, id: MatchId) -> Bout? {
  if @bouts[id] is some(bout) and bout.finish is none { bout } else { none }
}

// The harm that the rules are there to prevent, said without their helpers.
pub proof fn nobody_is_on_two_mats(today: Day, first: MatchId, second: MatchId) {
  require first != second
  claim if today.under_way(first) is some(a) and today.under_way(second) is some(b) {
    a.mat != b.mat
      and a.referee != b.referee
      and a.home != b.home
      and a.home != b.away
      and a.away != b.home
      and a.away != b.away
  }
}

pub proof fn nobody_is_called_tired(today: Day, first: MatchId, second: MatchId, team: TeamId) {
  require first != second
  claim if today.bouts[first] is some(a) and today.bouts[second] is some(b) {
    if (team == a.home or team == a.away)
        and (team == b.home or team == b.away)
        and a.called < b.called {
      a.finish is some(end) and b.called - end.at >= today.rest
    }
  }
}

pub fn Day.new(rest: Rest, now: Minute = 0) -> Day {
  claim result.now == now and result.rest == rest
  claim every arrival in result.arrivals { arrival is none }
  claim every entry in result.bouts { entry is none }

  Day { now, rest, arrivals: List.filled(team_count, none), bouts: List.filled(match_count, none) }
}

// Each margin in a pool's table is from the match between the two teams that it's counted for.
pub fn Day.results(self, group: PoolId) -> pool.Results {
  claim every game in 0..pool.game_count {
    if @bouts[group * 6 + game] is some(bout) and bout.finish is some(end) {
      result[game] is some(margin)
        and end.score.home == end.score.away + margin
        and bout.home == group * 4 + pool.pairing(game).0
        and bout.away == group * 4 + pool.pairing(game).1
    } else {
      result[game] is none
    }
  }

  results_of(@bouts, group)
}

spec fn is_decided(bouts: Bouts, side: Side) -> Bool {
  match side {
    :team(_) => true
    :place(group, place) => 1 <= place <= 4
      and every game in 0..6 { bouts[group * 6 + game]?.finish is not none }
    :winner(id) => bouts[id]?.finish is not none
  }
}

fn entrant_of(bouts: Bouts, side: Side) -> TeamId? {
  claim if result is some(team) { is_settled(bouts, side, team) }

  match side {
    :team(team) => team
    :place(group, place) => draw.team_in(group, try pool.holder(results_of(bouts, group), place))
    :winner(id) => (try bouts[id]).winner()
  }
}

// The team that a side belongs to, if it's settled.
pub fn Day.entrant(self, side: Side) -> TeamId? {
  claim if result is some(team) { is_settled(@bouts, side, team) }

  // A side is found as soon as the matches that decide it are over, if not before.
  claim if is_decided(@bouts, side) { result is not none }

  entrant_of(@bouts, side)
}

// A match's two teams, if both are settled.
pub fn Day.teams(self, id: MatchId) -> (TeamId, TeamId)? {
  claim if result is some(both) {
    is_settled(@bouts, draw.sides(id).0, both.0) and is_settled(@bouts, draw.sides(id).1, both.1)
  }

  claim if is_decided(@bouts, draw.sides(id).0) and is_decided(@bouts, draw.sides(id).1) {
    result is not none
  }

  (home, away) = draw.sides(id)
  (try @entrant(home), try @entrant(away))
}

pub fn Day.is_finished(self, id: MatchId) -> Bool {
  claim result == (@bouts[id] is some(bout) and bout.finish is not none)

  @bouts[id]?.finish is not none
}

pub fn Day.is_under_way(self, id: MatchId) -> Bool {
  claim result == (@under_way(id) is not none)

  @bouts[id] is some(bout) and bout.finish is none
}

pub fn Day.finished_count(self) -> Int { @bouts.count(entry => entry?.finish is not none) }

// Finds a match that has been called and hasn't finished.
pub fn Day.find_current(self, is_wanted: pure fn(Bout) -> Bool) -> MatchId? {
  @bouts.find_where(entry => entry is some(bout) and bout.finish is none and is_wanted(bout))
}

pub fn Day.on_mat(self, mat: Mat) -> MatchId? {
  claim every id: MatchId { (result == id) == (@under_way(id)?.mat == mat) }

  @find_current(bout => bout.mat == mat)
}

// When a team's rest from the matches that it has finished is over. It's none if there are none.
pub fn Day.rested_at(self, team: TeamId) -> Minute? {
  claim every entry in @bouts {
    if entry is some(bout) and plays_in(team, bout) and bout.finish is some(end) {
      result is some(rested) and end.at + @rest <= rested
    }
  }

  claim if result is some(rested) {
    any entry in @bouts {
      entry is some(bout) and plays_in(team, bout) and bout.finish?.at == rested - @rest
    }
  }

  var latest: Minute? = none
  for entry in @bouts {
    if entry is some(bout) and bout.has(team) and bout.finish is some(end) {
      latest = max(latest else end.at, end.at)
    }
  }

  (try latest) + @rest
}

pub type Refusal =
  | already_called
  | unsettled
  | absent(TeamId)
  | playing(TeamId)
  | resting(TeamId, until: Minute)
  | mat_in_use
  | referee_in_use
  | too_late
  | before_start
  | no_score
  | same_score
  // This match has started, and a correction would leave it without one of its teams.
  | would_upset(MatchId)

// Why a team can't be called now, if it can't.
pub fn Day.hindrance(self, team: TeamId) -> Refusal? {
  if @arrivals[team] is none { return :absent(team) }
  if @find_current(bout => bout.has(team)) is not none { return :playing(team) }
  if @rested_at(team) is some(until) and @now < until { return :resting(team, until) }
  none
}

pub spec fn Day.is_fit(self, team: TeamId) -> Bool {
  @arrivals[team] is not none and every entry in @bouts {
    if entry is some(bout) and plays_in(team, bout) { ended_by(bout, @now - @rest) }
  }
}

spec fn Day.are_free(self, mat: Mat, referee: Referee) -> Bool {
  every entry in @bouts {
    if entry is some(bout) and bout.finish is none { bout.mat != mat and bout.referee != referee }
  }
}

// Every other match is as it was, and so are the clock and the arrivals.
spec fn changes_only(before: Day, after: Day, id: MatchId) -> Bool {
  after.now == before.now
    and after.arrivals == before.arrivals
    and every other in 0..match_count { other == id or after.bouts[other] == before.bouts[other] }
}

pub fn Day.call(edit self, id: MatchId, mat: Mat, referee: Referee) {
  // A call that the rules allow is never refused.
  claim succeeds
    == (old @bouts[id] is none
      and old @now >= 0
      and (old self).are_free(mat, referee)
      and (old self).teams(id) is some((home, away))
      and (old self).is_fit(home)
      and (old self).is_fit(away))
  claim if fails { identical(self, old self) }
  claim if succeeds {
    @bouts[id] is some(bout)
      and bout == Bout { home: bout.home, away: bout.away, mat, referee, called: @now }
  }

  claim changes_only(old self, self, id)

  if @bouts[id] is not none { fail Refusal.already_called }
  if @now < 0 { fail Refusal.before_start }
  (home, away) = @teams(id) else fail Refusal.unsettled
  if @hindrance(home) is some(refusal) { fail refusal }
  if @hindrance(away) is some(refusal) { fail refusal }
  if @find_current(bout => bout.mat == mat) is not none { fail Refusal.mat_in_use }
  if @find_current(bout => bout.referee == referee) is not none { fail Refusal.referee_in_use }
  @bouts[id] = Bout { home, away, mat, referee, called: @now }
  proof all_stay_settled(old @bouts, @bouts)
}

// Whether a match has been called, and its teams are still walking on.
pub fn Day.can_withdraw(self, id: MatchId) -> Bool {
  claim result == is_walking_on(@bouts[id], @now)

  @bouts[id] is some(bout) and bout.finish is none and @now < bout.called + walk_on_minutes
}

pub fn Day.withdraw(edit self, id: MatchId) {
  claim succeeds == is_walking_on(old @bouts[id], old @now)
  claim if fails { identical(self, old self) } else { @bouts[id] is none }
  claim changes_only(old self, self, id)

  if not @can_withdraw(id) { fail Refusal.too_late }
  @bouts[id] = none
  proof all_stay_settled(old @bouts, @bouts)
}

pub fn Day.finish(edit self, id: MatchId, score: Score) {
  require @bouts[id] is some(bout) and bout.finish is none
  claim old @bouts[id] is some(was)
    and @bouts[id] == Bout { ..was, finish: Finish { at: @now, score } }
  claim changes_only(old self, self, id)

  if edit @bouts[id] is some(bout) { bout.finish = Finish { at: @now, score } }
  proof all_stay_settled(old @bouts, @bouts)
}

fn rescored(bouts: Bouts, id: MatchId, score: Score) -> Bouts {
  var amended: Bouts = copy bouts
  if edit amended[id] is some(bout) and edit bout.finish is some(end) { end.score = score }
  amended
}

spec fn is_in_doubt(bouts: Bouts, side: Side, team: TeamId) -> Bool {
  not is_decided(bouts, side)
    or any other: TeamId { other != team and is_settled(bouts, side, other) }
}

// Whether a match has been called with teams that these results don't settle on.
fn is_upset(bouts: Bouts, id: MatchId) -> Bool {
  claim if result {
    bouts[id] is some(bout)
      and (is_in_doubt(bouts, draw.sides(id).0, bout.home)
        or is_in_doubt(bouts, draw.sides(id).1, bout.away))
  }

  bout = bouts[id] else return false
  (home, away) = draw.sides(id)
  entrant_of(bouts, home) != bout.home or entrant_of(bouts, away) != bout.away
}

pub spec fn Day.can_correct(self, id: MatchId, score: Score) -> Bool {
  @bouts[id]?.finish is some(end) and end.score != score and every other in 0..match_count {
    if is_upset(rescored(@bouts, id, score), other) { is_walking_on(@bouts[other], @now) }
  }
}

// The match has the new score, with its old call and whistle. No other result has changed, and nor
// have the clock and the arrivals.
pub spec fn only_rescores(before: Day, after: Day, id: MatchId, score: Score) -> Bool {
  after.now == before.now
    and after.arrivals == before.arrivals
    and before.bouts[id] is some(was)
    and was.finish is some(end)
    and after.bouts[id] == Bout { ..was, finish: Finish { at: end.at, score } }
    and every other in 0..match_count {
      other == id or after.bouts[other]?.finish == before.bouts[other]?.finish
    }
}

// Changes a finished match's score, and withdraws any call that rested on the old one.
pub fn Day.correct(edit self, id: MatchId, score: Score) {
  claim succeeds == (old self).can_correct(id, score)
  claim if fails { identical(self, old self) } else { only_rescores(old self, self, id, score) }
  claim every other in 0..match_count {
    other == id
      or @bouts[other] == old @bouts[other]
      or @bouts[other] is none and is_upset(rescored(old @bouts, id, score), other)
  }

  // No pool match ever stands in the way of a correction, or loses its call to one.
  claim if fails Refusal.would_upset(other) { other >= draw.pool_match_count }
  claim every other in 0..draw.pool_match_count {
    other == id or @bouts[other] == old @bouts[other]
  }

  end = @bouts[id]?.finish else fail Refusal.no_score
  if end.score == score { fail Refusal.same_score }
  amended = rescored(@bouts, id, score)
  var kept = copy amended
  for other in 0..match_count {
    invariant every done, entry in kept[..other] {
      if entry is some(bout) {
        is_settled(amended, draw.sides(done).0, bout.home)
          and is_settled(amended, draw.sides(done).1, bout.away)
      }
    }

    if not is_upset(amended, other) { continue }
    if not @can_withdraw(other) { fail Refusal.would_upset(other) }
    kept[other] = none
  }

  @bouts = kept
  proof all_stay_settled(amended, @bouts)
}

pub fn Day.check_in(edit self, team: TeamId) {
  claim @arrivals[team] == (old @arrivals[team] else @now)
  claim every other in 0..team_count { other == team or @arrivals[other] == old @arrivals[other] }
  claim @now == old @now and @bouts == old @bouts

  if @arrivals[team] is none { @arrivals[team] = @now }
}

// The clock waits if it's already past this minute.
pub fn Day.advance_to(edit self, minute: Minute) {
  claim @now == max(old @now, minute) and @arrivals == old @arrivals and @bouts == old @bouts

  @now = max(@now, minute)
}
