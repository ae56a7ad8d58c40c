// A pool of four teams that all play each other, and the places that each can still finish in.
// Teams are ranked by wins, then by score difference, and then by their seats in the draw.

pub const seat_count = 4
pub const game_count = 6
pub const max_points = 999

// A team's position in its pool's draw.
pub type Seat = Int where 0 <= it < seat_count
pub type Game = Int where 0 <= it < game_count

pub const games: List<Game> = List.filled_by(game_count, game => game)

// The home team's points less the away team's. A tie is played out, so it's never zero.
pub type Margin = Int where -max_points <= it <= max_points and it != 0

// A game that hasn't finished has no margin.
pub type Results = List<Margin?> where it.size == game_count

// The home and away seats of a game.
pub table pairing(game: Game) -> (Seat, Seat) {
  0 => (0, 3)
  1 => (1, 2)
  2 => (0, 2)
  3 => (1, 3)
  4 => (0, 1)
  5 => (2, 3)
}

// The margins of a pool's six games, once they've all been played.
pub data Ending { margins: List<Margin> } where margins.size == game_count

pub spec fn can_end_as(results: Results, ending: Ending) -> Bool {
  every game in 0..game_count {
    results[game] is none or results[game] == ending.margins[game]
  }
}

spec fn has_ended_as(results: Results, ending: Ending) -> Bool {
  every game in 0..game_count { results[game] == ending.margins[game] }
}

// A team's three margins, from its own side.
spec fn leads(ending: Ending, seat: Seat) -> (Int, Int, Int) {
  margins = ending.margins
  match seat {
    0 => (margins[0], margins[2], margins[4])
    1 => (margins[1], margins[3], -margins[4])
    2 => (-margins[1], -margins[2], margins[5])
    else => (-margins[0], -margins[3], -margins[5])
  }
}

spec fn final_wins(ending: Ending, seat: Seat) -> Int {
  (a, b, c) = leads(ending, seat)
  Int(a > 0) + Int(b > 0) + Int(c > 0)
}

spec fn final_difference(ending: Ending, seat: Seat) -> Int {
  (a, b, c) = leads(ending, seat)
  a + b + c
}

spec fn ends_above(ending: Ending, a: Seat, b: Seat) -> Bool {
  if final_wins(ending, a) != final_wins(ending, b) {
    final_wins(ending, a) > final_wins(ending, b)
  } else if final_difference(ending, a) != final_difference(ending, b) {
    final_difference(ending, a) > final_difference(ending, b)
  } else {
    a < b
  }
}

// This is what a place means. The code below has to agree with it.
pub spec fn final_place(ending: Ending, seat: Seat) -> Int {
  1
    + Int(ends_above(ending, 0, seat))
    + Int(ends_above(ending, 1, seat))
    + Int(ends_above(ending, 2, seat))
    + Int(ends_above(ending, 3, seat))
}

// The least and the most that a game's margin can be.
data Span { low: Margin, high: Margin } where low <= high
type Spans = List<Span> where it.size == game_count

spec fn is_within(ending: Ending, spans: Spans) -> Bool {
  every game in 0..game_count { spans[game].low <= ending.margins[game] <= spans[game].high }
}

spec fn is_only(ending: Ending, spans: Spans) -> Bool {
  every game in 0..game_count {
    spans[game].low == ending.margins[game] and spans[game].high == ending.margins[game]
  }
}

pub data Tally { seat: Seat, played: Int = 0, wins: Int = 0, difference: Int = 0 }

fn Tally.is_above(self, other: Tally) -> Bool {
  (@wins, @difference, other.seat) > (other.wins, other.difference, @seat)
}

fn Tally.add(edit self, lead: Int) {
  @played += 1
  @wins += Int(lead > 0)
  @difference += lead
}

// A team's tallies if all of its games go as badly as they can, and as well as they can.
fn extremes(spans: Spans, seat: Seat) -> (Tally, Tally) {
  claim result.0.seat == seat and result.1.seat == seat
  claim every ending: Ending {
    if is_within(ending, spans) {
      result.0.wins <= final_wins(ending, seat) <= result.1.wins
        and result.0.difference <= final_difference(ending, seat) <= result.1.difference
    }
  }

  claim every ending: Ending {
    if is_only(ending, spans) {
      result.0.wins == result.1.wins and result.0.difference == result.1.difference
    }
  }

  var worst = Tally { seat }, best = Tally { seat }
  for game in 0..game_count {
    (home, away) = pairing(game)
    if seat == home {
      worst.add(spans[game].low)
      best.add(spans[game].high)
    } else if seat == away {
      worst.add(-spans[game].high)
      best.add(-spans[game].low)
    }
  }

  (worst, best)
}

// The best and the worst place that a team can finish in.
pub data Reach { best: Int, worst: Int }

// Compares a team with each rival in turn, as if their games had nothing to do with each other.
fn rough_reach(spans: Spans, seat: Seat) -> Reach {
  claim every ending: Ending {
    if is_within(ending, spans) { result.best <= final_place(ending, seat) <= result.worst }
  }

  claim every ending: Ending {
    if is_only(ending, spans) { result.best == result.worst }
  }

  (own_worst, own_best) = extremes(spans, seat)
  var reach = Reach { best: 1, worst: 1 }
  for rival in 0..seat_count {
    if rival == seat { continue }
    (rival_worst, rival_best) = extremes(spans, rival)
    reach.best += Int(rival_worst.is_above(own_best))
    reach.worst += Int(rival_best.is_above(own_worst))
  }

  reach
}

// Tries both winners of each open game, since two rivals who have yet to meet can't both win.
fn reach_within(spans: Spans, seat: Seat) -> Reach {
  claim every ending: Ending {
    if is_within(ending, spans) { result.best <= final_place(ending, seat) <= result.worst }
  }

  claim every ending: Ending {
    if is_only(ending, spans) { result.best == result.worst }
  }

  open = spans.find_where(span => span.low < 0 < span.high) else return rough_reach(spans, seat)
  var narrowed = spans
  narrowed[open] = Span { low: 1, high: spans[open].high }
  if_home_wins = reach_within(narrowed, seat)
  narrowed[open] = Span { low: spans[open].low, high: -1 }
  if_away_wins = reach_within(narrowed, seat)
  Reach {
    best: min(if_home_wins.best, if_away_wins.best),
    worst: max(if_home_wins.worst, if_away_wins.worst),
  }
}

fn spans_of(results: Results) -> Spans {
  results.map(margin => Span { low: margin else -max_points, high: margin else max_points })
}

pub fn reach(results: Results, seat: Seat) -> Reach {
  claim every ending: Ending {
    if can_end_as(results, ending) { result.best <= final_place(ending, seat) <= result.worst }
  }

  claim every ending: Ending {
    if has_ended_as(results, ending) { result.best == result.worst }
  }

  reach_within(spans_of(results), seat)
}

// However the games that are left turn out, this team finishes in this place.
pub spec fn is_certain(results: Results, seat: Seat, place: Int) -> Bool {
  every ending: Ending {
    if can_end_as(results, ending) { final_place(ending, seat) == place }
  }
}

pub spec fn is_played_out(results: Results) -> Bool {
  every game in 0..game_count { results[game] is not none }
}

// The team that a place belongs to, if it's settled.
pub fn holder(results: Results, place: Int) -> Seat? {
  claim if result is some(seat) { is_certain(results, seat, place) }

  // Once every game is played, each team has its place.
  claim every ending: Ending, seat: Seat {
    if has_ended_as(results, ending) and final_place(ending, seat) == place { result == seat }
  }

  claim if is_played_out(results) and 1 <= place <= seat_count { result is not none }

  proof if is_played_out(results) and 1 <= place <= seat_count {
    every_place_is_taken(an_ending(results), place)
  }

  for seat in 0..seat_count {
    if reach(results, seat) == (Reach { best: place, worst: place }) { return seat }
  }

  none
}

// The games that are left and have a say in who takes a place. One between two teams that are sure
// to finish below it has none.
pub fn deciding_games(results: Results, place: Int) -> List<Game> {
  in_reach = List.filled_by(seat_count, seat => reach(results, seat).best <= place)
  games.filter(
    game => results[game] is none and (in_reach[pairing(game).0] or in_reach[pairing(game).1])
  )
}

// A game's span cut in two: by who wins if that's open, and otherwise by the size of the win.
fn halves(spans: Spans, game: Game) -> List<Spans> {
  Span { low, high } = spans[game]
  middle = (low + high).floor_div(2)
  var lower = copy spans, upper = copy spans
  lower[game] = Span { low, high: if low < 0 < high { -1 } else { middle } }
  upper[game] = Span { low: if low < 0 < high { 1 } else { middle + 1 }, high }
  [lower, upper]
}

// The most that the coming games could make a team sure of, and the least that they could leave it
// to hope for.
fn limits_after(spans: Spans, coming: [Game], seat: Seat) -> (Tally, Tally) {
  var floor = Tally { seat }, ceiling = Tally { seat }
  for game, span in spans {
    (home, away) = pairing(game)
    if seat != home and seat != away { continue }
    (worst, best) = if seat == home { (span.low, span.high) } else { (-span.high, -span.low) }
    floor.add(if coming.has(game) { best } else { worst })
    ceiling.add(if coming.has(game) { worst } else { best })
  }

  (floor, ceiling)
}

// Whoever wins the later games, the coming ones have to put each rival surely above the team or
// surely below it. Like rough_reach, this takes the rivals one at a time.
fn rough_could_settle(spans: Spans, coming: [Game], seat: Seat, place: Int) -> Bool {
  for game, span in spans {
    if span.low < 0 < span.high and not coming.has(game) {
      return halves(spans, game).all(half => rough_could_settle(half, coming, seat, place))
    }
  }

  (own_floor, own_ceiling) = limits_after(spans, coming, seat)
  var above = 0, below = 0
  for rival in 0..seat_count {
    if rival == seat { continue }
    (floor, ceiling) = limits_after(spans, coming, rival)
    if not floor.is_above(own_ceiling) and not own_floor.is_above(ceiling) { return false }
    above += Int(floor.is_above(own_ceiling))
    below += Int(own_floor.is_above(ceiling))
  }

  above >= place - 1 and below >= seat_count - place
}

// A win that's big enough to sink one rival may lift another, so one margin has to suit them all.
fn has_margin(spans: Spans, coming: [Game], seat: Seat, place: Int, game: Game) -> Bool {
  if not rough_could_settle(spans, coming, seat, place) { return false }
  spans[game].low == spans[game].high
    or halves(spans, game).any(half => has_margin(half, coming, seat, place, game))
}

fn could_settle_within(spans: Spans, coming: [Game], seat: Seat, place: Int) -> Bool {
  if not rough_could_settle(spans, coming, seat, place) { return false }
  if coming.first_where(game => spans[game].low < 0 < spans[game].high) is some(open) {
    return halves(spans, open).any(half => could_settle_within(half, coming, seat, place))
  }

  coming.all(game => has_margin(spans, coming, seat, place, game))
}

// Whether some results of the coming games would make a team the holder of a place, while any
// other games are still to be played. It tries the margins of one game at a time, so with several
// to come it errs toward yes.
pub fn could_settle(results: Results, coming: [Game], seat: Seat, place: Int) -> Bool {
  could_settle_within(spans_of(results), coming, seat, place)
}

fn could_both_be_out_within(spans: Spans, coming: [Game], game: Game) -> Bool {
  if coming.first_where(it => spans[it].low < 0 < spans[it].high) is some(open) {
    return halves(spans, open).any(half => could_both_be_out_within(half, coming, game))
  }

  (home, away) = pairing(game)
  limits = List.filled_by(seat_count, seat => limits_after(spans, coming, seat))
  limits.count(((floor, _)) => floor.is_above(limits[home].1) and floor.is_above(limits[away].1))
    >= 2
}

// Whether some results of the coming games would leave both teams of a later game out of the top
// two. It lets each team have the margins that suit, so it errs toward yes.
pub fn could_both_be_out(results: Results, coming: [Game], game: Game) -> Bool {
  could_both_be_out_within(spans_of(results), coming, game)
}

// The table as it stands, from the top down.
pub fn standings(results: Results) -> List<Tally> {
  var tallies = List.filled_by(seat_count, seat => Tally { seat })
  for game, margin in results {
    lead = margin else continue
    (home, away) = pairing(game)
    tallies[home].add(lead)
    tallies[away].add(-lead)
  }

  tallies.sort_with((a, b) => a.is_above(b))
  tallies
}

// One way for a pool to end: the home team wins each game that's left by a point.
spec fn an_ending(results: Results) -> Ending {
  claim can_end_as(results, result)

  Ending { margins: results.map(margin => margin else 1) }
}

proof fn every_place_is_taken(ending: Ending, place: Int) {
  require 1 <= place <= seat_count
  claim final_place(ending, 0) == place
    or final_place(ending, 1) == place
    or final_place(ending, 2) == place
    or final_place(ending, 3) == place
}

// Two teams never share a place, so a settled place has just one holder.
pub proof fn places_differ(ending: Ending, a: Seat, b: Seat) {
  require a != b
  claim final_place(ending, a) != final_place(ending, b)
}

// If the deciding games go the same way, the same team takes the place, however the others go.
pub proof fn other_games_have_no_say(
  results: Results,
  place: Int,
  first: Ending,
  second: Ending,
  seat: Seat,
) {
  require can_end_as(results, first) and can_end_as(results, second)
  require every game in deciding_games(results, place) {
    first.margins[game] == second.margins[game]
  }

  require final_place(first, seat) == place
  claim final_place(second, seat) == place

  prove every game in 0..game_count {
    if reach(results, pairing(game).0).best <= place
        or reach(results, pairing(game).1).best <= place {
      first.margins[game] == second.margins[game]
    }
  }

  prove every team in 0..seat_count {
    leads(first, team) == leads(second, team)
      or final_place(first, team) > place and final_place(second, team) > place
  }
}
