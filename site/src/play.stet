// Simulates one match, a minute at a time. Its story comes from the evening's seed and its teams,
// so it goes the same way whenever it's called, and two ways of running an evening can be compared.
import random { Rng }
import ./day { Score }
import ./draw { MatchId, TeamId }

pub const players_a_side = 7

// The teams take turns, so an odd number lets each have the last raid of every other minute.
const raids_a_minute = 3

pub table Period | title: Str    | minutes: Int        | has_raids: Bool {
  walk_on        | "Walking on"  | day.walk_on_minutes | false
  first_half     | "First half"  | 8                   | true
  half_time      | "Half time"   | 2                   | false
  second_half    | "Second half" | 8                   | true
  extra_raids    | "Extra raids" | 4                   | true
  golden_raid    | "Golden raid" | 1                   | true
  over           | "Full time"   | 0                   | false
}

const regulation: List<Period> = [:walk_on, :first_half, :half_time, :second_half]

// From the call to the final whistle, if nothing goes wrong.
pub const scheduled_minutes = regulation.sum(period => period.minutes)

pub table Stoppage | title: Str        | shortest: Int | longest: Int {
  time_out         | "Time-out"        | 1             | 2
  review           | "Disputed touch"  | 1             | 4
  wet_mat          | "Mopping the mat" | 2             | 3
  injury           | "Injury"          | 3             | 9
}

pub data Halt { reason: Stoppage, minutes_left: Int }

pub type Raid = empty | bonus | touch | super_raid | tackle | all_out

pub data Squad { team: TeamId, points: Int = 0, on_court: Int = players_a_side }

pub type Play {
  pub readonly id: MatchId,
  pub readonly home: Squad,
  pub readonly away: Squad,
  pub readonly period: Period = :walk_on,
  pub readonly minutes_left: Int = day.walk_on_minutes,
  pub readonly halt: Halt? = none,
  pub readonly last_raid: Raid = :empty,
  pub readonly did_home_raid: Bool = false,
  rng: Rng,
}
  // Every tie is played out.
  claim if @period == :over { @home.points != @away.points }
  claim every method {
    @id == old @id and @home.team == old @home.team and @away.team == old @away.team
  }

pub fn Play.new(seed: Int, id: MatchId, home: TeamId, away: TeamId) -> Play {
  Play { id, home: Squad { team: home }, away: Squad { team: away }, rng: random.stream(seed, id) }
}

pub fn Play.lead(self) -> Int { @home.points - @away.points }

pub fn Play.final_score(self) -> Score? {
  claim (result is not none) == (@period == :over)
  claim if result is some(score) { score.home == @home.points and score.away == @away.points }

  if @period == :over { Score { home: @home.points, away: @away.points } } else { none }
}

// What the match clock says is left, without any stoppage or extra play that's still to come.
pub fn Play.scheduled_left(self) -> Int {
  @minutes_left + regulation.filter(later => Int(later) > Int(@period)).sum(it => it.minutes)
}

pub fn Play.can_halt(self) -> Bool { @period.has_raids and @halt is none }

pub fn Play.stop_for(edit self, halt: Halt) {
  require @can_halt()

  @halt = halt
}

// Plays a minute. After each minute of raids, play stops with the given chance.
pub fn Play.step(edit self, stoppage_chance: F64) {
  if edit @halt is some(halt) {
    halt.minutes_left -= 1
    if halt.minutes_left == 0 { @halt = none }
    return
  }

  if @period.has_raids { @play_raids() }
  @minutes_left -= 1
  if @minutes_left == 0 {
    @period = @next_period()
    @minutes_left = @period.minutes
  } else if @period.has_raids and @rng.chance(stoppage_chance) {
    reason = Stoppage.all[@rng.below(Stoppage.all.size)]
    @halt = Halt { reason, minutes_left: @rng.between(reason.shortest, reason.longest) }
  }
}

fn Play.next_period(self) -> Period {
  match @period {
    :walk_on => :first_half
    :first_half => :half_time
    :half_time => :second_half
    :second_half if @lead() == 0 => :extra_raids
    :extra_raids | :golden_raid if @lead() == 0 => :golden_raid
    else => :over
  }
}

fn Play.play_raids(edit self) {
  proved require @period.has_raids

  for _ in 0..raids_a_minute {
    @did_home_raid = not @did_home_raid
    is_closing = @period == :second_half and @minutes_left <= 2
    @last_raid = if @did_home_raid {
      raid(edit @home, edit @away, is_closing, edit @rng)
    } else {
      raid(edit @away, edit @home, is_closing, edit @rng)
    }

    if @period == :golden_raid and @lead() != 0 { return }
  }
}

// The chance that a raider gets home. The side that's behind fights harder, and more so near the
// end, which makes for close matches and a fair number of ties.
fn raid_odds(attack: Squad, defense: Squad, is_closing: Bool) -> F64 {
  edge = draw.strength(attack.team) - draw.strength(defense.team)
  deficit = (defense.points - attack.points).clamp(-3, 3)
  0.55 + 0.025 * F64(edge) + (if is_closing { 0.12 } else { 0.02 }) * F64(deficit)
}

fn raid(edit attack: Squad, edit defense: Squad, is_closing: Bool, edit rng: Rng) -> Raid {
  is_cautious = is_closing and attack.points == defense.points
  if rng.chance(if is_cautious { 0.6 } else { 0.22 }) { return :empty }
  if not rng.chance(raid_odds(attack, defense, is_closing)) {
    return put_out(edit defense, edit attack, 1, :tackle)
  }

  if defense.on_court >= 6 and rng.chance(0.2) {
    attack.points += 1
    return :bonus
  }

  if defense.on_court >= 3 and rng.chance(0.08) {
    return put_out(edit attack, edit defense, 3, :super_raid)
  }

  put_out(edit attack, edit defense, 1, :touch)
}

// Each player who's put out is a point, and brings back one of the scorers' own. Putting out a
// whole side is two more, and it then comes back in full.
fn put_out(edit scorers: Squad, edit losers: Squad, players: Int, how: Raid) -> Raid {
  scorers.points += players
  scorers.on_court = min(scorers.on_court + players, players_a_side)
  losers.on_court -= players
  if losers.on_court > 0 { return how }

  scorers.points += 2
  losers.on_court = players_a_side
  :all_out
}

// The minutes from the call to the final whistle of a match that's left to run.
pub fn length_of(start: Play, stoppage_chance: F64) -> Int {
  var current = copy start, minutes = 0
  while current.period != :over {
    current.step(stoppage_chance)
    minutes += 1
  }

  minutes
}
