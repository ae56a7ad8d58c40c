// What each match is waiting for, and how much is waiting for it.
import ./day { Day }
import ./draw { MatchId, Side, TeamId, match_count, team_count }
import ./pool

pub data Needs {
  // The teams that are settled so far.
  teams: List<TeamId> = [],
  // The unfinished matches that decide its other sides. Anyone in those might be in this one.
  feeders: List<MatchId> = [],
  // The knockout matches that it leads to, and how many rounds they make.
  leads_to: Set<MatchId> = Set(),
  rounds_after: Int = 0,
}

fn deciders(day: Day, side: Side) -> List<MatchId> {
  match side {
    :team(_) => []
    :place(group, place) =>
      pool.deciding_games(day.results(group), place).map(game => draw.match_in(group, game))
    :winner(id) => [id]
  }
}

// The needs of every match, by its number.
pub fn of_all(day: Day) -> List<Needs> {
  var all = List.filled(match_count, Needs {})
  for id in reverse 0..match_count {
    (home, away) = draw.sides(id)
    for side in [home, away] {
      match day.entrant(side) {
        some(team) => all[id].teams.push(team)
        none => all[id].feeders.extend(deciders(day, side))
      }
    }

    // Feeders have lower numbers, so all that this match leads to is known by now.
    own = copy all[id]
    for feeder in own.feeders {
      all[feeder].leads_to.add(id)
      for later in own.leads_to { all[feeder].leads_to.add(later) }
      all[feeder].rounds_after = max(all[feeder].rounds_after, own.rounds_after + 1)
    }
  }

  all
}

// How many uncalled matches each team is known to be in.
pub fn matches_left(day: Day, all: [Needs]) -> List<Int> {
  var left = List.filled(team_count, 0)
  for id, entry in day.bouts {
    if entry is none {
      for team in all[id].teams { left[team] += 1 }
    }
  }

  left
}

// How much depends on a match. The longer chain counts for more, since its matches can't be played
// side by side, and so it's what sets the finish.
pub data Stakes {
  // The longest run of matches that would have to follow it, one after another.
  chain: Int,
  // All the matches that would have to follow it: its teams' others, and those that it leads to.
  followers: Int,
}

pub Stakes is Ordered

// The stakes of a match that hasn't been called.
pub fn Needs.stakes(self, left: [Int]) -> Stakes {
  var stakes = Stakes { chain: @rounds_after, followers: @leads_to.size }
  for team in @teams {
    others = left[team] - 1
    stakes.chain = max(stakes.chain, @rounds_after + others)
    stakes.followers += others
  }

  stakes
}
