// Small pieces that several panels share.
import ../draw { MatchId, TeamId }

pub view TeamName(team: TeamId) {
  <span class="team"><i style.background-color={draw.color(team)}></i>{draw.town(team)}</span>
}

// A match's short name, in the color of its pool or of the knockout.
pub view Code(id: MatchId) {
  <span class="code stage-{stage(id)}">{draw.code(id)}</span>
}

// 0 to 3 for the pools, and 4 for the knockout.
pub fn stage(id: MatchId) -> Int { min(id / 6, 4) }
