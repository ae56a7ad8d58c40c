// How far the latest deed moved each team's warm-up. It's shown until the evening next moves on.
import ../draw { TeamId }

pub var by_team = Map<TeamId, Int>()

pub fn show(moved: Map<TeamId, Int>) { @by_team = moved }

pub fn clear() { @by_team = Map() }
