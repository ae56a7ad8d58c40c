// A lane of the timeline that follows one team, to show the rest between its matches.
import ../draw { TeamId }
import ../itinerary { Activity }
import ../state/session { clock }
import ./timeline { percent, position }

fn title(activity: Activity) -> Text {
  match activity {
    :absent => if session.kind is :real(_) { "Not here" } else { "On the bus" }
    :sure(id) => draw.code(id)
    :possible(id) => "{draw.code(id)}?"
    :rest => "Rest"
  }
}

pub view TeamLane(team: TeamId) {
  live stretches = itinerary.of_team(session.tonight, session.likely_plan, session.notices[team])

  <div
    class="team-lane"
    role="group"
    aria-label="{session.kind.team_name(team)}'s evening"
    style.color={draw.color(team)}
  >
    <b>{session.kind.initials(team)}</b>
    for stretch in @stretches key stretch.from {
      <span
        tabindex="0"
        class.absent={stretch.activity == :absent}
        class.rest={stretch.activity == :rest}
        class.possible={stretch.activity is :possible(_)}
        style.left="{position(stretch.from)}%"
        style.width="{percent(stretch.to - stretch.from)}%"
        data-tip="{title(stretch.activity)}, {clock(stretch.from)} to {clock(stretch.to)}"
      >
        <small>{title(stretch.activity)}</small>
      </span>
    }
  </div>
}
