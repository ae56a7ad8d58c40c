// The knockout, from the quarter-finals to the final.
import ../day { Bout }
import ../draw { MatchId, Round, Side }
import ../state/dialogs
import ../state/session { clock }
import ./parts { Code, TeamName }

pub view Bracket() {
  <div class="bracket">
    for round in Round.all[1..] {
      <div class="round" role="group" aria-label={round.title}>
        for id in draw.pool_match_count..draw.match_count {
          if draw.round_of(id) == round { <div class="slot"><Fixture id={id}/></div> }
        }
      </div>
    }
  </div>
}

// The points so far, or none before the match is called.
fn points(id: MatchId) -> (Int, Int)? {
  bout = try session.today.bouts[id]
  if bout.finish is some(end) { return (end.score.home, end.score.away) }
  current = try session.tonight.play_on(bout.mat)
  (current.home.points, current.away.points)
}

fn when(id: MatchId) -> Text {
  if session.today.is_finished(id) { return "Played" }
  booking = session.likely_plan.bookings[id]
  if session.today.bouts[id] is none { "~{clock(booking.start)}" } else { booking.mat.title }
}

view Fixture(id: MatchId) {
  (home, away) = draw.sides(id)
  bout = session.today.bouts[id]

  <button
    class="plain fixture"
    class.current={bout is not none and bout?.finish is none}
    on.click={dialogs.open(:match_details(id))}
  >
    <span class="when">
      <Code id={id}/>
      <small>" {when(id)}"</small>
    </span>
    <Entrant side={home} points={points(id)?.0} bout={bout}/>
    <Entrant side={away} points={points(id)?.1} bout={bout}/>
  </button>
}

view Entrant(side: Side, points: Int?, bout: Bout?) {
  team = session.today.entrant(side)
  winner = bout?.winner()

  <span class="entrant" class.won={winner is not none and winner == team}>
    if team is some(known) {
      <TeamName team={known}/>
    } else {
      <span class="muted">{side.label()}</span>
    }
    if points is some(scored) { <span>" {scored}"</span> }
  </span>
}
