// The four pool tables, with the places that each team can still finish in.
import fields
import icons { Icon }
import extra/data_table
import ../draw { PoolId, TeamId }
import ../pool { Reach }
import ../state/session
import ../words
import ./parts { TeamName }

pub view Pools() {
  <div class="pools">
    for group in 0..4 { <PoolTable group={group}/> }
  </div>
  <p class="footnote">
    "The top two go through, by wins, then score difference, then the draw. "
    "A place is locked only when no result that's left could change it."
  </p>
}

data Row { team: TeamId, wins: Int, losses: Int, difference: Int, best: Int, worst: Int }

Row is fields.Fields

fn rows_of(group: PoolId, results: pool.Results) -> List<Row> {
  pool.standings(results).map(tally => {
    Reach { best, worst } = pool.reach(results, tally.seat)
    team = draw.team_in(group, tally.seat)
    Row {
      team,
      wins: tally.wins,
      losses: tally.played - tally.wins,
      difference: tally.difference,
      best,
      worst,
    }
  })
}

view PoolTable(group: PoolId) {
  live title = "Pool {draw.pool_letter(group)}"
  live results = session.today.results(group)
  live rows = rows_of(group, @results)
  live columns = [
    data_table.column("name", @title, has_data: false),
    data_table.column("wins", "W–L", sortable: false),
    data_table.column("difference", "+/−", sortable: false),
    data_table.column("best", "Place", sortable: false),
  ]
  live table = data_table.table(@rows, row => "{row.team}", @columns)

  <data_table.Table table={@table} label={@title} cards={false} class="compact pool stage-{group}">
    view cell(row, field) {
      match field {
        "name" => <TeamName team={row.team}/>
        "wins" => "{row.wins}–{row.losses}"
        "difference" => "{words.signed(row.difference)}"
        else => <Places best={row.best} worst={row.worst}/>
      }
    }
  </data_table.Table>
}

view Places(best: Int, worst: Int) {
  <span class="places" class.success={worst <= 2} class.muted={worst > 2}>
    if best == worst {
      <Icon name={icons.lock}/><b>{words.ordinal(best)}</b>
    } else {
      "{best}–{worst}"
    }
  </span>
}
