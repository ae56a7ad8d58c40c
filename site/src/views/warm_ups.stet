// Every team: where it is, what it plays next, and when it should start to warm up.
import fields
import extra/data_table
import ../day { Minute }
import ../draw { Side, TeamId }
import ../state/session { clock }
import ../state/shifts
import ../warm_up { Next, Status }
import ../words
import ./parts { Code, TeamName }

data Row { team: TeamId, name: Text, warm_up: Minute? }

Row is fields.Fields

pub view WarmUps() {
  live rows = session.notices.map(notice => Row {
    team: notice.team,
    name: session.kind.team_name(notice.team),
    warm_up: notice.next?.warm_up,
  })

  live columns = [
    data_table.column("name", "Team"),
    data_table.column("status", "Now", has_data: false),
    data_table.column("next", "Next", has_data: false),
    data_table.column("warm_up", "Warm-up"),
  ]
  live table = data_table.table(@rows, row => row.name, @columns, default_sort: "warm_up")

  <section class="warm-ups panel">
    <header class="panel-heading">
      <h2>"Warm-ups"</h2>
      <small>
        "{warm_up.warm_up_minutes} min before each call · rest is {session.today.rest} min"
      </small>
    </header>
    <data_table.Table table={@table} label="Warm-ups" cards={false} class="compact">
      view cell(row, field) {
        notice = session.notices[row.team]
        match field {
          "name" => <TeamName team={row.team}/>
          "status" => <Whereabouts status={notice.status}/>
          "next" => if notice.next is some(next) { <NextMatch next={next}/> }
          else => if notice.next is some(next) {
            <WarmUpTime next={next} shift={shifts.by_team.get(row.team)}/>
          }
        }
      }
    </data_table.Table>
    if session.notices.any(notice => notice.next?.is_earliest == true) {
      <p class="footnote">
        "“Earliest” and “just in case” are for the soonest call that a result could bring, on any "
        "mat. The timeline may show a later one, since it leaves a rest for everyone who might go "
        "through."
      </p>
    }
  </section>
}

view Whereabouts(status: Status) {
  match status {
    :on_bus(due) => <span class="danger">"Bus due {clock(due)}"</span>
    :awaited(due) => <span class="warning">"Due {clock(due)}"</span>
    :overdue(_) => <span class="danger">"Overdue"</span>
    :playing(mat) => <span class="success">"On {mat.title}"</span>
    :resting(until) => <span class="muted">"Rest to {clock(until)}"</span>
    :ready => "Ready"
    :out => <span class="muted">"Out"</span>
    :champions => <b>"Champions"</b>
  }
}

table condition(side: Side) -> Str {
  :place(_, 1) => "if 1st"
  :place(_, _) => "if 2nd"
  else         => "if they win"
}

view NextMatch(next: Next) {
  <Code id={next.booking.id}/>
  if next.depends_on is some(side) {
    <small class="muted">" {condition(side)}"</small>
  } else if not next.is_earliest {
    // An earlier call may go to another mat than the timeline's.
    <small class="muted">" {next.booking.mat.title}"</small>
  }
}

view WarmUpTime(next: Next, shift: Int?) {
  is_due = next.warm_up <= session.today.now

  if shift is some(minutes) { <small class="shift">"{words.signed(minutes)} "</small> }
  if is_due {
    <span class="badge primary">"Now"</span>
  } else {
    <b class.muted={next.depends_on is not none}>{clock(next.warm_up)}</b>
  }
  if next.is_earliest {
    <small class="earliest muted">
      {if is_due { " just in case" } else { " earliest" }}
    </small>
  }
}
