// The teams that a real evening is still waiting for.
import time { TimeOfDay }
import ../draw { TeamId }
import ../sheet
import ../state/deeds
import ../state/dialogs
import ../state/session { clock }
import ../words
import ./parts { Modal, TeamName }

pub view Arrivals() {
  absent = session.notices.filter(it => it.status is :awaited(_) | :overdue(_)).map(it => it.team)

  if absent.is_empty() { return }

  <section class="arrivals panel" aria-label="Arrivals" tabindex="-1">
    <header class="panel-heading">
      <h2>"Arrivals"</h2>
      <button class="small" on.click={deeds.report(:arrived(absent))}>
        {
          if absent.size == draw.team_count {
            "Mark all arrived"
          } else {
            "Mark all the rest arrived"
          }
        }
      </button>
    </header>
    <ul>
      for team in absent { <Absentee team={team}/> }
    </ul>
  </section>
}

view Absentee(team: TeamId) {
  name = session.kind.team_name(team)
  due = "Due {clock(session.tonight.due(team))}"

  <li>
    <div>
      <TeamName team={team}/>
      if session.tonight.is_overdue(team) { <small class="danger">" Overdue"</small> }
    </div>
    <button
      class="small"
      aria-label="{due}: change the time for {name}"
      on.click={dialogs.open(:due_time(team))}
    >
      {due}
    </button>
    <button
      class="small"
      aria-label="Mark {name} arrived"
      on.click={deeds.report(:arrived([team]))}
    >
      "Arrived"
    </button>
  </li>
}

pub view DueTime(team: TeamId) {
  var due: TimeOfDay? = words.time_of_day(session.kind, session.tonight.due(team))

  // An evening may run past midnight, so this takes the nearest such time.
  fn save() {
    :real(own) = session.kind else return
    near = own.moment_of(max(session.today.now, 0))
    moments = [-1, 0, 1].filter_map(days => sheet.moment_on(days, @due, near))
    at = moments.min_by(it => (it - near).ms().abs()) else return
    deeds.report(:due(team, sheet.minutes_from(own.starts, at)))
  }

  <Modal title="When are {session.kind.team_name(team)} due?">
    <form on.submit={save()}>
      <label>"Due at" <input type="time" required autofocus value={edit @due}/></label>
      <footer>
        <button type="button" on.click={dialogs.close()}>"Cancel"</button>
        <button class="primary">"Save time"</button>
      </footer>
    </form>
  </Modal>
}
