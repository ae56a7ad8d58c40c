// A card for each mat: what's on it, and what's next.
import ../day { Bout, Mat }
import ../diary
import ../draw { MatchId, TeamId }
import ../plan { Booking }
import ../play { Play }
import ../state/deeds
import ../state/dialogs
import ../state/session { clock }
import ../words
import ./court { Court }
import ./parts { Code }

pub view Mats() {
  <div class="mats">
    for mat in Mat.all { <MatCard mat={mat}/> }
  </div>
}

view MatCard(mat: Mat) {
  live id: MatchId? = session.today.on_mat(mat)
  live bout: Bout? = if @id is some(id) { session.today.bouts[id] } else { none }
  live current: Play? = session.tonight.play_on(mat)
  live next: Booking? = session.queue.first_where(booking => booking.mat == mat)

  <section class="mat panel" id="mat-{mat.name}" aria-label={mat.title}>
    <header>
      <h2>{mat.title}</h2>
      if @id is some(id) and @bout is some(bout) {
        <Code id={id}/>
        <small class="referee">"Referee {session.kind.referee_name(bout.referee)}"</small>
      }
    </header>
    if @bout is some(bout) {
      <Scoreboard bout={bout} current={@current}/>
    } else {
      <p class="scoreboard free">
        {if @next is none { "No more matches here" } else { "Free" }}
      </p>
    }
    if not session.is_real { <Court current={@current}/> }
    if @current is some(current) {
      <Progress current={current}/>
    } else if @bout is some(bout) {
      <Elapsed bout={bout}/>
    } else {
      <Idle next={@next}/>
    }
    <UpNext mat={mat} next={@next}/>
    <Actions mat={mat} id={@id} current={@current}/>
  </section>
}

view UpNext(mat: Mat, next: Booking?) {
  <p class="next">
    if next is some(booking) {
      is_chosen = session.tonight.orders.lined_up.has(mat)
      <small>
        "{if is_chosen { "Your choice" } else { "Next" }}, about {clock(booking.start)}"
      </small>
      <span><Code id={booking.id}/>" {words.versus(session.tonight, booking.id)}"</span>
    } else {
      <small>"Next"</small>
      <span>"Nothing planned"</span>
    }
  </p>
}

view Actions(mat: Mat, id: MatchId?, current: Play?) {
  has_choices = not session.settled_queue.is_empty()

  <footer>
    <button
      class="small"
      aria-label="Change call on {mat.title}"
      disabled={not (has_choices and id is some(called) and session.today.can_withdraw(called))}
      on.click={dialogs.open(:change_call(mat))}
    >
      "Change call"
    </button>
    <button
      class="small"
      aria-label="Choose next on {mat.title}"
      disabled={not has_choices}
      on.click={dialogs.open(:choose_next(mat))}
    >
      "Choose next"
    </button>
    if session.is_real {
      <button
        class="small primary"
        aria-label="Enter score on {mat.title}"
        disabled={not (id is some(called) and not session.today.can_withdraw(called))}
        on.click={dialogs.open(:score(id else return))}
      >
        "Score"
      </button>
    } else {
      <button
        class="small ghost"
        aria-label="Simulate an injury on {mat.title}"
        data-tip="Simulate a {diary.injury_minutes}-minute injury"
        disabled={current?.can_halt() != true}
        on.click={deeds.make(:injure(mat))}
      >
        "Injury"
      </button>
    }
  </footer>
}

view Scoreboard(bout: Bout, current: Play?) {
  <p class="scoreboard">
    <Contestant team={bout.home}/>
    if current is some(shown) {
      <strong>" {shown.home.points}–{shown.away.points} "</strong>
    } else {
      <small class="muted">" v "</small>
    }
    <Contestant team={bout.away}/>
  </p>
}

view Contestant(team: TeamId) {
  <span style.border-color={draw.color(team)}>{session.kind.team_name(team)}</span>
}

view Progress(current: Play) {
  bout = session.today.bouts[current.id] else return
  behind = session.today.now + current.scheduled_left() - bout.called - play.scheduled_minutes

  <p class="progress">
    if current.halt is some(halt) {
      <span class="status danger">"{halt.reason.title}, back in {halt.minutes_left} min"</span>
    } else {
      <span class="status" class.success={current.period.has_raids}>
        "{current.period.title}, {current.minutes_left} min left"
      </span>
    }
    if behind > 0 { <span class="badge warning">"{behind} min over"</span> }
  </p>
}

// All that the console knows of a real match is when it was called.
view Elapsed(bout: Bout) {
  minutes = session.today.now - bout.called
  over = minutes - session.kind.match_minutes()

  <p class="progress">
    if minutes < day.walk_on_minutes {
      <span class="status">"Walking on, {day.walk_on_minutes - minutes} min left"</span>
    } else {
      <span class="status success">"Playing, called at {clock(bout.called)}"</span>
    }
    if over > 0 { <span class="badge warning">"{words.span(over)} over"</span> }
  </p>
}

// Says why a free mat hasn't been given its next match.
view Idle(next: Booking?) {
  <p class="progress">
    if next is some(booking) {
      <span class="status warning">{words.readiness(session.tonight, booking.id)}</span>
    }
  </p>
}
