// The whole evening, mat by mat: what has been played, and the plan for the rest.
import browser
import ../day { Mat, Minute }
import ../draw { MatchId, Side, TeamId }
import ../plan { Booking }
import ../state/dialogs
import ../state/session { clock }
import ../words
import ./parts
import ./team_lane { TeamLane }

// The axis grows half an hour at a time, so that it seldom moves.
live last_minute = (
  max(session.hall_closes, max(session.likely_plan.finish(), session.spread.range().1)) + 5
).ceil_div(30) * 30

// Shortly before a real evening's start, the axis reaches back to Now.
live first_minute = if -90 <= session.today.now < 0 {
  session.today.now.floor_div(30) * 30
} else {
  0
}

live axis_minutes = @last_minute - @first_minute

// A real evening can be left for days. It then scrolls, so that its matches can still be read.
const most_minutes_a_rem = 13
const most_labels = 400

pub fn percent(minutes: Int) -> F64 { 100.0 * F64(minutes) / F64(@axis_minutes) }

pub fn position(minute: Minute) -> F64 { percent(minute - @first_minute) }

pub view Timeline() {
  var followed: TeamId = 0

  <section class="timeline panel" aria-label="Timeline">
    <header>
      <h2>"The evening"</h2>
      <select aria-label="Team to follow" value={edit @followed}>
        for team in 0..draw.team_count {
          <option value="{team}">"Follow {session.kind.team_name(team)}"</option>
        }
      </select>
      <Legend/>
    </header>
    <Scroller key={session.kind}>
      <div class="chart" style.min-width="{max(40, @axis_minutes / most_minutes_a_rem)}rem">
        <Backdrop/>
        for mat in Mat.all { <Lane mat={mat}/> }
        <TeamLane team={@followed}/>
        <div class="marker closing" style.left="{position(session.hall_closes)}%">
          <span>"Hall closes"</span>
        </div>
        if not session.tonight.is_over() and @first_minute <= session.today.now {
          <div class="marker now" style.left="{position(session.today.now)}%">
            <span>"Now"</span>
          </div>
        }
      </div>
    </Scroller>
  </section>
}

// Opens with Now near its left edge, and keeps it there until the organizer scrolls elsewhere.
view Scroller(children: view()) {
  var box: HTMLElement? = none
  var left_at = 0.0

  fn follow_now() {
    element = @box else return
    furthest = F64(element.scroll_width - element.client_width)
    if (element.scroll_left - min(@left_at, furthest)).abs() > 1.0 { return }
    now = F64(element.scroll_width) * position(min(session.today.now, session.likely_plan.finish()))
      / 100.0
    element.scroll_left = now - F64(element.client_width) / 4.0
    @left_at = element.scroll_left
  }

  task follow_clock {
    restart on session.today.now

    await next_draw()
    follow_now()
  }

  <div
    class="scroller"
    on.mount={
      @box = element
      ResizeObserver(_ => follow_now()).observe(element)
    }
  >
    children()
  </div>
}

view Legend() {
  <ul class="legend">
    <li><i class="overrun"></i>"Overrun"</li>
    <li><i class="block unsettled"></i>"Teams not settled"</li>
    <li><i class="band"></i>"Likely finish"</li>
  </ul>
}

view Backdrop() {
  (earliest, latest) = session.spread.range()

  <div class="axis">
    for minute in @first_minute..@last_minute by 30 * @axis_minutes.ceil_div(30 * most_labels) {
      <span style.left="{position(minute)}%">{clock(minute)}</span>
    }
  </div>
  <div
    class="band"
    style.left="{position(earliest)}%"
    style.width="{percent(latest - earliest)}%"
  ></div>
}

view Lane(mat: Mat) {
  bookings = session.likely_plan.bookings.filter(it => it.mat == mat).sorted_by(it => it.start)

  <div class="lane" id="lane-{mat.name}" role="group" aria-label="Matches on {mat.title}">
    <b>{mat.title}</b>
    for booking in bookings { <Block booking={booking}/> }
  </div>
}

type Look = played | current | planned | unsettled

fn look_of(id: MatchId) -> Look {
  if session.today.is_finished(id) { return :played }
  if session.today.bouts[id] is not none { return :current }
  if session.tonight.needs[id].feeders.is_empty() { :planned } else { :unsettled }
}

view Block(booking: Booking) {
  id = booking.id
  minutes = booking.end - booking.start
  overrun = min(booking.end, session.today.now) - booking.start - session.kind.match_minutes()
  (home, away) = draw.sides(id)
  times = "{clock(booking.start)} to {clock(booking.end)}"
  summary = "{draw.code(id)}, {words.versus(session.tonight, id)}, {times}"

  <button
    class="plain block {look_of(id).name} stage-{parts.stage(id)}"
    style.left="{position(booking.start)}%"
    style.width="{percent(minutes)}%"
    aria-label={summary}
    data-tip={summary}
    on.click={dialogs.open(:match_details(id))}
  >
    <b>{draw.code(id)}</b>
    <span>{initials(home)}</span>
    <span>{initials(away)}</span>
    if overrun > 0 {
      <i class="overrun" style.width="{100 * overrun / minutes}%"></i>
    }
  </button>
}

fn initials(side: Side) -> Text {
  if session.today.entrant(side) is some(team) { session.kind.initials(team) } else { "?" }
}
