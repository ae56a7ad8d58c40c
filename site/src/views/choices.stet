// The dialogs in which the organizer overrules the console. Each choice shows what it would do to
// the likely finish before it's made.
import fields
import extra/data_table
import ../day { Bout, Mat }
import ../diary { Change }
import ../draw { MatchId }
import ../forecast { Effect }
import ../state/deeds
import ../state/dialogs
import ../state/session { clock }
import ../words
import ./parts { Code, Modal }

data Row { id: MatchId }

Row is fields.Fields

pub view Chooser(mat: Mat, replaces_call: Bool) {
  live changes = session.settled_queue.map(
    booking => (
      booking.id,
      if replaces_call {
        Change.call_instead(mat, booking.id)
      } else {
        Change.line_up(mat, booking.id)
      },
    )
  )
  live effects =
    Map.of(@changes, ((id, change)) => (id, (change, forecast.effect(session.tonight, change))))

  // The matches that can be chosen come first.
  live rows = @effects.keys().sorted_by(id => @effects[id].1 is :refused(_)).map(id => Row { id })
  live columns = [
    data_table.column("match", "Match", cell_class: "card-top", has_data: false),
    data_table.column("stakes", "What depends on it", has_data: false),
    data_table.column("state", "State", cell_class: "state", has_data: false),
    data_table.column("finish", "Likely finish", has_data: false),
    data_table.column("choose", "Choose", cell_class: "card-top", has_data: false),
  ]
  live table = data_table.table(@rows, row => "{row.id}", @columns)

  <Modal
    title="{if replaces_call { "Change the call" } else { "Choose what's next" }} on {mat.title}"
    is_wide={true}
  >
    <p class="muted">
      if replaces_call {
        "The match that's walking on goes back in the queue, and yours is called now."
      } else {
        "The mat will wait for your match, even if it has to stand empty."
      }
      " Matches whose teams aren't settled aren't listed."
    </p>
    <data_table.Table table={@table} label="Choices" class="compact roomy matches">
      view cell(row, field) {
        (change, effect) = @effects.get(row.id) else return
        match field {
          "match" => <span class="versus">
            <Code id={row.id}/>" {words.versus(session.tonight, row.id)}"
          </span>
          "stakes" => <span>{words.stakes(session.tonight.stakes(row.id))}</span>
          "state" => <span>{state(row.id, effect, replaces_call)}</span>
          "finish" => <FinishAfter effect={effect}/>
          else => <button
            class="small"
            aria-label="{if replaces_call { "Call" } else { "Line up" }} {draw.code(row.id)}"
            disabled={effect is :refused(_)}
            on.click={deeds.make(change)}
          >
            {if replaces_call { "Call" } else { "Line up" }}
          </button>
        }
      }
    </data_table.Table>
  </Modal>
}

// A team that's walking on is free for the match that takes its place.
fn state(id: MatchId, effect: Effect, replaces_call: Bool) -> Text {
  match effect {
    :refused(reason) => words.refusal(session.kind, reason)
    :finish_at(_) => if replaces_call { "Ready" } else { words.readiness(session.tonight, id) }
  }
}

view FinishAfter(effect: Effect) {
  :finish_at(minute) = effect else return
  delay = minute - session.spread.likely()

  <span class="effect" class.danger={delay > 0} class.success={delay < 0}>
    "{clock(minute)} ({if delay == 0 { "same" } else { "{words.signed(delay)} min" }})"
  </span>
}

pub view MatchDetails(id: MatchId) {
  booking = session.likely_plan.bookings[id]

  <Modal title="{draw.code(id)}: {words.versus(session.tonight, id)}">
    <dl class="facts">
      if session.today.bouts[id] is some(bout) {
        <Called bout={bout}/>
      } else {
        <dt>"Likely call"</dt><dd>"{clock(booking.start)} on {booking.mat.title}"</dd>
        <dt>"State"</dt><dd>{words.readiness(session.tonight, id)}</dd>
        <dt>"What depends on it"</dt><dd>{words.stakes(session.tonight.stakes(id))}</dd>
      }
    </dl>
    <Orders id={id}/>
    if session.is_real and session.today.bouts[id]?.finish is some(end) {
      <footer>
        <button on.click={dialogs.open(:correction(id, end.score))}>"Correct score"</button>
      </footer>
    }
  </Modal>
}

view Called(bout: Bout) {
  <dt>"Called"</dt><dd>"{clock(bout.called)} on {bout.mat.title}"</dd>
  <dt>"Referee"</dt><dd>{session.kind.referee_name(bout.referee)}</dd>
  if bout.finish is some(end) {
    <dt>"Result"</dt><dd>"{end.score.home}–{end.score.away}, at {clock(end.at)}"</dd>
  }
}

view Orders(id: MatchId) {
  orders = session.tonight.orders
  is_waiting = session.today.bouts[id] is none

  <div class="orders">
    if is_waiting and session.today.teams(id) is not none {
      for mat in Mat.all.filter(mat => orders.mat_for(id) != mat) {
        <Order label="Next on {mat.title}" change={:line_up(mat, id)}/>
      }
    }
    if is_waiting or session.today.can_withdraw(id) {
      <Order label="Hold for {diary.hold_minutes} minutes" change={:hold(id)}/>
    }
    if orders.covers(id, session.today.now) {
      <Order label="Leave it to the console" change={:release(id)}/>
    }
  </div>
}

view Order(label: Str, change: Change) {
  live effect = forecast.effect(session.tonight, change)

  <button on.click={deeds.make(change)}>{label}</button>
  <span>"Likely finish " <FinishAfter effect={@effect}/></span>
}
