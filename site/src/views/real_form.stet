// The form that sets up a real evening. It begins with the present evening's names and times.
import page
import time { TimeOfDay }
import ../day { Referee }
import ../draw
import ../pool
import ../sheet { Form, Mistake, Referees, Teams }
import ../state/deeds
import ../state/dialogs
import ../state/session
import ../words

pub view RealForm() {
  var teams: Teams = List.filled_by(draw.team_count, team => session.kind.team_name(team))
  var referees: Referees = Referee.all.map(referee => session.kind.referee_name(referee))
  var starts: TimeOfDay? = words.time_of_day(session.kind, 0)
  var closes: TimeOfDay? = words.time_of_day(session.kind, session.hall_closes)
  var rest: Int? = session.kind.rest()
  var half: Int? = session.kind.half()
  var mistake: Mistake? = none

  fn start() {
    now = Clock.now()
    closes_tomorrow = @starts is some(from) and @closes is some(to) and to <= from
    form = Form {
      teams: @teams,
      referees: @referees,
      starts: sheet.moment_on(0, @starts, now),
      closes: sheet.moment_on(Int(closes_tomorrow), @closes, now),
      rest: @rest,
      half: @half,
    }

    own = form.checked(page.uuid(), now) catch found {
      @mistake = found
      return
    }

    deeds.start(:real(own))
  }

  <form on.submit={start()} on.input={@mistake = none}>
    <div class="pairs">
      <label>"Start, today" <input type="time" value={edit @starts}/></label>
      <label>"Hall closes" <input type="time" value={edit @closes}/></label>
      <label>"Rest, in minutes" <input inputmode="numeric" value={edit @rest}/></label>
      <label>"A half, in minutes" <input inputmode="numeric" value={edit @half}/></label>
    </div>
    for group in 0..4 {
      <fieldset class="pairs">
        <legend>"Pool {draw.pool_letter(group)}"</legend>
        for seat in 0..pool.seat_count {
          team = draw.team_in(group, seat)
          <label>{words.field_label(:team, team)} <input value={edit @teams[team]}/></label>
        }
      </fieldset>
    }
    <fieldset class="pairs">
      <legend>"Referees"</legend>
      for at in 0..sheet.referee_count {
        <label>{words.field_label(:referee, at)} <input value={edit @referees[at]}/></label>
      }
    </fieldset>
    <footer>
      if @mistake is some(found) {
        <p class="alert danger" role="alert">{words.mistake(found)}</p>
      }
      <button type="button" on.click={dialogs.close()}>"Cancel"</button>
      <button class="primary">"Replace this evening"</button>
    </footer>
  </form>
}
