// The form for a real match's final score.
import ../day { Bout, Score }
import ../draw { MatchId }
import ../session { clock }
import ./parts { Modal }

// Who would win, or else why the score can't be saved.
fn verdict(bout: Bout, home: Int?, away: Int?) -> Text {
  range = "Give each team a whole number from 0 to 999."
  score = Score.checked(home else return range, away else return range) catch problem {
    return if problem == :level { "A match can't end level." } else { range }
  }

  winner = session.kind.team_name(if score.home > score.away { bout.home } else { bout.away })
  "{winner} win {max(score.home, score.away)}–{min(score.home, score.away)}."
}

pub view ScoreForm(id: MatchId) {
  var home: Int? = none
  var away: Int? = none
  var is_refused = false

  fn save() {
    @is_refused = true
    score = Score.checked(@home else return, @away else return) catch _ { return }
    session.report(:score(id, score))
  }

  bout = session.today.bouts[id] else return

  <Modal title="Final score of {draw.code(id)}">
    <form on.submit={save()} on.input={@is_refused = false}>
      <div class="pairs">
        <label>
          {session.kind.team_name(bout.home)}
          <input inputmode="numeric" autocomplete="off" autofocus value={edit @home}/>
        </label>
        <label>
          {session.kind.team_name(bout.away)}
          <input inputmode="numeric" autocomplete="off" value={edit @away}/>
        </label>
      </div>
      <p id="winner" role="status" class.danger={@is_refused}>
        <b>{verdict(bout, @home, @away)}</b>
      </p>
      <small class="muted">
        "The minute that you save is the final whistle. It's now {clock(session.today.now)}."
      </small>
      <footer>
        <button type="button" on.click={session.close()}>"Cancel"</button>
        <button class="primary">"Save score"</button>
      </footer>
    </form>
  </Modal>
}
