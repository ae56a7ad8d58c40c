// The form for a real match's final score, and for correcting one that's recorded.
import ../day { Bout, Score }
import ../draw { MatchId }
import ../state/deeds
import ../state/dialogs
import ../state/session { clock }
import ./parts { Modal }

// Who would win, or else why the score can't be saved.
fn verdict(bout: Bout, home: Int?, away: Int?) -> Text {
  range = "Give each team a whole number from 0 to 999."
  score = Score.checked(home else return range, away else return range) catch problem {
    return if problem == :level { "A match can't end level." } else { range }
  }

  winner = session.kind.team_name(if score.home > score.away { bout.home } else { bout.away })
  "{winner} win {max(score.home, score.away)}–{min(score.home, score.away)}."
}

pub view ScoreForm(id: MatchId, recorded: Score? = none) {
  var home: Int? = recorded?.home
  var away: Int? = recorded?.away
  var is_refused = false

  fn save() {
    @is_refused = true
    score = Score.checked(@home else return, @away else return) catch _ { return }
    match recorded {
      some(was) => deeds.correct(id, was, score)
      none => deeds.report(:score(id, score))
    }
  }

  bout = session.today.bouts[id] else return

  <Modal title="{if recorded is none { "Final" } else { "Correct the" }} score of {draw.code(id)}">
    <form on.submit={save()} on.input={@is_refused = false}>
      <div class="pairs">
        <label>
          {session.kind.team_name(bout.home)}
          <input inputmode="numeric" autocomplete="off" autofocus value={edit @home}/>
        </label>
        <label>
          {session.kind.team_name(bout.away)}
          <input inputmode="numeric" autocomplete="off" value={edit @away}/>
        </label>
      </div>
      <p id="winner" role="status" class.danger={@is_refused}>
        <b>{verdict(bout, @home, @away)}</b>
      </p>
      <small class="muted">
        if recorded is none {
          "The minute that you save is the final whistle. It's now {clock(session.today.now)}."
        } else if bout.finish is some(end) {
          "It's recorded as {end.score.home}–{end.score.away}. The final whistle stays at "
          "{clock(end.at)}, and Undo doesn't take back a correction."
        }
      </small>
      <footer>
        <button type="button" on.click={dialogs.close()}>"Cancel"</button>
        <button class="primary">"Save score"</button>
      </footer>
    </form>
  </Modal>
}
