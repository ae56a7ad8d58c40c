// What takes the place of the mats once the last match is over.
import icons { Icon }
import ../announcer
import ../day { Minute }
import ../draw { final_match }
import ../review
import ../state/deeds
import ../state/dialogs
import ../state/session { clock }
import ../words { span }

pub view Summary() {
  live unaided: Minute? = if session.kind is :simulated(setup) {
    review.unaided_finish(setup)
  } else {
    none
  }

  final = session.today.bouts[final_match] else return
  champions = final.winner() else return
  ended = session.likely_plan.finish()

  <section class="summary panel dark" aria-label="Summary">
    <div class="trophy" style.background-color={draw.color(champions)}>
      <Icon name={icons.trophy}/>
    </div>
    <div class="story">
      <h2>"{session.kind.full_name(champions)} are district champions"</h2>
      <p>{announcer.result(session.kind, final_match, final)}</p>
      <p id="verdict">
        if ended <= session.hall_closes {
          "You finished at {clock(ended)}, with {span(session.hall_closes - ended)} to spare."
        } else {
          "You finished at {clock(ended)}, {span(ended - session.hall_closes)} after the hall should have closed."
        }
        if @unaided is some(unaided) and not session.tonight.changes().is_empty() {
          " With none of your changes, it would have been {clock(unaided)}."
        }
      </p>
    </div>
    <dl>
      <div><dt>"Overruns in all"</dt><dd>{span(review.minutes_overrun(session.tonight))}</dd></div>
      if not session.is_real {
        <div><dt>"Ties played out"</dt><dd>"{review.tie_count(session.tonight)}"</dd></div>
      }
      if review.shortest_rest(session.today) is some(minutes) {
        <div><dt>"Shortest rest"</dt><dd>{span(minutes)}</dd></div>
      }
      <div><dt>"Your changes"</dt><dd>"{session.tonight.changes().size}"</dd></div>
    </dl>
    <footer>
      <button class="primary" on.click={dialogs.open(:new_evening)}>"Run another evening"</button>
      if not session.is_real {
        <button on.click={deeds.start(session.kind)}>"Try this one again"</button>
      }
    </footer>
  </section>
}
