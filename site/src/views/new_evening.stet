// The form that sets up another evening.
import ../day { Rest }
import ../diary { Seed, Setup }
import ../luck { Luck }
import ../session
import ./parts { Modal }

pub view NewEvening() {
  var seed: Seed? = Seed.of(session.tonight.diary().setup.seed + 1) else 1
  var rest: Rest? = session.kind.rest()
  var trouble = session.kind.luck()

  fn start() {
    session.start(Setup { seed: @seed else return, rest: @rest else return, luck: @trouble })
  }

  <Modal title="New evening">
    <form on.submit={start()}>
      <label>
        "Agreed rest, in minutes"
        <input inputmode="numeric" required value={edit @rest}/>
        <small>"From a team's final whistle to its next call. It can be 0 to 60."</small>
      </label>
      <label>
        "Trouble"
        <select value={edit @trouble}>
          for choice in Luck.all { <option value={choice.name}>{choice.title}</option> }
        </select>
      </label>
      <label>
        "Evening number"
        <input inputmode="numeric" required value={edit @seed}/>
        <small>
          "The same number and trouble give the same evening, so you can race a friend."
        </small>
      </label>
      <footer>
        <button type="button" on.click={session.close()}>"Cancel"</button>
        <button class="primary">"Replace this evening"</button>
      </footer>
    </form>
  </Modal>
}
