// The dialog that sets up another evening.
import widgets/tabs
import ../day { Rest }
import ../diary { Seed, Setup }
import ../luck { Luck }
import ../state/deeds
import ../state/dialogs
import ../state/session
import ./parts { Modal }
import ./real_form { RealForm }

table Choice | title: Str {
  simulated  | "Simulated"
  real       | "Real"
}

pub view NewEvening() {
  var choice: Choice = if session.is_real { :real } else { :simulated }

  <Modal title="New evening">
    <tabs.Tabs
      id="kinds"
      aria-label="Kind of evening"
      items={Choice.all}
      selected={@choice}
      on.select={@choice = value}
    >
      view label(tab) { {tab.title} }
    </tabs.Tabs>
    <tabs.Panel id="kinds">
      if @choice == :real { <RealForm/> } else { <SimulatedForm/> }
    </tabs.Panel>
  </Modal>
}

fn next_seed() -> Seed {
  :simulated(setup) = session.kind else return Setup {}.seed
  Seed.of(setup.seed + 1) else 1
}

view SimulatedForm() {
  var seed: Seed? = next_seed()
  var rest: Rest? = session.kind.rest()
  var trouble = session.kind.luck()

  fn start() {
    setup = Setup { seed: @seed else return, rest: @rest else return, luck: @trouble }
    deeds.start(:simulated(setup))
  }

  <form on.submit={start()}>
    <label>
      "Agreed rest, in minutes"
      <input inputmode="numeric" required value={edit @rest}/>
      <small>"From a team's final whistle to its next call. It can be 0 to 60."</small>
    </label>
    <label>
      "Trouble"
      <select value={edit @trouble}>
        for choice in Luck.all { <option value={choice.name}>{choice.title}</option> }
      </select>
    </label>
    <label>
      "Evening number"
      <input inputmode="numeric" required value={edit @seed}/>
      <small>"The same number and trouble give the same evening, so you can race a friend."</small>
    </label>
    <footer>
      <button type="button" on.click={dialogs.close()}>"Cancel"</button>
      <button class="primary">"Replace this evening"</button>
    </footer>
  </form>
}
