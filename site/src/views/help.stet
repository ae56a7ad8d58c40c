// How the console works, and its keyboard shortcuts.
import widgets/shortcuts { Command }
import ../state/deeds
import ../state/dialogs
import ../state/playback
import ../state/session
import ./parts { Modal }

pub type Shortcut = toggle_clock | next_call | undo | help

const commands: List<Command<Shortcut>> = [
  Command { id: :toggle_clock, label: "Play or pause", keys: "p" },
  Command { id: :next_call, label: "Skip to the next call", keys: "n" },
  Command { id: :undo, label: "Undo your last change", keys: "mod+z" },
  Command { id: :help, label: "How it works", keys: "?" },
]

pub live offered = commands.filter(it => not session.is_real or it.id is :undo | :help)

pub fn run(shortcut: Shortcut) {
  match shortcut {
    :toggle_clock => playback.toggle()
    :next_call => deeds.skip_to_next_call()
    :undo => deeds.undo()
    :help => dialogs.open(:help)
  }
}

pub view Help() {
  <Modal title="How it works" is_wide={true}>
    <div class="topics">
      <div>
        <h3>"The tournament"</h3>
        <p>
          "In kabaddi, a raider crosses the mat to tag defenders, and has to get back without "
          "being tackled. Here four pools of four lead to a knockout. A match should take "
          "{session.kind.match_minutes()} minutes from its call, but play stops often, and a tie "
          "needs extra raids."
        </p>
        <h3>"The rules, which bind you too"</h3>
        <ul>
          <li>"A match is called only when both teams are settled, present and rested."</li>
          <li>"No team or referee is on two mats at once."</li>
          <li>"A pool place is settled only when its remaining matches can't change it."</li>
        </ul>
        <h3>"The forecast"</h3>
        <p>
          "The timeline allows each match a typical overrun. While an opponent is unknown, it "
          "leaves a full rest for everyone who might go through. The likely finish is the average "
          "of a hundred futures, with overruns drawn from other evenings like this one."
        </p>
      </div>
      <div>
        <h3>"What you can do"</h3>
        <ul>
          <li><b>"Change call"</b>" swaps a match in the three minutes that its teams walk on."</li>
          <li><b>"Choose next"</b>" keeps a mat for a match, even if the mat has to wait."</li>
          <li>
            <b>"Click a match"</b>" on the timeline to hold it back, or to take back a choice."
          </li>
          if session.is_real {
            <li><b>"Undo"</b>" takes back a score or an arrival, until a later call's whistle."</li>
            <li><b>"Correct score"</b>" is there when you click a match that has finished."</li>
            <li><b>"Keep this page in sight,"</b>" since it makes no calls while it's asleep."</li>
          } else {
            <li><b>"Injury"</b>" stops play, to see how the console copes."</li>
            <li><b>"New evening"</b>" can also set up a real one, with your own teams."</li>
          }
        </ul>
        <h3>"Keys"</h3>
        <shortcuts.Sheet commands={@offered}/>
      </div>
    </div>
  </Modal>
}
