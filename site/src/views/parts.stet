// Small pieces that several panels share.
import icons { Icon }
import widgets/dialog
import ../draw { MatchId, TeamId }
import ../state/dialogs
import ../state/session

// A name that's longer than this may be broken, to fit its column.
const unbroken_width = 10

pub view TeamName(team: TeamId) {
  name = session.kind.team_name(team)

  <span class="team" class.long={name.char_count() > unbroken_width}>
    <i style.background-color={draw.color(team)}></i>{name}
  </span>
}

// A match's short name, in the color of its pool or of the knockout.
pub view Code(id: MatchId) {
  <span class="code stage-{stage(id)}">{draw.code(id)}</span>
}

// 0 to 3 for the pools, and 4 for the knockout.
pub fn stage(id: MatchId) -> Int { min(id / 6, 4) }

pub view Modal(title: Str, is_wide: Bool = false, children: view()) {
  <dialog.Dialog class="modal" class.wide={is_wide} aria-label={title} on.close={dialogs.close()}>
    <header>
      <h2>{title}</h2>
      <button class="ghost icon" aria-label="Close" on.click={dialogs.close()}>
        <Icon name={icons.x}/>
      </button>
    </header>
    children()
  </dialog.Dialog>
}
