// The clock, and the controls that run it.
import icons { Icon }
import widgets/menus
import ../draw
import ../state/clocks
import ../state/deeds
import ../state/dialogs
import ../state/keeping
import ../state/playback { Speed }
import ../state/session
import ../words

live is_over = session.tonight.is_over()

pub view TopBar() {
  <header class="top-bar dark" class.real={session.is_real}>
    <hgroup>
      <h1>"Running Late"</h1>
      <p>"District kabaddi · 16 teams, 3 mats, one evening"</p>
    </hgroup>
    <div class="clock">
      <strong role="timer">{session.full_clock(session.today.now)}</strong>
      <small>"{session.today.finished_count()} of {draw.match_count} played"</small>
    </div>
    <div class="controls">
      if not session.is_real { <Playback/> }
      <button
        class="ghost icon"
        aria-label="Undo"
        data-tip={
          if session.is_real {
            "Take back your last score or arrival"
          } else {
            "Go back to just before your last change"
          }
        }
        disabled={not session.is_real and session.tonight.changes().is_empty()}
        on.click={deeds.undo()}
      >
        <Icon name={icons.undo_2}/>
      </button>
      <menus.Menu class="ghost icon" aria-label="More">
        view label() { <Icon name={icons.ellipsis_vertical}/> }
        if not session.is_real {
          <menus.MenuItem disabled={@is_over} on.click={deeds.skip_to_end()}>
            "Skip to the end"
          </menus.MenuItem>
        }
        <menus.MenuItem on.click={dialogs.open(:new_evening)}>"New evening…"</menus.MenuItem>
        <menus.MenuItem on.click={dialogs.open(:help)}>"How it works"</menus.MenuItem>
      </menus.Menu>
    </div>
    if clocks.minutes_ahead > 0 { <AheadOfDevice/> }
    if keeping.is_journal_unsaved {
      <p class="alert danger" role="alert">
        "This evening can't be saved. Keep the page open, or what you enter will be lost."
      </p>
    }
  </header>
}

view AheadOfDevice() {
  <p class="alert warning waiting" role="status">
    <span>{words.ahead_of_device(clocks.minutes_ahead)}</span>
    if clocks.way_back is some(minute) {
      <button class="small primary" on.click={deeds.go_back()}>
        "Go back to {session.full_clock(minute)}"
      </button>
    } else {
      <small>"It can't go back to before it was set up."</small>
    }
  </p>
}

view Playback() {
  <button class="primary play" disabled={@is_over} on.click={playback.toggle()}>
    if playback.is_playing and not @is_over {
      <Icon name={icons.pause}/>"Pause"
    } else {
      <Icon name={icons.play}/>"Play"
    }
  </button>
  <button disabled={@is_over} on.click={deeds.skip_to_next_call()}>
    <Icon name={icons.skip_forward}/>"Next call"
  </button>
  <div class="segmented" role="group" aria-label="Speed">
    for speed in Speed.all {
      <button aria-pressed={playback.speed == speed} on.click={playback.set_speed(speed)}>
        {speed.title}
      </button>
    }
  </div>
}
