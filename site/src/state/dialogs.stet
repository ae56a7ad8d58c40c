// Which dialog is open.
import ../day { Mat, Score }
import ../draw { MatchId, TeamId }
import ./playback

pub type Dialog =
  | change_call(Mat)
  | choose_next(Mat)
  | match_details(MatchId)
  | due_time(TeamId)
  | score(MatchId)
  | correction(MatchId, recorded: Score)
  | new_evening
  | help

pub var current: Dialog? = none

// A simulated clock stops, so that the choices stay true while the organizer thinks.
pub fn open(wanted: Dialog) {
  playback.pause()
  @current = wanted
}

pub fn close() { @current = none }
