// What's saved of a real evening. Unlike a diary, it has the console's calls too, since those
// depend on when the page was open, and mustn't be worked out again.
import json { Json }
import ./day { Mat, Minute, Score }
import ./diary { Change }
import ./draw { MatchId, TeamId }
import ./sheet { Sheet }

// What the organizer of a real evening tells the console.
pub type Report = arrived(List<TeamId>) | due(TeamId, Minute) | score(MatchId, Score)

pub Report is Json

// Why a report doesn't fit the record.
pub type BadReport = already_here | not_started | already_scored

pub type Event =
  | called(Mat, MatchId)
  | changed(Change)
  | reported(Report)
  | corrected(MatchId, Score)

pub Event is Json

pub data Line is Json { at: Minute, event: Event }

pub data Journal {
  sheet: Sheet,
  lines: List<Line>,
  now: Minute,
  // How many things the organizer has done, counting each Undo, dismissal or going back as one
  // more.
  deed_count: Int,
  // The matches in the message of calls.
  in_message: List<MatchId> = [],
}

pub Journal is Json {
  is_saved = true
  in_message as "alerts"
}

// Whether the other is an earlier state of the same evening.
pub fn Journal.is_ahead_of(self, other: Journal) -> Bool {
  @sheet.id == other.sheet.id and (@deed_count, @now) > (other.deed_count, other.now)
}

// Whether the two differ by no more than the time that has passed, and the calls that it brought.
pub fn Journal.has_same_deeds(self, other: Journal) -> Bool {
  @sheet.id == other.sheet.id and @deed_count == other.deed_count
}
