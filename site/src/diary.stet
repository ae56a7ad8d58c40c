// All that it takes to run an evening again: how it was set up, and what the organizer did when.
// This is what's saved, and what Undo shortens.
import json { Json }
import ./day { Mat, Minute, Rest }
import ./draw { MatchId }
import ./luck { Luck }

pub type Seed = Int where 1 <= it <= 9999, "Pick an evening from 1 to 9999."

// On the first evening that people see, it's a favorite whose bus is late.
pub data Setup is Json { seed: Seed = 4, rest: Rest = 20, luck: Luck = :usual }

pub const hold_minutes = 15
pub const injury_minutes = 10

pub type Change =
  // Withdraws the call that's just been made for a mat, and calls this match at once.
  | call_instead(Mat, MatchId)
  | line_up(Mat, MatchId)
  | hold(MatchId)
  // Gives a match that's lined up or held back to the console again.
  | release(MatchId)
  // Makes trouble, to see how the console copes.
  | injure(Mat)

pub Change is Json

pub data Entry is Json { at: Minute, change: Change }

pub data Diary is Json {
  setup: Setup = Setup {},
  changes: List<Entry> = [],
  now: Minute = 0,
  // Tells one save from another that's just like it, as when an evening is started again.
  save_id: Text = "",
}

// How far the clock has run since a diary was saved.
pub data Progress is Json { from: Diary = Diary {}, now: Minute = 0 }

// Progress counts only for the diary that it was made from.
pub fn Diary.after(self, progress: Progress) -> Diary {
  claim result.setup == @setup and result.changes == @changes

  Diary { ..self, now: if progress.from == self { progress.now } else { @now } }
}

// The evening just before the latest change.
pub fn Diary.undone(self) -> Diary? {
  latest = try @changes.last()
  Diary { ..self, changes: @changes[..@changes.size - 1], now: latest.at }
}
