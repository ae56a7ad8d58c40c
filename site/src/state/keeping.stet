// Keeps the evening in the browser, and the same in every tab. Only this file changes it.
//
// A browser has no lock on its storage, so under one key, a tab's clock could write over what
// another tab has just saved. Each kind of evening therefore has two keys: one for the evening as
// the organizer's latest deed left it, and one for its clock since then. A saved clock counts only
// if it follows on from the saved deed.
//
// The two kinds still differ, for these reasons:
// - They have keys of their own, so that a tab that's still simulating can't write over a real
//   evening. If both are saved, the real one is opened.
// - A simulated evening can be run again from its diary, so its clock is saved as just a minute. A
//   real one's calls depend on when the page was open, so its clock is saved as a whole journal.
// - A simulated evening is in storage.slots, which say for themselves when a save fails. A real one
//   isn't, since a slot whose save has failed stops hearing other tabs.
// - A simulated evening follows any other tab's save. A real one mustn't lose a score, so a tab
//   that's ahead of what's saved puts its own evening back.
import json
import page
import storage
import widgets/toasts
import ../diary { Diary, Progress }
import ../draw { MatchId }
import ../evening { Evening }
import ../journal { Journal }
import ./device
import ./dialogs
import ./playback
import ./shifts

// What's saved of a simulated evening.

live diary_at_deed =
  storage.slot("evening", Diary {}, on.outside_change: if not @is_real { follow_other_tab() })

live diary_clock =
  storage.slot("evening-clock", Progress {}, on.outside_change: follow_other_clock())

live kept_diary = @diary_at_deed.value.after(@diary_clock.value)

// What's saved of a real evening, as this tab last read or wrote it. The clock's key starts with
// the deed's, so that one watch hears of both.

const deed_key = "real-evening"
const clock_key = "{deed_key}-clock"

var deed_text = Storage.get(:local, deed_key)
var clock_text = Storage.get(:local, clock_key)
pub var is_journal_unsaved = false

live journal_watch = storage.watch(deed_key, on.outside_change: check_other_tabs())
live journal_at_deed = decode(@deed_text)

live kept_journal: Journal? = match (@journal_at_deed, decode(@clock_text)) {
  (some(done), some(later)) if later.is_ahead_of(done) => later
  else => @journal_at_deed
}

fn decode(saved: Text?) -> Journal? { json.try_decode<Journal>(try saved) }

// Loading.

pub var tonight = load()

live is_real = @tonight.kind is :real(_)

fn load() -> Evening {
  if @kept_journal is some(kept) { evening.restore(kept) } else { evening.replay(@kept_diary) }
}

live is_journal_unreadable = @deed_text is not none and @kept_journal is none

// How much of what's saved was passed over in loading it.
live lost_count = match (@tonight.journal(), @kept_journal) {
  (none, _) => @diary_at_deed.value.changes.size - @tonight.changes().size
  (some(own), some(kept)) if not @is_journal_unsaved => kept.lines.size - own.lines.size
  else => 0
}

// What was saved may have come from another version of the page, and the next save replaces it.
task report_losses {
  restart on @lost_count, @diary_at_deed.is_unreadable, @is_journal_unreadable

  if @is_journal_unreadable {
    warn("Your real evening couldn't be read, so this is a simulated one.")
  } else if @diary_at_deed.is_unreadable and not @is_real {
    warn("Your saved evening couldn't be read, so this is a new one.")
  }

  if @lost_count > 0 {
    changes = @lost_count.with_noun("change", "changes")
    warn("Your saved evening is back without {changes} that can no longer be made.")
  }
}

fn warn(text: Str) { toasts.show(text, kind: :warning, duration: 0s) }

// Changing and saving.

pub fn do_deed(change: pure fn(edit Evening)) {
  change(edit @tonight)
  shifts.clear()
  save_deed()
}

pub fn pass_time(change: pure fn(edit Evening)) {
  change(edit @tonight)
  shifts.clear()
  save_clock()
}

// A real evening that was left saved would be opened in place of a new simulated one.
pub fn begin(fresh: Evening) {
  do_deed(it => it = copy fresh)
  if not @is_real { write_deed_text(none) }
}

// This is saved as a deed, but it moves no warm-up, so the shifts stay.
pub fn dismiss(seen: [MatchId]) {
  @tonight.dismiss(seen)
  save_deed()
}

fn save_deed() {
  match @tonight.journal() {
    some(own) => write_deed_text(json.encode(own))
    none => @diary_at_deed.set(Diary { ..@tonight.diary(), save_id: page.uuid() })
  }
}

live is_diary_saved =
  not (@diary_at_deed.has_failed or @diary_at_deed.is_unreadable or @lost_count > 0)

// A clock can follow on only from this evening's latest deed. Failing that, it's saved as a deed.
fn save_clock() {
  match @tonight.journal() {
    some(own) if @journal_at_deed is some(done) and own.has_same_deeds(done) =>
      write_clock_text(json.encode(own))
    none if @is_diary_saved =>
      @diary_clock.set(Progress { from: @diary_at_deed.value, now: @tonight.today.now })
    else => save_deed()
  }
}

fn write_deed_text(text: Text?) {
  @is_journal_unsaved = text != @deed_text and not Storage.set(:local, deed_key, text)
  if not @is_journal_unsaved { @deed_text = text }
}

fn write_clock_text(text: Text?) {
  @is_journal_unsaved = not Storage.set(:local, clock_key, text)
  if not @is_journal_unsaved { @clock_text = text }
}

// Following other tabs.

// A tab that has slept may not have heard of another's saves, so this reads them again. A slot that
// finds a change follows it by itself.
pub fn check_other_tabs() {
  @diary_at_deed.read_again()
  latest = (Storage.get(:local, deed_key), Storage.get(:local, clock_key))
  if latest == (@deed_text, @clock_text) { return }
  (@deed_text, @clock_text) = latest
  @is_journal_unsaved = false

  // Another tab may save its clock without a score that this one couldn't save.
  if @tonight.journal() is some(own) and @kept_journal is some(kept) and own.is_ahead_of(kept) {
    save_clock()
  } else {
    follow_other_tab()
  }
}

// A tab may play a minute more of an evening that has just been changed, which doesn't count.
fn follow_other_clock() {
  if not @is_real and @diary_clock.value.from == @diary_at_deed.value { follow_other_tab() }
}

// There's one evening, so a tab stops its own clock and follows whichever was used last.
fn follow_other_tab() {
  playback.pause()
  shifts.clear()
  before = copy @tonight.kind
  @tonight = load()
  device.read_clock()
  if @tonight.kind != before and dialogs.current != :new_evening { dialogs.close() }
}
