// Keeps a real evening in the browser, apart from the simulated one, so that a tab that's still
// simulating can't write over it. This isn't a storage.slot, since one whose save has failed stops
// hearing other tabs.
import json
import ../journal { Journal }

// The evening as the organizer's latest deed left it.
pub const key = "real-evening"

// The evening as the clock has moved it on since. A browser has no lock on its storage, so under
// one key, a tab's clock could write over what another tab has just saved. It starts with `key`, so
// that one watch hears of both.
const clock_key = "{key}-clock"

// What this tab last read or wrote.
var text = Storage.get(:local, key)
var clock_text = Storage.get(:local, clock_key)
pub var has_failed = false

live at_deed = decode(@text)

pub live kept: Journal? = match (@at_deed, decode(@clock_text)) {
  (some(done), some(later)) if later.is_ahead_of(done) => later
  else => @at_deed
}

pub live is_unreadable = @text is not none and @kept is none

fn decode(saved: Text?) -> Journal? { json.try_decode<Journal>(try saved) }

// Returns whether another tab has saved something since.
pub fn read_again() -> Bool {
  latest = (Storage.get(:local, key), Storage.get(:local, clock_key))
  if latest == (@text, @clock_text) { return false }
  (@text, @clock_text) = latest
  @has_failed = false
  true
}

// With none, there's no longer a real evening.
pub fn save(latest: Journal?) {
  encoded = latest.map(it => json.encode(it))
  if latest is some(own) and @at_deed is some(done) and own.has_same_deeds(done) {
    @has_failed = not Storage.set(:local, clock_key, encoded)
    if not @has_failed { @clock_text = encoded }
  } else {
    @has_failed = encoded != @text and not Storage.set(:local, key, encoded)
    if not @has_failed { @text = encoded }
  }
}
