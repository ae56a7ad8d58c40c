// Keeps a real evening in the browser, apart from the simulated one, so that a tab that's still
// simulating can't write over it. This isn't a storage.slot, since one whose save has failed stops
// hearing other tabs.
import json
import ./journal { Journal }

pub const key = "real-evening"

// What this tab last read or wrote.
var text = Storage.get(:local, key)
pub var has_failed = false

pub live kept: Journal? = if @text is some(saved) { json.try_decode<Journal>(saved) } else { none }
pub live is_unreadable = @text is not none and @kept is none

// Returns whether another tab has saved something since.
pub fn read_again() -> Bool {
  latest = Storage.get(:local, key)
  if latest == @text { return false }
  @text = latest
  @has_failed = false
  true
}

// With none, there's no longer a real evening.
pub fn save(latest: Journal?) {
  encoded = latest.map(it => json.encode(it))
  @has_failed = encoded != @text and not Storage.set(:local, key, encoded)
  if not @has_failed { @text = encoded }
}
