import random
import ./day { Rest }
import ./evening { restore }
import ./helpers { any_real_evening, due_times, mat_calls, real_evening, watch_until }
import ./sheet { Half }

fn journal_of(current: evening.Evening) -> Journal { current.journal() else panic("it's real") }

test "a real evening comes back from its saved text just as it was" (
  rest: Rest,
  half: Half,
  seed: u16,
) {
  set_time_limit(120s)
  var rng = random.new(seed)
  current = any_real_evening(rest, half, edit rng)
  again = restore(json.decode<Journal>(json.encode(journal_of(current))))
  expect again.today == current.today
    and again.news == current.news
    and due_times(again) == due_times(current)
  expect again.orders == current.orders and again.journal() == current.journal()
}

test "bringing an evening back makes no call, even one that's due" {
  kept = Journal { ..journal_of(real_evening([0, 3])), now: 30 }
  expect mat_calls(restore(kept)) == ["free", "free", "free"]
}

test "a saved line that breaks a rule is passed over, with no part of it made" {
  var current = real_evening([0, 3])
  watch_until(edit current, 1)
  var kept = journal_of(current)
  kept.lines.push(Line {
    at: 1,
    event: each(Event.called(:two, 1), Event.changed(:call_instead(:one, 1))),
  })

  expect restore(kept).today == current.today and restore(kept).journal() == current.journal()
}

test "what the organizer has done counts for more than a later clock, within one evening" {
  before = real_evening([0])
  marked = journal_of(before.reported(:arrived([1])))
  ticked = Journal { ..journal_of(before), now: 5 }
  expect marked.is_ahead_of(ticked) and ticked.is_ahead_of(journal_of(before))
  expect not ticked.is_ahead_of(marked) and not marked.is_ahead_of(marked)
  expect not marked.is_ahead_of(Journal { ..ticked, sheet: Sheet { ..ticked.sheet, id: "other" } })
}
