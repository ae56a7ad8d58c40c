// The two ways to take something back in a real evening. Undo can't move the clock or stop a match
// that has started. Going back does both, for an evening that's ahead of the device.
import ./day { Minute }
import ./draw { MatchId }
import ./evening { Evening }
import ./journal { Journal, Report }

pub type Obstacle = nothing_done | was_change | was_due_time | was_correction | started(MatchId)

pub data Undone { evening: Evening, report: Report, withdrawn: List<MatchId> }

// Takes back the organizer's latest score or marking of arrival, or fails with an Obstacle.
pub fn latest(current: Evening) -> Undone {
  claim if succeeds {
    result.evening.kind == current.kind and result.evening.today.now >= current.today.now
  }

  kept = current.journal() else panic("a simulated evening is undone by its diary")
  last = kept.lines.find_last_where(line => line.event is not :called(_, _))
    else fail Obstacle.nothing_done
  if kept.lines[last].event is :corrected(_, _) { fail Obstacle.was_correction }
  :reported(report) = kept.lines[last].event else fail Obstacle.was_change
  if report is :due(_, _) { fail Obstacle.was_due_time }

  var withdrawn = List<MatchId>()
  for line in kept.lines[last + 1..] {
    :called(_, id) = line.event else panic("only calls follow the last deed")
    if not current.today.can_withdraw(id) { fail Obstacle.started(id) }
    withdrawn.push(id)
  }

  var earlier =
    evening.restore(Journal { ..kept, lines: kept.lines[..last], deed_count: kept.deed_count + 1 })
  earlier.catch_up(kept.now)
  Undone { evening: earlier, report, withdrawn }
}

// The minute that an evening may go back to, if it's ahead of the device.
pub fn way_back(current: Evening, device: Minute) -> Minute? {
  claim every minute: Minute {
    (result == minute)
      == (current.kind is :real(own)
        and minute == max(device, own.set_up)
        and minute < current.today.now)
  }

  :real(own) = current.kind else return none
  minute = max(device, own.set_up)
  if minute < current.today.now { minute } else { none }
}

// The evening without what's recorded after this minute, and with the calls that are then due.
pub fn to_minute(current: Evening, minute: Minute) -> Evening {
  require current.kind is :real(own) and own.set_up <= minute < current.today.now
  claim result.kind == current.kind and result.today.now == minute

  kept = current.journal() else panic("a real evening has a journal")
  var earlier = evening.restore(Journal {
    ..kept,
    lines: kept.lines.filter(line => line.at <= minute),
    now: minute,
    deed_count: kept.deed_count + 1,
  })

  earlier.catch_up(minute)
  earlier
}
