// One team's evening, as far ahead as anything is known about it.
import ./day { Minute }
import ./draw { MatchId }
import ./evening { Evening }
import ./plan { Plan }
import ./warm_up { Notice }

pub type Activity = absent | sure(MatchId) | possible(MatchId) | rest

pub data Stretch { from: Minute, to: Minute, activity: Activity }

pub fn of_team(tonight: Evening, likely: Plan, notice: Notice) -> List<Stretch> {
  var stretches = List<Stretch>()
  arrival = if notice.status is :on_bus(due) {
    due
  } else {
    tonight.today.arrivals[notice.team] else tonight.expected_at(notice.team)
  }

  if arrival > 0 {
    stretches.push(Stretch { from: 0, to: arrival, activity: :absent })
  }

  var last_end: Minute? = none
  for booking in likely.bookings.sorted_by(it => it.start) {
    activity = part_in(tonight, notice, booking.id) else continue
    if last_end is some(end) and tonight.today.rest > 0 {
      stretches.push(Stretch { from: end, to: end + tonight.today.rest, activity: :rest })
    }

    stretches.push(Stretch { from: booking.start, to: booking.end, activity })
    last_end = booking.end
  }

  stretches
}

fn part_in(tonight: Evening, notice: Notice, id: MatchId) -> Activity? {
  if tonight.needs[id].teams.has(notice.team) { return :sure(id) }
  if notice.next?.booking.id == id { :possible(id) } else { none }
}
