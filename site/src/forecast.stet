// When the evening is likely to end, and how far off that could be.
import random
import ./day { Day, Minute, Refusal }
import ./diary { Change }
import ./draw { match_count, team_count }
import ./evening { Evening }
import ./kind { Kind }
import ./luck
import ./needs
import ./plan { Orders, Plan, Timings }

pub const future_count = 100

// The programme that was printed beforehand, in which nothing overruns and nobody is late.
pub fn programme(kind: Kind) -> Plan {
  var today = Day(kind.rest())
  for team in 0..team_count { today.check_in(team) }
  timings = Timings {
    durations: List.filled(match_count, kind.match_minutes()),
    arrivals: List.filled(team_count, 0),
  }

  plan.make(today, needs.of_all(today), Orders {}, timings)
}

// The finishes of many possible futures, from the earliest to the latest.
pub data Spread { finishes: List<Minute> } where finishes.size == future_count

// Each future draws the same numbers every time, so the spread moves only when the evening does.
fn finish_of_future(current: Evening, future: Int) -> Minute {
  var rng = random.stream(0, future)
  past = current.kind.luck().past_overruns()
  overruns = List.filled_by(match_count, _ => past[rng.below(past.size)])
  var timings = current.timings(id => overruns[id])
  for bus in current.buses() {
    if current.today.now < bus.corrected_at() {
      timings.arrivals[bus.team] += rng.between(luck.shortest_slip, luck.longest_slip)
    }
  }

  current.plan_with(timings).finish()
}

pub fn spread(current: Evening) -> Spread {
  Spread { finishes: List.filled_by(future_count, at => finish_of_future(current, at)).sorted() }
}

// The average of the futures. Unlike any one plan, it doesn't leap when two matches change places.
pub fn Spread.likely(self) -> Minute { (@finishes.sum() + future_count / 2) / future_count }

// Eight futures in ten end between these.
pub fn Spread.range(self) -> (Minute, Minute) {
  (@finishes[future_count / 10], @finishes[future_count - 1 - future_count / 10])
}

pub fn Spread.percent_by(self, minute: Minute) -> Int {
  100 * @finishes.count(finish => finish <= minute) / future_count
}

pub const bar_minutes = 5

// How many futures end in the five minutes up to and including `until`.
pub data Bar { key until: Minute, count: Int }

pub fn Spread.bars(self) -> List<Bar> {
  var counts = Map<Minute, Int>()
  for finish in @finishes {
    counts.get_or_insert(finish.ceil_div(bar_minutes) * bar_minutes, 0) += 1
  }

  counts.map((until, count) => Bar { until, count })
}

const longest_allowance = 12

// The plan to show. One in which every match overruns alike can end twenty minutes from the likely
// finish, when a few matches happen to fall into step. So the knockout matches that are still to be
// called are allowed whatever overrun brings the two closest.
pub fn likely_plan(current: Evening, likely_finish: Minute) -> Plan {
  claim result.follows(current.today)

  usual = current.kind.luck().allowance()
  plans = List
    .filled_by(longest_allowance + 1, allowance => allowance)
    .sorted_by(allowance => (allowance - usual).abs())
    .map(
      allowance => current.plan_with(
        current.timings(id => if id >= draw.pool_match_count and current.today.bouts[id] is none {
          allowance
        } else {
          usual
        })
      )
    )
  plans.min_by(it => (it.finish() - likely_finish).abs()) else panic("there are plans")
}

pub type Effect = finish_at(Minute) | refused(Refusal)

// What a change would do to the likely finish, without making it.
pub fn effect(current: Evening, change: Change) -> Effect {
  changed = current.changed(change) catch reason { return :refused(reason) }
  :finish_at(spread(changed).likely())
}
