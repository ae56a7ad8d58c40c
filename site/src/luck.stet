// How much goes wrong in an evening: how often play stops, and whose bus is late.
import json { Json }
import random
import ./day { Minute }
import ./draw { TeamId }
import ./play { Play }

pub table Luck | title: Str                                | stoppage_chance: F64 | late_buses: Int {
  calm         | "Calm: few stoppages, no late bus"        | 0.04                 | 0
  usual        | "Usual: stoppages, one late bus"          | 0.09                 | 1
  rough        | "Rough: many stoppages, three late buses" | 0.15                 | 3
}

pub Luck is Json

// The driver's first estimate is always too hopeful, and is put right shortly before it runs out.
pub data Bus { key team: TeamId, promised: Minute, arrives: Minute }

const warning_minutes = 10
pub const shortest_slip = 8
pub const longest_slip = 35

pub fn Bus.corrected_at(self) -> Minute { @promised - warning_minutes }

// When the organizer has been told to expect it.
pub fn Bus.due(self, now: Minute) -> Minute {
  // A bus that's still on the road is never said to be due already.
  claim if now < @arrives { now < result }
  claim result == @promised or result == @arrives

  if now < @corrected_at() { @promised } else { @arrives }
}

pub fn Luck.buses(self, seed: Int) -> List<Bus> {
  claim result.size == @late_buses
  claim every bus in result { 0 < bus.promised < bus.arrives }
  claim every later in 0..result.size {
    every earlier in 0..later { result[earlier].team != result[later].team }
  }

  // The streams before this one are the matches'.
  var rng = random.stream(seed, draw.match_count), buses = List<Bus>()
  for team in rng.sample(List.filled_by(draw.team_count, team => team), @late_buses) {
    promised = 5 * rng.between(8, 14)
    buses.push(Bus { team, promised, arrives: promised + rng.between(shortest_slip, longest_slip) })
  }

  buses
}

const past_match_count = 400

fn simulate_overruns(luck: Luck) -> List<Int> {
  List.filled_by(past_match_count, number => {
    // These seeds are negative, so no simulated evening that can be chosen has one of them.
    past = Play(-1 - number, 0, number % 8, 8 + number % 7)
    play.length_of(past, luck.stoppage_chance) - play.scheduled_minutes
  })
}

const overruns_by_luck: List<List<Int>> = Luck.all.map(simulate_overruns)

// How many minutes over its time each match ran, on other evenings like this one. Forecasts go by
// these, and never by what tonight's simulation has in store.
pub fn Luck.past_overruns(self) -> [Int] { overruns_by_luck[Int(self)] }

// What a plan allows each match. It's a minute over the average, since a round of the knockout
// waits for the slowest match before it.
pub fn Luck.allowance(self) -> Int {
  (@past_overruns().sum() + past_match_count / 2) / past_match_count + 1
}
