// Figures about an evening that's over.
import ./day { Day, Minute }
import ./diary { Setup }
import ./draw { team_count }
import ./evening { Evening }

// The least time that any team had between a final whistle and its next call.
pub fn shortest_rest(today: Day) -> Int? {
  var rests = List<Int>()
  for team in 0..team_count {
    own = today.bouts
      .filter_map(entry => entry)
      .filter(bout => bout.has(team))
      .sorted_by(bout => bout.called)
    for at in 1..own.size {
      if own[at - 1].finish is some(end) { rests.push(own[at].called - end.at) }
    }
  }

  rests.min()
}

// A match that runs short doesn't count against the others' overruns.
pub fn minutes_overrun(tonight: Evening) -> Int {
  tonight.today.bouts
    .filter_map(entry => (try entry?.finish).at - (try entry).called)
    .sum(minutes => max(minutes - tonight.kind.match_minutes(), 0))
}

pub fn tie_count(tonight: Evening) -> Int { tonight.news.count(news => news.what is :tied(_, _)) }

// When the same evening ends if the organizer changes nothing.
pub fn unaided_finish(setup: Setup) -> Minute {
  var unaided = Evening(setup)
  unaided.run_to_end()
  unaided.today.now
}
