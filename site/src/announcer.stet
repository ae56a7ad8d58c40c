// Puts what has happened into words.
import ./day { Bout }
import ./draw { MatchId, code, town }
import ./evening { Happening }
import ./words { clock }

pub fn say(what: Happening) -> Text {
  match what {
    :called(id, bout, stakes) => {
      call = "{code(id)}: {town(bout.home)} and {town(bout.away)} to {bout.mat.title}."
      if stakes.followers == 0 { return call }
      "{call} {stakes.followers.with_noun("match depends", "matches depend")} on it."
    }
    :withdrawn(id) => "{code(id)}: the call is withdrawn."
    :halted(id, reason) => "{code(id)} is stopped: {reason.title.lower_ascii()}."
    :tied(id, points) => "{code(id)} is tied at {points}–{points}, and goes to extra raids."
    :finished(id, bout) => result(id, bout)
    :settled(side, team) => "{town(team)} are settled as {side.label()}."
    :bus_late(team, due) => "{town(team)}'s bus is late, and now due at {clock(due)}."
    :bus_arrived(team) => "{town(team)}'s bus has arrived."
  }
}

pub fn result(id: MatchId, bout: Bout) -> Text {
  score = bout.finish?.score else panic("only a finished match has a result")
  if score.home > score.away {
    "{code(id)}: {town(bout.home)} beat {town(bout.away)} {score.home}–{score.away}."
  } else {
    "{code(id)}: {town(bout.away)} beat {town(bout.home)} {score.away}–{score.home}."
  }
}

expect say(:tied(24, 19)) == "QF1 is tied at 19–19, and goes to extra raids."
expect say(:settled(:place(1, 2), 6)) == "Murgud are settled as Pool B second."
