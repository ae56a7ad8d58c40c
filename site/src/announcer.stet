// Puts what has happened into words.
import ./day { Bout, Minute, Score }
import ./diary { Setup }
import ./draw { MatchId, code }
import ./evening { Evening, Happening, News }
import ./kind { Kind }
import ./words { clock }

pub fn say(kind: Kind, what: Happening) -> Text {
  match what {
    :called(id, bout, stakes) => {
      (home, away) = (kind.team_name(bout.home), kind.team_name(bout.away))
      call = "{code(id)}: {home} and {away} to {bout.mat.title}."
      if stakes.followers == 0 { return call }
      "{call} {stakes.followers.with_noun("match depends", "matches depend")} on it."
    }
    :withdrawn(id) => "{code(id)}: the call is withdrawn."
    :halted(id, reason) => "{code(id)} is stopped: {reason.title.lower_ascii()}."
    :tied(id, points) => "{code(id)} is tied at {points}–{points}, and goes to extra raids."
    :finished(id, bout) => result(kind, id, bout)
    :corrected(id, bout, was) => correction(kind, id, bout, was)
    :settled(side, team) => "{kind.team_name(team)} are settled as {side.label()}."
    :reopened(side) => "{side.label()} is no longer settled."
    :bus_late(team, due) =>
      "{kind.team_name(team)}'s bus is late, and now due at {clock(kind, due)}."
    :bus_arrived(team) => "{kind.team_name(team)}'s bus has arrived."
    :due(team, due) => "{kind.team_name(team)} are due at {clock(kind, due)}."
    :arrived(team) => "{kind.team_name(team)} have arrived."
  }
}

fn summons(kind: Kind, id: MatchId, bout: Bout) -> Text {
  teams = "{kind.team_name(bout.home)} v {kind.team_name(bout.away)}"
  "{code(id)}, {teams}, is called to {bout.mat.title}."
}

// The message for the calls that the clock has made, with a line for each.
pub fn alert(current: Evening) -> Text {
  current.alerts
    .map(id => {
      bout = current.today.bouts[id] else panic("an alert is for a match that's under way")
      "{clock(current.kind, bout.called)} {summons(current.kind, id, bout)}"
    })
    .join("\n")
}

// All that's recorded later than this minute, in order, with its times.
pub fn later_than(current: Evening, minute: Minute) -> List<Text> {
  changes = current.changes.map(entry => (entry.at, words.done(entry.change)))
  news = current.news.map(it => match it.what {
    :called(id, bout, _) => (it.at, summons(current.kind, id, bout))
    else => (it.at, say(current.kind, it.what))
  })

  (changes + news)
    .filter(((at, _)) => at > minute)
    .sorted_by(((at, _)) => at)
    .map(((at, said)) => "{clock(current.kind, at)} {said}")
}

// What goes along the top, latest first. The mats show calls and stoppages as they happen, so those
// are left out. So is a withdrawal, once its match has been called again.
pub fn headlines(log: [News]) -> List<News> {
  var top = List<News>(), called_later = Set<MatchId>()
  for news in log.reversed() {
    match news.what {
      :called(id, _, _) => called_later.add(id)
      :withdrawn(id) if called_later.has(id) => {}
      :halted(_, _) => {}
      else => top.push(news)
    }
  }

  top
}

pub fn result(kind: Kind, id: MatchId, bout: Bout) -> Text {
  score = bout.finish?.score else panic("only a finished match has a result")
  (home, away) = (kind.team_name(bout.home), kind.team_name(bout.away))
  if score.home > score.away {
    "{code(id)}: {home} beat {away} {score.home}–{score.away}."
  } else {
    "{code(id)}: {away} beat {home} {score.away}–{score.home}."
  }
}

// Both scores are in the order of the teams, so that a swap shows.
fn correction(kind: Kind, id: MatchId, bout: Bout, was: Score) -> Text {
  score = bout.finish?.score else panic("only a finished match is corrected")
  teams = "{kind.team_name(bout.home)} v {kind.team_name(bout.away)}"
  "{code(id)}: {teams} is corrected from {was.home}–{was.away} to {score.home}–{score.away}."
}

expect say(:simulated(Setup {}), :tied(24, 19)) == "QF1 is tied at 19–19, and goes to extra raids."

expect say(:simulated(Setup {}), :settled(:place(1, 2), 6))
  == "Murgud are settled as Pool B second."
