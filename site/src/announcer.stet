// Tells of what has happened: in a message after a deed, in the message of calls, and in the log.
// Words for how things stand are in words.stet.
import ./day { Bout, Day, Mat, Minute, Score }
import ./diary { Change, Setup }
import ./draw { MatchId, code }
import ./evening { Evening, Happening, News }
import ./journal { Report }
import ./kind { Kind }
import ./words { clock }

// What a change did to the likely finish and the warm-ups.
pub data Outcome { finish_before: Minute, finish_after: Minute, warm_ups_moved: Int }

pub type Deed =
  | changed(Change, Outcome)
  | reported
  | corrected
  // These two are Undo, in a real evening and in a simulated one.
  | taken_back(Report, withdrawn: List<MatchId>)
  | rewound

// A short message, which goes by itself.
pub data Message { text: Text, duration: Duration }

// All that's said after a deed. On a phone the mats may be out of sight, so in a real evening that
// includes the calls that follow from it.
pub fn after(deed: Deed, before: Evening, current: Evening) -> List<Message> {
  (kind, today) = (current.kind, current.today)
  calls = new_calls(before.today, today)
  match deed {
    :changed(change, outcome) => {
      others = calls.filter(((mat, id)) => kind is :real(_) and change != :call_instead(mat, id))
      message([done(change), led_to(kind, outcome)]) + message(others.map(called))
    }
    :reported => message(calls.map(called))
    :corrected => {
      // A match may be called afresh with other teams, so this reads out the log, which names them.
      fresh = current.news[before.news.size..].map(it => it.what)
      told = fresh.filter(what => what is not :settled(_, _) | :reopened(_))
      message(told.map(what => say(kind, what)), duration: 10s)
    }
    :taken_back(report, withdrawn) => {
      gone = withdrawn.filter(id => today.bouts[id] is none)
      withdrawals = gone.map(id => "{code(id)}'s call is withdrawn.")
      message([taken_back(kind, report)] + withdrawals + calls.map(called), duration: 10s)
    }
    :rewound => message(["Back at {words.full_clock(kind, today.now)}, before your change."])
  }
}

// There's no message if there's nothing to say.
fn message(sentences: [Text], duration: Duration = 5s) -> List<Message> {
  if sentences.is_empty() { [] } else { [Message { text: sentences.join(" "), duration }] }
}

// The matches on the mats that weren't called there, at that minute, on the earlier record.
fn new_calls(before: Day, today: Day) -> List<(Mat, MatchId)> {
  Mat.all.filter_map(mat => {
    id = try today.on_mat(mat)
    is_new = before.bouts[id]?.mat != mat or before.bouts[id]?.called != today.bouts[id]?.called
    if is_new { (mat, id) } else { none }
  })
}

fn called(call: (Mat, MatchId)) -> Text {
  (mat, id) = call
  "{code(id)} is called to {mat.title}."
}

fn done(change: Change) -> Text {
  match change {
    :call_instead(mat, id) => called((mat, id))
    :line_up(mat, id) => "{code(id)} goes next on {mat.title}."
    :hold(id) => "{code(id)} is held for {diary.hold_minutes} minutes."
    :release(id) => "{code(id)} is back in the queue."
    :injure(mat) => "Play stops on {mat.title} for {diary.injury_minutes} minutes."
  }
}

fn led_to(kind: Kind, outcome: Outcome) -> Text {
  Outcome { finish_before, finish_after, warm_ups_moved } = outcome
  finish = if finish_after == finish_before {
    "stays at {clock(kind, finish_after)}"
  } else {
    "goes from {clock(kind, finish_before)} to {clock(kind, finish_after)}"
  }

  "The likely finish {finish}, and {warm_ups_moved.with_noun("warm-up moves", "warm-ups move")}."
}

fn taken_back(kind: Kind, report: Report) -> Text {
  match report {
    :score(id, _) => "{code(id)}'s score is taken back."
    :arrived([team]) => "{kind.team_name(team)}'s arrival is taken back."
    else => "Those arrivals are taken back."
  }
}

// The message that stays up, with a line for each call that the clock has made.
pub fn message_of_calls(current: Evening) -> Text {
  current.in_message()
    .map(id => {
      bout = current.today.bouts[id] else panic("the message has only matches that are under way")
      "{clock(current.kind, bout.called)} {summons(current.kind, id, bout)}"
    })
    .join("\n")
}

fn summons(kind: Kind, id: MatchId, bout: Bout) -> Text {
  teams = "{kind.team_name(bout.home)} v {kind.team_name(bout.away)}"
  "{code(id)}, {teams}, is called to {bout.mat.title}."
}

// All that's recorded later than this minute, in order, with its times.
pub fn later_than(current: Evening, minute: Minute) -> List<Text> {
  changes = current.changes().map(entry => (entry.at, done(entry.change)))
  news = current.news.map(it => match it.what {
    :called(id, bout, _) => (it.at, summons(current.kind, id, bout))
    else => (it.at, say(current.kind, it.what))
  })

  (changes + news)
    .filter(((at, _)) => at > minute)
    .sorted_by(((at, _)) => at)
    .map(((at, said)) => "{clock(current.kind, at)} {said}")
}

// The question before going back, which names what would be dropped.
pub fn going_back(dropped: [Text]) -> Text {
  caution = "Go back only if the device's clock is correct."
  if dropped.is_empty() {
    return "{caution} Nothing was recorded later, so nothing is dropped."
  }

  "{caution} This drops for good:\n{dropped.join("\n")}"
}

// A line of the log.
pub fn say(kind: Kind, what: Happening) -> Text {
  match what {
    :called(id, bout, stakes) => {
      (home, away) = (kind.team_name(bout.home), kind.team_name(bout.away))
      call = "{code(id)}: {home} and {away} to {bout.mat.title}."
      if stakes.followers == 0 { return call }
      "{call} {stakes.followers.with_noun("match depends", "matches depend")} on it."
    }
    :withdrawn(id) => "{code(id)}: the call is withdrawn."
    :halted(id, reason) => "{code(id)} is stopped: {reason.title.lower_ascii()}."
    :tied(id, points) => "{code(id)} is tied at {points}–{points}, and goes to extra raids."
    :finished(id, bout) => result(kind, id, bout)
    :corrected(id, bout, was) => correction(kind, id, bout, was)
    :settled(side, team) => "{kind.team_name(team)} are settled as {side.label()}."
    :reopened(side) => "{side.label()} is no longer settled."
    :bus_late(team, due) =>
      "{kind.team_name(team)}'s bus is late, and now due at {clock(kind, due)}."
    :bus_arrived(team) => "{kind.team_name(team)}'s bus has arrived."
    :due(team, due) => "{kind.team_name(team)} are due at {clock(kind, due)}."
    :arrived(team) => "{kind.team_name(team)} have arrived."
  }
}

// What goes along the top, latest first. The mats show calls and stoppages as they happen, so those
// are left out. So is a withdrawal, once its match has been called again.
pub fn headlines(log: [News]) -> List<News> {
  var top = List<News>(), called_later = Set<MatchId>()
  for news in log.reversed() {
    match news.what {
      :called(id, _, _) => called_later.add(id)
      :withdrawn(id) if called_later.has(id) => {}
      :halted(_, _) => {}
      else => top.push(news)
    }
  }

  top
}

pub fn result(kind: Kind, id: MatchId, bout: Bout) -> Text {
  score = bout.finish?.score else panic("only a finished match has a result")
  (home, away) = (kind.team_name(bout.home), kind.team_name(bout.away))
  if score.home > score.away {
    "{code(id)}: {home} beat {away} {score.home}–{score.away}."
  } else {
    "{code(id)}: {away} beat {home} {score.away}–{score.home}."
  }
}

// Both scores are in the order of the teams, so that a swap shows.
fn correction(kind: Kind, id: MatchId, bout: Bout, was: Score) -> Text {
  score = bout.finish?.score else panic("only a finished match is corrected")
  teams = "{kind.team_name(bout.home)} v {kind.team_name(bout.away)}"
  "{code(id)}: {teams} is corrected from {was.home}–{was.away} to {score.home}–{score.away}."
}

expect say(:simulated(Setup {}), :tied(24, 19)) == "QF1 is tied at 19–19, and goes to extra raids."

expect say(:simulated(Setup {}), :settled(:place(1, 2), 6))
  == "Murgud are settled as Pool B second."
