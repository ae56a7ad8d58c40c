// How the console words its times, matches and refusals.
import ./day { Day, Minute, Refusal }
import ./diary { Change }
import ./draw { MatchId, Side, town }
import ./evening { Evening }
import ./needs { Stakes }

// The evening begins at 4:30 pm.
pub const opening_minute_of_day = 16 * 60 + 30

pub fn clock(minute: Minute) -> Text {
  of_day = opening_minute_of_day + minute
  "{(of_day / 60 + 11) % 12 + 1}:{(of_day % 60).zero_pad(2)}"
}

pub fn full_clock(minute: Minute) -> Text {
  "{clock(minute)} {if (opening_minute_of_day + minute) / 60 % 24 < 12 { "am" } else { "pm" }}"
}

pub fn span(minutes: Int) -> Text {
  if minutes < 60 { return "{minutes} min" }
  if minutes % 60 == 0 { "{minutes / 60} h" } else { "{minutes / 60} h {minutes % 60} min" }
}

pub fn lateness(minutes: Int) -> Text {
  if minutes > 0 {
    "{span(minutes)} late"
  } else if minutes < 0 {
    "{span(-minutes)} early"
  } else {
    "On time"
  }
}

pub fn likely_lateness(minutes: Int) -> Text { "Likely to end {lateness(minutes).lower_ascii()}" }

pub fn signed(number: Int) -> Text {
  if number > 0 { "+{number}" } else if number < 0 { "−{-number}" } else { "0" }
}

pub table ordinal(place: Int) -> Str {
  1    => "1st"
  2    => "2nd"
  3    => "3rd"
  else => "4th"
}

pub fn side_name(today: Day, side: Side) -> Text {
  if today.entrant(side) is some(team) { town(team) } else { side.label() }
}

pub fn versus(today: Day, id: MatchId) -> Text {
  (home, away) = draw.sides(id)
  "{side_name(today, home)} v {side_name(today, away)}"
}

pub fn refusal(reason: Refusal) -> Text {
  match reason {
    :already_called => "That match has already been called"
    :unsettled => "Its teams aren't settled"
    :absent(team) => "{town(team)} haven't arrived"
    :playing(team) => "{town(team)} are on a mat"
    :resting(team, until) => "{town(team)} rest until {clock(until)}"
    :mat_in_use => "That mat is in use"
    :referee_in_use => "That referee is on another mat"
    :too_late => "It's too late for that"
  }
}

// What a match that hasn't been called is waiting for. Of two teams, it names the one that's
// further from being ready.
pub fn wait(tonight: Evening, id: MatchId) -> Text {
  wanted = tonight.needs[id]
  if wanted.feeders.size > 3 { return "Waits for {wanted.feeders.size} pool results" }
  if wanted.feeders.size > 0 {
    return "Waits for {wanted.feeders.map(draw.code).join(", ")}"
  }

  hindrances = wanted.teams.filter_map(team => tonight.today.hindrance(team))
  if hindrances.max_by(distance) is some(reason) { return refusal(reason) }
  if tonight.orders.held_until.get(id) is some(until) and tonight.today.now < until {
    return "Held until {clock(until)}"
  }

  if tonight.orders.mat_for(id) is some(mat) { return "Lined up for {mat.title}" }
  for _, kept in tonight.orders.lined_up {
    team = wanted.teams.first_where(it => tonight.needs[kept].teams.has(it)) else continue
    return "{town(team)} are kept for {draw.code(kept)}"
  }

  "Ready"
}

fn distance(hindrance: Refusal) -> (Int, Minute) {
  match hindrance {
    :resting(_, until) => (0, until)
    :playing(_) => (1, 0)
    else => (2, 0)
  }
}

pub fn stakes(at_stake: Stakes) -> Text {
  if at_stake.followers == 0 { return "Nothing" }
  if at_stake.followers == 1 { return "1 match" }
  "{at_stake.followers} matches, {at_stake.chain} in a row"
}

pub fn done(change: Change) -> Text {
  match change {
    :call_instead(mat, id) => "{draw.code(id)} is called to {mat.title}."
    :line_up(mat, id) => "{draw.code(id)} goes next on {mat.title}."
    :hold(id) => "{draw.code(id)} is held for {diary.hold_minutes} minutes."
    :release(id) => "{draw.code(id)} is back in the queue."
    :injure(mat) => "Play stops on {mat.title} for {diary.injury_minutes} minutes."
  }
}

pub fn outcome(finish_before: Minute, finish_after: Minute, warm_ups_moved: Int) -> Text {
  finish = if finish_after == finish_before {
    "stays at {clock(finish_after)}"
  } else {
    "goes from {clock(finish_before)} to {clock(finish_after)}"
  }

  "The likely finish {finish}, and {warm_ups_moved.with_noun("warm-up moves", "warm-ups move")}."
}

expect [full_clock(0), full_clock(35), full_clock(449), full_clock(450), full_clock(515)]
  == ["4:30 pm", "5:05 pm", "11:59 pm", "12:00 am", "1:05 am"]

expect [span(59), span(60), span(125)] == ["59 min", "1 h", "2 h 5 min"]

expect [likely_lateness(0), likely_lateness(-5)]
  == ["Likely to end on time", "Likely to end 5 min early"]
