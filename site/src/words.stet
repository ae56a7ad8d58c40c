// Words for how things stand: times, matches, and why something can't be done. Whatever tells of
// something that has happened is in announcer.stet.
import locale
import time { TimeOfDay }
import ./day { Minute, Refusal }
import ./diary
import ./draw { MatchId, Side }
import ./evening { Evening }
import ./journal { BadReport }
import ./kind { Kind }
import ./needs { Stakes }
import ./sheet { Mistake, Role }
import ./take_back { Obstacle }

// A simulated evening begins at 4:30 pm.
const simulated_start = TimeOfDay { hour: 16, minute: 30, second: 0, ms: 0 }

// What a clock in the hall shows at this minute. A real evening's is in the device's zone.
pub fn time_of_day(kind: Kind, minute: Minute) -> TimeOfDay {
  :real(own) = kind else return simulated_start.plus(1m * minute)
  at = own.moment_of(minute)
  time.time_of_day(at + (locale.utc_offset(at) else panic("a device knows its own zone")))
}

pub fn clock(kind: Kind, minute: Minute) -> Text {
  shown = time_of_day(kind, minute)
  "{(shown.hour + 11) % 12 + 1}:{shown.minute.zero_pad(2)}"
}

pub fn full_clock(kind: Kind, minute: Minute) -> Text {
  "{clock(kind, minute)} {if time_of_day(kind, minute).hour < 12 { "am" } else { "pm" }}"
}

pub fn span(minutes: Int) -> Text {
  if minutes < 60 { return "{minutes} min" }
  if minutes % 60 == 0 { "{minutes / 60} h" } else { "{minutes / 60} h {minutes % 60} min" }
}

pub fn lateness(minutes: Int) -> Text {
  if minutes > 0 {
    "{span(minutes)} late"
  } else if minutes < 0 {
    "{span(-minutes)} early"
  } else {
    "On time"
  }
}

pub fn likely_lateness(minutes: Int) -> Text { "Likely to end {lateness(minutes).lower_ascii()}" }

pub fn signed(number: Int) -> Text {
  if number > 0 { "+{number}" } else if number < 0 { "−{-number}" } else { "0" }
}

pub table ordinal(place: Int) -> Str {
  1    => "1st"
  2    => "2nd"
  3    => "3rd"
  else => "4th"
}

pub fn side_name(tonight: Evening, side: Side) -> Text {
  if tonight.today.entrant(side) is some(team) {
    tonight.kind.team_name(team)
  } else {
    side.label()
  }
}

pub fn versus(tonight: Evening, id: MatchId) -> Text {
  (home, away) = draw.sides(id)
  "{side_name(tonight, home)} v {side_name(tonight, away)}"
}

pub fn refusal(kind: Kind, reason: Refusal) -> Text {
  match reason {
    :already_called => "That match has already been called"
    :unsettled => "Its teams aren't settled"
    :absent(team) => "{kind.team_name(team)} haven't arrived"
    :playing(team) => "{kind.team_name(team)} are on a mat"
    :resting(team, until) => "{kind.team_name(team)} rest until {clock(kind, until)}"
    :mat_in_use => "That mat is in use"
    :referee_in_use => "That referee is on another mat"
    :too_late => "It's too late for that"
    :before_start => "Nothing is called before {clock(kind, 0)}"
    :no_score => "That match has no score to correct"
    :same_score => "That match already has that score"
    :would_upset(id) =>
      "That score could change who's in {draw.code(id)}, which has already started"
  }
}

pub table bad_report(reason: BadReport) -> Str {
  :already_here   => "They've already arrived"
  :not_started    => "That match hasn't started"
  :already_scored => "That match already has its score"
}

pub fn field_label(role: Role, at: Int) -> Text {
  "{if role == :team { "Team" } else { "Referee" }} {at + 1}"
}

pub fn mistake(found: Mistake) -> Text {
  match found {
    :blank(role, at) => "{field_label(role, at)} needs a name."
    :too_long(role, at) =>
      "{field_label(role, at)} has a name of over {sheet.longest_name} characters."
    :same_name(role, first, second) =>
      "{field_label(role, first)} and {field_label(role, second)} can't have the same name."
    :no_start => "Give a time for the start."
    :no_closing => "Give the time that the hall closes."
    :bad_rest => "Agree on a rest of 0 to 60 minutes."
    :bad_half => "A half must be 5 to 20 minutes."
  }
}

// Whether a match that hasn't been called is ready, or else what it's waiting for. Of two teams, it
// names the one that's further from being ready.
pub fn readiness(tonight: Evening, id: MatchId) -> Text {
  kind = tonight.kind
  wanted = tonight.needs[id]
  if wanted.feeders.size > 3 { return "Waits for {wanted.feeders.size} pool results" }
  if wanted.feeders.size > 0 {
    return "Waits for {wanted.feeders.map(draw.code).join(", ")}"
  }

  hindrances = wanted.teams.filter_map(team => tonight.today.hindrance(team))
  if hindrances.max_by(distance) is some(reason) { return refusal(kind, reason) }
  if tonight.orders.held_until.get(id) is some(until) and tonight.today.now < until {
    return "Held until {clock(kind, until)}"
  }

  if tonight.orders.mat_for(id) is some(mat) { return "Lined up for {mat.title}" }
  for _, kept in tonight.orders.lined_up {
    team = wanted.teams.first_where(it => tonight.needs[kept].teams.has(it)) else continue
    return "{kind.team_name(team)} are kept for {draw.code(kept)}"
  }

  if tonight.today.now < 0 { refusal(kind, :before_start) } else { "Ready" }
}

fn distance(hindrance: Refusal) -> (Int, Minute) {
  match hindrance {
    :resting(_, until) => (0, until)
    :playing(_) => (1, 0)
    else => (2, 0)
  }
}

pub fn stakes(at_stake: Stakes) -> Text {
  if at_stake.followers == 0 { return "Nothing" }
  if at_stake.followers == 1 { return "1 match" }
  "{at_stake.followers} matches, {at_stake.chain} in a row"
}

pub fn obstacle(found: Obstacle) -> Text {
  only = "Undo takes back only a score or an arrival"
  match found {
    :nothing_done => "There's nothing to undo."
    :was_change => "{only}, and the last thing you did was to change the calls."
    :was_due_time => "{only}, and the last thing you did was to say when a team is due."
    :was_correction => "Undo doesn't take back a correction, or anything before it."
    :started(id) => "It's too late to undo that, since {draw.code(id)} has started."
  }
}

pub fn ahead_of_device(minutes_ahead: Int) -> Text {
  hours = (minutes_ahead + 30) / 60
  lead = if minutes_ahead < 120 {
    span(minutes_ahead)
  } else if hours < 72 {
    "about {hours} hours"
  } else {
    "about {((hours + 12) / 24).with_commas()} days"
  }

  "This evening is waiting, {lead} ahead of the device's clock."
}

expect [0, 35, 449, 450, 515].map(minute => full_clock(:simulated(diary.Setup {}), minute))
  == ["4:30 pm", "5:05 pm", "11:59 pm", "12:00 am", "1:05 am"]

expect [span(59), span(60), span(125)] == ["59 min", "1 h", "2 h 5 min"]

expect [likely_lateness(0), likely_lateness(-5)]
  == ["Likely to end on time", "Likely to end 5 min early"]
