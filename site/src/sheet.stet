// How a real evening is set up, and the checks on what the organizer fills in.
import json { Json }
import locale
import time { TimeOfDay }
import unicode
import ./day { Minute, Referee, Rest }
import ./draw { team_count }

pub const longest_name = 30
pub const referee_count = 4

pub type Half = Int where 5 <= it <= 20
pub type Teams = List<Text> where it.size == team_count
pub type Referees = List<Text> where it.size == referee_count

pub data Sheet is Json {
  // Tells this evening from another that was set up just like it.
  id: Text,
  teams: Teams,
  referees: Referees,
  starts: Moment,
  set_up: Minute,
  closes: Minute,
  rest: Rest,
  half: Half,
}

pub fn minutes_from(starts: Moment, at: Moment) -> Minute { (at - starts).ms().floor_div(60_000) }

pub fn Sheet.moment_of(self, minute: Minute) -> Moment { @starts + 1m * minute }

// A time of day in the device's zone, this many days from the date of `now`.
pub fn moment_on(days: Int, of_day: TimeOfDay?, now: Moment) -> Moment? {
  locale.moment_at(try locale.local_date(now)?.plus_days(days), try of_day)
}

// What's on the form. A field that's blank, or doesn't read, is none.
pub data Form {
  teams: Teams,
  referees: Referees,
  starts: Moment?,
  closes: Moment?,
  rest: Int?,
  half: Int?,
}

pub type Role = team | referee

pub type Mistake =
  | blank(Role, at: Int)
  | too_long(Role, at: Int)
  | same_name(Role, first: Int, second: Int)
  | no_start
  | no_closing
  | bad_rest
  | bad_half

fn checked_names(role: Role, typed: [Text]) -> List<Text> {
  names: List<Text> = typed.map(name => Text(unicode.trim(name)))
  var seen = Map<Text, Int>()
  for at, name in names {
    shown = unicode.trim_where(name, c => c.is_space() or unicode.is_default_ignorable(c))
    if shown.is_empty() { fail Mistake.blank(role, at) }
    if unicode.grapheme_count(name) > longest_name { fail Mistake.too_long(role, at) }
    first = copy seen.get_or_insert(unicode.name_key(shown), at)
    if first != at { fail Mistake.same_name(role, first, at) }
  }

  names
}

// Fails with the form's first Mistake.
pub fn Form.checked(self, id: Str, now: Moment) -> Sheet {
  teams = checked_names(:team, @teams)
  referees = checked_names(:referee, @referees)
  starts = @starts else fail Mistake.no_start
  Sheet {
    id,
    teams,
    referees,
    starts,
    set_up: minutes_from(starts, now),
    closes: minutes_from(starts, @closes else fail Mistake.no_closing),
    rest: Rest.of(@rest else fail Mistake.bad_rest) else fail Mistake.bad_rest,
    half: Half.of(@half else fail Mistake.bad_half) else fail Mistake.bad_half,
  }
}

expect Referee.all.size == referee_count
