// Whether an evening is simulated or real, and the names and times that follow from that.
import unicode
import ./day { Minute, Referee, Rest }
import ./diary { Setup }
import ./draw { TeamId }
import ./luck { Luck }
import ./play
import ./sheet { Half, Sheet }

pub type Kind = simulated(Setup) | real(Sheet)

pub fn Kind.rest(self) -> Rest {
  match self {
    :simulated(setup) => setup.rest
    :real(own) => own.rest
  }
}

pub fn Kind.half(self) -> Half {
  if self is :real(own) { own.half } else { play.Period.first_half.minutes }
}

// From a call to its final whistle, if nothing goes wrong.
pub fn Kind.match_minutes(self) -> Int {
  day.walk_on_minutes + 2 * @half() + play.Period.half_time.minutes
}

// Whose overruns the forecast allows for.
pub fn Kind.luck(self) -> Luck {
  if self is :simulated(setup) { setup.luck } else { :usual }
}

// The hall is booked until this minute. Play goes on past it, but the organizer would rather not.
pub fn Kind.hall_closes(self) -> Minute {
  if self is :real(own) { own.closes } else { 375 }
}

pub fn Kind.team_name(self, team: TeamId) -> Text {
  if self is :real(own) { own.teams[team] } else { draw.town(team) }
}

pub fn Kind.full_name(self, team: TeamId) -> Text {
  if self is :real(own) { own.teams[team] } else { draw.full_name(team) }
}

pub fn Kind.initials(self, team: TeamId) -> Text {
  unicode.upper(unicode.first_graphemes(@team_name(team), 3))
}

pub fn Kind.referee_name(self, referee: Referee) -> Text {
  if self is :real(own) { own.referees[Int(referee)] } else { referee.title }
}

expect Kind.simulated(Setup {}).match_minutes() == play.scheduled_minutes
