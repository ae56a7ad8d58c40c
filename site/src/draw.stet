// The sixteen teams, and the thirty-one matches that they play: four pools, and then a knockout
// for the top two of each.
import ./pool { Seat }

pub const team_count = 16
pub const pool_match_count = 24
pub const match_count = 31
pub const final_match = 30

pub type PoolId = Int where 0 <= it < 4

// Teams are numbered pool by pool, and so are the pool matches. Every match of the knockout has a
// higher number than those that lead to it.
pub type TeamId = Int where 0 <= it < team_count
pub type MatchId = Int where 0 <= it < match_count

pub fn team_in(group: PoolId, seat: Seat) -> TeamId { group * pool.seat_count + seat }

pub fn match_in(group: PoolId, game: pool.Game) -> MatchId { group * pool.game_count + game }

pub fn pool_of(team: TeamId) -> PoolId { team / pool.seat_count }

// What the draw says about one side of a match.
pub type Side = team(TeamId) | place(group: PoolId, place: Int) | winner(MatchId)

pub fn sides(id: MatchId) -> (Side, Side) {
  match id {
    24 => (:place(0, 1), :place(1, 2))
    25 => (:place(2, 1), :place(3, 2))
    26 => (:place(1, 1), :place(0, 2))
    27 => (:place(3, 1), :place(2, 2))
    28 => (:winner(24), :winner(25))
    29 => (:winner(26), :winner(27))
    30 => (:winner(28), :winner(29))
    else => {
      group = id / pool.game_count
      (home, away) = pool.pairing(id % pool.game_count)
      (:team(team_in(group, home)), :team(team_in(group, away)))
    }
  }
}

// The places that lead to the knockout.
pub fn qualifying_places() -> List<Side> { List.filled_by(8, at => Side.place(at / 2, at % 2 + 1)) }

pub table Round | title: Str {
  pools         | "Pools"
  quarter_final | "Quarter-final"
  semi_final    | "Semi-final"
  final         | "Final"
}

pub table round_of(id: MatchId) -> Round {
  0..=23  => :pools
  24..=27 => :quarter_final
  28..=29 => :semi_final
  else    => :final
}

pub fn pool_letter(group: PoolId) -> Str { "ABCD"[group..group + 1] }

// The short name on the timeline, such as "B3" or "QF2".
pub fn code(id: MatchId) -> Text {
  match round_of(id) {
    :pools => "{pool_letter(id / pool.game_count)}{id % pool.game_count + 1}"
    :quarter_final => "QF{id - 23}"
    :semi_final => "SF{id - 27}"
    :final => "Final"
  }
}

// The clubs are made up, though their towns are all in Kolhapur district. Only the simulation
// knows a club's strength, which is from 0 to 9.
table Club  | town: Str   | mascot: Str | color: Literal | strength: Int {
  kagal     | "Kagal"     | "Tigers"    | "#f08c1a"      | 9
  hupari    | "Hupari"    | "Silvers"   | "#8d99ab"      | 6
  ajara     | "Ajara"     | "Bisons"    | "#2f9e62"      | 4
  nesari    | "Nesari"    | "Lancers"   | "#c2408f"      | 2
  panhala   | "Panhala"   | "Guards"    | "#d63c3c"      | 8
  shirol    | "Shirol"    | "Otters"    | "#1c9fb8"      | 6
  murgud    | "Murgud"    | "Bulls"     | "#b99410"      | 5
  uttur     | "Uttur"     | "Hawks"     | "#7a5cd6"      | 2
  vadgaon   | "Vadgaon"   | "Warriors"  | "#2f6fde"      | 8
  kodoli    | "Kodoli"    | "Cobras"    | "#6fa31f"      | 7
  chandgad  | "Chandgad"  | "Leopards"  | "#d9682b"      | 4
  rukadi    | "Rukadi"    | "Rams"      | "#e0609a"      | 3
  gargoti   | "Gargoti"   | "Giants"    | "#9046c4"      | 9
  malkapur  | "Malkapur"  | "Monsoon"   | "#12a08a"      | 5
  bambavade | "Bambavade" | "Boars"     | "#a8693c"      | 5
  kurundwad | "Kurundwad" | "Falcons"   | "#4a9be8"      | 3
}

pub fn town(team: TeamId) -> Str { Club.all[team].town }

pub fn full_name(team: TeamId) -> Text { "{town(team)} {Club.all[team].mascot}" }

pub fn color(team: TeamId) -> Literal { Club.all[team].color }

pub fn strength(team: TeamId) -> Int { Club.all[team].strength }

// What a side is called until it's settled.
pub fn Side.label(self) -> Text {
  match self {
    :team(team) => town(team)
    :place(group, place) =>
      "Pool {pool_letter(group)} {if place == 1 { "winner" } else { "second" }}"
    :winner(id) => "{code(id)} winner"
  }
}
