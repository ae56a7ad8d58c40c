// A mat seen from above. The home side has the left half, and players who are out sit behind it.
import ../draw
import ../play { Play, Squad, players_a_side }

const width = 300
const height = 130

// A player's spot, as if the side had the left half. `rank` counts from 0, who is the raider.
fn spot(current: Play, squad: Squad, is_raiding: Bool, rank: Int) -> (Int, Int) {
  if rank >= squad.on_court { return (9, 113 - 16 * (rank - squad.on_court)) }

  // The distance from the middle of the line, in half steps.
  offset = 2 * rank - (squad.on_court - 1)
  if not current.period.has_raids or current.halt is not none { return (124, 65 + 7 * offset) }
  if not is_raiding { return (44 + offset * offset, 65 + 7 * offset) }
  if rank == 0 {
    return (206, 40 + 17 * ((current.minutes_left * 3 + squad.points) % 4))
  }

  (62, 58 + 7 * offset)
}

view Players(current: Play, is_home: Bool) {
  squad = if is_home { current.home } else { current.away }

  for rank in 0..players_a_side {
    (x, y) = spot(current, squad, current.did_home_raid == is_home, rank)
    <circle
      class="player"
      class.out={rank >= squad.on_court}
      r="5.5"
      fill={draw.color(squad.team)}
      style.transform="translate({if is_home { x } else { width - x }}px, {y}px)"
    />
  }
}

pub view Court(current: Play?) {
  <svg class="court" class.idle={current is none} viewBox="0 0 {width} {height}" aria-hidden="true">
    <rect class="surround" width={width} height={height}/>
    <rect class="lobby" x="20" y="6" width="260" height="118"/>
    <rect class="field" x="20" y="16" width="260" height="98"/>
    // These are the bonus lines, the baulk lines and the mid line.
    <path d="M55 16v98 M245 16v98 M75 16v98 M225 16v98 M150 6v118"/>
    if current is some(shown) {
      <Players current={shown} is_home={true}/>
      <Players current={shown} is_home={false}/>
    }
  </svg>
}
