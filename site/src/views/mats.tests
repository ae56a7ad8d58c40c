import test_tabs { css, open_tab }
import ../diary { Diary }
import ../evening

with test_tabs

test "each mat shows its own score, and benches the players who are out" {
  tab = open_tab("/")
  tab.store(:local, "evening", `{"now":15}`)
  tab.reload()
  tonight = evening.replay(Diary { now: 15 })
  for mat, current in tonight.plays {
    expect tab.texts(css("#mat-{mat.name} .scoreboard strong"))
      == ["{current.home.points}–{current.away.points}"]
    for squad in [current.home, current.away] {
      players = "#mat-{mat.name} .player[fill='{draw.color(squad.team)}']"
      expect tab.count(css(players)) == 7
      expect tab.count(css("{players}.out")) == 7 - squad.on_court
    }
  }

  expect tab.count(css(".player.out")) > 0
}
