import test_tabs { css, open_tab }
import ../day { Mat }
import ../diary { Diary }
import ../evening
import ../helpers { everyone, play_until, real_evening }
import ../page_helpers { phone_with, teams_on_mats, time_on }

with test_tabs

test "each mat shows its own score, and benches the players who are out" {
  tab = open_tab("/")
  tab.store(:local, "evening", `{"now":15}`)
  tab.reload()
  tonight = evening.replay(Diary { now: 15 })
  for mat in Mat.all {
    current = tonight.play_on(mat) else panic("every mat is in use")
    expect tab.texts(css("#mat-{mat.name} .scoreboard strong"))
      == ["{current.home.points}–{current.away.points}"]
    for squad in [current.home, current.away] {
      players = "#mat-{mat.name} .player[fill='{draw.color(squad.team)}']"
      expect tab.count(css(players)) == 7
      expect tab.count(css("{players}.out")) == 7 - squad.on_court
    }
  }

  expect tab.count(css(".player.out")) > 0
}

test "once the final is called, no mat or queue has another match" {
  set_time_limit(120s)
  var current = real_evening(everyone)
  play_until(edit current, it => it.today.now == 275)
  tab = phone_with(current)
  expect time_on(tab) == "10:35 pm" and tab.texts(css(".mat > header .code")) == ["Final"]
  expect teams_on_mats(tab) == ["Kagal v Panhala", "No more matches here", "No more matches here"]
  expect tab.texts(css("#mat-one .status")) == ["Playing, called at 10:31"]
  expect tab.texts(css(".mat .next > span")) == List<Text>.filled(3, "Nothing planned")
  tab.click("Queue")
  expect tab.is_visible("Every match has been called.")
}
