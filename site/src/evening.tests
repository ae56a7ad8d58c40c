// The console's calls and the organizer's changes, which go alike in both kinds of evening.

fn calm_evening() -> Evening { Evening(Setup { luck: :calm }) }

fn end_of(evening: Evening, id: MatchId) -> Minute {
  evening.today.bouts[id]?.finish?.at else panic("the match has finished")
}

fn on_mats(evening: Evening) -> List<Text> {
  Mat.all.map(mat => evening.play_on(mat).map(current => draw.code(current.id)) else "free")
}

// This asks Day about every match, and knows nothing of the plan.
test "no mat stands idle while a match could be called" {
  for seed in 1..=3 {
    var evening = Evening(Setup { seed, luck: :rough })
    while not evening.is_over() {
      if Mat.all.first_where(mat => evening.play_on(mat) is none) is some(mat) {
        var today = copy evening.today
        for id in 0..match_count {
          expect today.call(id, mat, evening.freshest_referee()) fails _
        }
      }

      evening.tick()
    }
  }
}

test "a game that decides nothing doesn't take a mat from one that the knockout waits for" {
  // It's 7:07. Murgud and Uttur, who meet in B6, are both out, and Pool C is wide open.
  var evening = Evening(Setup { seed: 2 })
  evening.run_until(157)
  expect on_mats(evening)[2] == "C5"
}

test "a call can be changed to one that needs the same team, until the whistle" {
  var evening = calm_evening().changed(:call_instead(:three, 8))
  expect on_mats(evening) == ["A1", "A2", "B3"]
  expect evening.changed(:call_instead(:three, 2)) fails Refusal.playing(0)
  expect evening.changed(:call_instead(:three, 24)) fails Refusal.unsettled
  evening.run_until(3)
  expect evening.changed(:call_instead(:three, 6)) fails Refusal.too_late
}

test "a changed call goes to the organizer's mat, even if another is free" {
  // Mat 1 stands empty for A5, since Hupari are in A2.
  var evening = calm_evening().changed(:line_up(:one, 4)).changed(:hold(0))
  expect on_mats(evening)[0] == "free"
  evening = evening.changed(:call_instead(:three, 18))
  expect on_mats(evening) == ["free", "A2", "D1"]
}

test "holding a match that has just been called gives its mat to the next" {
  held = calm_evening().changed(:hold(1))
  expect on_mats(held) == ["A1", "B2", "B1"]
  expect held.orders.held_until.get(1) == 15
  expect held.changed(:release(1)).orders == Orders {}
}

test "a match that's lined up gets its mat as soon as its teams have rested" {
  var evening = calm_evening().changed(:line_up(:two, 4)).changed(:line_up(:one, 4))
  expect evening.orders.lined_up.keys() == [:one]
  evening.run_to_end()
  rested = max(end_of(evening, 0), end_of(evening, 1)) + 20
  expect evening.today.bouts[4] is some(Bout { mat: :one, called, .. }) and called == rested
  expect evening.orders == Orders {}
}

test "only a settled match that's still waiting can be lined up" {
  expect calm_evening().changed(:line_up(:one, 24)) fails Refusal.unsettled
  expect calm_evening().changed(:line_up(:one, 1)) fails Refusal.already_called
}
