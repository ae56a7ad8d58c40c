import random
import ./diary { Setup }
import ./forecast
import ./helpers { any_real_evening, meddled_evening }
import ./sheet { Half }

test "a team's lane has it doing one thing at a time, with its whole rest between matches" (
  setup: Setup,
  seed: u16,
) {
  set_time_limit(120s)
  var rng = random.new(seed)
  expect_orderly_lanes(meddled_evening(setup, edit rng))
}

test "so has a lane of a real evening" (rest: day.Rest, half: Half, seed: u16) {
  set_time_limit(120s)
  var rng = random.new(seed)
  expect_orderly_lanes(any_real_evening(rest, half, edit rng))
}

fn expect_orderly_lanes(current: Evening) {
  likely = forecast.likely_plan(current, forecast.spread(current).likely())
  for notice in warm_up.notices(current, likely) {
    lane = of_team(current, likely, notice)
    expect every stretch in lane { stretch.from < stretch.to }
    expect every at in 1..lane.size { lane[at - 1].to <= lane[at].from }
    matches = lane.filter(it => it.activity is :sure(_) | :possible(_))
    expect matches.size >= 3
    expect every at in 1..matches.size {
      matches[at - 1].to + current.kind.rest() <= matches[at].from
    }
  }
}
