import random
import ./day { Rest }
import ./helpers { any_real_evening, everyone, meddled_evening, real_evening }

test "the top lines have a withdrawal just while its match is uncalled, and all other news" (
  rest: Rest,
  seed: u16,
  is_real: Bool,
) {
  set_time_limit(120s)
  var rng = random.new(seed)
  current = if is_real {
    any_real_evening(rest, 8, edit rng)
  } else {
    meddled_evening(Setup { rest }, edit rng)
  }

  top = headlines(current.news)
  for id, entry in current.today.bouts {
    is_withdrawn = entry is none and current.news.any(it => it.what == :withdrawn(id))
    expect top.count(it => it.what == :withdrawn(id)) == Int(is_withdrawn)
  }

  expect top.filter(it => it.what is not :withdrawn(_)).reversed()
    == current.news.filter(it => it.what is not :withdrawn(_) | :called(_, _, _) | :halted(_, _))
}

fn said_after_holding_a1(before: Evening) -> List<Text> {
  outcome = Outcome { finish_before: 300, finish_after: 300, warm_ups_moved: 1 }
  after(:changed(:hold(0), outcome), before, before.changed(:hold(0))).map(it => it.text)
}

test "only a real evening tells of the call that follows a change" {
  Intl.utc_offset_seconds.answer_next(0)
  expect said_after_holding_a1(Evening(Setup { luck: :calm }))
    == ["A1 is held for 15 minutes. The likely finish stays at 9:30, and 1 warm-up moves."]

  var real = real_evening(everyone)
  real.catch_up(0)
  expect said_after_holding_a1(real) == [
    "A1 is held for 15 minutes. The likely finish stays at 11:00, and 1 warm-up moves.",
    "B2 is called to Mat 1.",
  ]
}
