import random
import ./day { Rest }
import ./helpers { any_real_evening, meddled_evening }

test "the top lines have a withdrawal just while its match is uncalled, and all other news" (
  rest: Rest,
  seed: u16,
  is_real: Bool,
) {
  set_time_limit(120s)
  var rng = random.new(seed)
  current = if is_real {
    any_real_evening(rest, 8, edit rng)
  } else {
    meddled_evening(Setup { rest }, edit rng)
  }

  top = headlines(current.news)
  for id, entry in current.today.bouts {
    is_withdrawn = entry is none and current.news.any(it => it.what == :withdrawn(id))
    expect top.count(it => it.what == :withdrawn(id)) == Int(is_withdrawn)
  }

  expect top.filter(it => it.what is not :withdrawn(_)).reversed()
    == current.news.filter(it => it.what is not :withdrawn(_) | :called(_, _, _) | :halted(_, _))
}
