import test_tabs { css }
import ../helpers { everyone, play_until, real_evening }
import ../page_helpers { correct_score, log_on, phone_with, wait_until }

test "the top lines don't say that the final is withdrawn once it's called again" with test_tabs {
  set_time_limit(120s)
  var current = real_evening(everyone)
  play_until(edit current, it => it.today.now == 270)
  tab = phone_with(current)
  tab.resize(1280, 800)
  wait_until("10:31")
  expect tab.has_text(css(".toast"), "10:31 Final, Kagal v Panhala, is called to Mat 1.")
  wait_until("10:32")
  correct_score(tab, "SF1", "20", "30")
  expect tab.has_text(css(".toast"), "Final: Vadgaon and Panhala to Mat 1.")
  expect not tab.has_text(css(".toast"), "Kagal v Panhala")
  for shown in ["10:32", "10:45"] {
    wait_until(shown)
    expect tab.texts(css(".ticker p"))[0]
      == "10:32 SF1: Kagal v Vadgaon is corrected from 30–20 to 20–30."
    expect not tab.has_text(css(".ticker"), "withdrawn")
  }

  expect log_on(tab)[..4] == [
    "10:32 Final: Vadgaon and Panhala to Mat 1.",
    "10:32 Final: the call is withdrawn.",
    "10:32 SF1: Kagal v Vadgaon is corrected from 30–20 to 20–30.",
    "10:31 Final: Kagal and Panhala to Mat 1.",
  ]
}
