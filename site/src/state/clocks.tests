import test_tabs { open_tab, wait }
import ../page_helpers {
  after_two_scores, record_on, record_with_calls_at, teams_on_mats, time_on, wait_until,
}

with test_tabs

test "a call that falls due while the page is closed is made when it opens, and then stays put" {
  after_two_scores("6:41").close()
  wait_until("7:10")
  tab = open_tab("/")
  wait_until("7:12")
  expect tab.is_enabled("Change call on Mat 1") and tab.is_enabled("Change call on Mat 2")
  wait_until("7:20")
  tab.reload()
  expect record_on(tab) == record_with_calls_at("7:10")
  tab.close()
  wait(7 * 24h)
  later = open_tab("/")
  expect teams_on_mats(later) == ["Kagal v Ajara", "Hupari v Nesari", "Free"]
  expect record_on(later) == record_with_calls_at("7:10")
}

test "a page that's out of sight makes its calls when it's next seen" {
  tab = after_two_scores("6:41")
  tab.hide()
  wait_until("7:10")
  tab.show()
  expect record_on(tab) == record_with_calls_at("7:10")
}

test "the evening waits for a device whose clock has gone back" {
  set_time_limit(120s)
  tab = after_two_scores("6:10")
  for device in ["6:11", "6:40", "6:41"] {
    wait_until(device)
    expect time_on(tab) == "6:41 pm"
    tab.reload()
    expect time_on(tab) == "6:41 pm"
  }

  wait_until("6:42")
  expect time_on(tab) == "6:42 pm"
  wait_until("7:00")
  expect record_on(tab) == record_with_calls_at("7:00")
}
