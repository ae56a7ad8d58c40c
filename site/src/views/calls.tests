// The page tells of every call in a real evening.
import test_tabs { BrowserTab, css, open_tab, wait }
import ../helpers { enter_score, mark_pool_a, open_match, phone_in_hall, wait_until }

with test_tabs

fn messages(tab: BrowserTab) -> Text { tab.texts(css(".toast")).join(" ") }

// Only Pool A has come, and A1 and A2 have been scored at 6:21.
fn phone_after_first_round() -> BrowserTab {
  tab = phone_in_hall()
  mark_pool_a(tab)
  wait_until("6:00")
  expect messages(tab).contains("6:00 A1, Kagal v Nesari, is called to Mat 1.")
  expect messages(tab).contains("6:00 A2, Hupari v Ajara, is called to Mat 2.")
  wait_until("6:21")
  enter_score(tab, :one, "30", "25")
  expect not messages(tab).contains("A1") and messages(tab).contains("A2")
  enter_score(tab, :two, "30", "25")
  expect messages(tab) == ""
  tab
}

fn expect_second_round(tab: BrowserTab, called: Str) {
  expect messages(tab).contains("{called} A3, Kagal v Ajara, is called to Mat 1.")
  expect messages(tab).contains("{called} A4, Hupari v Nesari, is called to Mat 2.")
}

test "a call by the clock brings a message that's in sight, and stays until it's dismissed" {
  set_time_limit(120s)
  tab = phone_after_first_round()
  other = open_tab("/")
  tab.scroll_by(css(".boards .footnote"), 0.0, 9000.0)
  wait_until("6:41")
  expect_second_round(tab, "6:41")
  (box, mats) = (tab.bounding_box(css(".toast")), tab.bounding_box(css(".mats")))
  expect mats.y + mats.height < 0.0
  expect 0.0 <= box.x
    and box.x + box.width <= 360.0
    and 0.0 <= box.y
    and box.y + box.height <= 740.0

  wait_until("6:45")
  expect_second_round(tab, "6:41")
  expect_second_round(other, "6:41")
  tab.reload()
  expect_second_round(tab, "6:41")
  tab.click("Dismiss")
  wait_until("6:46")
  expect messages(tab) == "" and messages(other) == ""
  tab.reload()
  expect messages(tab) == ""
}

test "so does a call that's made as the page opens or wakes" {
  set_time_limit(120s)
  var tab = phone_after_first_round()
  wait_until("6:30")
  is_closed = each(true, false)
  if is_closed { tab.close() } else { tab.hide() }
  wait_until("7:10")
  if is_closed { tab = open_tab("/") } else { tab.show() }
  wait(10s)
  expect_second_round(tab, "7:10")
}

test "a hold tells of the call that takes its mat, and no message still has the held match" {
  set_time_limit(120s)
  tab = phone_in_hall()
  tab.click("Mark all arrived")
  wait_until("6:01")
  open_match(tab, "A1")
  tab.click("Hold for 15 minutes")
  expect tab.is_visible("B2 is called to Mat 1.") and not messages(tab).contains("A1, Kagal")
}
