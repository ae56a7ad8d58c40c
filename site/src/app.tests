import test_tabs { css, open_tab, wait }
import ./page_helpers { phone_at_form, type_score, wait_until }

with test_tabs

test "the evening opens with three calls, and none for the team that's on its bus" {
  tab = open_tab("/")
  expect tab.texts(css(".scoreboard"))
    == ["Hupari 0–0 Ajara", "Panhala 0–0 Uttur", "Shirol 0–0 Murgud"]
  expect tab.texts(css(".referee"))
    == ["Referee S. Patil", "Referee A. Shaikh", "Referee R. Kamble"]
  expect tab.texts(css(".progress")) == List.filled(3, "Walking on, 3 min left")
}

test "the clock runs at the chosen speed, and only while it's playing" {
  tab = open_tab("/")
  wait(5s)
  tab.click("1×")
  tab.click("Play")
  wait(4500ms)
  tab.click("Pause")
  wait(5s)
  expect tab.texts(css("[role=timer]")) == ["4:34 pm"]
  tab.click("10×")
  tab.click("Play")
  wait(1050ms)
  expect tab.texts(css("[role=timer]")) == ["4:44 pm"]
}

test "Next call stops the clock just as a match is called" {
  tab = open_tab("/")
  tab.click("Play")
  tab.click("Next call")
  wait(5s)
  expect tab.texts(css(".progress")).has("Walking on, 3 min left") and tab.is_visible("Play")
  expect tab.texts(css("[role=timer]")) != ["4:30 pm"]
}

test "the keys do what the help says, but not behind a dialog" {
  tab = open_tab("/")
  tab.click("Tell me more")
  tab.press("n")
  tab.click("Close")
  expect tab.texts(css("[role=timer]")) == ["4:30 pm"]
  tab.press("n")
  expect tab.texts(css("[role=timer]")) == ["4:51 pm"]
  tab.press("p")
  expect tab.is_visible("Pause")
  tab.press("?")
  expect tab.is_visible("The rules, which bind you too") and not tab.is_visible("Pause")
}

test "the keyboard can read a bar of the forecast, and the times of a team's lane" {
  tab = open_tab("/")
  tab.focus(css(".team-lane .absent"))
  wait(1s)
  expect tab.texts(css("[role=tooltip]")) == ["On the bus, 4:30 to 5:40"]
  tab.focus(css(".finish rect:first-of-type"))
  wait(1s)
  expect tab.has_text(css("[role=tooltip]"), "of 100 end from")
}

test "whatever has a tooltip can be reached with Tab" {
  tab = open_tab("/")
  tab.store(:local, "evening", "\{\"now\":{each(0, 200, 999)}}")
  tab.reload()
  for board in ["Pools", "Knockout", "Queue", "Log"] {
    tab.click(board)
    expect tab.count(css("[data-tip]")) > 31
    expect tab.count(css("[data-tip]:not(button):not([tabindex='0'])")) == 0
  }
}

test "the page fits a phone" {
  tab = open_tab("/")
  tab.resize(360, 740)
  for board in ["Pools", "Knockout", "Queue", "Log"] {
    tab.click(board)
    expect not tab.overflows_horizontally(css("html"))
  }

  expect not tab.overflows_horizontally(css(".warm-ups .compact"))
}

test "clicking and typing at random breaks nothing" {
  set_time_limit(120s)
  open_tab("/").run_random_steps(80)
}

test "nothing is cut off on a small laptop, even with the longest names" {
  tab = open_tab("/")
  tab.resize(1280, 720)
  for _ in 0..20 { tab.click("Next call") }
  expect tab.texts(css("#mat-one .scoreboard")) == ["Bambavade 0–0 Kurundwad"]
  for part in ["#mat-one", "#mat-two", "#mat-three", ".warm-ups .compact", ".scroller"] {
    expect not tab.overflows_horizontally(css(part))
  }
}

test "a real evening with the longest names fits a phone and a laptop" {
  set_time_limit(120s)
  names = List.filled_by(16, at => "Shivchhatrapatikreedamandal{(at + 1).zero_pad(3)}")
  tab = phone_at_form()
  width = each(360, 1280)
  tab.resize(width, 740)
  for at, name in names { tab.type("Team {at + 1}", name) }
  tab.type("Referee 1", names[0])
  expect not tab.overflows_horizontally(css("dialog"))
  tab.click("Replace this evening")
  for name in names[..4] { tab.click("Mark {name} arrived") }
  wait_until("6:03")
  for board in ["Knockout", "Queue", "Log", "Pools"] {
    tab.click(board)
    expect not tab.overflows_horizontally(css("html, .mat, .arrivals, .compact"))
  }

  for opener in [
    "Choose next on Mat 3",
    "Due 6:00: change the time for {names[9]}",
    css(".block[aria-label^=B1]"),
    "Enter score on Mat 1",
  ] {
    tab.press("escape")
    tab.click(opener)
    expect not tab.overflows_horizontally(css("dialog, dialog .compact"))
  }

  type_score(tab, "999", "998")
  expect not tab.overflows_horizontally(css("dialog"))
}

test "clicking and typing at random breaks no real evening" {
  set_time_limit(120s)
  tab = phone_at_form()
  tab.type("Start, today", "17:00")
  tab.click("Replace this evening")
  for name in ["Kagal", "Nesari"] { tab.click("Mark {name} arrived") }
  wait_until("5:53")
  tab.run_random_steps(80)
}
