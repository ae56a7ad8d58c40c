import test_tabs { css, open_blank_tab, role, wait }
import ../page_helpers {
  deed_key, open_real_form, phone_at_form, phone_in_hall, time_on, wait_until,
}

with test_tabs

test "a refused form says why, and leaves the old evening as it was" {
  tab = phone_at_form()
  for (field, bad, good, why) in [
    ("Team 2", " ", "Hupari", "Team 2 needs a name."),
    ("Team 2", " kagal ", "Hupari", "Team 1 and Team 2 can't have the same name."),
    (
      "Referee 4",
      "Mohan Desai, of the Desai family",
      "M. Desai",
      "Referee 4 has a name of over 30 characters.",
    ),
    ("A half, in minutes", "4", "8", "A half must be 5 to 20 minutes."),
    ("A half, in minutes", "21", "8", "A half must be 5 to 20 minutes."),
    ("Rest, in minutes", "", "20", "Agree on a rest of 0 to 60 minutes."),
  ] {
    tab.type(field, bad)
    tab.click("Replace this evening")
    expect tab.texts(css("dialog .alert")) == [why] and time_on(tab) == "4:30 pm"
    expect tab.stored(:local, deed_key) is none
    tab.type(field, good)
  }
}

test "the programme goes by the halves, and the hall closes after midnight" {
  (half, printed) = each(("8", "10:52"), ("10", "11:40"))
  tab = phone_at_form()
  tab.type("A half, in minutes", half)
  tab.click("Replace this evening")
  expect time_on(tab) == "5:50 pm"
  expect tab.texts(css("#lateness small")) == ["The programme said {printed}"]
  expect tab.has_text(css("#odds"), "end by 12:30, when the hall closes.")
  expect tab.stored(:local, deed_key)?.contains(`"closes":390`) == true
}

test "the start is today in the device's zone, may be past, and is offered again" {
  tab = open_blank_tab()
  tab.set_time_zone("Asia/Kolkata")
  wait(11h)
  tab.visit("/")
  open_real_form(tab)
  expect ["Start, today", "Hall closes", "Team 16"].map(it => tab.value(it))
    == ["16:30", "22:45", "Kurundwad"]
  tab.type("Start, today", "01:10")
  tab.type("Hall closes", "01:10")
  tab.type("Team 16", " Ichalkaranji ")
  tab.click("Replace this evening")
  expect time_on(tab) == "1:30 am"
  expect tab.stored(:local, deed_key)?.contains(`"set_up":20,"closes":1440`) == true
  open_real_form(tab)
  expect ["Start, today", "Hall closes", "Team 16"].map(it => tab.value(it))
    == ["01:10", "01:10", "Ichalkaranji"]
}

test "a real evening's clock is the device's, and no control, key or dialog moves or stops it" {
  tab = phone_in_hall()
  expect tab.texts(css(".controls > button:not(.icon), .controls .segmented")).is_empty()
  tab.press("n")
  tab.press("p")
  tab.click("More")
  expect tab.texts(css("[role=menuitem]")) == ["New evening…", "How it works"]
  wait(5s)
  tab.click("How it works")
  expect time_on(tab) == "5:50 pm" and not tab.has_text(css("dialog"), "Injury")
  wait_until("5:52")
  expect time_on(tab) == "5:52 pm" and tab.count(css("dialog")) == 1
}

test "replacing an unfinished real evening asks first" {
  tab = phone_in_hall()
  before = tab.stored(:local, deed_key)
  open_real_form(tab)
  tab.click("Replace this evening")
  tab.click("Keep it")
  expect tab.stored(:local, deed_key) == before
  tab.click("Simulated")
  tab.click("Replace this evening")
  tab.click("Replace it")
  tab.reload()
  expect time_on(tab) == "4:30 pm" and tab.is_visible("Play")
}

test "a refusal has a line to itself on a phone, and leaves the buttons their size" {
  set_time_limit(120s)
  tab = phone_at_form()
  tab.resize(390, 664)
  before = tab.bounding_box("Replace this evening")
  tab.type("Team 2", "Kagal")
  tab.click("Replace this evening")
  (refusal, button) = (tab.bounding_box(role(:alert)), tab.bounding_box("Replace this evening"))
  expect button.height == before.height and refusal.y + refusal.height <= button.y
}
