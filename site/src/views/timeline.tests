import test_tabs { BrowserTab, css, open_blank_tab, open_tab, wait }
import ../diary { Diary }
import ../evening
import ../page_helpers { phone_in_hall, phone_with }

with test_tabs

test "the timeline lays the plan out by mat, with Kagal's first match after its bus is due" {
  tab = open_tab("/")
  expect tab.count(css("button.block")) == 31
  expect tab.texts(css("button.current b")) == ["A2", "B1", "B2"]
  expect tab.texts(css("button.unsettled b")).sorted()
    == ["Final", "QF1", "QF2", "QF3", "QF4", "SF1", "SF2"]

  // A usual evening's plan allows each match 27 minutes, and the bus is due at 5:40. Nesari are
  // resting then, so Kagal begin with Ajara.
  expect tab.texts(css("#lane-one button b"))[..4] == ["A2", "C1", "D2", "A3"]
  expect tab.is_visible("A3, Kagal v Ajara, 5:51 to 6:18")
}

test "a block sits under its time on the axis, and the line at the present minute" {
  tab = open_tab("/")
  tab.resize(1440, 900)
  start = tab.bounding_box(css(".axis span", text: "4:30"))
  hour = tab.bounding_box(css(".axis span", text: "5:30"))
  origin = start.x + start.width / 2.0
  minute = (hour.x + hour.width / 2.0 - origin) / 60.0
  block = tab.bounding_box("A3, Kagal v Ajara, 5:51 to 6:18")
  expect (block.x - origin - 81.0 * minute).abs() < 1.5
  expect (block.width - 27.0 * minute).abs() < 1.5
  expect (tab.bounding_box(css(".marker.closing")).x - origin - 375.0 * minute).abs() < 2.0
  expect (tab.bounding_box(css(".marker.now")).x - origin).abs() < 1.5
}

test "following a team shows its bus, its matches and the rest between them" {
  tab = open_tab("/")
  expect tab.texts(css(".team-lane span")) == ["On the bus", "A3", "Rest", "A1", "Rest", "A5"]
  expect tab.attribute(css(".team-lane .absent"), "data-tip") == "On the bus, 4:30 to 5:40"
  expect tab.attribute(css(".team-lane span:nth-of-type(3)"), "data-tip") == "Rest, 6:18 to 6:38"

  for _ in 0..20 { tab.click("Next call") }
  tab.type("Team to follow", "Follow Gargoti")
  expect tab.texts(css(".team-lane span")) == ["D1", "Rest", "D3", "Rest", "D5", "Rest", "QF2?"]
}

test "only minutes that have really been overrun are marked, and a played match gives its result" {
  tab = open_tab("/")
  expect tab.count(css(".block .overrun")) == 0
  for _ in 0..2 { tab.click("Next call") }

  // B2 ended on time, and A2 and B1 each took 25 minutes, of which 4 is 16%.
  expect tab.count(css(".block .overrun")) == 2
  expect tab.attribute(css("#lane-two .overrun"), "style") == "width: 16%;"
  tab.click("B1, Panhala v Uttur, 4:30 to 4:55")
  expect tab.texts(css("dialog dd")) == ["4:30 on Mat 2", "A. Shaikh", "25–27, at 4:55"]
  expect tab.count(css(".orders button")) == 0
}

fn phone_at_ten_to_eight() -> BrowserTab { phone_with(evening.replay(Diary { now: 200 })) }

// Whether all of something is between the lanes' names and the timeline's right edge.
fn is_in_sight(tab: BrowserTab, target: Str) -> Bool {
  (name, frame) = (tab.bounding_box(css("#lane-one > b")), tab.bounding_box(css(".scroller")))
  box = tab.bounding_box(target)
  name.x >= frame.x and box.x >= name.x + name.width and box.x + box.width <= frame.x + frame.width
}

test "on a phone, a saved evening opens with Now and the next matches in sight" {
  tab = phone_at_ten_to_eight()
  expect tab.texts(css("[role=timer]")) == ["7:50 pm"]
  expect is_in_sight(tab, css(".marker.now span"))
  for code in ["A3", "QF2", "QF4"] { expect is_in_sight(tab, css(".block[aria-label^={code}]")) }
  tab.click("More")
  tab.click("Skip to the end")
  expect tab.texts(css("#finish")) == ["10:36 pm"]
  expect is_in_sight(tab, css(".block[aria-label^=Final]"))
}

test "a timeline that the organizer has scrolled stays put" {
  tab = phone_at_ten_to_eight()
  tab.scroll_by(css(".scroller"), -1000.0, 0.0)
  tab.click("Next call")
  expect is_in_sight(tab, css(".block[aria-label^=C2]"))
}

test "a real evening has Now and its next match in sight, before its start and a year after" {
  first = phone_in_hall()
  first.click("Mark all arrived")
  first.close()
  wait(each(0s, 7 * 24h, 365 * 24h))
  tab = open_blank_tab()
  tab.resize(360, 740)
  tab.visit("/")
  next = css(".block[aria-label^=B2]")
  expect is_in_sight(tab, css(".marker.now")) and is_in_sight(tab, next)
  expect tab.bounding_box(next).width > 24.0 and tab.count(css(".axis span")) <= 400
  expect tab.count(css(".finish text")) <= 12
}
