// The layout of the lists under Change call, Choose next and Queue.
import test_tabs { BrowserTab, css, open_blank_tab }
import ../helpers { after_first_round, everyone, numbered, real_evening, usual_form }
import ../page_helpers { holds, inset, phone_with }
import ../sheet { Form, Teams }

with test_tabs

// Whatever is in a cell stays there, each cell stays in its row, and no two cells overlap.
fn expect_tidy(tab: BrowserTab, list: Str) {
  row = "{list} tbody tr:has(button)"
  rows = tab.bounding_boxes(css(row))
  cells = tab.bounding_boxes(css("{row} > td"))
  first_cells = tab.bounding_boxes(css("{row} > td:first-child"))
  for at, cell in cells {
    // A card leaves out a cell that's empty, so rows differ in how many they have.
    own_row = rows[cells[..at + 1].count(it => first_cells.has(it)) - 1]
    expect holds(own_row, cell)
    expect not cells[..at].any(other => inset(other).overlaps(inset(cell)))
  }

  for part in tab.bounding_boxes(css("{row} > td *")) {
    expect cells.any(cell => holds(cell, part))
  }

  // Words can only be measured in an element of their own.
  expect tab.texts(css("{row} > td:not(:has(*))")).all(text => text.is_empty())
  for box in ["html", "{list} .compact", "{row} > td"] {
    expect not tab.overflows_horizontally(css(box))
  }
}

fn expect_tidy_lists(tab: BrowserTab, widths: [Int]) {
  for (opener, list) in [
    ("Change call on Mat 1", "dialog"),
    ("Choose next on Mat 1", "dialog"),
    ("Queue", ".boards"),
  ] {
    tab.press("escape")
    tab.click(opener)
    for width in widths {
      tab.resize(width, 740)
      expect_tidy(tab, list)
    }
  }
}

// A1 and A2 have just been scored, at 6:21.
fn phone_with_names(teams: Teams) -> BrowserTab {
  current = after_first_round(real_evening(everyone, Form { ..usual_form(), teams }))
  phone_with(current, has_touch_screen: true)
}

const phone_widths = [320, 360, 390, 430]

test "nothing overlaps in the first screen's lists, on a phone" {
  set_time_limit(120s)
  tab = open_blank_tab()
  tab.add_touch_screen()
  tab.visit("/")
  expect_tidy_lists(tab, phone_widths)
}

test "nothing overlaps in the lists with a club's full name, on a phone" {
  set_time_limit(120s)
  var teams = usual_form().teams
  teams[0] = "Shri Shivaji Krida Mandal"
  teams[1] = "Jai Hanuman Sports Club"
  tab = phone_with_names(teams)
  expect_tidy_lists(tab, phone_widths)

  // It fits on one line, so no word is split.
  tab.click("Choose next on Mat 1")
  state = css("tr:has([aria-label='Line up A3']) .state span")
  expect tab.texts(state) == ["Shri Shivaji Krida Mandal rest until 6:41"]
  for width in phone_widths {
    tab.resize(width, 740)
    expect tab.bounding_box(state).height < 25.0
  }
}

test "the lists are tidy at any width, with names of any shape up to 30 characters" {
  set_time_limit(240s)
  stem = each("T", "Shri Shivaji Krida Mandal No", "Shivchhatrapatikreedamandala", "W".repeat(28))
  tab = phone_with_names(numbered(stem))
  expect_tidy_lists(tab, [320, 375, 480, 481, 600, 768, 799, 800, 801, 900, 1200, 1201, 1440])
}
