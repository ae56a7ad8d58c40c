import test_tabs { css, open_tab }

with test_tabs

test "the summary gives the champions and the evening's figures" {
  tab = open_tab("/")
  tab.click("More")
  tab.click("Skip to the end")
  expect tab.texts(css(".summary h2")) == ["Vadgaon Warriors are district champions"]
  expect tab.texts(css(".summary p"))
    == ["Final: Vadgaon beat Murgud 30–28.", "You finished at 10:36, with 9 min to spare."]

  // The 31 matches took 769 minutes, where 651 were scheduled.
  expect tab.texts(css(".summary dd")) == ["1 h 58 min", "4", "20 min", "0"]
  tab.click("Log")
  expect tab.texts(css(".log p")).count(line => line.contains("goes to extra raids")) == 4
  expect tab.texts(css("#finish")) == ["10:36 pm"] and tab.is_disabled("Play")
  tab.click("Try this one again")
  expect tab.texts(css("[role=timer]")) == ["4:30 pm"] and not tab.is_disabled("Play")
}

test "the summary compares the organizer's evening with the console's own" {
  tab = open_tab("/")
  for mat in 1..=3 {
    tab.click("Choose next on Mat {mat}")
    tab.click("Line up A{2 * mat - 1}")
  }

  tab.click("More")
  tab.click("Skip to the end")
  expect tab.has_text(css("#verdict"), "after the hall should have closed.")
  expect tab.has_text(css("#verdict"), "With none of your changes, it would have been 10:36.")
}
