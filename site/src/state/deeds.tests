import test_tabs { css, open_tab }

with test_tabs

test "Undo takes back the results since the last change, and keeps those before it" {
  tab = open_tab("/")
  tab.click("Next call")
  before = tab.texts(css("main"))
  tab.click("Change call on Mat 3")
  tab.click("Call D2")
  for _ in 0..3 { tab.click("Next call") }
  expect tab.count(css("button.played")) > 1
  tab.click("Undo")
  expect tab.texts(css("button.played b")) == ["B2"] and tab.texts(css("main")) == before
  tab.reload()
  expect tab.texts(css("main")) == before
}
