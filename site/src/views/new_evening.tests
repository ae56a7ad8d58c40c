import test_tabs { css, open_tab }
import ../page_helpers { replace_with_simulated }

with test_tabs

test "the evening after number 9999 is number 1, and there's no number 10000" {
  tab = open_tab("/")
  replace_with_simulated(tab, "9999")
  saved = tab.stored(:local, "evening")
  expect saved?.contains(`"seed":9999`) == true

  tab.click("More")
  tab.click("New evening…")
  number = css("dialog label:nth-child(3) input")
  expect tab.value(number) == "1"
  tab.type(number, "10000")
  tab.click("Replace this evening")
  expect tab.count(css("dialog")) == 1 and tab.stored(:local, "evening") == saved
}
