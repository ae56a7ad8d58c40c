import test_tabs { css, open_tab }
import ../page_helpers { replace_with_simulated }

with test_tabs

test "a new evening needs a rest that's in range, and then keeps to it" {
  tab = open_tab("/")
  tab.click("Next call")
  tab.click("More")
  tab.click("New evening…")
  for bad in ["", "61", "soon"] {
    tab.type(css("dialog label:nth-child(1) input"), bad)
    tab.click("Replace this evening")
    expect tab.count(css("dialog")) == 1 and tab.texts(css("[role=timer]")) == ["4:51 pm"]
  }

  tab.type(css("dialog label:nth-child(1) input"), "35")
  tab.type(css("dialog select"), "calm")
  tab.click("Replace this evening")
  expect tab.texts(css("[role=timer]")) == ["4:30 pm"]
  expect tab.texts(css("#mat-one .scoreboard")) == ["Kagal 0–0 Nesari"]
  tab.click("More")
  tab.click("Skip to the end")
  expect tab.texts(css(".summary dd"))[2] == "35 min"
}

test "the evening after number 9999 is number 1, and there's no number 10000" {
  tab = open_tab("/")
  replace_with_simulated(tab, "9999")
  saved = tab.stored(:local, "evening")
  expect saved?.contains(`"seed":9999`) == true

  tab.click("More")
  tab.click("New evening…")
  number = css("dialog label:nth-child(3) input")
  expect tab.value(number) == "1"
  tab.type(number, "10000")
  tab.click("Replace this evening")
  expect tab.count(css("dialog")) == 1 and tab.stored(:local, "evening") == saved
}
