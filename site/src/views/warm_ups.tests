import test_tabs { BrowserTab, css, open_tab }
import ../page_helpers { enter_score, phone_in_hall, rows_of, wait_until }

with test_tabs

test "warm-ups are listed soonest first, ten minutes before each team's call" {
  tab = open_tab("/")

  // Turns of 27 minutes begin at 4:57, 5:24 and 5:51.
  expect tab.texts(css(".warm-ups tbody td:nth-child(4)"))
    == List<Text>.filled(6, "4:47") + List<Text>.filled(6, "5:14") + List<Text>.filled(4, "5:41")
  expect tab.texts(css(".warm-ups tbody tr:first-child td"))
    == ["Vadgaon", "Ready", "C1 Mat 1", "4:47"]
  expect tab.texts(css(".warm-ups tbody tr:nth-child(13) td"))
    == ["Kagal", "Bus due 5:40", "A3 Mat 1", "5:41"]
}

test "a team whose next match isn't settled is told what it depends on" {
  tab = open_tab("/")
  for _ in 0..20 { tab.click("Next call") }
  rows = rows_of(tab)
  expect rows.has("Gargoti|Rest to 7:55|QF2 if 2nd|7:49 earliest")
  expect rows.has("Hupari|On Mat 2|SF1 if they win|8:54 earliest")
  expect rows.has("Panhala|Out||")
}

test "a warm-up says Now from the minute that it's due" {
  tab = open_tab("/")
  tab.store(:local, "evening", `{"now":203}`)
  tab.reload()

  // Kagal's rest ends at 8:04, which is minute 214.
  expect rows_of(tab).has("Kagal|Rest to 8:04|A3 Mat 1|7:54")
  tab.store(:local, "evening", `{"now":204}`)
  tab.reload()
  expect rows_of(tab).has("Kagal|Rest to 8:04|A3 Mat 1|Now")
}

test "a time is marked as the earliest until both sides are settled" {
  tab = open_tab("/")
  expect tab.count(css(".earliest")) == 0 and tab.count(css(".warm-ups .footnote")) == 0
  tab.store(:local, "evening", `{"now":200}`)
  tab.reload()
  expect rows_of(tab)[..8] == [
    "Vadgaon|Ready|QF4|Now just in case",
    "Kodoli|Ready|QF2|Now just in case",
    "Gargoti|Rest to 7:55|QF2 if 2nd|Now just in case",
    "Malkapur|Rest to 7:55|QF2 if 2nd|Now just in case",
    "Kagal|Rest to 8:04|A3 Mat 1|7:54",
    "Ajara|Ready|A3 Mat 1|7:54",
    "Bambavade|On Mat 1|QF2 if 2nd|8:07 earliest",
    "Shirol|Ready|QF3|8:41 earliest",
  ]
  expect tab.count(css(".warm-ups .footnote")) == 1

  // D6 ends at 7:56, and settles QF2.
  tab.click("Next call")
  expect rows_of(tab).has("Kodoli|Ready|QF2 Mat 3|8:06")
}

test "the earliest times show on a phone and a small laptop, even beside a change" {
  tab = open_tab("/")
  tab.store(:local, "evening", `{"now":200}`)
  tab.reload()
  tab.click("QF2, Kodoli v Pool D second, 8:17 to 8:42")
  tab.click("Hold for 15 minutes")
  for width in [360, 1280] {
    tab.resize(width, 740)
    expect rows_of(tab).has("Kodoli|Ready|QF2|+5 7:55 earliest")
    expect tab.is_visible(css(".warm-ups tbody tr:first-child .earliest"))
    expect not tab.overflows_horizontally(css(".warm-ups .compact"))
  }
}

test "with no rest, a team on a mat is told to warm up at its final whistle, and not Now" {
  tab = open_tab("/")
  tab.store(:local, "evening", `{"setup":{"rest":0},"now":225}`)
  tab.reload()

  // It's 8:15, and the winners of QF2 could be called to SF1 the minute that it ends.
  expect tab.is_visible(css("#lane-two button.current[aria-label$='to 8:18']"))
  rows = rows_of(tab)
  expect rows.has("Kodoli|On Mat 2|SF1 if they win|8:18 earliest")
  expect not rows.any(row => row.contains("|On Mat") and row.contains("Now"))
}

// Each team that has a figure beside its warm-up, and that figure.
fn figures_on(tab: BrowserTab) -> List<Text> {
  teams = tab.texts(css(".warm-ups tr:has(.shift) .team"))
  figures = tab.texts(css(".warm-ups .shift"))
  List.filled_by(teams.size, at => "{teams[at]} {figures[at]}").sorted()
}

test "a changed call leaves no figure beside the teams that it calls or sends back" {
  tab = open_tab("/")
  tab.click("Change call on Mat 3")
  tab.click("Call C1")
  expect figures_on(tab) == ["Ajara −11", "Kagal −1", "Panhala +27"]
  expect tab.has_text(css(".toast"), "and 3 warm-ups move.")
}

test "a score leaves no figure beside the teams that are called after it" {
  set_time_limit(120s)
  tab = phone_in_hall()
  tab.click("Mark all arrived")
  wait_until("6:21")
  enter_score(tab, :one, "30", "25")
  figures = figures_on(tab)
  expect not figures.any(it => it.starts_with("Shirol") or it.starts_with("Murgud"))
  for name in ["Gargoti", "Kurundwad", "Hupari", "Nesari"] { expect figures.has("{name} −6") }
}
