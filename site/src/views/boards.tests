import test_tabs { css, open_tab }
import ../page_helpers { rows_of }

with test_tabs

test "a pool's winner is locked in while two of its games are still to finish" {
  tab = open_tab("/")
  expect tab.texts(css(".pool .places")) == List<Text>.filled(16, "1–4")
  for _ in 0..20 { tab.click("Next call") }

  // Hupari beat Ajara 27–24, Nesari 21–19 and Kagal 25–23, and Nesari beat Ajara 22–21.
  expect rows_of(tab, ".pool.stage-0")
    == ["Hupari|3–0|+7|1st", "Nesari|1–1|−1|2–4", "Kagal|0–1|−2|2–4", "Ajara|0–2|−4|2–4"]

  // Vadgaon beat Kodoli, but are a point behind them on difference.
  expect rows_of(tab, ".pool.stage-2")[..2] == ["Kodoli|2–1|+5|1st", "Vadgaon|2–1|+4|2nd"]
  expect tab.texts(css("#mat-two .scoreboard")) == ["Hupari 0–0 Murgud"]
}

test "the bracket fills in as places are settled and matches are won" {
  tab = open_tab("/")
  tab.click("Knockout")
  expect tab.texts(css(".entrant"))[..4]
    == ["Pool A winner", "Pool B second", "Pool C winner", "Pool D second"]
  for _ in 0..25 { tab.click("Next call") }
  expect tab.texts(css(".entrant")).chunks(2).map(pair => pair.join(", ")) == [
    "Hupari 20, Murgud 24",
    "Kodoli 21, Bambavade 20",
    "Shirol 2, Kagal 10",
    "Malkapur 27, Vadgaon 32",
    "Murgud 0, Kodoli 0",
    "QF3 winner, Vadgaon",
    "SF1 winner, SF2 winner",
  ]
  expect tab.texts(css(".entrant.won")) == ["Murgud 24", "Kodoli 21", "Vadgaon 32"]
  expect tab.texts(css(".when small"))
    == ["Played", "Played", "Mat 1", "Played", "Mat 2", "~9:35", "~10:21"]
}

test "the queue says when each match is likely, what depends on it and what it waits for" {
  tab = open_tab("/")
  for _ in 0..20 { tab.click("Next call") }
  tab.click("Queue")
  rows = rows_of(tab, ".boards")
  expect rows.size == 7

  // A3 now decides only Pool A's second place, which leads to QF3, SF2 and the final.
  expect rows[0] == "A3 Kagal v Ajara|8:06 on Mat 1|3 matches, 3 in a row|Kagal are on a mat"
  expect rows[3]
    == "QF3 Shirol v Pool A second|8:53 on Mat 1|2 matches, 2 in a row|Waits for A1, A3"
  tab.click(css(".boards button", text: "A3 Kagal v Ajara"))
  expect tab.is_visible("Next on Mat 3")
}

test "the log has everything, latest first, and the ticker has the results" {
  tab = open_tab("/")
  expect tab.count(css(".welcome")) == 1
  for _ in 0..2 { tab.click("Next call") }
  expect tab.texts(css(".ticker p")) == [
    "4:55 B1: Uttur beat Panhala 27–25.",
    "4:55 A2: Hupari beat Ajara 27–24.",
    "4:51 B2: Murgud beat Shirol 24–21.",
  ]
  tab.click("Log")
  lines = tab.texts(css(".log p"))
  expect lines.first() == "4:55 D1: Gargoti and Kurundwad to Mat 2. 9 matches depend on it."
  expect lines.last() == "4:30 Kagal's bus is late, and now due at 5:40."
}
