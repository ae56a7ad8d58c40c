import test_tabs { css, open_tab }

with test_tabs

test "a pool's winner is locked in while two of its games are still to finish" {
  tab = open_tab("/")
  expect tab.texts(css(".pool .places")) == List<Text>.filled(16, "1–4")
  for _ in 0..20 { tab.click("Next call") }

  // Hupari beat Ajara 27–24, Nesari 21–19 and Kagal 25–23, and Nesari beat Ajara 22–21.
  expect tab.texts(css(".pool.stage-0 tbody td")).chunks(4).map(cells => cells.join(" ")) == [
    "Hupari 3–0 +7 1st",
    "Nesari 1–1 −1 2–4",
    "Kagal 0–1 −2 2–4",
    "Ajara 0–2 −4 2–4",
  ]

  // Vadgaon beat Kodoli, but are a point behind them on difference.
  expect tab.texts(css(".pool.stage-2 tbody td"))[..8]
    == ["Kodoli", "2–1", "+5", "1st", "Vadgaon", "2–1", "+4", "2nd"]
  expect tab.texts(css("#mat-two .scoreboard")) == ["Hupari 0–0 Murgud"]
}

test "the bracket fills in as places are settled and matches are won" {
  tab = open_tab("/")
  tab.click("Knockout")
  expect tab.texts(css(".entrant"))[..4]
    == ["Pool A winner", "Pool B second", "Pool C winner", "Pool D second"]
  for _ in 0..25 { tab.click("Next call") }
  expect tab.texts(css(".entrant")).chunks(2).map(pair => pair.join(", ")) == [
    "Hupari 20, Murgud 24",
    "Kodoli 21, Bambavade 20",
    "Shirol 2, Kagal 10",
    "Malkapur 27, Vadgaon 32",
    "Murgud 0, Kodoli 0",
    "QF3 winner, Vadgaon",
    "SF1 winner, SF2 winner",
  ]
  expect tab.texts(css(".entrant.won")) == ["Murgud 24", "Kodoli 21", "Vadgaon 32"]
  expect tab.texts(css(".when small"))
    == ["Played", "Played", "Mat 1", "Played", "Mat 2", "~9:35", "~10:22"]
}
