// Saving and loading in one window. windows.tests has two.
import random
import test_tabs { css, open_blank_tab, open_tab, wait }
import ../helpers { any_change }
import ../page_helpers {
  after_two_scores, correct_score, enter_score, record_on, row_of, wait_until,
}

with test_tabs

// A simulated evening.

test "a reload brings back the evening, with its changes still there to undo" {
  tab = open_tab("/")
  tab.click("Next call")
  tab.click("Change call on Mat 3")
  tab.click("Call D2")
  tab.click("Next call")
  before = tab.texts(css("main"))
  tab.reload()
  expect tab.texts(css("main")) == before
  tab.click("Undo")
  expect tab.texts(css("[role=timer]")) == ["4:51 pm"]
  expect tab.texts(css("#mat-three .scoreboard")) == ["Vadgaon 0–0 Rukadi"]
}

test "a saved evening that's damaged, or has a change that breaks a rule, does no harm" {
  tab = open_tab("/")
  tab.store(:local, "evening", `{"setup":{"rest":-5},"now":50}`)
  tab.reload()
  expect tab.texts(css("[role=timer]")) == ["4:30 pm"]
  tab.store(:local, "evening", `{"changes":[{"at":0,"change":{"call_instead":["one",0]}}],"now":1}`)
  tab.reload()
  expect tab.texts(css("[role=timer]")) == ["4:31 pm"]
  expect tab.texts(css("#mat-one .scoreboard")) == ["Hupari 0–0 Ajara"]
}

test "a reload says so if it can't bring back a change, or the evening" {
  // An earlier version of the page hadn't called C5 by 7:07, so it could be lined up.
  tab = open_tab("/")
  change = `{"at":157,"change":{"line_up":["one",16]}}`
  tab.store(:local, "evening", `{"setup":{"seed":2},"changes":[` + change + `],"now":160}`)
  tab.reload()
  expect tab.is_disabled("Undo")
  expect tab.is_visible("Your saved evening is back without 1 change that can no longer be made.")

  tab.store(:local, "evening", `{"now":"soon"}`)
  tab.reload()
  expect tab.is_visible("Your saved evening couldn't be read, so this is a new one.")
}

test "every change that was saved is there to undo after a reload, or is counted as lost" {
  set_time_limit(120s)
  var rng = random.new(each(0..8)), kept = diary.Diary {}
  for _ in 0..rng.between(1, 4) {
    kept.now += rng.below(4)
    kept.changes.push(diary.Entry {
      at: kept.now,
      change: any_change(Evening(kept.setup), edit rng),
    })
  }

  tab = open_tab("/")
  tab.store(:local, "evening", json.encode(kept))
  tab.reload()
  warnings = tab.texts(css("[data-kind=warning]"))
  var lost = kept.changes.size
  while not tab.is_disabled("Undo") {
    tab.click("Undo")
    lost -= 1
  }

  expect warnings.size == Int(lost > 0)
  expect warnings.all(warning => warning.contains("without {lost} change"))
}

test "a reload comes back to the minute that was played to, unless the evening was started again" {
  tab = open_tab("/")
  for _ in 0..2 {
    tab.click("More")
    tab.click("New evening…")
    tab.type(css("dialog label:nth-child(3) input"), "4")
    tab.click("Replace this evening")
    tab.reload()
    expect tab.texts(css("[role=timer]")) == ["4:30 pm"]
    tab.click("1×")
    tab.click("Play")
    wait(2500ms)
    tab.reload()
    expect tab.texts(css("[role=timer]")) == ["4:32 pm"]
  }
}

test "a change that couldn't be saved is saved with the next minute that can be" {
  tab = open_tab("/")
  tab.set_storage_full(true)
  tab.click("Change call on Mat 3")
  tab.click("Call D2")
  tab.set_storage_full(false)
  tab.click("1×")
  tab.click("Play")
  wait(2500ms)
  tab.reload()
  expect tab.texts(css("[role=timer]")) == ["4:32 pm"]
  expect tab.texts(css("#mat-three .scoreboard")) == ["Malkapur 0–0 Bambavade"]
}

// A real evening.

test "the page says so for as long as it can't save, and then saves all of it" {
  tab = after_two_scores("7:00")
  tab.set_storage_full(true)
  wait_until("7:03")
  enter_score(tab, :one, "9", "8")
  wait(2m)
  expect tab.has_text(css(".top-bar .alert"), "This evening can't be saved.")
  tab.set_storage_full(false)
  wait(1m)
  expect tab.count(css(".top-bar .alert")) == 0
  tab.reload()
  expect record_on(tab)[0] == "7:03 A3: Kagal beat Ajara 9–8"
}

test "a real evening that can't be read, or not all of it, isn't dropped without a word" {
  tab = after_two_scores("6:41")
  saved = tab.stored(:local, deed_key)
  tab.close()
  wait(2m)
  (damaged, warning) = each(
    (saved?.replace(`"away":25`, `"away":30`), "Your real evening couldn't be read"),
    (saved?.replace(`"score":[1,`, `"score":[9,`), "is back without 1 change"),
  )
  again = open_blank_tab()
  again.store(:local, deed_key, damaged)
  again.visit("/")
  expect again.has_text(css("[data-kind=warning]"), warning)
}

test "an evening that was saved before there were corrections opens as it was, and takes one" {
  set_time_limit(120s)
  saved = concat([
    `{"sheet":{"id":"4a9d4987-eb2e-4a93-85e7-c1d42214a0ee","teams":["Kagal","Hupari","Ajara",`,
    `"Nesari","Panhala","Shirol","Murgud","Uttur","Vadgaon","Kodoli","Chandgad","Rukadi",`,
    `"Gargoti","Malkapur","Bambavade","Kurundwad"],"referees":["S. Patil","A. Shaikh",`,
    `"R. Kamble","M. Desai"],"starts":"2027-03-01T18:00:00.000Z","set_up":-10,"closes":390,`,
    `"rest":20,"half":8},"lines":[{"at":-10,"event":{"reported":{"arrived":[0,1,2,3,4,5,6,7,8,9,`,
    `10,11,12,13,14,15]}}},{"at":0,"event":{"called":["one",0]}},{"at":0,"event":{"called":`,
    `["two",1]}},{"at":0,"event":{"called":["three",6]}},{"at":24,"event":{"reported":{"score":`,
    `[0,{"home":30,"away":25}]}}},{"at":24,"event":{"called":["one",7]}}],"now":29,`,
    `"deed_count":2}`,
  ]).utf8_lossy()
  tab = open_blank_tab()
  tab.store(:local, deed_key, saved)
  wait_until("6:29")
  tab.visit("/")
  record: List<Text> = [
    "6:24 B2: Shirol and Murgud to Mat 1",
    "6:24 A1: Kagal beat Nesari 30–25",
    "6:00 B1: Panhala and Uttur to Mat 3",
    "6:00 A2: Hupari and Ajara to Mat 2",
    "6:00 A1: Kagal and Nesari to Mat 1",
  ]
  expect record_on(tab) == record and tab.count(css(".toast")) == 0
  wait_until("6:30")
  correct_score(tab, "A1", "25", "30")
  tab.reload()
  expect row_of(tab, "Nesari", ".pool") == "Nesari|1–0|+5|1–4"
  expect record_on(tab) == ["6:30 A1: Kagal v Nesari is corrected from 30–25 to 25–30"] + record
}
