import json
import random
import test_tabs { css, open_tab, wait }
import ../diary { Diary }
import ../evening { Evening }
import ../helpers { any_change }

with test_tabs

test "a reload brings back the evening, with its changes still there to undo" {
  tab = open_tab("/")
  tab.click("Next call")
  tab.click("Change call on Mat 3")
  tab.click("Call D2")
  tab.click("Next call")
  before = tab.texts(css("main"))
  tab.reload()
  expect tab.texts(css("main")) == before
  tab.click("Undo")
  expect tab.texts(css("[role=timer]")) == ["4:51 pm"]
  expect tab.texts(css("#mat-three .scoreboard")) == ["Vadgaon 0–0 Rukadi"]
}

test "Undo takes back the results since the last change, and keeps those before it" {
  tab = open_tab("/")
  tab.click("Next call")
  before = tab.texts(css("main"))
  tab.click("Change call on Mat 3")
  tab.click("Call D2")
  for _ in 0..3 { tab.click("Next call") }
  expect tab.count(css("button.played")) > 1
  tab.click("Undo")
  expect tab.texts(css("button.played b")) == ["B2"] and tab.texts(css("main")) == before
  tab.reload()
  expect tab.texts(css("main")) == before
}

test "a second tab stops its clock and follows the one that was used last" {
  first = open_tab("/")
  second = open_tab("/")
  first.click("1×")
  first.click("Play")
  wait(2500ms)
  expect second.texts(css("[role=timer]")) == ["4:32 pm"]
  second.click("Next call")
  wait(5s)
  expect first.texts(css("[role=timer]")) == ["4:51 pm"] and first.is_visible("Play")
}

test "a saved evening that's damaged, or has a change that breaks a rule, does no harm" {
  tab = open_tab("/")
  tab.store(:local, "evening", `{"setup":{"rest":-5},"now":50}`)
  tab.reload()
  expect tab.texts(css("[role=timer]")) == ["4:30 pm"]
  tab.store(:local, "evening", `{"changes":[{"at":0,"change":{"call_instead":["one",0]}}],"now":1}`)
  tab.reload()
  expect tab.texts(css("[role=timer]")) == ["4:31 pm"]
  expect tab.texts(css("#mat-one .scoreboard")) == ["Hupari 0–0 Ajara"]
}

test "a reload says so if it can't bring back a change, or the evening" {
  // An earlier version of the page hadn't called C5 by 7:07, so it could be lined up.
  tab = open_tab("/")
  change = `{"at":157,"change":{"line_up":["one",16]}}`
  tab.store(:local, "evening", `{"setup":{"seed":2},"changes":[` + change + `],"now":160}`)
  tab.reload()
  expect tab.is_disabled("Undo")
  expect tab.is_visible("Your saved evening is back without 1 change that can no longer be made.")

  tab.store(:local, "evening", `{"now":"soon"}`)
  tab.reload()
  expect tab.is_visible("Your saved evening couldn't be read, so this is a new one.")
}

test "every change that was saved is there to undo after a reload, or is counted as lost" {
  set_time_limit(120s)
  var rng = random.new(each(0..8)), kept = diary.Diary {}
  for _ in 0..rng.between(1, 4) {
    kept.now += rng.below(4)
    kept.changes.push(diary.Entry {
      at: kept.now,
      change: any_change(Evening(kept.setup), edit rng),
    })
  }

  tab = open_tab("/")
  tab.store(:local, "evening", json.encode(kept))
  tab.reload()
  warnings = tab.texts(css("[data-kind=warning]"))
  var lost = kept.changes.size
  while not tab.is_disabled("Undo") {
    tab.click("Undo")
    lost -= 1
  }

  expect warnings.size == Int(lost > 0)
  expect warnings.all(warning => warning.contains("without {lost} change"))
}

test "nothing is called lost when another tab makes a change, or a save fails" {
  first = open_tab("/")
  second = open_tab("/")
  first.click("Change call on Mat 3")
  first.click("Call D2")
  expect second.texts(css("#mat-three .scoreboard")) == ["Malkapur 0–0 Bambavade"]
  second.set_storage_full(true)
  second.click("Undo")
  expect [first, second].all(tab => tab.count(css("[data-kind=warning]")) == 0)
}

test "a new evening needs a rest that's in range, and then keeps to it" {
  tab = open_tab("/")
  tab.click("Next call")
  tab.click("More")
  tab.click("New evening…")
  for bad in ["", "61", "soon"] {
    tab.type(css("dialog label:nth-child(1) input"), bad)
    tab.click("Replace this evening")
    expect tab.count(css("dialog")) == 1 and tab.texts(css("[role=timer]")) == ["4:51 pm"]
  }

  tab.type(css("dialog label:nth-child(1) input"), "35")
  tab.type(css("dialog select"), "calm")
  tab.click("Replace this evening")
  expect tab.texts(css("[role=timer]")) == ["4:30 pm"]
  expect tab.texts(css("#mat-one .scoreboard")) == ["Kagal 0–0 Nesari"]
  tab.click("More")
  tab.click("Skip to the end")
  expect tab.texts(css(".summary dd"))[2] == "35 min"
}

test "the summary gives the champions and the evening's figures" {
  tab = open_tab("/")
  tab.click("More")
  tab.click("Skip to the end")
  expect tab.texts(css(".summary h2")) == ["Vadgaon Warriors are district champions"]
  expect tab.texts(css(".summary p"))
    == ["Final: Vadgaon beat Murgud 30–28.", "You finished at 10:36, with 9 min to spare."]

  // The 31 matches took 769 minutes, where 651 were scheduled.
  expect tab.texts(css(".summary dd")) == ["1 h 58 min", "4", "20 min", "0"]
  tab.click("Log")
  expect tab.texts(css(".log p")).count(line => line.contains("goes to extra raids")) == 4
  expect tab.texts(css("#finish")) == ["10:36 pm"] and tab.is_disabled("Play")
  tab.click("Try this one again")
  expect tab.texts(css("[role=timer]")) == ["4:30 pm"] and not tab.is_disabled("Play")
}

test "the summary compares the organizer's evening with the console's own" {
  tab = open_tab("/")
  for mat in 1..=3 {
    tab.click("Choose next on Mat {mat}")
    tab.click("Line up A{2 * mat - 1}")
  }

  tab.click("More")
  tab.click("Skip to the end")
  expect tab.has_text(css("#verdict"), "after the hall should have closed.")
  expect tab.has_text(css("#verdict"), "With none of your changes, it would have been 10:36.")
}

test "a reload comes back to the minute that was played to, unless the evening was started again" {
  tab = open_tab("/")
  for _ in 0..2 {
    tab.click("More")
    tab.click("New evening…")
    tab.type(css("dialog label:nth-child(3) input"), "4")
    tab.click("Replace this evening")
    tab.reload()
    expect tab.texts(css("[role=timer]")) == ["4:30 pm"]
    tab.click("1×")
    tab.click("Play")
    wait(2500ms)
    tab.reload()
    expect tab.texts(css("[role=timer]")) == ["4:32 pm"]
  }
}

test "a change that couldn't be saved is saved with the next minute that can be" {
  tab = open_tab("/")
  tab.set_storage_full(true)
  tab.click("Change call on Mat 3")
  tab.click("Call D2")
  tab.set_storage_full(false)
  tab.click("1×")
  tab.click("Play")
  wait(2500ms)
  tab.reload()
  expect tab.texts(css("[role=timer]")) == ["4:32 pm"]
  expect tab.texts(css("#mat-three .scoreboard")) == ["Malkapur 0–0 Bambavade"]
}
