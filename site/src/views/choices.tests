import test_tabs { css, open_tab, wait }
import ../helpers { everyone, real_evening }
import ../page_helpers { open_match, phone_with, time_on, wait_until }

with test_tabs

test "changing a call swaps the match, and does to the finish what it said that it would" {
  tab = open_tab("/")
  tab.click("Change call on Mat 1")
  expect tab.texts(css("dialog tbody tr:nth-child(3) td"))
    == ["D1 Gargoti v Kurundwad", "9 matches, 5 in a row", "Ready", "10:37 (+1 min)", "Call"]
  tab.click("Call D1")
  expect tab.texts(css("#mat-one .scoreboard")) == ["Gargoti 0–0 Kurundwad"]
  expect tab.texts(css("#finish")) == ["10:37 pm"]
  expect tab.is_visible(
    "D1 is called to Mat 1. The likely finish goes from 10:36 to 10:37, and 3 warm-ups move."
  )

  // Hupari had been on the mat, and now open at 4:57.
  expect tab.texts(css(".warm-ups tbody tr:first-child td"))
    == ["Hupari", "Ready", "A2 Mat 1", "4:47"]
  expect tab.count(css(".shift")) == 3
  tab.click("Next call")
  expect tab.count(css(".shift")) == 0
}

test "a match that would break a rule can't be called, and says why" {
  tab = open_tab("/")
  tab.click("Change call on Mat 1")
  rows = tab.texts(css("dialog tbody td")).chunks(5).map(cells => "{cells[0]}|{cells[2]}")
  expect rows.has("A1 Kagal v Nesari|Kagal haven't arrived") and tab.is_disabled("Call A1")
  expect rows.has("B3 Panhala v Murgud|Panhala are on a mat") and tab.is_disabled("Call B3")

  // Hupari are walking on to this very mat, so they're free for another match on it.
  expect rows.has("A4 Hupari v Nesari|Ready") and not tab.is_disabled("Call A4")
  expect rows.size == 21
}

test "the clock waits while the organizer chooses, and a call is final at the whistle" {
  tab = open_tab("/")
  tab.click("1×")
  tab.click("Play")
  wait(2500ms)
  tab.click("Change call on Mat 2")
  wait(10s)
  tab.press("escape")
  expect tab.texts(css("[role=timer]")) == ["4:32 pm"]
  tab.click("Play")
  wait(1200ms)
  expect tab.is_disabled("Change call on Mat 2")
}

test "a mat stands empty for the organizer's choice, until it's left to the console again" {
  tab = open_tab("/")
  tab.click("Choose next on Mat 3")
  tab.click("Line up A1")
  expect tab.texts(css("#mat-three .next small")) == ["Your choice, about 5:40"]
  for _ in 0..2 { tab.click("Next call") }
  expect tab.texts(css("#mat-three .progress")) == ["Kagal haven't arrived"]

  tab.click(css("#lane-three button.planned", text: "A1KAGNES"))
  tab.click("Leave it to the console")
  expect tab.texts(css("#mat-three .progress")) == ["Walking on, 3 min left"]
}

test "holding a match that's walking on gives its mat away, and Undo goes back to that minute" {
  tab = open_tab("/")
  expect tab.is_disabled("Undo")
  tab.click("B1, Panhala v Uttur, 4:30 to 4:57")
  tab.click("Hold for 15 minutes")
  expect tab.texts(css("#mat-two .scoreboard")) == ["Vadgaon 0–0 Rukadi"]
  tab.click("Next call")
  tab.click("Undo")
  expect tab.texts(css("#mat-two .scoreboard")) == ["Panhala 0–0 Uttur"]
  expect tab.texts(css("[role=timer]")) == ["4:30 pm"] and tab.is_disabled("Undo")
}

test "an injury stops a match, and its overrun grows" {
  tab = open_tab("/")
  expect tab.is_disabled("Simulate an injury on Mat 1")
  tab.click("1×")
  tab.click("Play")
  wait(3500ms)
  tab.click("Simulate an injury on Mat 1")
  expect tab.is_disabled("Simulate an injury on Mat 1")
  wait(6s)
  expect tab.texts(css("#mat-one .progress span")) == ["Injury, back in 4 min", "6 min over"]
}

test "a match whose teams aren't settled can be held, but not lined up" {
  tab = open_tab("/")
  tab.click(css("button.unsettled", text: "SF1??"))
  expect tab.texts(css("dialog h2")) == ["SF1: QF1 winner v QF2 winner"]
  expect tab.texts(css("dialog dd"))[1..] == ["Waits for QF1, QF2", "1 match"]
  expect tab.texts(css(".orders button")) == ["Hold for 15 minutes"]
}

test "a choice and its release say what they do to the finish, and Undo brings the choice back" {
  tab = open_tab("/")
  open_match(tab, "D6")
  tab.click("Next on Mat 2")
  expect tab.is_visible(
    "D6 goes next on Mat 2. The likely finish goes from 10:36 to 10:37, and 2 warm-ups move."
  )
  open_match(tab, "D6")
  tab.click("Leave it to the console")
  expect tab.is_visible(
    "D6 is back in the queue. The likely finish goes from 10:37 to 10:36, and 2 warm-ups move."
  )
  tab.click("Next call")
  expect time_on(tab) == "4:51 pm"
  tab.click("Undo")
  expect tab.is_visible("Back at 4:30 pm, before your change.")
  expect tab.has_text(css("#mat-two .next small"), "Your choice")
  expect tab.texts(css("#mat-two .next .code")) == ["D6"]
}

test "in a real evening, a list that's left open past the whistle can't change the call" {
  set_time_limit(120s)
  tab = phone_with(real_evening(everyone))
  wait_until("6:02")
  tab.click("Change call on Mat 3")
  expect tab.texts(css("tr:has([aria-label='Call C1']) .state span")) == ["Ready"]
  wait_until("6:03")
  expect tab.texts(css("dialog .state span")) == List<Text>.filled(21, "It's too late for that")
  expect tab.count(css("dialog tbody button:disabled")) == 21
}
