// Evenings that are run on the page, from their start.
import test_tabs { css, open_blank_tab, open_tab, wait }
import ./day { Mat }
import ./page_helpers {
  enter_score, open_real_form, phone_in_hall, rows_of, teams_on_mats, time_on, wait_until,
}

with test_tabs

test "README.md's example runs as it's shown, at any time of day" {
  set_time_limit(120s)
  (hours_later, present) = each((0, "09:00"), (9, "18:00"), (14, "23:00"))
  tab = open_blank_tab()
  wait(1h * hours_later)
  tab.visit("/")
  open_real_form(tab)
  tab.type("Start, today", present)
  tab.click("Replace this evening")
  tab.click("Mark all arrived")
  expect tab.is_visible("A1 is called to Mat 1. A2 is called to Mat 2. B1 is called to Mat 3.")
  expect teams_on_mats(tab)[0] == "Kagal v Nesari"
  wait(3m)
  enter_score(tab, :one, "30", "25")
  expect tab.is_visible("B2 is called to Mat 1.") and teams_on_mats(tab)[0] == "Shirol v Murgud"
  expect rows_of(tab, ".pool")[0] == "Kagal|1–0|+5|1–4"
}

fn after_six(minutes: Int) -> Text { "{6 + minutes / 60}:{(minutes % 60).zero_pad(2)}" }

test "a whole evening can be run from a phone" {
  set_time_limit(600s)
  tab = phone_in_hall()
  tab.click("Mark all arrived")
  for minute in 21..=292 {
    wait_until(after_six(minute))
    if after_six(minute) == "8:00" {
      open_real_form(tab)
      tab.click("Replace this evening")
      tab.click("Keep it")
      tab.click("Cancel")
    }

    states = tab.texts(css(".mat .progress"))
    if not states.has("Playing, called at {after_six(minute - 21)}") { continue }
    ending = Mat.all
      .filter(mat => tab.has_text(css("#mat-{mat.name}"), "called at {after_six(minute - 21)}"))
      .map(mat => (tab.texts(css("#mat-{mat.name} header .code")), mat))
    for (_, mat) in ending.sorted_by(it => it.0) { enter_score(tab, mat, "30", "20") }
  }

  wait(5m)
  tab.click("Knockout")
  expect tab.texts(css(".entrant .team"))[..8]
    == ["Kagal", "Shirol", "Vadgaon", "Malkapur", "Panhala", "Hupari", "Gargoti", "Kodoli"]
  expect tab.texts(css(".summary :is(h2, p, dd, button)")) == [
    "Kagal are district champions",
    "Final: Kagal beat Panhala 30–20.",
    "You finished at 10:52, with 1 h 38 min to spare.",
    "0 min",
    "20 min",
    "0",
    "Run another evening",
  ]
  expect time_on(tab) == "10:57 pm" and tab.texts(css("#lateness .badge")) == ["On time"]

  // One that's finished is replaced without a question.
  tab.click("Run another evening")
  tab.click("Replace this evening")
  expect tab.is_visible("Mark all arrived")
}

test "an evening that's left to play reaches its summary, and the clock stops there" {
  set_time_limit(120s)
  tab = open_tab("/")
  tab.click("10×")
  tab.click("Play")
  wait(45s)
  expect tab.texts(css("[role=timer]")) == ["10:36 pm"] and tab.is_visible("Try this one again")
}
