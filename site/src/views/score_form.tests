import test_tabs { css, wait }
import ../day { Mat }
import ../helpers {
  enter_score, mark_pool_a, open_real_form, phone_in_hall, row_of, teams_on_mats, time_on,
  type_score, wait_until,
}

with test_tabs

test "a score is taken after the walk on, and its minute starts the rest" {
  set_time_limit(120s)
  tab = phone_in_hall()
  mark_pool_a(tab)
  wait_until("6:02")
  expect tab.is_disabled("Enter score on Mat 1")
  wait_until("6:03")
  tab.click("Enter score on Mat 1")
  wait_until("6:25")
  range = "Give each team a whole number from 0 to 999."
  for (home, away, why) in [
    ("30", "30", "A match can't end level."),
    ("1000", "2", range),
    ("-1", "2", range),
    ("3.5", "2", range),
    ("3", "", range),
  ] {
    type_score(tab, home, away)
    tab.click("Save score")
    expect tab.texts(css("#winner")) == [why]
  }

  type_score(tab, "0", "999")
  expect tab.texts(css("#winner")) == ["Nesari win 999–0."]
  type_score(tab, "30", "25")
  expect tab.texts(css("#winner")) == ["Kagal win 30–25."]
  tab.click("Save score")
  expect row_of(tab, "Kagal", ".pool") == "Kagal|1–0|+5|1–4"
  expect row_of(tab, "Kagal")?.starts_with("Kagal|Rest to 6:45|") == true

  wait_until("6:40")
  expect teams_on_mats(tab) == ["Free", "Hupari v Ajara", "Free"]
  expect tab.texts(css("#mat-two .progress span")) == ["Playing, called at 6:00", "19 min over"]
  enter_score(tab, :two, "28", "20")
  wait_until("6:59")
  expect teams_on_mats(tab) == ["Free", "Free", "Free"]
  wait_until("7:00")
  expect teams_on_mats(tab) == ["Kagal v Ajara", "Hupari v Nesari", "Free"]
}

fn after_six(minutes: Int) -> Text { "{6 + minutes / 60}:{(minutes % 60).zero_pad(2)}" }

test "a whole evening can be run from a phone" {
  set_time_limit(600s)
  tab = phone_in_hall()
  tab.click("Mark all arrived")
  for minute in 21..=292 {
    wait_until(after_six(minute))
    if after_six(minute) == "8:00" {
      open_real_form(tab)
      tab.click("Replace this evening")
      tab.click("Keep it")
      tab.click("Cancel")
    }

    states = tab.texts(css(".mat .progress"))
    if not states.has("Playing, called at {after_six(minute - 21)}") { continue }
    ending = Mat.all
      .filter(mat => tab.has_text(css("#mat-{mat.name}"), "called at {after_six(minute - 21)}"))
      .map(mat => (tab.texts(css("#mat-{mat.name} header .code")), mat))
    for (_, mat) in ending.sorted_by(it => it.0) { enter_score(tab, mat, "30", "20") }
  }

  wait(5m)
  tab.click("Knockout")
  expect tab.texts(css(".entrant .team"))[..8]
    == ["Kagal", "Shirol", "Vadgaon", "Malkapur", "Panhala", "Hupari", "Gargoti", "Kodoli"]
  expect tab.texts(css(".summary :is(h2, p, dd, button)")) == [
    "Kagal are district champions",
    "Final: Kagal beat Panhala 30–20.",
    "You finished at 10:52, with 1 h 38 min to spare.",
    "0 min",
    "20 min",
    "0",
    "Run another evening",
  ]
  expect time_on(tab) == "10:57 pm" and tab.texts(css("#lateness .badge")) == ["On time"]

  // One that's finished is replaced without a question.
  tab.click("Run another evening")
  tab.click("Replace this evening")
  expect tab.is_visible("Mark all arrived")
}
