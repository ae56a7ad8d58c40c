import test_tabs { css }
import ../page_helpers {
  give_time, mark_pool_a, phone_at_form, phone_in_hall, row_of, teams_on_mats, wait_until,
}

with test_tabs

test "the organizer's names are called at the start, and the simulation's show nowhere" {
  tab = phone_at_form()
  tab.type("Team 1", "कागल क्रीडा मंडळ")
  tab.type("Referee 1", "P. Jadhav")
  tab.click("Replace this evening")
  tab.click("Mark all arrived")
  wait_until("6:00")
  expect teams_on_mats(tab)[0] == "कागल क्रीडा मंडळ v Nesari"
  expect tab.texts(css("#mat-one .referee")) == ["Referee P. Jadhav"]
  expect tab.texts(css(".team-lane b")) == ["कागल"] and tab.count(css(".arrivals")) == 0
  for board in ["Pools", "Knockout", "Queue", "Log"] {
    tab.click(board)
    for word in ["Kagal", "KAG", "Tigers", "Patil", "njury"] {
      expect not tab.screen().contains(word)
    }
  }
}

test "a team is absent until it's marked, and overdue once its time has passed" {
  tab = phone_in_hall()
  mark_pool_a(tab)
  give_time(tab, "Panhala", "18:05")
  wait_until("5:59")
  expect teams_on_mats(tab) == ["Free", "Free", "Free"]
  expect tab.texts(css("#mat-one .progress")) == ["Nothing is called before 6:00"]
  wait_until("6:00")
  expect teams_on_mats(tab) == ["Kagal v Nesari", "Hupari v Ajara", "Free"]
  wait_until("6:02")
  tab.click("Mark Uttur arrived")
  expect row_of(tab, "Panhala")?.starts_with("Panhala|Due 6:05|B1") == true
  wait_until("6:06")
  expect teams_on_mats(tab)[2] == "Free"
    and row_of(tab, "Panhala") == "Panhala|Overdue|B1 Mat 3|6:16"
  expect tab.texts(css(".arrivals li div"))[0] == "Panhala Overdue"
  wait_until("6:07")
  tab.click("Mark Panhala arrived")
  expect teams_on_mats(tab)[2] == "Panhala v Uttur" and tab.is_visible("B1 is called to Mat 3.")
  tab.click("Mark all the rest arrived")
  expect tab.count(css(".arrivals")) == 0
}

test "a time after midnight is later tonight, and one just before the start is today" {
  tab = phone_in_hall()
  give_time(tab, "Kagal", "00:10")
  give_time(tab, "Hupari", "17:45")
  expect tab.texts(css(".arrivals li div"))[..2] == ["Kagal", "Hupari Overdue"]
  expect tab.attribute(css(".team-lane .absent"), "data-tip") == "Not here, 6:00 to 12:10"
}
