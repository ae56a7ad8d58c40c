import ./helpers { six_pm, usual_form }

fn with_team(at: Int, name: Str) -> Sheet {
  var form = usual_form()
  form.teams[at] = name
  form.checked("", six_pm)
}

fn with_referee(at: Int, name: Str) -> Sheet {
  var form = usual_form()
  form.referees[at] = name
  form.checked("", six_pm)
}

test "a name is trimmed, and has 1 to 30 characters in any script" {
  expect with_team(0, "\u{a0} कागल क्रीडा मंडळ\u{3000}").teams[0] == "कागल क्रीडा मंडळ"
  expect with_referee(3, " J ").referees[3] == "J"
  for blank in ["", "  ", "\u{200b}"] { expect with_team(2, blank) fails Mistake.blank(:team, 2) }
  for letter in ["k", "का", "🐯"] {
    expect with_team(15, letter.repeat(30)) succeeds
    expect with_team(15, letter.repeat(31)) fails Mistake.too_long(:team, 15)
  }
}

test "two teams or two referees can't share a name, though a team and a referee can" {
  expect with_team(9, " kagal ") fails Mistake.same_name(:team, 0, 9)
  expect with_referee(0, "m. DESAI") fails Mistake.same_name(:referee, 0, 3)
  expect checked_names(:team, ["Élan", "e\u{301}LAN"]) fails Mistake.same_name(:team, 0, 1)
  expect with_referee(0, "Kagal") succeeds
}

test "a half is 5 to 20 minutes, a rest is 0 to 60, and both times are needed" {
  form = usual_form()
  for half in [5, 20] {
    expect Form { ..form, half }.checked("", six_pm).half == half
  }

  for half in [4, 21] {
    expect Form { ..form, half }.checked("", six_pm) fails Mistake.bad_half
  }

  for rest in [-1, 61] {
    expect Form { ..form, rest }.checked("", six_pm) fails Mistake.bad_rest
  }

  expect Form { ..form, starts: none }.checked("", six_pm) fails Mistake.no_start
  expect Form { ..form, closes: none }.checked("", six_pm) fails Mistake.no_closing
}

test "the last second before the start isn't the start" {
  expect [-61s, -1s, 0s, 59s, 60s].map(gap => minutes_from(six_pm, six_pm + gap))
    == [-2, -1, 0, 0, 1]
}
