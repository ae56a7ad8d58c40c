import ./announcer
import ./helpers { everyone, mat_calls, play_until, real_evening, watch_until }
import ./words

test "a real evening calls the teams that have been marked, from its start" {
  var evening = real_evening([0, 1, 2, 3]).reported(:due(4, 5))
  watch_until(edit evening, -1)
  expect mat_calls(evening) == ["free", "free", "free"]
  watch_until(edit evening, 2)
  evening = evening.reported(:arrived([7]))
  watch_until(edit evening, 7)
  expect mat_calls(evening) == ["A1 at 0", "A2 at 0", "free"]
  expect mat_calls(evening.reported(:arrived([4])))[2] == "B1 at 7"
  expect evening.reported(:arrived([7])) fails BadReport.already_here
  expect evening.reported(:arrived(everyone)).today.arrivals[3..8] == [-10, 7, 7, 7, 2]
}

test "a real match takes one score, after its walk on, and goes on until then" {
  won = Report.score(0, Score { home: 30, away: 25 })
  var evening = real_evening([0, 1, 2, 3])
  expect evening.reported(won) fails BadReport.not_started
  watch_until(edit evening, 2)
  expect evening.reported(won) fails BadReport.not_started
  watch_until(edit evening, 3)
  expect end_of(evening.reported(won), 0) == 3
  expect evening.changed(:injure(:one)) fails _
  watch_until(edit evening, 90)
  expect evening.reported(won).today.rested_at(0) == 110
  expect evening.reported(won).reported(won) fails BadReport.already_scored
}

test "a real evening in which every match takes its 21 minutes keeps to the programme" {
  var evening = real_evening(everyone)
  play_until(edit evening, it => it.is_over())
  expect [24, 25, 26, 27, 30].map(id => words.versus(evening, id)) == [
    "Kagal v Shirol",
    "Vadgaon v Malkapur",
    "Panhala v Hupari",
    "Gargoti v Kodoli",
    "Kagal v Panhala",
  ]
  expect end_of(evening, draw.final_match) == 4 * 60 + 52
}

const swapped = Score { home: 20, away: 30 }

fn announced_since(before: Evening, after: Evening) -> List<Text> {
  after.news[before.news.size..].map(news => announcer.say(after.kind, news.what))
}

test "a correction that swaps two places has their quarter-finals called afresh" {
  var evening = real_evening(everyone)
  play_until(edit evening, it => it.today.now == 149)
  expect mat_calls(evening) == ["QF3 at 147", "D5 at 147", "QF1 at 147"]
  after = evening.corrected(4, swapped)
  expect mat_calls(after) == ["QF1 at 149", "D5 at 147", "QF3 at 149"]
  expect announced_since(evening, after) == [
    "A5: Kagal v Hupari is corrected from 30–20 to 20–30.",
    "Hupari are settled as Pool A winner.",
    "Kagal are settled as Pool A second.",
    "QF1: the call is withdrawn.",
    "QF3: the call is withdrawn.",
    "QF1: Hupari and Shirol to Mat 1. 2 matches depend on it.",
    "QF3: Panhala and Kagal to Mat 3. 2 matches depend on it.",
  ]

  watch_until(edit evening, 150)
  expect evening.corrected(4, swapped) fails Refusal.would_upset(24)
}

test "a mat isn't kept for a match that a correction unsettles" {
  var evening = real_evening(everyone)
  play_until(edit evening, it => it.today.now == 126)
  evening = evening.changed(:line_up(:two, 24)).changed(:line_up(:one, 22)).changed(:hold(26))
  expect evening.corrected(4, swapped).orders == evening.orders

  // With a win in A6, Ajara could now pass both Kagal and Hupari.
  var after = evening.corrected(2, swapped)
  expect announced_since(evening, after) == [
    "A3: Kagal v Ajara is corrected from 30–20 to 20–30.",
    "Pool A winner is no longer settled.",
    "Pool A second is no longer settled.",
  ]
  expect after.orders.lined_up.values() == [22] and after.orders.is_holding(26, 126)
  play_until(edit after, it => it.is_over())
}
