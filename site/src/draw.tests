fn side_list(id: MatchId) -> List<Side> {
  (home, away) = sides(id)
  [home, away]
}

fn times_drawn(side: Side) -> Int {
  List.filled_by(match_count, id => side_list(id)).count(both => both.has(side))
}

test "two teams meet once if they share a pool, and otherwise not until the knockout" {
  for a in 0..team_count {
    for b in 0..a {
      meetings = List
        .filled_by(pool_match_count, id => side_list(id))
        .count(both => both.has(:team(a)) and both.has(:team(b)))
      expect meetings == Int(pool_of(a) == pool_of(b))
    }
  }
}

test "the top two of each pool go on to one match, and so does each winner before the final" {
  for group in 0..4 {
    expect List.filled_by(4, above => times_drawn(:place(group, above + 1))) == [1, 1, 0, 0]
  }

  for id in pool_match_count..final_match { expect times_drawn(:winner(id)) == 1 }
}

test "matches and unsettled sides have names" {
  expect [code(0), code(8), code(23), code(24), code(29), code(30)]
    == ["A1", "B3", "D6", "QF1", "SF2", "Final"]
  expect side_list(26).map(side => side.label()) == ["Pool B winner", "Pool A second"]
  expect side_list(29).map(side => side.label()) == ["QF3 winner", "QF4 winner"]
}
