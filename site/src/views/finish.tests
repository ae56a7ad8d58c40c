import test_tabs { css, open_tab }
import ../diary { Setup }
import ../evening { Evening }

with test_tabs

test "the finish panel gives the average, the range and the odds of the hundred futures" {
  finishes = forecast.spread(Evening(Setup {})).finishes
  average = (finishes.sum() + 50) / 100
  tab = open_tab("/")
  expect tab.texts(css("#finish")) == ["{words.clock(:simulated(Setup {}), average)} pm"]

  // The programme's 292 minutes end at 9:22.
  expect tab.texts(css("#lateness"))
    == ["Likely to end 1 h {average - 292 - 60} min late The programme said 9:22"]
  expect tab.texts(css("#odds")) == [
    "8 in 10 futures end from {words.clock(:simulated(Setup {}), finishes[10])} to {words.clock(:simulated(Setup {}), finishes[89])}. "
      + "{finishes.count(it => it <= 375)}% end by 10:45, when the hall closes.",
  ]
  late_bars = Set.of(finishes.filter(it => it > 375).map(it => (it - 1) / 5))
  expect tab.count(css(".finish rect.late")) == late_bars.size
}

test "each bar is as tall as its share of the futures, and the late ones are past the line" {
  finishes = forecast.spread(Evening(Setup {})).finishes
  var counts = Map<Int, Int>()
  for finish in finishes { counts.get_or_insert((finish - 1) / 5, 0) += 1 }
  tallest = counts.values().max() else 0
  tab = open_tab("/")
  line = tab.bounding_box(css(".finish .closing")).x
  for at, fifth in counts.keys() {
    bar = css(".finish rect:nth-of-type({at + 1})")
    expect tab.attribute(bar, "height") == "{(38 * counts[fifth]).ceil_div(tallest)}"
    expect (tab.bounding_box(bar).x > line) == (fifth * 5 >= 375)
  }
}

test "lateness is a forecast until the evening ends" {
  tab = open_tab("/")
  expect tab.texts(css("#lateness .badge")) == ["Likely to end 1 h 14 min late"]
  tab.click("More")
  tab.click("Skip to the end")
  expect tab.texts(css("#lateness .badge")) == ["1 h 14 min late"]
}
