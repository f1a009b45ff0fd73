fn at(seconds: u32) -> Moment { Moment.from_seconds(seconds) }

fn fact(stat: Str, value: Int, seconds: u32) -> Fact { Fact { stat, value, at: at(seconds) } }

// The mailing's date is second 100.
fn asking(conditions: List<Condition>) -> Mailing {
  Mailing { id: "m", subject: "s", items: Map.of_pairs([("gold", 1)]), as_of: at(100), conditions }
}

test "a level counts if it was reached by the date, even if it was lost again" {
  mailing = asking([Condition { stat: "level", at_least: 30 }])
  expect is_eligible([fact("level", 30, 100)], mailing)
  expect is_eligible([fact("level", 1, 90), fact("level", 45, 50)], mailing)
  expect not is_eligible([fact("level", 29, 100), fact("level", 30, 101)], mailing)
  expect not is_eligible([fact("gold", 30, 100)], mailing)
}

test "every condition has to be met, each by a single fact" {
  mailing = asking([
    Condition { stat: "rank", at_most: 10, since: at(50) },
    Condition { stat: "region", at_least: 2, at_most: 2 },
  ])

  expect is_eligible([fact("rank", 10, 50), fact("region", 2, 0)], mailing)
  expect not is_eligible([fact("rank", 10, 50)], mailing)
  expect not is_eligible(
    [fact("rank", 10, 49), fact("rank", 11, 50), fact("region", 2, 0)],
    mailing,
  )
  expect not is_eligible([fact("rank", 1, 60), fact("region", 1, 0), fact("region", 3, 1)], mailing)
}

test "a mailing with no conditions is for the players who existed on its date" {
  expect is_eligible([fact("joined", 1, 100)], asking([]))
  expect not is_eligible([fact("joined", 1, 101)], asking([]))
  expect not is_eligible([], asking([]))
}

test "the latest value is the one with the latest time by the date, and a tie goes to the highest" {
  band = asking([
    Condition { stat: "level", measure: :latest, at_least: 30, at_most: 59, since: at(50) },
  ])

  for (history, is_in_band) in [
    ([fact("level", 80, 60), fact("level", 35, 100)], true),
    ([fact("level", 35, 60), fact("level", 80, 100)], false),
    ([fact("level", 35, 50), fact("level", 80, 101)], true),
    ([fact("level", 35, 60), fact("gold", 80, 70)], true),
    ([fact("level", 30, 60), fact("level", 29, 60)], true),
    ([fact("level", 59, 60), fact("level", 60, 60)], false),
    ([fact("level", 35, 49), fact("level", 35, 101)], false),
  ] {
    expect is_eligible(history, band) == is_in_band
    expect is_eligible(history.reversed(), band) == is_in_band
  }
}

test "with no facts about a stat, there's no latest value, and the total is 0" {
  history = [fact("joined", 1, 0)]
  expect not is_eligible(history, asking([Condition { stat: "points", measure: :latest }]))

  zero = asking([Condition { stat: "points", measure: :total, at_least: 0, at_most: 0 }])
  expect is_eligible(history, zero)
  expect not is_eligible([], zero)
}

fn has_total(values: [Int], at_least: Int?, at_most: Int?) -> Bool {
  history = List.filled_by(values.size, i => fact("points", values[i], u32(i)))
  is_eligible(history, asking([Condition { stat: "points", measure: :total, at_least, at_most }]))
}

test "a total is exact beyond the range of any one value" {
  (least, most) = (Int.min_value(), Int.max_value())
  expect has_total([most, 1], most, none) and not has_total([most, 1], none, most)
  expect has_total([least, -1], none, least) and not has_total([least, -1], least, none)
  expect has_total([most, most, least, least], -2, -2)
}

test "an exclusion leaves out just those who meet it, among the players who existed" {
  measure = each(mailings.Measure.all)
  mailing = asking([Condition { stat: "banned", measure, at_least: 1, exclude: true }])
  expect not is_eligible([fact("banned", 1, 100)], mailing)
  expect is_eligible([fact("banned", 0, 100)], mailing)
  expect is_eligible([fact("joined", 1, 0), fact("banned", 1, 101)], mailing)
  expect not is_eligible([fact("joined", 1, 101)], mailing)
}
