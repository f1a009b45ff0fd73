fn at(seconds: u32) -> Moment { Moment.from_seconds(seconds) }

fn fact(stat: Str, value: Int, seconds: u32) -> Fact { Fact { stat, value, at: at(seconds) } }

// The mailing's date is second 100.
fn asking(conditions: List<Condition>) -> Mailing {
  Mailing { id: "m", subject: "s", items: Map.of_pairs([("gold", 1)]), as_of: at(100), conditions }
}

test "a level counts if it was reached by the date, even if it was lost again" {
  mailing = asking([Condition { stat: "level", at_least: 30 }])
  expect is_eligible([fact("level", 30, 100)], mailing)
  expect is_eligible([fact("level", 1, 90), fact("level", 45, 50)], mailing)
  expect not is_eligible([fact("level", 29, 100), fact("level", 30, 101)], mailing)
  expect not is_eligible([fact("gold", 30, 100)], mailing)
}

test "every condition has to be met, each by a single fact" {
  mailing = asking([
    Condition { stat: "rank", at_most: 10, since: at(50) },
    Condition { stat: "region", at_least: 2, at_most: 2 },
  ])

  expect is_eligible([fact("rank", 10, 50), fact("region", 2, 0)], mailing)
  expect not is_eligible([fact("rank", 10, 50)], mailing)
  expect not is_eligible(
    [fact("rank", 10, 49), fact("rank", 11, 50), fact("region", 2, 0)],
    mailing,
  )
  expect not is_eligible([fact("rank", 1, 60), fact("region", 1, 0), fact("region", 3, 1)], mailing)
}

test "a mailing with no conditions is for the players who existed on its date" {
  expect is_eligible([fact("joined", 1, 100)], asking([]))
  expect not is_eligible([fact("joined", 1, 101)], asking([]))
  expect not is_eligible([], asking([]))
}
