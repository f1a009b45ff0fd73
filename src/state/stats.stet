// Which stats have ever been recorded, so that a misspelled one can't open a gift to everyone.
part of state

spec fn State.was_recorded(self, stat: Stat) -> Bool { @stats.row(stat) is not none }

fn State.add_stats_of(edit self, ids: [FactId]) {
  claim @adds_stats_of(ids, old self)
  claim identical(self, State { ..old self, stats: @stats })

  stats = Set.of(ids.map(id => id.1)).keys()
  for done, stat in stats {
    invariant every other: Stat {
      @was_recorded(other) == ((old self).was_recorded(other) or stats[..done].has(other))
    }

    if not @stats.has(stat) { @stats.insert(stat, Recorded {}) }
  }
}

spec fn State.adds_stats_of(self, ids: [FactId], before: State) -> Bool {
  every stat: Stat {
    @was_recorded(stat) == (before.was_recorded(stat) or any id in ids { id.1 == stat })
  }
}

fn State.unknown_stats(self, mailing: Mailing) -> List<Stat> {
  claim every stat: Stat { result.has(stat) == @is_unknown(stat, mailing) }
  claim every i in 1..result.size { result[i - 1] < result[i] }

  var stats = List<Stat>()
  for condition in mailing.conditions {
    invariant stats.all_distinct(it => it)

    if condition.needs_recorded_stat() and not @stats.has(condition.stat) {
      stats.push_unique(condition.stat)
    }
  }

  stats.sort()
  stats
}

spec fn State.is_unknown(self, stat: Stat, mailing: Mailing) -> Bool {
  not @was_recorded(stat) and any condition in mailing.conditions {
    condition.stat == stat and condition.needs_recorded_stat()
  }
}

// ## The survey of an older build's facts

// The most facts that one change reads while it surveys them.
const survey_size = 10_000

pub fn State.is_surveyed(self) -> Bool { @survey is :done }

// Adds the stats of the next few facts, which an older build may have stored.
pub fn State.survey_more(edit self) {
  claim identical(self, State { ..old self, stats: @stats, survey: @survey })

  :after(last_read) = @survey else return
  ids = @facts.all().after(last_read).limit(survey_size).keys()
  @add_stats_of(ids)
  @survey = if ids.last() is some(last) { :after(last) } else { :done }
}
