// What game servers report about their players, and take back.
part of state

// A login reads all of a player's facts. This allows 27 a day for ten years.
const max_facts_per_player = 100_000

fn fact_id(report: Report) -> FactId { (report.player, report.stat, report.at, report.value) }

spec fn State.knows(self, player: PlayerId, fact: Fact) -> Bool {
  @facts.row((player, fact.stat, fact.at, fact.value)) is not none
}

spec fn tells(report: Report, player: PlayerId, fact: Fact) -> Bool {
  (report.player, report.stat, report.value, report.at) == (player, fact.stat, fact.value, fact.at)
}

// ## Recording

pub fn State.record_all(edit self, reports: [Report], max_facts: Size = max_facts_per_player) {
  claim every id: FactId {
    if (old self).facts.row(id) is not none { @facts.row(id) is not none }
  }

  // Every reported fact is stored, for its own player, and no other is.
  claim if succeeds {
    every player: PlayerId, fact: Fact {
      @knows(player, fact)
        == ((old self).knows(player, fact) or any report in reports { tells(report, player, fact) })
    }
  }

  // The stats of its new facts count as recorded from now on.
  spec new_facts = (old self).unstored(reports)
  claim if succeeds { @adds_stats_of(new_facts, old self) }

  // A batch is refused just when it would take someone past the limit. The refusal names all of
  // those players and no others, once each and in order.
  claim fails == any player: PlayerId { (old self).is_overfilled(player, new_facts, max_facts) }
  claim succeeds or fails Refusal.history_full(_)
  claim if fails Refusal.history_full(players) {
    (every i in 1..players.size { players[i - 1] < players[i] }) and every player: PlayerId {
      players.has(player) == (old self).is_overfilled(player, new_facts, max_facts)
    }
  }

  claim if fails { identical(self, old self) }
  claim identical(self, State { ..old self, facts: @facts, stats: @stats })

  new_ids = @new_fact_ids(reports)
  players = @overfilled_by(new_ids, max_facts)
  prove if not players.is_empty() { @is_overfilled(players[0], new_facts, max_facts) }
  if not players.is_empty() { fail Refusal.history_full(players) }

  for done, id in new_ids {
    invariant every other: FactId {
      (@facts.row(other) is not none)
        == ((old self).facts.row(other) is not none or new_ids[..done].has(other))
    }

    @facts.insert(id, Reported {})
  }

  @add_stats_of(new_ids)
}

fn State.new_fact_ids(self, reports: [Report]) -> List<FactId> {
  claim result == @unstored(reports)
  claim every id: FactId {
    result.has(id) == (@facts.row(id) is none and any report in reports { fact_id(report) == id })
  }

  Set.of(reports.map(fact_id)).keys().filter(id => not @facts.has(id))
}

// A fact counts once, however often it's repeated, and not at all if it's already stored.
spec fn State.unstored(self, reports: [Report]) -> [FactId] {
  Set.of(reports.map(fact_id)).keys().filter(id => @facts.row(id) is none)
}

fn State.overfilled_by(self, new_ids: [FactId], max_facts: Size) -> List<PlayerId> {
  claim every player: PlayerId {
    result.has(player) == @is_overfilled(player, new_ids, max_facts)
  }

  claim every i in 1..result.size { result[i - 1] < result[i] }

  var added = Map<PlayerId, Int>()
  for done, id in new_ids {
    invariant every player: PlayerId {
      (added.get(player) else 0) == new_ids[..done].count(it => it.0 == player)
    }

    invariant every _, count in added { count > 0 }

    added.increment(id.0)
  }

  prove every player: PlayerId {
    (added.get(player) else 0) == new_ids.count(it => it.0 == player)
  }

  var players = List<PlayerId>()
  for player, count in added {
    invariant players.all_distinct(it => it)
    invariant every it: PlayerId {
      players.has(it) == (not _rest.has(it) and @is_overfilled(it, new_ids, max_facts))
    }

    if @facts.count_under(player) + count > max_facts { players.push(player) }
  }

  spec unsorted = players
  players.sort()
  proof permutation_distinct(unsorted, players, it => it)
  prove players.all_distinct(it => it)
  players
}

spec fn State.is_overfilled(self, player: PlayerId, new_ids: [FactId], max_facts: Int) -> Bool {
  added = new_ids.count(id => id.0 == player)
  added > 0 and @facts.count_in(:under(player)) + added > max_facts
}

// ## Withdrawing

// Withdraws and then records, as one step. Returns how many facts it withdrew.
pub fn State.correct(
  edit self,
  wrong: [Report],
  right: [Report],
  max_facts: Size = max_facts_per_player,
) -> Int {
  claim if succeeds {
    every player: PlayerId, fact: Fact {
      @knows(player, fact)
        == ((any report in right { tells(report, player, fact) })
          or ((old self).knows(player, fact)
            and not any report in wrong { tells(report, player, fact) }))
    }
  }

  // The count is the withdrawal's alone, and only the recording can be refused.
  claim if succeeds {
    any State.withdraw_all(_, _) returned removed { result == removed }
  }

  claim succeeds == (State.record_all returned _)
  claim succeeds or fails Refusal.history_full(_)

  claim if fails { identical(self, old self) }
  claim identical(self, State { ..old self, facts: @facts, lost_facts: @lost_facts, stats: @stats })

  var draft = copy self
  count = draft.withdraw_all(wrong)
  draft.record_all(right, max_facts)
  self = draft
  count
}

// Returns how many facts it removed. Claims that were already made stand, as they do in a recall.
pub fn State.withdraw_all(edit self, reports: [Report]) -> Int {
  // Each listed fact is gone, for its own player, and every other is as it was.
  claim every player: PlayerId, fact: Fact {
    @knows(player, fact)
      == ((old self).knows(player, fact)
        and not any report in reports { tells(report, player, fact) })
  }

  // The count is of the facts that are gone, however often each was listed.
  claim result == (old self).facts.count_in(:all) - @facts.count_in(:all)

  // Whoever lost a fact is marked, which lets them keep the gifts that they've begun.
  claim every id: FactId {
    if (old self).facts.row(id) is not none and @facts.row(id) is none { @has_lost_a_fact(id.0) }
  }

  // Nobody else is newly marked, since that would slow their logins.
  claim every player: PlayerId {
    @has_lost_a_fact(player)
      == ((old self).has_lost_a_fact(player) or any report in reports {
        report.player == player and (old self).facts.row(fact_id(report)) is not none
      })
  }

  claim identical(self, State { ..old self, facts: @facts, lost_facts: @lost_facts })

  stored_ids = @stored_fact_ids(reports)
  for done, id in stored_ids {
    invariant every other: FactId {
      (@facts.row(other) is not none)
        == ((old self).facts.row(other) is not none and not stored_ids[..done].has(other))
    }

    invariant @facts.count_in(:all) == (old self).facts.count_in(:all) - done
    invariant every player: PlayerId {
      @has_lost_a_fact(player)
        == ((old self).has_lost_a_fact(player)
          or any gone in stored_ids[..done] { gone.0 == player })
    }

    @facts.remove(id)
    @lost_facts.put(id.0, LostFact {})
  }

  stored_ids.size
}

fn State.stored_fact_ids(self, reports: [Report]) -> List<FactId> {
  claim result.all_distinct(it => it)
  claim every id: FactId {
    result.has(id)
      == (@facts.row(id) is not none and any report in reports { fact_id(report) == id })
  }

  listed = Set.of(reports.map(fact_id)).keys()
  prove listed.all_distinct(it => it)
  stored = listed.filter(id => @facts.has(id))
  prove stored == listed.filter(id => @facts.row(id) is not none)
  stored
}

spec fn State.has_lost_a_fact(self, player: PlayerId) -> Bool {
  @lost_facts.row(player) is not none
}

// ## Reading

fn State.history_of(self, player: PlayerId) -> List<Fact> {
  claim @is_history_of(player, result)

  @facts.all().under(player).keys().map(((_, stat, at, value)) => Fact { stat, value, at })
}

// It has each of the player's stored facts once, which matters to a total.
spec fn State.is_history_of(self, player: PlayerId, history: [Fact]) -> Bool {
  history.all_distinct(it => it) and every fact: Fact { history.has(fact) == @knows(player, fact) }
}

spec fn State.stored_history(self, player: PlayerId) -> [Fact] {
  opaque

  claim @is_history_of(player, result)

  rows = @facts.entries().filter(row => row.0.0 == player)
  rows.map(row => Fact { stat: row.0.1, value: row.0.3, at: row.0.2 })
}
