// Decides who a mailing is for. Nothing here knows the time, or when a player logged in.
must not panic

import ./history { Fact }
import ./mailings { Condition, Mailing }

pub fn is_eligible(history: [Fact], mailing: Mailing) -> Bool {
  claim result == qualifies(history, mailing)

  history.any(fact => fact.at <= mailing.as_of) and mailing.conditions.all(condition => {
    history.any(fact => fact.at <= mailing.as_of and meets(fact, condition))
  })
}

fn meets(fact: Fact, condition: Condition) -> Bool {
  if condition.since is some(since) and fact.at < since { return false }
  if condition.at_least is some(least) and fact.value < least { return false }
  if condition.at_most is some(most) and fact.value > most { return false }
  fact.stat == condition.stat
}

// **Eligibility.** By the mailing's date, the player existed and had met each of its conditions.
pub spec fn qualifies(history: [Fact], mailing: Mailing) -> Bool {
  (any fact in history { fact.at <= mailing.as_of }) and every condition in mailing.conditions {
    any fact in history {
      fact.stat == condition.stat
        and (condition.since else fact.at) <= fact.at <= mailing.as_of
        and (condition.at_least else fact.value) <= fact.value
        and fact.value <= (condition.at_most else fact.value)
    }
  }
}

// A mailing is refused as impossible only if no history at all could qualify for it.
pub proof fn impossible_mailings_reach_nobody(history: [Fact], mailing: Mailing) {
  claim if mailing.is_impossible() { not qualifies(history, mailing) }
}

// Nothing that a player does after the date wins them a gift or costs them one.
pub proof fn later_facts_change_nothing(a: [Fact], b: [Fact], mailing: Mailing) {
  require every fact in a { fact.at > mailing.as_of or b.has(fact) }
  require every fact in b { fact.at > mailing.as_of or a.has(fact) }

  claim qualifies(a, mailing) == qualifies(b, mailing)
}

// A player who logs in after a late report gets every gift that they'd have got before it.
pub proof fn more_facts_never_cost_a_gift(earlier: [Fact], later: [Fact], mailing: Mailing) {
  require every fact in earlier { later.has(fact) }

  claim if qualifies(earlier, mailing) { qualifies(later, mailing) }
}
