// Decides who a mailing is for. Nothing here knows the time, or when a player logged in.
must not panic

import ./history { Fact }
import ./mailings { Condition, Mailing }

pub fn is_eligible(history: [Fact], mailing: Mailing) -> Bool {
  claim result == qualifies(history, mailing)

  history.any(fact => fact.at <= mailing.as_of)
    and mailing.conditions.all(
      condition => is_met(history, condition, mailing.as_of) != condition.exclude
    )
}

fn is_met(history: [Fact], condition: Condition, as_of: Moment) -> Bool {
  match condition.measure {
    :any_one =>
      history.any(fact => is_in_range(fact.value, condition) and looks_at(condition, fact, as_of))
    :latest => latest(history, condition, as_of) is some(value) and is_in_range(value, condition)
    :total => is_in_range(total(history, condition, as_of), condition)
  }
}

fn looks_at(condition: Condition, fact: Fact, as_of: Moment) -> Bool {
  if condition.since is some(since) and fact.at < since { return false }
  fact.at <= as_of and fact.stat == condition.stat
}

fn is_in_range(value: i128, condition: Condition) -> Bool {
  if condition.at_least is some(least) and value < least { return false }
  if condition.at_most is some(most) and value > most { return false }
  true
}

// If several facts share the latest time, the highest value counts.
fn latest(history: [Fact], condition: Condition, as_of: Moment) -> Int? {
  var newest: (Moment, Int)? = none
  for fact in history {
    if not looks_at(condition, fact, as_of) { continue }
    if newest is some(known) and known >= (fact.at, fact.value) { continue }
    newest = (fact.at, fact.value)
  }

  newest.map(((_, value)) => value)
}

// An i128 holds the sum of any list of Ints.
fn total(history: [Fact], condition: Condition, as_of: Moment) -> i128 {
  history.sum(fact => i128(if looks_at(condition, fact, as_of) { fact.value } else { 0 }))
}

// **Eligibility.** By the mailing's date, the player existed, and had met none of its exclusions
// and each of its other conditions.
pub spec fn qualifies(history: [Fact], mailing: Mailing) -> Bool {
  (any fact in history { fact.at <= mailing.as_of }) and every condition in mailing.conditions {
    is_a_match = meets(history, condition, mailing.as_of)
    if condition.exclude { not is_a_match } else { is_a_match }
  }
}

spec fn meets(history: [Fact], condition: Condition, as_of: Moment) -> Bool {
  match condition.measure {
    :any_one => any fact in history {
      counts(fact, condition, as_of) and is_within(fact.value, condition)
    }
    :latest => any fact in history {
      is_latest(fact, history, condition, as_of) and is_within(fact.value, condition)
    }
    :total => is_within(sum_of(history, condition, as_of), condition)
  }
}

spec fn counts(fact: Fact, condition: Condition, as_of: Moment) -> Bool {
  fact.stat == condition.stat and (condition.since else fact.at) <= fact.at <= as_of
}

spec fn is_within(value: Int, condition: Condition) -> Bool {
  (condition.at_least else value) <= value <= (condition.at_most else value)
}

spec fn is_latest(fact: Fact, history: [Fact], condition: Condition, as_of: Moment) -> Bool {
  counts(fact, condition, as_of) and every other in history {
    if counts(other, condition, as_of) {
      other.at < fact.at or (other.at == fact.at and other.value <= fact.value)
    }
  }
}

spec fn sum_of(history: [Fact], condition: Condition, as_of: Moment) -> Int {
  history.sum(fact => if counts(fact, condition, as_of) { fact.value } else { 0 })
}

// A mailing is refused as impossible only if no history at all could qualify for it.
pub proof fn impossible_mailings_reach_nobody(history: [Fact], mailing: Mailing) {
  claim if mailing.is_impossible() { not qualifies(history, mailing) }
}

// Nothing that a player does after the date wins them a gift or costs them one.
pub proof fn later_facts_change_nothing(a: [Fact], b: [Fact], mailing: Mailing) {
  require every fact in a { fact.at > mailing.as_of or b.has(fact) }
  require every fact in b { fact.at > mailing.as_of or a.has(fact) }

  claim qualifies(a, mailing) == qualifies(b, mailing)
}

// A player who logs in after a late report gets every gift that they'd have got before it.
pub proof fn more_facts_never_cost_a_gift(earlier: [Fact], later: [Fact], mailing: Mailing) {
  require every fact in earlier { later.has(fact) }

  claim if qualifies(earlier, mailing) { qualifies(later, mailing) }
}
