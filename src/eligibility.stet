// Decides who a mailing is for. Nothing here knows the time, or when a player logged in.
must not panic

import ./history { Fact }
import ./mailings { Condition, Mailing }

pub fn is_eligible(history: [Fact], mailing: Mailing) -> Bool {
  claim result == qualifies(history, mailing)

  history.any(fact => fact.at <= mailing.as_of)
    and mailing.conditions.all(
      condition => is_met(history, condition, mailing.as_of) != condition.exclude
    )
}

fn is_met(history: [Fact], condition: Condition, as_of: Moment) -> Bool {
  claim result == meets(history, condition, as_of)

  match condition.measure {
    :any_one =>
      history.any(fact => is_in_range(fact.value, condition) and looks_at(condition, fact, as_of))
    :latest => latest(history, condition, as_of) is some(value) and is_in_range(value, condition)
    :total => is_in_range(total(history, condition, as_of), condition)
  }
}

fn looks_at(condition: Condition, fact: Fact, as_of: Moment) -> Bool {
  if condition.since is some(since) and fact.at < since { return false }
  fact.at <= as_of and fact.stat == condition.stat
}

fn is_in_range(value: i128, condition: Condition) -> Bool {
  if condition.at_least is some(least) and value < least { return false }
  if condition.at_most is some(most) and value > most { return false }
  true
}

// If several facts share the latest time, the highest value counts.
fn latest(history: [Fact], condition: Condition, as_of: Moment) -> Int? {
  claim match result {
    some(value) => any fact in history {
      is_latest(fact, history, condition, as_of) and fact.value == value
    }
    none => every fact in history { not counts(fact, condition, as_of) }
  }

  var newest: (Moment, Int)? = none
  for done, fact in history {
    invariant match newest {
      some(known) => any seen in history[..done] {
        is_latest(seen, history[..done], condition, as_of) and (seen.at, seen.value) == known
      }
      none => every seen in history[..done] { not counts(seen, condition, as_of) }
    }

    if not looks_at(condition, fact, as_of) { continue }
    if newest is some(known) and known >= (fact.at, fact.value) { continue }
    newest = (fact.at, fact.value)
  }

  newest.map(((_, value)) => value)
}

// An i128 holds the sum of any list of Ints.
fn total(history: [Fact], condition: Condition, as_of: Moment) -> i128 {
  claim result == sum_of(history, condition, as_of)

  history.sum(fact => i128(if looks_at(condition, fact, as_of) { fact.value } else { 0 }))
}

// **Eligibility.** By the mailing's date, the player existed, and had met none of its exclusions
// and each of its other conditions.
pub spec fn qualifies(history: [Fact], mailing: Mailing) -> Bool {
  (any fact in history { fact.at <= mailing.as_of }) and every condition in mailing.conditions {
    is_a_match = meets(history, condition, mailing.as_of)
    if condition.exclude { not is_a_match } else { is_a_match }
  }
}

spec fn meets(history: [Fact], condition: Condition, as_of: Moment) -> Bool {
  match condition.measure {
    :any_one => any fact in history {
      counts(fact, condition, as_of) and is_within(fact.value, condition)
    }
    :latest => any fact in history {
      is_latest(fact, history, condition, as_of) and is_within(fact.value, condition)
    }
    :total => is_within(sum_of(history, condition, as_of), condition)
  }
}

spec fn counts(fact: Fact, condition: Condition, as_of: Moment) -> Bool {
  fact.stat == condition.stat and (condition.since else fact.at) <= fact.at <= as_of
}

spec fn is_within(value: Int, condition: Condition) -> Bool {
  (condition.at_least else value) <= value <= (condition.at_most else value)
}

spec fn is_latest(fact: Fact, history: [Fact], condition: Condition, as_of: Moment) -> Bool {
  counts(fact, condition, as_of) and every other in history {
    if counts(other, condition, as_of) {
      other.at < fact.at or (other.at == fact.at and other.value <= fact.value)
    }
  }
}

spec fn sum_of(history: [Fact], condition: Condition, as_of: Moment) -> Int {
  history.sum(fact => if counts(fact, condition, as_of) { fact.value } else { 0 })
}

// A mailing is refused as impossible only if one of its conditions ignores what players have done:
// nobody can meet it, or it's a total that's 0 for everyone.
pub proof fn impossible_mailings_judge_nobody(history: [Fact], mailing: Mailing) {
  claim if mailing.is_impossible() {
    any condition in mailing.conditions {
      not meets(history, condition, mailing.as_of)
        or (condition.measure is :total
          and every fact in history { not counts(fact, condition, mailing.as_of) })
    }
  }

  claim if mailing.is_impossible() and not mailing.can_be_lost() { not qualifies(history, mailing) }
}

// **Misspelled stats.** Each stat that a mailing may name before it's recorded is one that a player
// needs a fact about. So a typo can hold a gift back, but never gives it away.
pub proof fn a_typo_gives_nothing_away(history: [Fact], mailing: Mailing, condition: Condition) {
  require mailing.conditions.has(condition), every fact in history { fact.stat != condition.stat }

  claim if not condition.needs_recorded_stat() { not qualifies(history, mailing) }

  // Just these are checked, so any other condition may be posted before its event.
  claim condition.needs_recorded_stat()
    == (condition.exclude or meets(history, condition, mailing.as_of))
}

// Nothing that a player does after the date wins them a gift or costs them one, and nor does the
// order of their facts.
pub proof fn later_facts_change_nothing(a: [Fact], b: [Fact], mailing: Mailing) {
  require a.all_distinct(it => it), b.all_distinct(it => it)
  require every fact in a { fact.at > mailing.as_of or b.has(fact) }
  require every fact in b { fact.at > mailing.as_of or a.has(fact) }

  claim qualifies(a, mailing) == qualifies(b, mailing)

  prove every condition in mailing.conditions {
    meets(a, condition, mailing.as_of) == meets(b, condition, mailing.as_of)
  } by {
    same_facts_same_sum(a, b, condition, mailing.as_of)
  }
}

proof fn same_facts_same_sum(a: [Fact], b: [Fact], condition: Condition, as_of: Moment) {
  require a.all_distinct(it => it), b.all_distinct(it => it)
  require every fact in a { fact.at > as_of or b.has(fact) }
  require every fact in b { fact.at > as_of or a.has(fact) }

  claim sum_of(a, condition, as_of) == sum_of(b, condition, as_of)
  decreases a.size

  if a.size == 0 { return }
  last = a[a.size - 1]
  if b.find(last) is some(at) {
    same_facts_same_sum(a[..a.size - 1], b.without(at), condition, as_of)
  } else {
    same_facts_same_sum(a[..a.size - 1], b, condition, as_of)
  }
}

// A late report costs nobody a gift whose conditions use only `any` and exclude nobody.
pub proof fn more_facts_never_cost_a_gift(earlier: [Fact], later: [Fact], mailing: Mailing) {
  require not mailing.can_be_lost()
  require every fact in earlier { later.has(fact) }

  claim if qualifies(earlier, mailing) { qualifies(later, mailing) }
}
