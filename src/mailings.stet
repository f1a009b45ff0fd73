// A mailing is stored once, however many players it's for.
import json { Json }
import ./items { Items }
import ./names { GroupId, MailingId, Stat }

type Subject = Text where 1 <= it.size <= 256, "must be 1 to 256 bytes"
type Body = Text where it.size <= 4_096, "must be at most 4096 bytes"
type Attachments = Items where 1 <= it.size <= 64, "must have 1 to 64 items"
type Conditions = List<Condition> where it.size <= 8, "must have at most 8 conditions"

// What a condition judges: any one fact's value, the latest one's, or the sum of them all.
pub type Measure = any_one | latest | total
pub Measure is Json { any_one as "any" }

// Asks that a stat's measure is in this range, going by the facts from `since` to the mailing's
// date. All of the bounds are included.
pub data Condition {
  stat: Stat,
  measure: Measure = :any_one,
  at_least: Int? = none,
  at_most: Int? = none,
  since: Moment? = none,
  exclude: Bool = false,  // Those who meet it are left out, and all others pass.
}

// A bound can be left out, but a null may be a box that staff forgot to fill in.
pub Condition is Json {
  null_is_none = false
  omits_defaults = true
}

// True if misspelling its stat could let everyone through, so that it may name only a recorded one.
pub fn Condition.needs_recorded_stat(self) -> Bool {
  @exclude or (@measure is :total and (@at_least else 0) <= 0 <= (@at_most else 0))
}

// What staff post. It never changes afterward.
pub data Mailing {
  id: MailingId,
  subject: Subject,
  body: Body = "",
  items: Attachments,
  as_of: Moment,
  conditions: Conditions,  // This has no default, so that leaving it out can't reward everyone.
  group: GroupId? = none,  // A player can claim from only one mailing of a group.
}

pub Mailing is Json { null_is_none = false }

// Unlike `==`, this compares the order of the items, which decides what gets the free slots.
pub fn Mailing.is_same_as(self, other: Mailing) -> Bool {
  // The rule that a stored mailing never changes rests on this.
  claim if result { self == other and @items.keys() == other.items.keys() }

  self == other and @items.entry_list() == other.items.entry_list()
}

// False if a player who qualifies always will, whatever else is reported, so long as none
// of their facts is withdrawn.
pub fn Mailing.can_be_lost(self) -> Bool {
  claim result == not every condition in @conditions {
    condition.measure is :any_one and not condition.exclude
  }

  @conditions.any(condition => condition.exclude or condition.measure is not :any_one)
}

// True if a condition has an empty range, which can only be a mistake.
pub fn Mailing.is_impossible(self) -> Bool {
  claim result == any condition in @conditions {
    (condition.since else @as_of) > @as_of
      or (condition.at_least else Int.min_value()) > (condition.at_most else Int.max_value())
  }

  @conditions.any(condition => {
    (condition.since is some(since) and since > @as_of)
      or ((condition.at_least, condition.at_most) is (some(least), some(most)) and least > most)
  })
}
