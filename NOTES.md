# Notes

## Open questions
None.

## Rules that must always hold
1. A player never claims more of an item than the mailing granted.
2. An unconfirmed claim is repeated with the same identifier and contents. No two of a player's
   claims have the same identifier.
3. Eligibility depends on the mailing's stated date, whenever the player logs in.
4. A new claim fits the player's free slots and stack sizes, and what doesn't fit stays in the
   mailbox.
5. After a recall nobody can claim any more of the gift, and nobody loses what they had claimed.
6. Only staff post and recall mailings, and only game servers report or withdraw facts and
   collect gifts.
7. Whatever the server has acknowledged survives a crash.
8. When a post is answered `ok`, that mailing is open just as it was sent, with its items in that
   order.
9. A refused post, batch or correction changes nothing.
10. With the named players' facts left out, a batch that got `history_full` fits the histories as
    they then stood.
11. A player never claims from two mailings of one group, and a withdrawal never reopens a group.
12. Once a player has claimed part of a gift, no fact takes the rest away, and a withdrawal never
    takes it back.
13. Who qualifies depends only on the stored facts dated by the mailing's date, and never on the
    order in which they arrived.
14. A late fact never costs anyone a mailing whose conditions use only `any` and exclude nobody.
15. A withdrawal removes the stored facts that it lists, and no others. Those in its `record` end up
    stored.
16. A withdrawal is saved whole or not at all, and once acknowledged it survives a crash.
17. No new mailing is accepted that excludes players by a stat that was never recorded.
18. One player's key never makes two claims, even across a crash.
19. A correction is saved whole or not at all, and nobody is judged on half of one.

## Other rules
- A fact that's reported late counts, since what matters is when it happened. It can win a player a
  gift, or cost them one that they haven't claimed from. Seeing a gift at login, or a refused
  `collect`, secures nothing.
- Without a `measure`, `{"stat":"level","at_most":9}` rewards every veteran who was once reported at
  level 9 or below.
- A total whose `since` is after the mailing's date is `impossible`, even if 0 is in its range.
- A stat doesn't count as recorded if its facts were only in refused batches, or if they were all
  withdrawn under a build from before `unknown_stat`, which kept no trace of them.
- A mailing that such a build accepted with a misspelled stat stays open until staff recall it.
- Two facts with the same stat, time and value are one fact, so a total counts them once even if
  they were separate events.
- A mailing with no conditions goes to everyone with a fact dated on or before its date.
- An unconfirmed claim outlives a recall, and can't be cancelled. It holds up that player's other
  gifts until it's confirmed, even if it no longer fits their inventory.
- A player at the limit on facts can't have another until one is withdrawn. Until then they miss
  every gift that needs one, and a new ban can't exclude them. A login or a collection reads all of
  the player's facts, at the cost that README.md gives.
- The server starts on whatever data it finds, even an older backup or a log that has lost its end.
  Claims that it has forgotten can then be granted again, and no longer settle their groups or
  use up their keys.
- Times are kept to the microsecond, and finer digits are dropped.
- A mailing's id can never be used for a different one, even after a recall.
- A mailing opens at the first whole millisecond that isn't before its date, for `login` and
  `collect` alike. If the server's clock is set back past that date, the gift is hidden until the
  clock catches up, even if it's partly claimed, though after a step of up to a minute `collect` may
  still give it.
- Mailings don't expire. Staff recall old ones to stay under the limit on open mailings.
- A fact that's dated in the future counts only for mailings whose date is at least as late.
- After a withdrawal, a player's mail is as if the fact had never been reported, except that their
  claims stand (rules 1, 2, 11 and 12). Recording the fact again stores it like any new one.
- A player who has begun a gift that they won by mistake can finish it, unless staff recall it from
  everyone. One who has claimed from the wrong tier never gets the right one, though staff can make
  it up to them with a mailing outside the group.
- A withdrawal passes over a fact that isn't stored, even one that's still on its way. Its count is
  of the facts that it removed, so a repeat counts only those that are in its `record` too.
- A batch of facts is saved whole or not at all, and a repeated fact is stored once.
- A mailing leaves a player's mailbox once they've claimed all of it.
- A request with an unknown field is refused, so that a misspelled condition can't be ignored.
- A connection that's silent for five minutes is closed.
