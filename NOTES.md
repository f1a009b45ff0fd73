# Notes

## Open questions
None.

## Rules that must always hold
1. A player never claims more of an item than the mailing granted.
2. An unconfirmed claim is repeated with the same identifier and contents. No two of a player's
   claims have the same identifier.
3. Who qualifies depends only on the stored facts dated by the mailing's date, whenever the player
   logs in and in whatever order those facts arrived.
4. A late fact never costs anyone a mailing whose conditions use only `any` and exclude nobody.
5. A new claim fits the player's free slots and stack sizes, and what doesn't fit stays in the
   mailbox.
6. Once a player has claimed part of a gift, no fact or withdrawal takes that part or the rest away.
7. After a recall nobody can claim any more of the gift, and nobody loses what they had claimed.
8. A player never claims from two mailings of one group, and a withdrawal never reopens a group.
9. One player's key never makes two claims, even across a crash.
10. When a post is answered `ok`, that mailing is open just as it was sent, with its items in that
    order.
11. No new mailing is accepted that excludes players by a stat that was never recorded.
12. A withdrawal removes the stored facts that it lists, and no others. Those in its `record` end up
    stored.
13. With the named players' facts left out, a batch that got `history_full` fits the histories as
    they then stood.
14. A write, such as a batch, a withdrawal or a correction, is saved whole or not at all, and nobody
    is judged on half of one. It changes nothing if it's refused, and survives a crash once it's
    acknowledged.
15. Only staff post and recall mailings, and only game servers report or withdraw facts and collect
    gifts.

## Other rules
These are the ones that neither SPEC.md nor README.md gives.
- Times are kept to the microsecond, and finer digits are dropped.
- Two facts with the same stat, time and value are one fact, even if they were separate events.
- A player at the limit on facts misses every gift that needs a new one, and a new ban can't exclude
  them, until one of their facts is withdrawn.
- An unconfirmed claim can't be cancelled, even by a recall. It holds up that player's other gifts
  even if it no longer fits their inventory.
- A player who has claimed from the wrong mailing of a group can still be given one outside it,
  which is how staff make it up to them.
- A mailing opens at the first whole millisecond that isn't before its date, for `login` and
  `collect` alike. If the server's clock is set back past that date, the gift is hidden until the
  clock catches up, even if it's partly claimed, though after a step of up to a minute `collect` may
  still give it.
- A connection that's silent for five minutes is closed.
