# Notes

## Open questions
- **Should a fact that's reported late count?** It does: what matters is when it happened, since
  reports are most likely to be late after an outage. So that a late report can never take a gift
  away, a condition can only ask that something *did* happen by the date. "Was still below level 10"
  and "has never been banned" can't be asked. Beware that `{"stat":"level","at_most":9}` is still
  accepted, and rewards every veteran who was once reported at level 9 or below.
- **Who gets a mailing with no conditions?** Every player with a fact dated on or before its date,
  so an account that's made after an outage gets no compensation for it.
- **Does a recall take back a claim that isn't confirmed yet?** No. The game may have granted the
  items already, so the claim is still repeated, and can still be confirmed. So a mistaken gift
  can still reach those players, however long after the recall they come back.
- **What if an unconfirmed claim no longer fits the inventory?** It's repeated unchanged, and holds
  up the player's other gifts until the game has found room and confirmed it. Nobody can cancel a
  claim. One can be too large from the start: a `collect` that's repeated after its claim was
  confirmed makes a new claim on the leftovers, for slots that may have been filled since.
- **How long will histories be?** A login or a collection reads all of the player's facts. README.md
  has the cost. If most players will have thousands, they should be read by stat and date instead.
- **What should happen after data is lost?** The server starts on an older backup, or on a log that
  was cut short, and refuses nothing. Claims that it has forgotten can be made again under new ids,
  so a game server would grant them twice.

## Rules that must always hold
1. A player never claims more of an item than the mailing granted.
2. An unconfirmed claim is repeated with the same identifier and contents. No two of a player's
   claims have the same identifier.
3. Eligibility depends on the mailing's stated date, whenever the player logs in.
4. A new claim fits the player's free slots and stack sizes, and what doesn't fit stays in the
   mailbox.
5. After a recall nobody can claim any more of the gift, and nobody loses what they had claimed.
6. Only staff post and recall mailings, and only game servers report facts and collect gifts.
7. Whatever the server has acknowledged survives a crash.
8. When a post is answered `ok`, that mailing is open just as it was sent, with its items in that
   order.
9. A refused post or batch changes nothing.
10. With the named players' facts left out, a batch that got `history_full` fits the histories as
    they then stood.

## Other rules
- A mailing's id can never be used for a different one, even after a recall.
- A mailing opens at the first whole millisecond that isn't before its date, for `login` and
  `collect` alike. If the server's clock is set back past that date, the gift is hidden until the
  clock catches up, though after a step of up to a minute `collect` may still give it.
- Mailings don't expire. Staff recall old ones to stay under the limit on open mailings.
- A fact can't be corrected or removed. One that's dated in the future counts only for mailings
  whose date is at least as late.
- A batch of facts is saved whole or not at all, and a repeated fact is stored once.
- A mailing leaves a player's mailbox once they've claimed all of it.
- A request with an unknown field is refused, so that a misspelled condition can't be ignored.
- A connection that's silent for five minutes is closed.
