# Reviews

## 2027-01-07, at 4e01060
**No bug found.** All of this ran against the built server:
- 60,000 random requests with kills and restarts, against a model written for this review. They had
  tied times, time zones, 64-bit extremes, names that begin alike, groups, recalls and withdrawals.
- Twelve game servers racing through 46 kills. Each player's claims and leftovers added up to one
  gift of the group, no claim changed, and each batch was whole or absent.
- Odd input: years 0 and 9999, leap seconds, repeated keys, fractions, bad UTF-8, deep nesting, a
  line cut short, and 300 wrong tokens followed by a right one.
- The limits: 100,000 facts with 1,000 mailings of eight conditions (a 6 s login, during which
  others were answered in milliseconds), and 20,000 requests sent without waiting.
- Storage: a second server on the same data, a link to it, writes that fail, the folder moved or
  replaced in use, and each file cut, flipped or removed. Only gap 1 below gave a wrong answer.
- 100 logins at once on a full history, in 256 MB. One connection was dropped, and the rest went on.

Setting the clock back wasn't tried.

### For the owner to decide
README.md or NOTES.md names each of these gaps. Each was seen, and could hurt a user. Worst first:
1. **Lost data grants gifts twice.** 100 players claimed and confirmed a whole gift. The server was
   killed and its log cut in half. It started, logged only that it had dropped 100 bytes, and gave
   63 of them the gift again. (After a clean stop, it refuses a cut log.) Restoring an older backup
   did the same, and reopened a mailing that had been recalled since.
2. **A withdrawal doesn't correct a tier that was begun.** Bo, wrongly at level 800, claimed 10 of
   the top tier's 25 potions. With the 800 withdrawn and an 8 recorded, he's still offered the other
   15, and not the low tier. The ticket says that the first leaves and the second comes back. Both
   are open questions in NOTES.md.
3. **A correction has a window.** Cy's ban was withdrawn, to be recorded again with another value.
   A `collect` in between got a gift that excludes banned players, and the rest stayed Cy's.
4. **A full history can't take a ban.** With 100,000 facts, Max's ban got `history_full`, and he
   then collected a gift that excludes banned players.
5. **Events at the same time can be lost.** Two awards of 50 points at one time total 50, so the
   player missed a prize for 100. A ban that's lifted at the same time still stands, as the highest
   value wins. Both are likelier if game servers report whole seconds or days.
6. **A late copy of a `collect` claims again.** Sent after its claim was confirmed, it took 10 more
   potions for the one slot that had just been filled, though README.md says that any request is
   safe to send again. That claim can't be cancelled, even by a recall, and holds up other gifts.
7. **A resent `record` brings a withdrawn fact back,** and its reply is a plain `ok`.
