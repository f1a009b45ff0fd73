# Reviews

## 2027-01-07, at 4e01060
**No bug found.** All of this ran against the built server:
- 60,000 random requests with kills and restarts, against a model written for this review. They had
  tied times, time zones, 64-bit extremes, names that begin alike, groups, recalls and withdrawals.
- Twelve game servers racing through 46 kills. Each player's claims and leftovers added up to one
  gift of the group, no claim changed, and each batch was whole or absent.
- Odd input: years 0 and 9999, leap seconds, repeated keys, fractions, bad UTF-8, deep nesting, a
  line cut short, and 300 wrong tokens followed by a right one.
- The limits: 100,000 facts with 1,000 mailings of eight conditions (a 6 s login, during which
  others were answered in milliseconds), and 20,000 requests sent without waiting.
- Storage: a second server on the same data, a link to it, writes that fail, the folder moved or
  replaced in use, and each file cut, flipped or removed. Only gap 1 below gave a wrong answer.
- 100 logins at once on a full history, in 256 MB. One connection was dropped, and the rest went on.

Setting the clock back wasn't tried.

### For the owner to decide
README.md or NOTES.md names each of these gaps. Each was seen, and could hurt a user. Worst first:
1. **Lost data grants gifts twice.** 100 players claimed and confirmed a whole gift. The server was
   killed and its log cut in half. It started, logged only that it had dropped 100 bytes, and gave
   63 of them the gift again. (After a clean stop, it refuses a cut log.) Restoring an older backup
   did the same, and reopened a mailing that had been recalled since.
2. **A withdrawal doesn't correct a tier that was begun.** Bo, wrongly at level 800, claimed 10 of
   the top tier's 25 potions. With the 800 withdrawn and an 8 recorded, he's still offered the other
   15, and not the low tier. The ticket says that the first leaves and the second comes back. Both
   are open questions in NOTES.md.
3. **A correction has a window.** Cy's ban was withdrawn, to be recorded again with another value.
   A `collect` in between got a gift that excludes banned players, and the rest stayed Cy's.
4. **A full history can't take a ban.** With 100,000 facts, Max's ban got `history_full`, and he
   then collected a gift that excludes banned players.
5. **Events at the same time can be lost.** Two awards of 50 points at one time total 50, so the
   player missed a prize for 100. A ban that's lifted at the same time still stands, as the highest
   value wins. Both are likelier if game servers report whole seconds or days.
6. **A late copy of a `collect` claims again.** Sent after its claim was confirmed, it took 10 more
   potions for the one slot that had just been filled, though README.md says that any request is
   safe to send again. That claim can't be cancelled, even by a recall, and holds up other gifts.
7. **A resent `record` brings a withdrawn fact back,** and its reply is a plain `ok`.

## 2027-01-07, a second review, at 6fb8c19
**No bug found.** This looked where the review above didn't, also against the built server:
- The server's clock set back by 30 s to 57 years, and forward by a year, while it ran and across
  restarts. It did as NOTES.md says, and no claim's id was repeated.
- Going back to the builds at 6d8fb76 and 1be3d50, and forward again, after clean stops and kills.
  Each refused just the data that used something newer, and nothing was lost.
- Four full histories through 12.8 million withdrawn and recorded facts, with 43 restarts. Every
  count and total was exact, and the limit held at 100,000.
- Ten million facts for 1,000 players, with 900 logins or collections at once (3 s at most).
- 9,800 claims beside bulk records, through signals and failing syncs, writes and reads. Every
  player's claims and leftovers added up, and no acknowledged batch was lost.
- The tables' files damaged before a start (it exits with 4) and while in use (`unavailable` or a
  closed connection, and no wrong answer). Twelve copies of a busy server's folder all opened, with
  what had been acknowledged.
- Memory filled with recalled mailings, 600 strangers on 256 file descriptors, a client that never
  reads, half-closed and silent connections, and reposting what `list` returns.

A disk that's really full wasn't tried, only calls that failed as if it were.

### For the owner to decide
These add to the seven above. Each was seen. None breaks a stated rule, but each could hurt a user:

8. **A mistyped `DATA` starts an empty server,** with only a warning in the log. So would starting
   in another folder without it. Once facts and mailings are sent again, that's gap 1 for everyone.
   With `DATA_THERE=1` it refuses to start, but README.md doesn't mention that.
9. **A late fact can give one prize to two players.** Ann was ranked first, and claimed part of a
   prize for first place. A report from the event's last second then put Bo first, and both had the
   prize in their mail. Nothing makes a mailing wait for late reports, so post it once they're in.
10. **A misspelled stat turns an exclusion off.** A post that excluded `baned` was accepted, and a
    banned player was offered the gift. Staff have no request that shows who would get a mailing.
11. **Replacing a mailing in a group shorts those who began it.** Ann claimed 10 of 25 potions, and
    staff recalled the mailing and posted a mended one in the same group. She was offered neither.
12. **A wrong clock settles a group for good.** With the clock a year fast, Bo claimed 10 potions
    from a mailing that was 30 days off. Once it was put right, the rest was hidden until that date,
    and the group's other gift was gone.
13. **A recall waits behind collections.** Behind 500 at once on a full history, it took 27 s.
14. **A full history can need more than README.md's 8 MB.** With 64-character names and
    `STET_MEMORY=64M`, that player's `login` and `collect` closed the connection with no reply. The
    log said that each held 14 MB and had asked for 14 more. With 128M they worked.

## Since then
The ticket "Stop typos, late retries and corrections from giving gifts away" dealt with gaps 3, 6, 8,
10 and 14, and made gap 2 a rule. The others are as described above.
