# Player reward mailboxes

This is a TCP server for a game publisher who sends gifts to millions of players, such as
compensation after an outage or a prize after an event. Staff post one *mailing*, with items, a date
and conditions. Game servers record *facts* about what each player has done, and the server judges
those at login to see whose mailbox has the gift. A game server then collects the part that fits the
player's inventory, which makes a *claim*, and confirms the claim once it has granted the items.
Leftovers stay in the mailbox until they're collected or staff recall them.

It's proved that a player never claims more than a mailing granted, that an unconfirmed claim is
repeated unchanged, and that facts dated after a mailing's date don't affect who qualifies.
Surviving a crash, and reading and writing JSON, are only tested. "What's proved" and "What's only
tested" below have the full lists, and NOTES.md has the rules that must always hold.

## Sending a first gift
Build the server, give it a token for staff and one for game servers, and start it. This very first
start creates the folder `data`:

    stet build
    export STAFF_TOKENS=sam:staff-0123456789abcdef GAME_TOKENS=eu1:game-0123456789abcdef
    tmp/main --listen 127.0.0.1:9000

Once it says that it's listening, paste this into another bash shell:

    exec 3<> /dev/tcp/127.0.0.1/9000 4<> /dev/tcp/127.0.0.1/9000
    staff() { echo "$1" >&3; head -n 1 <&3; }
    game() { echo "$1" >&4; head -n 1 <&4; }
    staff '{"op":"hello","token":"staff-0123456789abcdef"}'
    game '{"op":"hello","token":"game-0123456789abcdef"}'

    staff '{"op":"post","id":"outage","subject":"Sorry!","items":{"potion":25},"as_of":"2026-06-01T00:00:00Z","conditions":[{"stat":"level","at_least":30}]}'
    game '{"op":"record","facts":[{"player":"ann","stat":"level","value":31,"at":"2026-05-20T18:00:00Z"}]}'
    game '{"op":"login","player":"ann"}'

    claim=$(game '{"op":"collect","player":"ann","mailing":"outage","key":"eu1-7f3a9c","inventory":{"free_slots":2,"stacks":{"potion":{"stack_size":10}}}}')
    echo "$claim"
    id=$(echo "$claim" | cut -d '"' -f 8)
    game '{"op":"confirm","player":"ann","id":"'"$id"'"}'
    game '{"op":"login","player":"ann"}'

Both sides sign in, and staff post 25 potions for everyone who had reached level 30 by June 1. Ann
had, so her login shows the gift. Her two free slots hold 20 potions, so the game server claims
those and confirms the claim, and 5 stay in her mailbox. It prints these replies, in which the
claim's id is different each time:

    {"reply":"ok"}
    {"reply":"ok"}
    {"reply":"ok"}
    {"reply":"ok"}
    {"reply":"mailbox","mail":[{"id":"outage","subject":"Sorry!","body":"","items":{"potion":25}}]}
    {"reply":"claim","id":"…","mailing":"outage","items":{"potion":20}}
    {"reply":"ok"}
    {"reply":"mailbox","mail":[{"id":"outage","subject":"Sorry!","body":"","items":{"potion":5}}]}

## Running it for real
`STAFF_TOKENS` and `GAME_TOKENS` are lists of `name:token` pairs, separated by commas. Make real
tokens from 16 random bytes. There's no TLS, so keep the server on a private network. The data goes
in the folder that `DATA` names, or in `data`.

**Use `DATA_THERE=1` for every start but the very first,** including any by a script or a service:

    DATA_THERE=1 tmp/main --listen 127.0.0.1:9000

If the folder is missing or has no data, the server then exits with 2 and creates nothing. Without
it, a mistyped `DATA`, a disk that isn't mounted or a start from the wrong folder gives you an empty
server. That has forgotten every claim, so once facts and mailings are sent again, players get their
gifts a second time.

**After an older backup is restored, or the end of the log is lost, forgotten claims can be granted
again.** The server starts on whatever data it finds. Gifts that were claimed since are back in the
players' mailboxes, and their new claims have new ids, so a game server can't tell that they're
repeats. Forgotten claims no longer settle their groups or use up their keys, and a forgotten recall
is undone.

### Upgrading
Take a backup, stop the server, and start the new build on the same folder with `DATA_THERE=1`. Any
older build's data opens as it is. You need the backup to go back, since an older build may refuse
the data from then on.

The server keeps a list of the stats that have been recorded, to catch misspelled ones. Early builds
didn't. You needn't know which build wrote your data, since the server sees whether the list is
missing. If it is:
- That start reads every fact once to make the list, and listens only afterward. It takes about a
  second for each million facts, and goes on from where it was if it's stopped.
- A build that doesn't keep the list refuses the data from then on.
- A stat whose facts had all been withdrawn by then left no trace, so it counts as never recorded.
- Mailings that were already posted aren't checked. One with a misspelled stat stays open until
  staff recall it.

### Exit codes
| Code | Meaning |
|-|-|
| 0 | It shut down cleanly, after SIGTERM or Ctrl-C. |
| 1 | It couldn't listen on the address, or it failed in a way that has no other code. |
| 2 | A flag or a variable is missing or wrong, both roles share a token, `DATA_THERE=1` found no data, or this build can't keep what a newer one saved. |
| 3 | Another process has the data open, or the data is older than its last backup. |
| 4 | The data is damaged. |
| 101 | It panicked outside any request, which is a bug. |
| 102 | It ran out of memory. |
| 143 | A shutdown interrupted a write. |

## The protocol
Each request and each reply is one line of JSON. The first request has to be `hello`. A write is on
disk before its reply is sent. **A `collect` without a `key` isn't safe to send again.** Any other
request is, though a `record` and a `withdraw` of the same fact undo each other. Fields with a `?`
are optional.

| `op` | From | Fields | `reply` |
|-|-|-|-|
| `hello` | anyone | `token` | `ok` |
| `post` | staff | `id`, `subject`, `body?`, `items`, `as_of`, `conditions`, `group?` | `ok` |
| `recall` | staff | `id` | `ok` |
| `list` | staff | `after?` | `mailings`, with `mailings` and `next?` |
| `record` | game | `facts`, each with `player`, `stat`, `value` and `at` | `ok` |
| `withdraw` | game | `facts` and `record?`, each as in `record` | `withdrawn`, with `count` |
| `login` | game | `player`, `after?` | `mailbox`, with `unconfirmed?`, `mail` and `next?` |
| `collect` | game | `player`, `mailing`, `inventory`, `key?` | `claim`, with `id`, `mailing` and `items` |
| `confirm` | game | `player`, `id` | `ok` |

Times are RFC 3339. Lists come in pages of 50, in order of id. If a reply has `next`, send that as
`after` to get the following page. Only `after` may be `null`, which asks for the first page. A
`null` in any other field gets `bad_request`. A mailing leaves a player's `mail` once they've
claimed all of it.

### Who gets a gift
**Conditions.** A player is eligible if they have a fact dated no later than `as_of`, and pass every
condition. A mailing whose `as_of` is still to come stays hidden until then. A condition has a
`stat`, and optionally `measure`, `at_least`, `at_most`, `since` and `exclude`. It looks at the
player's facts about that stat from `since` to `as_of`, and is met if their measure is from
`at_least` to `at_most`. All bounds are included, and one that's left out is no bound.

| `measure` | What has to be in the range | With no facts |
|-|-|-|
| `any`, the default | the value of any one of the facts | not met |
| `latest` | the value with the latest time, or the highest of several at that time | not met |
| `total` | the exact sum of the values, in which a repeated fact counts once | 0 |

A player passes a condition by meeting it. With `"exclude":true`, those who meet it are left out,
and all others pass. An empty range of values or times gets `impossible`, whatever the measure, and
even in an exclusion. `list` leaves out a `measure` or an `exclude` that has its default.

| For players who | Write |
|-|-|
| had ever reached level 30 | `{"stat":"level","at_least":30}` |
| played on the day of an outage | `{"stat":"session","since":"2026-05-31T00:00:00Z"}` |
| finished an event in the top 100 | `{"stat":"cup_rank","measure":"latest","at_most":100}` |
| earned 1,000 points since May 1 | `{"stat":"points","measure":"total","at_least":1000,"since":"2026-05-01T00:00:00Z"}` |
| weren't banned on the date | `{"stat":"banned","measure":"latest","at_least":1,"exclude":true}` |
| had never been banned | `{"stat":"banned","at_least":1,"exclude":true}` |

Report `points` as each amount that's earned, and `banned` as 1 for a ban and 0 when it's lifted.
Without a `measure`, `{"stat":"level","at_most":9}` rewards every veteran who was once reported at
level 9 or below.

**Misspelled stats.** A new mailing gets `unknown_stat` if an exclusion, or a `total` whose range
includes 0, names a stat that has never been recorded. That error also has `stats`, which lists
those stats once each, in order of name. It comes after `impossible` and before `too_many_open`. A
stat has been recorded once any player's fact about it has been stored, whatever its date, even if
it was withdrawn later. Other conditions aren't checked, so a prize can be posted before its event.

**Only the spelling is checked.** The wrong stat or the wrong range is still accepted, and so is a
typo that a game server has recorded too. A game that has banned nobody must first record a `banned`
of 0, for any player. Use a made-up one, since a fact makes a player eligible for gifts, and an
exclusion with no `at_least` leaves out a player with a 0 too.

**Late facts.** Until a player's first claim on a mailing, `login` and `collect` judge them by the
facts that are stored at that moment. So a late report can cost them a gift that they've seen, if it
has a `latest`, a `total` or an exclusion. From the first claim on, confirmed or not, the rest of
the gift stays until it's collected or recalled.

**A late fact can give one prize to two players.** If Ann claims from a prize for first place, and a
late report then puts Bo first, they both have it. Nothing makes a mailing wait for late reports, so
post such a prize only once they're all in.

**Correcting a fact.** `withdraw` removes each listed fact that its player has with the same stat,
time and value, in whatever time zone it's written. It passes over the others. `count` is how many
this request removed, with one that's listed twice counted once, so a low count can mean a mistyped
fact. It's also 0 when you repeat a withdrawal that was saved, even if you never got its reply.

To correct a fact, withdraw the wrong one, and put the right one in the same request's `record`:

    {"op":"withdraw","facts":[{"player":"ann","stat":"level","value":800,"at":"2026-05-20T12:00:00Z"}],"record":[{"player":"ann","stat":"level","value":8,"at":"2026-05-20T12:00:00Z"}]}

That withdraws and then records, as one step, and gets `{"reply":"withdrawn","count":1}`. The count
is of the withdrawal alone. A fact in both lists ends up stored, so a repeat counts it. Don't use
two requests, since a player who calls between them is judged with neither fact, and keeps any gift
that they begin.

**Resending an old batch brings the wrong fact back,** since a withdrawn fact is recorded like any
new one. Take it out of every queue or log that might be sent again, and wait for any `record` that
has it to be answered, before you withdraw it.

After a withdrawal, the player's mail is as if the fact had never been reported, even for mailings
that are already posted. A gift that it won them leaves their mailbox, and one that it cost them
comes back. **But a withdrawal undoes no claim.** An unconfirmed claim is still repeated, the rest
of a gift that they've claimed from stays, and a group that they've claimed from stays settled.

**Groups.** A player can claim from only one mailing of a `group`, which is a name that has nothing
to do with mailing ids. Until they do, `login` shows each one that they qualify for, so a group can
also offer a choice of gifts. Each entry in `mail` has `id`, `subject`, `body`, `items` and
`group?`, so that the game can warn them before they choose.

The first claim, confirmed or not, settles the group for good. Its other mailings leave that
player's mailbox, and get `no_such_mail`. That includes those posted later, and stays so if the
chosen one is recalled, so give each event a new group. It also means that a player who has begun a
gift gets nothing from a mended mailing that replaces it in the same group.

For level bands, post one mailing for each. The group stops a late fact from winning a player a
second band:

    {"op":"post","id":"low","group":"june-tier",…,"conditions":[{"stat":"level","measure":"latest","at_most":29}]}
    {"op":"post","id":"mid","group":"june-tier",…,"conditions":[{"stat":"level","measure":"latest","at_least":30,"at_most":59}]}
    {"op":"post","id":"top","group":"june-tier",…,"conditions":[{"stat":"level","measure":"latest","at_least":60}]}

**A wrong clock can settle a group for good.** If the server's clock is fast, a player can claim
from a mailing before its date. Once the clock is put right, the rest of that gift is hidden until
the date, and the group's other gifts are still gone.

### Posting again
A post with an id that's in use changes nothing. It gets the first of these that applies:
1. `id_in_use`, if it differs in anything but the order of its items. Spelling out a default is no
   difference.
2. `recalled`, if the mailing has been recalled. It stays recalled.
3. `order_differs`, if its items are in another order. The gift is already posted, in its first
   order, so don't send it again under another id.
4. `ok`.

### Collecting
**Inventories.** An inventory has `free_slots` and `stacks`, which gives each item's `stack_size`,
and optionally the `room` that's left in its partly used stacks. Items take the free slots in the
mailing's order. One that isn't listed stays in the mailbox. For a currency that takes no slot, give
a large `room`.

**Granting exactly once.** A player has at most one unconfirmed claim. Until it's confirmed, `login`
shows it, and `collect` returns it whatever mailing or inventory is sent. So a game server should:
1. Send `collect` with a new `key`, and keep that key for its retries.
2. Add the claim's items and save its id in one transaction, unless it has saved that id before.
3. Send `confirm`.

**Keys.** A key is a name that the game server makes up. Use random ones, since all game servers
share a player's keys. A key is used, for that player and for good, once a `collect` with it is
answered with a claim, new or repeated. A refusal doesn't use it, so a late copy of a refused
request may still make a claim. An unconfirmed claim is returned whatever the key. Otherwise a used
key gets `key_used` and changes nothing, whatever the mailing or inventory.

Without a key, a copy that arrives after its claim was confirmed makes a new claim on the leftovers,
for slots that may have been filled since.

### Limits
**Full histories.** A batch that would take anyone past the limit on facts is refused whole, with
`history_full`. That error also has `players`, which lists just those players, once each, in order
of id. Send the batch again without their facts. A fact that's already stored, or repeated within
the batch, counts once. A withdrawn fact doesn't count, so withdrawing one makes room for another,
such as a ban. For a `withdraw` with a `record`, the limit applies to the result. If that's refused,
it withdraws nothing, so send it again with those players left out of both lists.

**Sizes.** Names are 1 to 64 printable ASCII characters with no spaces. A mailing has a subject of
up to 256 bytes, a body of up to 4,096, up to 8 conditions, and 1 to 64 items with counts up to
10^12. There can be 1,000 mailings that aren't recalled, 100,000 facts for each player, 1,000 facts
in each list of a request, and 1 MiB in a line, or 1,024 bytes in the first line.

### Error codes
An error is `{"reply":"error","code":"…","message":"…"}`. These refusals change nothing, and
leave the connection open:

| `code` | From | Meaning |
|-|-|-|
| `forbidden` | any request | The token's role can't send this request. |
| `id_in_use` | `post` | A different mailing has this id. |
| `recalled` | `post` | This mailing has been recalled, and it stays recalled. |
| `order_differs` | `post` | This mailing is already posted, with its items in another order. |
| `impossible` | `post` | A condition has an empty range of values or times. |
| `unknown_stat` | `post` | The stats in the error's `stats` have never been recorded, and may be misspelled. |
| `too_many_open` | `post` | There are already 1,000 open mailings. They don't expire, so recall an old one. |
| `no_such_mailing` | `recall` | No mailing has this id. |
| `history_full` | `record`, `withdraw` | The players in the error's `players` would have too many facts. |
| `key_used` | `collect` | A request with this key has already been answered with a claim. |
| `no_such_mail` | `collect` | The mailing doesn't exist, or it isn't offered to this player. |
| `nothing_left` | `collect` | The player has claimed all of this gift. |
| `no_room` | `collect` | Nothing that's left of this gift fits the inventory. |
| `no_such_claim` | `confirm` | The player has no claim with this id. |

These change nothing, and close the connection:

| `code` | Meaning |
|-|-|
| `unauthorized` | The first line wasn't a `hello` with a valid token. |
| `bad_request` | The line isn't a request, or a field is missing, unknown or outside its limits. |
| `too_long` | The line is over its limit. |
| `busy` | The server has no room for the connection, or this address has sent too many wrong tokens. |

The last code is `unavailable`, which means that the store failed, as it does on a full disk.
**After `unavailable` or no reply, a write may have been saved, so send it again.**

## What's proved
A gift is *offered* to a player if it isn't recalled, its date has come, they haven't claimed from
another mailing of its group, and either their stored facts qualify them or they've claimed from it
before.

These hold for every change that the server can save (src/state/safeguards.stet):
- A player's claims on a mailing never add up to more than it granted. What's left for them goes
  down only by what a new claim holds, and never goes back up. No claim is empty.
- A claim keeps its id and contents until it's confirmed. Only a claim that was made can be
  confirmed, and it stays confirmed.
- A key that's used stays used.
- A mailing never changes, even in the order of its items. A recall is never undone, and no claim is
  made after one.
- No new mailing has an exclusion, or a total whose range includes 0, on a stat that hasn't been
  recorded. A stat that's recorded stays so.
- A player never claims from two mailings of one group, and only a claim settles a group.
- A gift that a player has claimed from stays offered until it's recalled, whatever is reported or
  withdrawn, so long as the clock isn't set back.
- A new claim is on a gift that's offered to the player.
- A stat counts as recorded only once a fact about it is stored, and each new fact's stat does.
  Finding the stats of an older build's facts is only tested.

The rules behind all but the last two are also checked as the server runs, before each change is
saved.

These hold for each request (src/state/, src/inventory.stet and src/eligibility.stet):
- **`post`** succeeds only if the mailing is then open just as it was given, with its items in that
  order. A repost gets the answer that's listed above. A new mailing is refused just when a
  condition has an empty range, it has unknown stats, or 1,000 are open. `unknown_stat` names
  exactly those stats, once each and in order. A repost or a refused post changes nothing.
- **`recall`** succeeds for any mailing that exists, and leaves it recalled. Neither it nor `post`
  touches anything else.
- **`record`** stores every fact in the batch, and no other. It's refused just when its new facts
  would take a player past 100,000. It then changes nothing, and names exactly those players, once
  each and in order.
- **`withdraw`** removes every stored fact that it lists, and no other. Its count is how many fewer
  facts are then stored. It changes no mailing, claim or settled group. It then stores its `record`
  just as that request would, and if that's refused, nothing changes.
- **`login`** shows the unconfirmed claim, and exactly the gifts that are offered to the player and
  have something left, each with its group and just what's left. Its pages are in order, and skip
  and repeat nothing.
- **`collect`** returns the unconfirmed claim if there is one, and changes nothing but its key.
  Otherwise it makes a claim just when it has no used key, the gift is offered to the player and
  some of what's left has room, and gives the right refusal if not. A mailing whose date is still to
  come gets the same refusal as a missing one. A new claim settles its mailing's group, and a
  refusal settles nothing.
- Every answer with a claim uses the request's key, for that player alone, and a refusal uses none.
  So one player's key never makes two claims.
- A new claim fits the inventory, and what's left of the gift goes down by just what the claim
  holds. It leaves a listed item behind only if its stacks are full and no slot is free. Free slots
  go to the items in the mailing's order.
- **`confirm`** ends the unconfirmed claim if it has that id. Any other id changes nothing, and is
  accepted only if that player confirmed it before.
- Neither `collect` nor `confirm` changes anything of another player's.
- Who qualifies is just as the measures and exclusions above say. A total can't overflow, and counts
  each stored fact once.
- If a condition is one that `unknown_stat` doesn't check, nobody qualifies without a fact about its
  stat. So an unrecorded stat there can hold a gift back, but never gives it away.
- Neither the order of the facts, nor those dated after a mailing's date, make a difference to who
  qualifies. Adding facts disqualifies nobody from a mailing whose conditions use only `any` and
  exclude nobody.

These say who may do what (src/access.stet, src/talk.stet, src/commands.stet, src/main.stet and
package.stet):
- A request runs only on a connection that has signed in, and only in its token's role. A
  connection has no other way to read or change the data.
- Only staff post, recall and list. Only game servers record, withdraw, log in, collect and confirm.
- A request runs with its own fields, and a login with the server's time, in whole milliseconds.
- A request makes at most one change, or else reads one version of the data.
- A write from the right role always reaches the store, and gets `ok`, a count or a claim only after
  the store has said that it's saved.

**Where the proofs stop.**
- They begin at a parsed request, and end before the reply is written as JSON.
- What's proved of each request is proved of the function that carries it out, if it doesn't panic.
  It's only tested that the server really calls that function, on the latest saved data, and sends
  back its result or refusal.
- They assume that the data began empty and that none was lost. After an older backup is restored,
  or the end of the log is lost, a gift can be granted twice, a key can be used again and a recall
  can be undone.
- They take the libraries' word for what the store's tables do, that a change is on disk when it
  returns and is dropped if it fails, and which tokens match.

## What's checked at run time
The store's library makes each claim's id. That it differs from all of that player's confirmed ones
is checked on every claim, and a repeat would panic. It's proved that no claim is saved without
passing that check. That ids differ between players rests on the library.

## What's only tested
Tests cover each of these, and no proof does:
- Requests and replies are the JSON that's described above, within the limits on their sizes, and
  `list` returns the mailings. A `null` is refused in every field but `after` (src/protocol.tests).
- A recall makes room for another mailing.
- A refused batch fits once the named players' facts are left out.
- A withdrawal makes room in a full history, even for its own `record`, and its times match in any
  time zone.
- `collect` isn't given an earlier time than `login`, so a gift can be collected as soon as it's
  listed.
- Each variable's tokens get that variable's role, and a valid token is accepted.
- A game server's replies don't give away a mailing before its date, and wrong tokens get the same
  reply whatever they resemble. How long a reply takes isn't tested.
- Acknowledged writes survive crashes and disk faults. A batch or a correction is saved whole or not
  at all, nobody is judged on half of one, and game servers can race (src/scenes/ and
  test/corrections.py).
- Data from before measures, exclusions, groups and withdrawals keeps its meaning
  (test/old_data.py), and the stats in older data are all found (test/old_stats.py).
- The first example above runs as it's shown (test/first_gift.py), and the later start refuses to
  run without its data (test/restarting.py).
- The memory setting below serves full histories (test/memory.py).
- Whole sequences of requests agree with a plain model (src/model.tests).
- The server handles the largest requests (test/largest.py), full histories
  (test/full_histories.py) and two million players (slow/millions.py).

The tests see the exit codes 0, 2 and 3. The others come from the libraries, and aren't tested here.

## Speed
With two million players of two facts each, on four cores shared with the clients, it handled about
45,000 facts or 20,000 to 35,000 logins a second, in 110 MB.

Longer histories cost more, since a login or a collection reads all of the player's facts. That
takes about 2 ms for each 10,000 facts, and other writes wait while a collection reads. At the limit
of 100,000 facts, a login can take 2 s if 1,000 mailings with eight conditions each are open, or 5 s
if those all use `latest` or `total`.

**A recall waits behind the collections that are ahead of it,** and they can still claim the gift.
Behind 500 at once on a full history, one took 27 s.

Recalled mailings cost a login nothing, which was measured with 21,000 in one group. An open one
with a `latest`, a `total` or an exclusion costs about 2 µs more if the player doesn't qualify,
since they may have claimed from it before. For a player who has ever had a fact withdrawn, that
goes for every open mailing. Withdrawing 1,000 facts takes about 20 ms.

## Memory
On a full history, each login or collection in progress holds about 35 MB if the player's and the
stats' names are 64 characters long, and about 10 MB if they're short. That's on top of what the
server itself holds. One that doesn't fit closes its connection with no reply, as it does in 64 MB.

**`STET_MEMORY=256M` serves any full history,** even beside 1,000 of the largest mailings. By hand,
it also served 99 logins at once on full histories, with ten million facts stored. Recalled mailings
stay in memory, at up to about 15 KB each, so allow more if you have thousands. Without the setting,
the limit is the container's memory, or the machine's.
