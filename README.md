# Player reward mailboxes

A TCP server that stores one gift for millions of players. Staff post a mailing with a date and
conditions. Game servers report what players have done, ask for a player's mail at login, collect
what fits the inventory, and confirm once they've granted it. Leftovers stay in the mailbox until
staff recall them. NOTES.md has the rules.

## Running it
    stet build
    export STAFF_TOKENS=sam:staff-0123456789abcdef GAME_TOKENS=eu1:game-0123456789abcdef

Each variable is a list of `name:token` pairs, separated by commas. Make real tokens from 16 random
bytes. There's no TLS, so keep the server on a private network. The data goes in the folder that
`DATA` names, or in `data`. The very first start creates it:

    tmp/main --listen 127.0.0.1:9000

**Use `DATA_THERE=1` for every later start,** including any by a script or a service:

    DATA_THERE=1 tmp/main --listen 127.0.0.1:9000

If the folder is missing or has no data, the server then exits with 2 and creates nothing. Without
it, a mistyped `DATA`, a disk that isn't mounted or a start from the wrong folder gives you an empty
server. That has forgotten every claim, so once facts and mailings are sent again, players get their
gifts a second time.

**After an older backup is restored, or the end of the log is lost, forgotten claims can be granted
again.** The server starts on whatever data it finds. Gifts that were claimed since are back in the
players' mailboxes, and their new claims have new ids, so a game server can't tell that they're
repeats.

An older build's data opens as it is. The first start on data from before `unknown_stat` reads every
fact once, to find the stats, and listens only after that. Take a backup first if you may want to go
back, since an older build refuses the data from then on.

In another bash shell, this posts a gift and collects the part that fits in two slots:

    exec 3<> /dev/tcp/127.0.0.1/9000 4<> /dev/tcp/127.0.0.1/9000
    staff() { echo "$1" >&3; head -n 1 <&3; }
    game() { echo "$1" >&4; head -n 1 <&4; }

    staff '{"op":"hello","token":"staff-0123456789abcdef"}'
    staff '{"op":"post","id":"outage","subject":"Sorry!","items":{"potion":25},"as_of":"2026-06-01T00:00:00Z","conditions":[{"stat":"level","at_least":30}]}'
    game '{"op":"hello","token":"game-0123456789abcdef"}'
    game '{"op":"record","facts":[{"player":"ann","stat":"level","value":31,"at":"2026-05-20T18:00:00Z"}]}'
    game '{"op":"collect","player":"ann","mailing":"outage","key":"eu1-7f3a9c","inventory":{"free_slots":2,"stacks":{"potion":{"stack_size":10}}}}'
    game '{"op":"login","player":"ann"}'

The last two replies are like these:

    {"reply":"claim","id":"…","mailing":"outage","items":{"potion":20}}
    {"reply":"mailbox","unconfirmed":{"id":"…","mailing":"outage","items":{"potion":20}},"mail":[{"id":"outage","subject":"Sorry!","body":"","items":{"potion":5}}]}

## The protocol
Each request and each reply is one line of JSON. The first request has to be `hello`. A write is on
disk before its reply is sent. **A `collect` without a `key` isn't safe to send again.** Any other
request is, though a `record` and a `withdraw` of the same fact undo each other. Fields with a `?`
are optional.

| `op` | From | Fields | `reply` |
|-|-|-|-|
| `hello` | anyone | `token` | `ok` |
| `post` | staff | `id`, `subject`, `body?`, `items`, `as_of`, `conditions`, `group?` | `ok` |
| `recall` | staff | `id` | `ok` |
| `list` | staff | `after?` | `mailings`, with `mailings` and `next?` |
| `record` | game | `facts`, each with `player`, `stat`, `value` and `at` | `ok` |
| `withdraw` | game | `facts` and `record?`, each as in `record` | `withdrawn`, with `count` |
| `login` | game | `player`, `after?` | `mailbox`, with `unconfirmed?`, `mail` and `next?` |
| `collect` | game | `player`, `mailing`, `inventory`, `key?` | `claim`, with `id`, `mailing` and `items` |
| `confirm` | game | `player`, `id` | `ok` |

Times are RFC 3339. Lists come in pages of 50, in order of id. If a reply has `next`, send that as
`after` to get the following page. Only `after` may be `null`, which asks for the first page. A
`null` in any other field gets `bad_request`.

**Conditions.** A player is eligible if they have a fact dated no later than `as_of`, and pass every
condition. A mailing whose `as_of` is still to come stays hidden until then. A condition has a
`stat`, and optionally `measure`, `at_least`, `at_most`, `since` and `exclude`. It looks at the
player's facts about that stat from `since` to `as_of`, and is met if their measure is from
`at_least` to `at_most`. All bounds are included, and one that's left out is no bound.

| `measure` | What has to be in the range | With no facts |
|-|-|-|
| `any`, the default | the value of any one of the facts | not met |
| `latest` | the value with the latest time, or the highest of several at that time | not met |
| `total` | the exact sum of the values, in which a repeated fact counts once | 0 |

A player passes a condition by meeting it. With `"exclude":true`, those who meet it are left out,
and all others pass. An empty range of values or times gets `impossible`, even in an exclusion.
`list` leaves out a `measure` or an `exclude` that has its default.

| For players who | Write |
|-|-|
| had ever reached level 30 | `{"stat":"level","at_least":30}` |
| played on the day of an outage | `{"stat":"session","since":"2026-05-31T00:00:00Z"}` |
| finished an event in the top 100 | `{"stat":"cup_rank","measure":"latest","at_most":100}` |
| earned 1,000 points since May 1 | `{"stat":"points","measure":"total","at_least":1000,"since":"2026-05-01T00:00:00Z"}` |
| weren't banned on the date | `{"stat":"banned","measure":"latest","at_least":1,"exclude":true}` |
| had never been banned | `{"stat":"banned","at_least":1,"exclude":true}` |

Report `points` as each amount that's earned, and `banned` as 1 for a ban and 0 when it's lifted.

**Misspelled stats.** A new mailing gets `unknown_stat` if an exclusion, or a `total` whose range
includes 0, names a stat that has never been recorded. That error also has `stats`, which lists
those stats once each, in order of name. It comes after `impossible` and before `too_many_open`. A
stat has been recorded once any player's fact about it has been stored, whatever its date, even if
it was withdrawn later. Other conditions aren't checked, so a prize can be posted before its event.

**Only the spelling is checked.** The wrong stat or the wrong range is still accepted, and so is a
typo that a game server has recorded too. A game that has banned nobody must first record a `banned`
of 0, for any player. Use a made-up one, since a fact makes a player eligible for gifts, and an
exclusion with no `at_least` leaves out a player with a 0 too.

**Late facts.** Until a player's first claim on a mailing, `login` and `collect` judge them by the
facts that are stored at that moment. So a late report can cost them a gift that they've seen, if it
has a `latest`, a `total` or an exclusion. From the first claim on, confirmed or not, the rest of
the gift stays until it's collected or recalled.

**Correcting a fact.** `withdraw` removes each listed fact that its player has with the same stat,
time and value, in whatever time zone it's written. It passes over the others. `count` is how many
this request removed, with one that's listed twice counted once, so a low count can mean a mistyped
fact. It's also 0 when you repeat a withdrawal that was saved, even if you never got its reply.

To correct a fact, withdraw the wrong one, and put the right one in the same request's `record`:

    {"op":"withdraw","facts":[{"player":"ann","stat":"level","value":800,"at":"2026-05-20T12:00:00Z"}],"record":[{"player":"ann","stat":"level","value":8,"at":"2026-05-20T12:00:00Z"}]}

That withdraws and then records, as one step, and gets `{"reply":"withdrawn","count":1}`. The count
is of the withdrawal alone. A fact in both lists ends up stored, so a repeat counts it. Don't use
two requests, since a player who calls between them is judged with neither fact, and keeps any gift
that they begin.

**Resending an old batch brings the wrong fact back,** since a withdrawn fact is recorded like any
new one. Take it out of every queue or log that might be sent again, and wait for any `record` that
has it to be answered, before you withdraw it.

The player's mail is then as if the fact had never been reported, even for mailings that are already
posted. A gift that it won them leaves their mailbox, and one that it cost them comes back. **But a
withdrawal undoes no claim.** An unconfirmed claim is still repeated, the rest of a gift that
they've claimed from stays, and a group that they've claimed from stays settled.

**Groups.** A player can claim from only one mailing of a `group`, which is a name that has nothing
to do with mailing ids. Until they do, `login` shows each one that they qualify for, so a group can
also offer a choice of gifts. Each entry in `mail` has `id`, `subject`, `body`, `items` and
`group?`, so that the game can warn them before they choose.

The first claim, confirmed or not, settles the group for good. Its other mailings leave that
player's mailbox, and get `no_such_mail`. That includes those posted later, and stays so if the
chosen one is recalled, so give each event a new group.

For level bands, post one mailing for each. The group stops a late fact from winning a player a
second band:

    {"op":"post","id":"low","group":"june-tier",…,"conditions":[{"stat":"level","measure":"latest","at_most":29}]}
    {"op":"post","id":"mid","group":"june-tier",…,"conditions":[{"stat":"level","measure":"latest","at_least":30,"at_most":59}]}
    {"op":"post","id":"top","group":"june-tier",…,"conditions":[{"stat":"level","measure":"latest","at_least":60}]}

**Reposting.** A post with an id that's in use changes nothing. It gets the first of these that
applies:
1. `id_in_use`, if it differs in anything but the order of its items. Spelling out a default is no
   difference.
2. `recalled`, if the mailing has been recalled. It stays recalled.
3. `order_differs`, if its items are in another order. The gift is already posted, in its first
   order, so don't send it again under another id.
4. `ok`.

**Inventories.** An inventory has `free_slots` and `stacks`, which gives each item's `stack_size`,
and optionally the `room` that's left in its partly used stacks. Items take the free slots in the
mailing's order. One that isn't listed stays in the mailbox. For a currency that takes no slot, give
a large `room`.

**Granting exactly once.** A player has at most one unconfirmed claim. Until it's confirmed, `login`
shows it, and `collect` returns it whatever mailing or inventory is sent. So a game server should:
1. Send `collect` with a new `key`, and keep that key for its retries.
2. Add the claim's items and save its id in one transaction, unless it has saved that id before.
3. Send `confirm`.

**Keys.** A key is a name that the game server makes up. Use random ones, since all game servers
share a player's keys. A key is used, for that player and for good, once a `collect` with it is
answered with a claim, new or repeated. A refusal doesn't use it, so a late copy of a refused
request may still make a claim. An unconfirmed claim is returned whatever the key. Otherwise a used
key gets `key_used` and changes nothing, whatever the mailing or inventory.

Without a key, a copy that arrives after its claim was confirmed makes a new claim on the leftovers,
for slots that may have been filled since.

**Errors** are `{"reply":"error","code":"…","message":"…"}`. The codes in src/refusal.stet mean that
nothing changed. After `unavailable` or no reply, a write may have been saved, so send it again.
`unauthorized`, `bad_request`, `too_long` and `busy` close the connection.

**Full histories.** A batch that would take anyone past the limit on facts is refused whole, with
`history_full`. That error also has `players`, which lists just those players, once each, in order
of id. Send the batch again without their facts. A fact that's already stored, or repeated within
the batch, counts once. A withdrawn fact doesn't count, so withdrawing one makes room for another,
such as a ban. For a `withdraw` with a `record`, the limit applies to the result. If that's refused,
it withdraws nothing, so send it again with those players left out of both lists.

**Limits.** Names are 1 to 64 printable ASCII characters with no spaces. A mailing has a subject of
up to 256 bytes, a body of up to 4,096, up to 8 conditions, and 1 to 64 items with counts up to
10^12. There can be 1,000 mailings that aren't recalled, 100,000 facts for each player, 1,000 facts
in each list of a request, and 1 MiB in a line.

## What's proved
A gift is *offered* to a player if it isn't recalled, its date has come, they haven't claimed from
another mailing of its group, and either their stored facts qualify them or they've claimed from it
before.

Of every change that the server can save (src/state/safeguards.stet):
- A player's claims on a mailing never add up to more than it granted. What's left for them goes
  down only by what a new claim holds, and never goes back up. No claim is empty.
- A claim keeps its id and contents until it's confirmed. Only a claim that was made can be
  confirmed, and it stays confirmed.
- A key that's used stays used.
- A mailing never changes, even in the order of its items. A recall is never undone, and no claim is
  made after one.
- No new mailing has an exclusion, or a total whose range includes 0, on a stat that hasn't been
  recorded. A stat that's recorded stays so.
- A player never claims from two mailings of one group, and only a claim settles a group.
- A gift that a player has claimed from stays offered until it's recalled, whatever is reported or
  withdrawn, so long as the clock isn't set back.
- A new claim is on a gift that's offered to the player.
- A stat counts as recorded only once a fact about it is stored, and each new fact's stat does.
  Finding the stats of an older build's facts is only tested.

The rules behind all but the last two are also checked as the server runs, before each change is
saved.

Of each request (src/state/, src/inventory.stet and src/eligibility.stet):
- **`post`** succeeds only if the mailing is then open just as it was given, with its items in that
  order. A repost gets the answer that's listed above. A new mailing is refused just when a
  condition has an empty range, it has unknown stats, or 1,000 are open. `unknown_stat` names
  exactly those stats, once each and in order. A repost or a refused post changes nothing.
- **`recall`** succeeds for any mailing that exists, and leaves it recalled. Neither it nor `post`
  touches anything else.
- **`record`** stores every fact in the batch, and no other. It's refused just when its new facts
  would take a player past 100,000. It then changes nothing, and names exactly those players, once
  each and in order.
- **`withdraw`** removes every stored fact that it lists, and no other. Its count is how many fewer
  facts are then stored. It changes no mailing, claim or settled group. It then stores its `record`
  just as that request would, and if that's refused, nothing changes.
- **`login`** shows the unconfirmed claim, and exactly the gifts that are offered to the player and
  have something left, each with its group and just what's left. Its pages are in order, and skip
  and repeat nothing.
- **`collect`** returns the unconfirmed claim if there is one, and changes nothing but its key.
  Otherwise it makes a claim just when it has no used key, the gift is offered to the player and
  some of what's left has room, and gives the right refusal if not. A mailing whose date is still to
  come gets the same refusal as a missing one. A new claim settles its mailing's group, and a
  refusal settles nothing.
- Every answer with a claim uses the request's key, for that player alone, and a refusal uses none.
  So one player's key never makes two claims.
- A new claim fits the inventory, and what's left of the gift goes down by just what the claim
  holds. It leaves a listed item behind only if its stacks are full and no slot is free. Free slots
  go to the items in the mailing's order.
- **`confirm`** ends the unconfirmed claim if it has that id. Any other id changes nothing, and is
  accepted only if that player confirmed it before.
- Neither `collect` nor `confirm` changes anything of another player's.
- Who qualifies is just as the measures and exclusions above say. A total can't overflow, and counts
  each stored fact once.
- If a condition is one that `unknown_stat` doesn't check, nobody qualifies without a fact about its
  stat. So an unrecorded stat there can hold a gift back, but never gives it away.
- Neither the order of the facts, nor those dated after a mailing's date, make a difference to who
  qualifies. Adding facts disqualifies nobody from a mailing whose conditions use only `any` and
  exclude nobody.

Of who may do what (src/access.stet, src/talk.stet, src/commands.stet and src/main.stet):
- A request runs only on a connection that has signed in, and only in its token's role.
- Only staff post, recall and list. Only game servers record, withdraw, log in, collect and confirm.
- A request runs with its own fields, and a login with the server's time, in whole milliseconds.
- A request makes at most one change, or else reads one version of the data.
- A write from the right role always reaches the store, and gets `ok`, a count or a claim only after
  the store has said that it's saved.

**Where the proofs stop.**
- They begin at a parsed request, and end before the reply is written as JSON.
- What's proved of each request is proved of the function that carries it out, if it doesn't panic.
  It's only tested that the server really calls that function, on the latest saved data, and sends
  back its result or refusal.
- They assume that the data began empty and that none was lost. After an older backup is restored,
  or the end of the log is lost, a gift can be granted twice, a key can be used again and a recall
  can be undone.
- They take the libraries' word for what the store's tables do, that a change is on disk when it
  returns and is dropped if it fails, and which tokens match.

## What's checked at run time
The store's library makes each claim's id. That it differs from all of that player's confirmed ones
is checked on every claim, and a repeat would panic. It's proved that no claim is saved without
passing that check. That ids differ between players rests on the library.

## What's only tested
- The JSON of requests and replies, the limits on their sizes, and that a recall makes room for
  another mailing.
- That a refused batch fits once the named players' facts are left out.
- That a withdrawal makes room in a full history, even for its own `record`, and that its times
  match in any time zone.
- That a `null` is refused in every field but `after` (src/protocol.tests).
- What `list` returns.
- That `collect` isn't given an earlier time than `login`, so that a gift can be collected as soon
  as it's listed.
- That each variable's tokens get that variable's role, and that a valid token is accepted.
- That a game server's replies don't give away a mailing before its date, and that wrong tokens get
  the same reply whatever they resemble. How long a reply takes isn't tested.
- That acknowledged writes survive crashes and disk faults, that a batch or a correction is saved
  whole or not at all, that nobody is judged on half of one, and that game servers can race
  (src/scenes/ and test/corrections.py).
- That data from before measures, exclusions, groups and withdrawals keeps its meaning
  (test/old_data.py), and that the stats in older data are all found (test/old_stats.py).
- That the later start above refuses to run without its data (test/restarting.py).
- That the memory setting below serves full histories (test/memory.py).
- Whole sequences of requests, against a plain model (src/model.tests).
- The largest requests (test/largest.py), full histories (test/full_histories.py), and two million
  players (slow/millions.py).

## Speed
With two million players of two facts each, on four cores shared with the clients, it handled about
45,000 facts or 20,000 to 35,000 logins a second, in 110 MB.

Longer histories cost more, since a login or a collection reads all of the player's facts. That
takes about 2 ms for each 10,000 facts, and other writes wait while a collection reads. At the limit
of 100,000 facts, a login can take 2 s if 1,000 mailings with eight conditions each are open, or 5 s
if those all use `latest` or `total`.

Recalled mailings cost a login nothing, which was measured with 21,000 in one group. An open one
with a `latest`, a `total` or an exclusion costs about 2 µs more if the player doesn't qualify,
since they may have claimed from it before. For a player who has ever had a fact withdrawn, that
goes for every open mailing. Withdrawing 1,000 facts takes about 20 ms.

The first start on an older build's data takes about a second for each million facts.

## Memory
On a full history, each login or collection in progress holds about 35 MB if the player's and the
stats' names are 64 characters long, and about 10 MB if they're short. That's on top of what the
server itself holds. One that doesn't fit closes its connection with no reply, as it does in 64 MB.

**`STET_MEMORY=256M` serves any full history,** even beside 1,000 of the largest mailings. By hand,
it also served 99 logins at once on full histories, with ten million facts stored. Recalled mailings
stay in memory, at up to about 15 KB each, so allow more if you have thousands. Without the setting,
the limit is the container's memory, or the machine's.
