// These tests run the real main on a simulated network, disk and clock.
import json
import tasks
import server/scenarios {
  close, day, kill, move_clock, power_loss, set_disk_fault, start, write_bytes,
}

with scenarios

const ok = `{"reply":"ok"}`

pub const staff_token = "staff-0123456789abcdef"
pub const game_token = "game-0123456789abcdef"

// Starts the server, with the connections "staff" and "game" signed in.
pub fn with_server(scenario: fn()) {
  settings: List<Str> = [
    "--listen",
    "127.0.0.1:8090",
    "STAFF_TOKENS=sam:staff-0123456789abcdef",
    "GAME_TOKENS=eu1:game-0123456789abcdef",
  ]

  scenarios.run(main, settings: settings, () => {
    connect()
    scenario()
  })
}

fn hello(token: Str) -> Text { `{"op":"hello","token":"TOKEN"}`.replace("TOKEN", token) }

pub fn sign_in(connection: Str, token: Str) { expect send(connection, hello(token)) == ok }

fn connect() {
  sign_in("staff", staff_token)
  sign_in("game", game_token)
}

pub fn reconnect() {
  close("staff")
  close("game")
  connect()
}

pub fn restart() {
  kill()
  start([])
  reconnect()
}

pub fn lose_power() {
  power_loss()
  start([])
  reconnect()
}

// Sends a request on the named connection, which stays open. Returns the reply, which is empty if
// there wasn't one.
pub fn send(connection: Str, request: Str) -> Text {
  write_bytes(connection, "{request}\n", 10s).bytes().utf8_lossy().trim_end()
}

pub fn staff(request: Str) -> Text { send("staff", request) }

pub fn game(request: Str) -> Text { send("game", request) }

fn error_code(reply: Str) -> Text? {
  parsed = json.parse(reply) catch _ { return none }
  try parsed.at("code").as_text()
}

fn error_message(reply: Str) -> Text { json.parse(reply).at("message").text() }

fn fact_at(at: Str, player: Str, stat: Str, value: Int) -> Text {
  json.object().put("player", player).put("stat", stat).put("value", value).put("at", at).finish()
}

// Returns a request to record or withdraw facts, each of which is given as JSON.
fn batch(op: Str, facts: [Text]) -> Text {
  `{"op":"OP","facts":[FACTS]}`.replace("OP", op).replace("FACTS", facts.join(","))
}

// Returns a request that records one fact.
fn record(player: Str, stat: Str, value: Int, at: Str) -> Text {
  batch("record", [fact_at(at, player, stat, value)])
}

fn login(player: Str) -> Text {
  send("game", `{"op":"login","player":"WHO"}`.replace("WHO", player))
}

pub fn mail_ids(player: Str) -> List<Text> {
  json.parse(login(player)).at("mail").items().map(mail => mail.at("id").text())
}

// Returns a request to collect "gift", where potions stack in tens and swords don't stack.
fn collect(player: Str, free_slots: Int) -> Text {
  template = `{"op":"collect","player":"WHO","mailing":"gift","inventory":{"free_slots":SLOTS,`
    + `"stacks":{"potion":{"stack_size":10},"sword":{"stack_size":1}}}}`
  template.replace("WHO", player).replace("SLOTS", "{free_slots}")
}

// Returns a request to confirm the claim in a reply.
fn confirm(player: Str, reply: Str) -> Text {
  id = json.parse(reply).at("id").text()
  json.object().put("op", "confirm").put("player", player).put("id", id).finish()
}

// Posts the gift, which Ann and Bo are eligible for.
fn with_gift(scenario: fn()) {
  with_server(() => {
    for player in ["ann", "bo"] {
      expect send("game", record(player, "level", 30, gift_date)) == ok
    }

    expect send("staff", gift) == ok
    scenario()
  })
}

const empty_mailbox = `{"reply":"mailbox","mail":[]}`
const gift_date = "2020-06-01T00:00:00Z"

const gift = `{"op":"post","id":"gift","subject":"Sorry","items":{"potion":25,"sword":1},`
  + `"as_of":"2020-06-01T00:00:00Z","conditions":[{"stat":"level","at_least":30}]}`

const recall = `{"op":"recall","id":"gift"}`

const whole_gift = `{"reply":"mailbox","mail":[`
  + `{"id":"gift","subject":"Sorry","body":"","items":{"potion":25,"sword":1}}]}`

// Returns a request to post a mailing. Its items and its conditions are given as JSON.
fn post(id: Str, items: Str, conditions: Str = "") -> Text {
  template = `{"op":"post","id":"ID","subject":"s","items":ITEMS,`
    + `"as_of":"2026-06-01T00:00:00Z","conditions":[CONDITIONS]}`
  template.replace("ID", id).replace("ITEMS", items).replace("CONDITIONS", conditions)
}

// ## Tiered prizes

const players: List<Text> = ["ann", "bo", "cy", "dee", "eve"]
const prize = `{"potion":25}`

// Records a fact at noon on a day of 2026, such as "05-20".
fn record_on(date: Str, player: Str, stat: Str, value: Int) {
  expect send("game", record(player, stat, value, "2026-{date}T12:00:00Z")) == ok
}

// Collects from a mailing, where potions stack in tens and bows don't stack.
fn collect_from(id: Str, player: Str, free_slots: Int, connection: Str = "game") -> Text {
  send(connection, collect(player, free_slots).replace("gift", id).replace("sword", "bow"))
}

// ## Withdrawing

// Returns a fact at noon on a day of 2026, such as "05-20".
fn fact_on(date: Str, player: Str, stat: Str, value: Int) -> Text {
  fact_at("2026-{date}T12:00:00Z", player, stat, value)
}

fn withdraw(facts: [Text]) -> Text { send("game", batch("withdraw", facts)) }

fn withdrawn(count: Int) -> Text { `{"reply":"withdrawn","count":N}`.replace("N", "{count}") }

const anns_800 = fact_on("05-20", "ann", "level", 800)
const bos_800 = fact_on("05-20", "bo", "level", 800)

// Ann is at level 8, but she and Bo are reported at 800. That wins them "vet", and costs her "new".
fn with_wrong_levels(scenario: fn()) {
  with_server(() => {
    move_clock(day * 3_650)
    record_on("05-01", "ann", "level", 8)
    expect send("game", batch("record", [anns_800, bos_800])) == ok
    expect send("staff", post("vet", prize, `{"stat":"level","at_least":60}`)) == ok
    expect send("staff", post("new", prize, `{"stat":"level","measure":"latest","at_most":9}`))
      == ok
    expect mail_ids("ann") == ["vet"]
    scenario()
  })
}

fn withdraw_anns_level() {
  expect withdraw([anns_800]) == `{"reply":"withdrawn","count":1}`
  expect mail_ids("ann") == ["new"]
  expect error_code(collect_from("vet", "ann", 1)) == "no_such_mail"
  expect mail_ids("bo") == ["vet"]
  expect withdraw([anns_800]) == withdrawn(0)
}

fn withdraw_near_misses() {
  near_misses: List<Text> = [
    fact_on("05-20", "bo", "level", 801),
    fact_at("2026-05-20T12:00:01Z", "bo", "level", 800),
    fact_on("05-20", "bo", "rank", 800),
    fact_on("05-20", "zed", "level", 800),
  ]

  expect withdraw(near_misses) == withdrawn(0)
  expect mail_ids("bo") == ["vet"]
  expect withdraw([]) == withdrawn(0)
}

fn withdraw_points_in_another_zone() {
  record_on("05-10", "ann", "points", 50)
  record_on("05-10", "ann", "points", 50_000)
  record_on("05-11", "ann", "points", 60)
  exact = `{"stat":"points","measure":"total","at_least":110,"at_most":110}`
  expect send("staff", post("exact", prize, exact)) == ok
  expect mail_ids("ann") == ["new"]

  wrong = fact_at("2026-05-10T14:00:00+02:00", "ann", "points", 50_000)
  expect withdraw([wrong, wrong, fact_on("05-12", "ann", "points", 7)]) == withdrawn(1)
  restart()
  expect mail_ids("ann") == ["exact", "new"]
}

fn withdraw_all_of_bos_facts() {
  record_on("05-25", "bo", "banned", 1)
  expect send("staff", post("clean", prize, `{"stat":"banned","at_least":1,"exclude":true}`)) == ok
  expect mail_ids("bo") == ["vet"]
  expect withdraw([fact_on("05-25", "bo", "banned", 1)]) == withdrawn(1)
  expect mail_ids("bo") == ["clean", "vet"]
  expect withdraw([bos_800]) == withdrawn(1)
  expect login("bo") == empty_mailbox
  expect send("game", batch("record", [bos_800])) == ok
  expect mail_ids("bo") == ["clean", "vet"]
}

fn withdraw_wrongly() {
  level = fact_on("05-01", "ann", "level", 8)
  expect error_code(send("staff", batch("withdraw", [level]))) == "forbidden"
  for request in [
    batch("withdraw", [level, level.replace(`"value":8,`, "")]),
    batch("withdraw", List.filled(1_001, level)),
    `{"op":"withdraw","facts":null}`,
  ] {
    expect error_code(send("game", request)) == "bad_request"
    reconnect()
  }

  expect mail_ids("ann") == ["clean", "exact", "new"]
}

// test/full_histories.py goes on from here to a history of 100,000 facts.
test "after a withdrawal, mail is as if the fact had never been reported" {
  with_wrong_levels(() => {
    withdraw_anns_level()
    withdraw_near_misses()
    withdraw_points_in_another_zone()
    withdraw_all_of_bos_facts()
    withdraw_wrongly()
  })
}

test "a withdrawal matches a time to the microsecond, as a repeat does" {
  with_wrong_levels(() => {
    expect withdraw([anns_800.replace("00Z", "00.000001Z")]) == withdrawn(0)
    expect withdraw([anns_800.replace("00Z", "00.0000009Z")]) == withdrawn(1)
  })
}

test "a withdrawal leaves a claim and the rest of its gift, even if the player has no fact left" {
  is_confirmed_first = each(false, true)
  with_wrong_levels(() => {
    first = collect_from("vet", "bo", 1)
    if is_confirmed_first { expect send("game", confirm("bo", first)) == ok }
    expect withdraw([bos_800]) == withdrawn(1)

    lose_power()
    expect mail_ids("bo") == ["vet"] and login("bo").ends_with(`"items":{"potion":15}}]}`)
    if not is_confirmed_first { expect collect_from("vet", "bo", 9) == first }
    expect send("game", confirm("bo", first)) == ok
    second = collect_from("vet", "bo", 9)
    expect second.ends_with(`"items":{"potion":15}}`)
    expect send("game", confirm("bo", second)) == ok

    // Winning the gift again doesn't grant it again.
    expect error_code(collect_from("vet", "bo", 9)) == "nothing_left"
    expect send("game", batch("record", [bos_800])) == ok
    expect error_code(collect_from("vet", "bo", 9)) == "nothing_left"
  })
}

test "a claim that races a withdrawal gets the whole gift or none of it" {
  with_wrong_levels(() => {
    sign_in("other-game", game_token)
    (reply, removed) = simulate(only: [], () => {
      tasks.all(() => collect_from("vet", "bo", 1, "other-game"), () => withdraw([bos_800]))
    })

    expect removed == withdrawn(1)
    if is_claim(reply) {
      expect login("bo").ends_with(`"items":{"potion":15}}]}`)
    } else {
      expect error_code(reply) == "no_such_mail" and login("bo") == empty_mailbox
    }
  })
}

// ## Misspelled stats

const cys_ban = fact_on("05-20", "cy", "banned", 1)
const clean = post("clean", prize, `{"stat":"banned","at_least":1,"exclude":true}`)

// Ann, Bo and Cy are at level 8, and Cy is banned.
fn with_ban(scenario: fn()) {
  with_server(() => {
    move_clock(day * 3_650)
    for player in ["ann", "bo", "cy"] { record_on("05-20", player, "level", 8) }
    expect send("game", batch("record", [cys_ban])) == ok
    scenario()
  })
}

// ## Correcting

const earlier_ban = fact_on("05-19", "cy", "banned", 1)

fn correction(wrong: [Text], right: [Text]) -> Text {
  batch("withdraw", wrong).replace(`"facts"`, `"record":[` + right.join(",") + `],"facts"`)
}

// test/corrections.py has the race at its full size, and test/full_histories.py has the limit.
test "a ban can be corrected in one request, and the player stays banned" {
  with_ban(() => {
    expect send("staff", clean) == ok
    for (wrong, count) in [(cys_ban, 1), (cys_ban, 0), (earlier_ban, 1)] {
      expect send("game", correction([wrong], [earlier_ban])) == withdrawn(count)
      expect login("cy") == empty_mailbox
    }

    for request in [
      correction([earlier_ban], []).replace("[]", "null"),
      correction([earlier_ban], List.filled(1_001, cys_ban)),
      correction([earlier_ban], []).replace("withdraw", "record"),
    ] {
      expect error_code(send("game", request)) == "bad_request"
      reconnect()
    }

    expect error_code(send("staff", correction([], [cys_ban]))) == "forbidden"
    expect send("game", correction([cys_ban, earlier_ban], [])) == withdrawn(1)
    expect mail_ids("cy") == ["clean"]
  })
}

// ## Failures
// Each `simulate` here runs many times, with a crash, a power loss or a bad disk at each step.

fn is_claim(reply: Str) -> Bool { reply.starts_with(`{"reply":"claim"`) }

test "whatever fails, a withdrawal is saved whole or not at all, and kept once it's acknowledged" {
  with_gift(() => {
    reply = simulate(() => withdraw(both_levels()))

    // A later change waits out a withdrawal that's still on its way to the disk.
    reconnect()
    if reply != withdrawn(2) {
      expect send("game", record("ed", "level", 1, gift_date)) == ok
    }

    mailboxes = (login("ann"), login("bo"))
    is_saved = mailboxes == (empty_mailbox, empty_mailbox)
    expect is_saved or (reply != withdrawn(2) and mailboxes == (whole_gift, whole_gift))
    expect withdraw(both_levels()) == withdrawn(if is_saved { 0 } else { 2 })
  })
}

test "whatever fails, a correction is saved whole or not at all, and nobody is judged on half" {
  bos_ban = fact_on("05-20", "bo", "banned", 1)
  request = correction([cys_ban], [bos_ban, earlier_ban])
  with_ban(() => {
    expect send("staff", clean) == ok
    sign_in("other-game", game_token)
    (reply, collected) = simulate(() => {
      tasks.all(() => send("game", request), () => collect_from("clean", "cy", 1, "other-game"))
    })

    // A later change waits out a correction that's still on its way to the disk.
    reconnect()
    if reply != withdrawn(1) { record_on("05-20", "ed", "level", 1) }

    expect not is_claim(collected) and login("cy") == empty_mailbox
    is_saved = login("bo") == empty_mailbox
    expect is_saved or reply != withdrawn(1)
    expect send("game", request) == withdrawn(if is_saved { 0 } else { 1 })
  })
}

// A fact of Ann's that may win her "ten" or cost her it.
type Day = Int where 1 <= it <= 3
data Points { day: Day, is_penalty: Bool }
type FewPoints = List<Points> where it.size <= 3

fn points_facts(list: [Points]) -> List<Text> {
  list.map(it => fact_on("05-0{it.day}", "ann", "points", if it.is_penalty { -10 } else { 10 }))
}

test "during any correction, a player has the mail from before it or from after it" (
  stored: FewPoints,
  wrong: FewPoints,
  right: FewPoints,
) {
  with_ban(() => {
    expect send("staff", post("ten", prize, `{"stat":"points","measure":"total","at_least":10}`))
      == ok
    expect send("game", batch("record", points_facts(stored))) == ok
    sign_in("other-game", game_token)
    before = login("ann")
    request = correction(points_facts(stored.first_items(1) + wrong), points_facts(right))
    (reply, seen) = simulate(only: [], () => {
      tasks.all(() => send("other-game", request), () => List.filled_by(3, _ => login("ann")))
    })

    after = login("ann")
    expect reply.starts_with(`{"reply":"withdrawn"`)
    expect seen.all(mailbox => mailbox == before or mailbox == after)
  })
}

// The facts that won Ann and Bo the gift.
fn both_levels() -> List<Text> {
  ["ann", "bo"].map(who => fact_at(gift_date, who, "level", 30))
}

// A count of 0 tells its sender that the facts are gone, so it too has to wait for the disk.
test "whatever fails, of two game servers that withdraw the same facts, only one counts them" {
  request = batch("withdraw", both_levels())
  with_gift(() => {
    for i in 0..2 { sign_in("game-{i}", game_token) }
    replies = simulate(() => tasks.map_index(2, i => send("game-{i}", request)))

    reconnect()
    answers = replies.filter(reply => reply.starts_with(`{"reply":"withdrawn"`)).sorted()
    if answers.size == 2 { expect answers == [withdrawn(0), withdrawn(2)] }
    for answer in answers {
      expect answer == withdrawn(0) or answer == withdrawn(2)
      expect (login("ann"), login("bo")) == (empty_mailbox, empty_mailbox)
    }
  })
}
