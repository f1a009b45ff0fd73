// Who a mailing's conditions let in, and which conditions are refused.
import server/scenarios { day, move_clock }
import ../main { game, mail_ids, restart, staff, with_server }
import ./support/replies {
  empty_mailbox, error_code, mail, mailbox_with, no_mailings, ok, withdrawn,
}
import ./support/requests { date, fact, list, login, noon, post, potions, record, withdraw }
import ./support/setups {
  ban, clean, gift, record_one_by_one, who_sees, whole_gift, with_ban, with_players,
}

with scenarios

test "the mailing's date decides who gets it, however much later they log in" {
  with_server(() => {
    record_one_by_one([
      fact("ann", "level", 30, "2020-06-01T02:00:00+02:00"),
      fact("bo", "level", 29, "2020-05-01T00:00:00Z"),
      fact("bo", "level", 30, "2020-06-01T00:00:00.000001Z"),
    ])

    expect staff(gift()) == ok
    for _ in 0..2 {
      expect game(login("ann")) == whole_gift
      expect game(login("bo")) == empty_mailbox
      expect game(login("stranger")) == empty_mailbox
      move_clock(day * 3_650)
    }
  })
}

test "a bound that's left out is no bound" {
  with_server(() => {
    record_one_by_one([fact("bo", "rank", 4_000), fact("ann", "rank", 7)])
    expect staff(post("cup", [`{"stat":"rank","at_most":100}`])) == ok
    expect mail_ids("ann") == ["cup"] and game(login("bo")) == empty_mailbox
    expect staff(post("entrant", [`{"stat":"rank"}`])) == ok
    expect mail_ids("bo") == ["entrant"]
  })
}

// ## Exclusions

// Ann's ban was lifted, Cy's stands, and Bo's came after the date.
fn with_bans(scenario: fn()) {
  with_players(() => {
    lifted = fact("ann", "banned", 0, noon("05-06"))
    record_one_by_one([ban("ann", "05-05"), lifted, ban("cy", "05-25"), ban("bo", "06-02")])
    scenario()
  })
}

test "an exclusion by the latest value leaves out those whose ban stood on the date" {
  with_bans(() => {
    not_banned = `{"stat":"banned","measure":"latest","at_least":1,"exclude":true}`
    expect staff(post("unbanned", [not_banned])) == ok
    expect who_sees("unbanned") == ["ann", "bo", "dee"]
    expect game(login("ann")) == mailbox_with(mail("unbanned", potions(25)))
  })
}

test "an exclusion by any value leaves out those who had ever been banned" {
  with_bans(() => {
    expect staff(clean) == ok
    expect who_sees("clean") == ["bo", "dee"]
  })
}

// ## Totals

// Posts a prize for a total of points within the bounds. Ann has 500 from before May 10
// and 100 from then on, and Dee has twice the largest value.
fn expect_total_lets_in(bounds: Str, wanted: List<Text>) {
  with_players(() => {
    record_one_by_one([
      fact("ann", "points", 500, noon("05-01")),
      fact("ann", "points", 60, noon("05-10")),
      fact("ann", "points", 60, noon("05-10")),
      fact("ann", "points", 50, noon("05-11")),
      fact("ann", "points", -10, date),
      fact("dee", "points", Int.max_value(), noon("05-01")),
      fact("dee", "points", Int.max_value(), noon("05-02")),
    ])

    expect staff(post("prize", [`{"stat":"points","measure":"total",` + bounds + "}"])) == ok
    expect who_sees("prize") == wanted
  })
}

test "a total adds up each fact from `since` to the date once" {
  expect_total_lets_in(`"since":"2020-05-10T12:00:00Z","at_least":100,"at_most":100`, ["ann"])
}

test "a total of no facts is 0, for a player who had joined" {
  expect_total_lets_in(`"at_most":0`, ["bo", "cy"])
}

test "a total can pass the largest value" {
  expect_total_lets_in(`"at_least":9223372036854775807`, ["dee"])
}

// ## Empty ranges

test "a condition that nobody could meet is refused, though one value at one time will do" {
  bound = each(`"at_most":29`, `"since":"2020-06-01T00:00:01Z"`)
  empty = `{"stat":"level","at_least":30,` + bound + "}"
  narrowest = `{"stat":"level","at_least":30,"at_most":30,"since":"2020-06-01T00:00:00Z"}`
  with_server(() => {
    expect error_code(staff(post("gift", [empty]))) == "impossible"
    expect staff(post("gift", [narrowest])) == ok
  })
}

// The stat has never been recorded, so this also shows that `impossible` comes first.
test "an empty range is impossible with any measure, and in an exclusion too" {
  measure = each("", `"measure":"any",`, `"measure":"latest",`, `"measure":"total",`)
  range = each(`"at_least":5,"at_most":4`, `"since":"2020-06-01T00:00:01Z"`)
  condition = `{"stat":"level",` + measure + range + each(`,"exclude":false}`, `,"exclude":true}`)
  with_server(() => {
    expect error_code(staff(post("empty", [condition]))) == "impossible"
  })
}

// ## Misspelled stats

const misspelled = clean.replace("banned", "baned")
const has_won = `{"stat":"wins","measure":"total","at_least":1}`

// No player has a fact about any of its stats.
const frugal = post("frugal", [
  `{"stat":"spent","measure":"total","at_most":100}`,
  `{"stat":"cheat","exclude":true}`,
  `{"stat":"spent","at_least":500,"exclude":true}`,
  has_won,
])

fn expect_unknown(request: Str, stats: Str) {
  reply = staff(request)
  expect error_code(reply) == "unknown_stat" and reply.ends_with(`"stats":` + stats + "}")
}

test "a misspelled exclusion is refused, and its id is left for the right one" {
  with_ban(() => {
    expect_unknown(misspelled, `["baned"]`)
    expect staff(list()) == no_mailings
    expect staff(clean) == ok
    expect mail_ids("ann") == ["clean"] and game(login("cy")) == empty_mailbox
  })
}

test "a misspelled repost is told that its id is in use" {
  with_ban(() => {
    expect staff(clean) == ok
    expect error_code(staff(misspelled)) == "id_in_use"
  })
}

test "the refusal names each unknown stat that could let everyone in, once and in order" {
  with_ban(() => expect_unknown(frugal, `["cheat","spent"]`))
}

test "a prize can be posted before its stat is recorded" {
  with_ban(() => {
    expect staff(post("cup", [has_won])) == ok
    expect game(login("ann")) == empty_mailbox
  })
}

test "a stat is known for good once it's recorded, whatever its date, and even if it's withdrawn" {
  later = "2030-01-01T00:00:00Z"
  zeds: List<Text> = [fact("zed", "cheat", 0, later), fact("zed", "spent", 5, later)]
  with_ban(() => {
    expect error_code(staff(frugal)) == "unknown_stat"
    expect game(record(zeds)) == ok
    expect game(withdraw(zeds)) == withdrawn(2)

    restart()
    expect staff(frugal) == ok
    expect game(login("ann")) == empty_mailbox
  })
}
