// Posting a mailing, posting it again and listing it.
import tasks
import server/scenarios { write_bytes }
import ../main {
  game, lose_power, mail_ids, reconnect, send, sign_in, staff, staff_token, with_server,
}
import ./support/replies {
  error_code, error_message, is_claim_of, no_mailings, ok, shows_unconfirmed,
}
import ./support/requests { collect, list, login, post, potions, recall, with_member }
import ./support/setups { gift, gift_items, gift_listing, rival_gift, with_gift }

with scenarios

const sword_first = `{"sword":1,"potion":25}`
const two_swords = `{"sword":2,"potion":25}`

// ## Reposting

test "a mailing can be posted again, but never changed, even after a power failure" {
  with_server(() => {
    expect staff(gift()) == ok
    lose_power()
    expect error_code(staff(rival_gift)) == "id_in_use"
    expect staff(gift()) == ok
  })
}

test "a repost with other items says how they differ, and changes nothing" {
  with_gift(() => {
    expect staff(gift()) == ok
    reordered = staff(gift(items: sword_first))
    expect error_code(reordered) == "order_differs"
    expect error_message(reordered).contains("already posted, with its items in their first order")
    expect error_code(staff(gift(items: two_swords))) == "id_in_use"
    expect is_claim_of(game(collect("ann", "gift")), "gift", potions(10))

    lose_power()
    expect staff(gift()) == ok
    expect staff(gift(items: sword_first)) == reordered
  })
}

test "a repost of a recalled mailing says so, and changes nothing" {
  with_gift(() => {
    expect staff(post("other")) == ok
    made = game(collect("ann", "gift"))
    expect staff(recall("gift")) == ok
    for items in [gift_items, sword_first] {
      reply = staff(gift(items: items))
      expect error_code(reply) == "recalled" and error_message(reply).contains("stays recalled")
    }

    expect error_code(staff(gift(items: two_swords))) == "id_in_use"
    expect staff(list()).starts_with(gift_listing.replace("open", "recalled").trim_suffix("]}"))
    expect shows_unconfirmed(game(login("ann")), made)
    expect mail_ids("bo") == ["other"]
  })
}

const high_level = `{"stat":"level","measure":"latest","at_least":60}`
const top = post("top", [high_level], group: "tier")

test "a repost may spell out a default" {
  with_server(() => {
    expect staff(top) == ok
    expect staff(post("top", [with_member(high_level, "exclude", "false")], group: "tier")) == ok
  })
}

test "a repost can't change a group, a measure or an exclusion" {
  changed = each(
    post("top", [high_level]),
    post("top", [high_level], group: "pick"),
    post("top", [high_level.replace("latest", "any")], group: "tier"),
    post("top", [with_member(high_level, "exclude", "true")], group: "tier"),
  )
  with_gift(() => {
    expect staff(top) == ok
    listed = staff(list())
    expect error_code(staff(changed)) == "id_in_use"
    expect staff(list()) == listed
  })
}

// ## Listing

test "the list has a mailing's group, and its measure and exclusion unless they're the defaults" {
  with_gift(() => {
    expect staff(top) == ok
    expect staff(post("low", [`{"stat":"level","at_least":1,"exclude":true}`])) == ok
    listed = staff(list())
    expect listed.contains(`[{"stat":"level","measure":"latest","at_least":60}],"group":"tier"}`)
    expect listed.contains(`[{"stat":"level","at_least":1,"exclude":true}]}`)
  })
}

// ## Malformed posts

fn expect_bad_field(request: Str, field: Str) {
  reply = staff(request)
  expect error_code(reply) == "bad_request" and error_message(reply).contains(field)
  reconnect()
  expect staff(`{"op":"list","after":null}`) == no_mailings
}

test "a malformed request closes the connection, and the lines after it aren't run" {
  bad_line = each(
    "hello",
    `{"op":"dance"}`,
    gift(items: potions(0)),
    gift(items: potions(1_000_000_000_001)),
    gift(items: `{"potion":25,"potion":1}`),
    gift(items: `{"potion":25,"long sword":1}`),
    gift(items: `{}`),
    gift(as_of: "2020-06-31T00:00:00Z"),
    post("gift", [`{"stat":"level","at_leest":30}`]),
    post("gift").replace(`,"conditions":[]`, ""),
  )
  with_server(() => {
    reply = write_bytes("staff", "{bad_line}\n{gift()}\n", 1s)
    expect error_code(reply.bytes().utf8_lossy()) == "bad_request"
    expect reply.is_closed()
    reconnect()
    expect staff(rival_gift) == ok
  })
}

test "a bound that's null is refused by name" {
  (field, condition) = each(
    ("at_most", `{"stat":"rank","at_most":null}`),
    ("at_least", `{"stat":"rank","at_least":null,"at_most":100}`),
    ("since", `{"stat":"rank","since":null}`),
  )
  with_server(() => expect_bad_field(post("cup", [condition]), field))
}

test "a malformed measure or exclusion is refused by name" {
  (field, value) = each(
    ("measure", `"last"`),
    ("measure", `"any_one"`),
    ("measure", "null"),
    ("measure", "1"),
    ("measure", `{"latest":[]}`),
    ("exclude", "null"),
    ("exclude", "1"),
    ("exclude", `"true"`),
  )
  condition = with_member(`{"stat":"level"}`, field, value)
  with_server(() => expect_bad_field(post("new", [condition]), field))
}

test "a malformed group is refused by name" {
  request = with_member(post("new"), "group", each("null", `""`, `"two words"`, "1"))
  with_server(() => expect_bad_field(request, "group"))
}

test "an exclusion counts toward the eight conditions" {
  eight: List<Text> = List.filled(8, `{"stat":"level"}`)
  with_server(() => {
    expect staff(post("eight", eight)) == ok
    reply = staff(post("nine", eight + [`{"stat":"banned","exclude":true}`]))
    expect error_code(reply) == "bad_request" and error_message(reply).contains("at most 8")
  })
}

// ## Failures

test "whatever fails, a mailing that was acknowledged is kept" {
  with_server(() => {
    posted = simulate(() => staff(gift()))

    reconnect()
    listed = staff(list())
    expect listed == gift_listing or (posted != ok and listed == no_mailings)
  })
}

// Staff won't send a gift again once they're told that it's posted, in either order.
test "whatever fails, two staff who post one gift in two orders are told the truth" {
  orders = [gift_items, sword_first]
  with_server(() => {
    for i in 0..2 { sign_in("staff-{i}", staff_token) }
    replies = simulate(() => tasks.map_index(2, i => send("staff-{i}", gift(items: orders[i]))))

    reconnect()
    listed = staff(list())
    for i, reply in replies {
      if reply == ok { expect listed.contains(orders[i]) }
      if error_code(reply) == "order_differs" { expect listed.contains(orders[1 - i]) }
    }
  })
}
