// Groups of mailings, as level bands and as a choice of gifts.
import json
import tasks
import server/scenarios { set_disk_fault }
import ../main {
  game, game_token, lose_power, mail_ids, reconnect, send, sign_in, staff, with_server,
}
import ./support/replies {
  empty_mailbox, error_code, is_claim, is_claim_of, ok, shows_unconfirmed, withdrawn,
}
import ./support/requests {
  collect, confirm, fact, login, noon, post, potions, recall, record, withdraw,
}
import ./support/setups { players, record_one_by_one, with_players }

with scenarios

// ## Level bands

// Ann is in the top band, Bo in the low one and Cy in the middle one.
fn with_bands(scenario: fn()) {
  with_players(() => {
    for (id, bounds) in [
      ("low", `"at_most":29`),
      ("mid", `"at_least":30,"at_most":59`),
      ("top", `"at_least":60`),
    ] {
      condition = `{"stat":"level","measure":"latest",` + bounds + "}"
      expect staff(post(id, [condition], group: "tier")) == ok
    }

    scenario()
  })
}

const bo_reaches_mid = record([fact("bo", "level", 31, noon("05-30"))])
const bo_reaches_top = record([fact("bo", "level", 60, noon("05-31"))])

test "each player is in the band of their latest level by the date" {
  with_bands(() => {
    expect players.map(mail_ids) == [["top"], ["low"], ["mid"], [], []]
    expect game(login("ann")).ends_with(`"items":{"potion":25},"group":"tier"}]}`)
  })
}

test "a late fact can cost a player a gift that they've only seen, or had no room for" {
  with_bands(() => {
    expect mail_ids("bo") == ["low"]
    expect error_code(game(collect("bo", "low", free_slots: 0))) == "no_room"
    expect game(bo_reaches_mid) == ok
    expect mail_ids("bo") == ["mid"]
    expect error_code(game(collect("bo", "low"))) == "no_such_mail"
  })
}

// Bo claims 10 potions from the middle band, and a late fact then puts him in the top one. The
// scenario is given his claim, which is unconfirmed.
fn with_band_begun(scenario: fn(Str)) {
  with_bands(() => {
    expect game(bo_reaches_mid) == ok
    first = game(collect("bo", "mid"))
    expect is_claim_of(first, "mid", potions(10))
    expect game(bo_reaches_top) == ok
    lose_power()
    scenario(first)
  })
}

test "an unconfirmed claim keeps a player in their band, whatever is reported later" {
  with_band_begun(first => {
    expect shows_unconfirmed(game(login("bo")), first)
    expect mail_ids("bo") == ["mid"] and game(login("bo")).contains(`"items":{"potion":15}`)
    expect game(collect("bo", "top")) == first
  })
}

test "a player can finish the band that they began, and never gets another" {
  with_band_begun(first => {
    expect game(confirm("bo", first)) == ok
    expect error_code(game(collect("bo", "top"))) == "no_such_mail"

    second = game(collect("bo", "mid", free_slots: 2))
    expect is_claim_of(second, "mid", potions(15))
    expect game(confirm("bo", second)) == ok
    expect error_code(game(collect("bo", "mid"))) == "nothing_left"
    expect error_code(game(collect("bo", "top"))) == "no_such_mail"
    expect game(login("bo")) == empty_mailbox
  })
}

test "a withdrawal doesn't reopen a group that the player has claimed from" {
  levels: List<Text> = [fact("ann", "level", 80), fact("cy", "level", 30, noon("05-15"))]
  with_bands(() => {
    expect game(confirm("ann", game(collect("ann", "top")))) == ok
    expect game(withdraw(levels)) == withdrawn(2)
    expect mail_ids("ann") == ["top"] and mail_ids("cy") == ["low"]
    expect error_code(game(collect("ann", "mid"))) == "no_such_mail"
  })
}

// ## A choice of gifts

const one_sword = `{"sword":1}`

fn post_choice() {
  expect staff(post("pick-a", group: "pick")) == ok
  expect staff(post("pick-b", items: `{"sword":2}`, group: "pick")) == ok
}

test "a player's first claim settles their choice, and leaves their other groups alone" {
  with_bands(() => {
    post_choice()
    expect mail_ids("ann") == ["pick-a", "pick-b", "top"]
    made = game(collect("ann", "pick-b"))
    expect is_claim_of(made, "pick-b", one_sword)
    expect game(confirm("ann", made)) == ok
    expect mail_ids("ann") == ["pick-b", "top"] and game(login("ann")).contains(one_sword)
  })
}

test "a choice stays settled if its mailing is recalled, or another joins the group" {
  with_bands(() => {
    post_choice()
    expect game(confirm("ann", game(collect("ann", "pick-b")))) == ok
    expect staff(recall("pick-b")) == ok
    expect staff(post("pick-c", as_of: "2020-07-01T00:00:00Z", group: "pick")) == ok
    expect mail_ids("ann") == ["top"]
    expect mail_ids("dee") == ["pick-a", "pick-c"] and mail_ids("eve") == ["pick-c"]
  })
}

// ## Failures

// This has a setup of its own, since `with_players` leaves it fewer points at which to fail.
test "whatever fails, two game servers that race to choose for a player get one gift of the group" {
  ids: List<Text> = ["pick-a", "pick-b"]
  with_server(() => {
    record_one_by_one([fact("bo", "rank", 4_000), fact("ann", "rank", 7)])
    post_choice()
    for id in ids { sign_in(id, game_token) }
    replies = simulate(() => tasks.map(ids, id => send(id, collect("ann", id))))

    reconnect()
    kept = game(collect("ann", "pick-a"))
    expect replies.filter(is_claim).all(reply => reply == kept)
    expect game(confirm("ann", kept)) == ok

    chosen = json.parse(kept).at("mailing").text()
    expect mail_ids("ann") == [chosen] and mail_ids("bo") == ids
    for id in ids {
      if id != chosen {
        expect error_code(game(collect("ann", id))) == "no_such_mail"
      }
    }
  })
}

test "a claim that can't be saved doesn't settle its group" {
  with_players(() => {
    post_choice()
    set_disk_fault(:full)
    expect error_code(game(collect("ann", "pick-a"))) == "unavailable"
    expect mail_ids("ann") == ["pick-a", "pick-b"]

    set_disk_fault(:ok)
    expect is_claim_of(game(collect("ann", "pick-b")), "pick-b", one_sword)
    expect mail_ids("ann") == ["pick-b"]
  })
}
