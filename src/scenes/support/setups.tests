// The mailings and players that several files of scenes begin with.
import ../../main { game, mail_ids, staff, with_server }
import ./replies { mail, mailbox_with, ok }
import ./requests { date, fact, noon, post, record }

// ## One gift

pub const gift_items = `{"potion":25,"sword":1}`

// Returns a request to post a gift for those who have reached level 30.
pub fn gift(id: Str = "gift", items: Str = gift_items, as_of: Str = date) -> Text {
  post(id, [`{"stat":"level","at_least":30}`], items, as_of)
}

pub const far_future = "2120-06-01T00:00:00Z"

// It has the gift's id, so it's accepted only if the gift wasn't posted.
pub const rival_gift = gift(items: `{"potion":26,"sword":1}`)

pub const whole_gift = mailbox_with(mail("gift", gift_items))

pub const gift_listing = `{"reply":"mailings","mailings":[{"status":"open","mailing":{"id":"gift",`
  + `"subject":"Sorry","body":"","items":{"potion":25,"sword":1},`
  + `"as_of":"2020-06-01T00:00:00.000Z","conditions":[{"stat":"level","at_least":30}]}}]}`

// Returns the fact that just wins a player the gift.
pub fn level_30(player: Str) -> Text { fact(player, "level", 30, date) }

// The gift is posted, and Ann and Bo are eligible for it.
pub fn with_gift(scenario: fn()) {
  with_server(() => {
    for player in ["ann", "bo"] { expect game(record([level_30(player)])) == ok }
    expect staff(gift()) == ok
    scenario()
  })
}

// ## Five players

// Records each fact in a request of its own, so that they arrive in this order.
pub fn record_one_by_one(facts: List<Text>) {
  for it in facts { expect game(record([it])) == ok }
}

// On June 1, Ann is at level 80, Bo at 5 and Cy at 30. Dee has no level, and Eve hasn't joined.
pub fn with_players(scenario: fn()) {
  with_server(() => {
    record_one_by_one([
      fact("ann", "level", 80, noon("05-20")),
      fact("ann", "level", 5, noon("05-01")),
      fact("ann", "level", 35, noon("05-10")),
      fact("bo", "level", 5, noon("05-01")),
      fact("bo", "level", 35, noon("06-02")),
      fact("cy", "level", 30, noon("05-15")),
      fact("cy", "level", 29, noon("05-15")),
      fact("dee", "session", 1, noon("05-03")),
      fact("eve", "session", 1, noon("06-02")),
      fact("zed", "banned", 0),  // so that a mailing can exclude the banned
    ])

    scenario()
  })
}

pub const players: List<Text> = ["ann", "bo", "cy", "dee", "eve"]

pub fn who_sees(id: Str) -> List<Text> { players.filter(player => mail_ids(player).has(id)) }

// ## A ban

// Posts 25 potions for those who have never been banned.
pub const clean = post("clean", [`{"stat":"banned","at_least":1,"exclude":true}`])

pub fn ban(player: Str, day: Str = "05-20") -> Text { fact(player, "banned", 1, noon(day)) }

// Ann, Bo and Cy are at level 8, and Cy is banned. Nothing is posted.
pub fn with_ban(scenario: fn()) {
  with_server(() => {
    record_one_by_one(["ann", "bo", "cy"].map(player => fact(player, "level", 8)) + [ban("cy")])
    scenario()
  })
}
