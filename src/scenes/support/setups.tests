// The mailings and players that several files of scenes begin with.
import ../../main { game, staff, with_server }
import ./replies { mail, mailbox_with, ok }
import ./requests { date, fact, post, record }

// ## One gift

pub const gift_items = `{"potion":25,"sword":1}`

// Returns a request to post a gift for those who have reached level 30.
pub fn gift(id: Str = "gift", items: Str = gift_items, as_of: Str = date) -> Text {
  post(id, [`{"stat":"level","at_least":30}`], items, as_of)
}

// It has the gift's id, so it's accepted only if the gift wasn't posted.
pub const rival_gift = gift(items: `{"potion":26,"sword":1}`)

pub const whole_gift = mailbox_with(mail("gift", gift_items))

pub const gift_listing = `{"reply":"mailings","mailings":[{"status":"open","mailing":{"id":"gift",`
  + `"subject":"Sorry","body":"","items":{"potion":25,"sword":1},`
  + `"as_of":"2020-06-01T00:00:00.000Z","conditions":[{"stat":"level","at_least":30}]}}]}`

// Returns the fact that just wins a player the gift.
pub fn level_30(player: Str) -> Text { fact(player, "level", 30, date) }

// The gift is posted, and Ann and Bo are eligible for it.
pub fn with_gift(scenario: fn()) {
  with_server(() => {
    for player in ["ann", "bo"] { expect game(record([level_30(player)])) == ok }
    expect staff(gift()) == ok
    scenario()
  })
}
