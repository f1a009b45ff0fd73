// Steps that several files of scenes take after a race or a failure.
import ../../main { game }
import ./replies { empty_mailbox, error_code, is_claim, ok }
import ./requests { fact, login, record }

// A write that wasn't acknowledged may still be on its way to the disk, and could land between two
// logins. Changes are saved in order, so a later one waits it out.
pub fn wait_for_earlier_writes() { expect game(record([fact("ed", "level", 1)])) == ok }

// The reply is to a `collect` of 10 of a gift's 25 potions, which raced the player's losing it.
pub fn expect_whole_gift_or_none(player: Str, reply: Str) {
  if is_claim(reply) {
    expect game(login(player)).ends_with(`"items":{"potion":15}}]}`)
  } else {
    expect error_code(reply) == "no_such_mail" and game(login(player)) == empty_mailbox
  }
}
