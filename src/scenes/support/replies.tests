// The replies that tests expect, and ways to read one.
import json

pub const ok = `{"reply":"ok"}`
pub const empty_mailbox = `{"reply":"mailbox","mail":[]}`
pub const no_mailings = `{"reply":"mailings","mailings":[]}`

pub fn withdrawn(count: Int) -> Text {
  json.object().put("reply", "withdrawn").put("count", count).finish()
}

// Returns one entry of a mailbox, for a mailing that's in no group.
pub fn mail(id: Str, items: Str) -> Text {
  json.object().put("id", id).put("subject", "Sorry").put("body", "").raw("items", items).finish()
}

// Returns a mailbox with just this entry, and no unconfirmed claim.
pub fn mailbox_with(entry: Text) -> Text {
  json.object().put("reply", "mailbox").raw_list("mail", [entry]).finish()
}

pub fn error_code(reply: Str) -> Text? {
  parsed = json.parse(reply) catch _ { return none }
  try parsed.at("code").as_text()
}

pub fn error_message(reply: Str) -> Text { json.parse(reply).at("message").text() }

pub fn is_withdrawn(reply: Str) -> Bool { reply.starts_with(`{"reply":"withdrawn"`) }

pub fn is_claim(reply: Str) -> Bool { reply.starts_with(`{"reply":"claim"`) }

pub fn is_claim_of(reply: Str, mailing: Str, items: Str) -> Bool {
  is_claim(reply) and reply.ends_with("\"mailing\":\"{mailing}\",\"items\":{items}}")
}

// True if the mailbox repeats the claim that was made in an earlier reply.
pub fn shows_unconfirmed(mailbox: Str, made: Str) -> Bool {
  mailbox.contains(`"unconfirmed":` + made.replace(`"reply":"claim",`, ""))
}
