// The requests and replies, each of which is one line of JSON. README.md describes them.
import json { Json }
import ./mailings { Mailing }

pub type Request = post(Mailing)
pub Request is Json { tag = :member("op") }

pub type Reply = ok | error(Problem)
pub Reply is Json { tag = :member("reply") }

pub data Problem { code: Text, message: Text }

pub fn error_reply(code: Str, message: Str) -> Reply { :error(Problem { code, message }) }

// Unknown fields are refused, since a misspelled condition would give a gift to the wrong players.
pub fn parse(line: [u8]) -> Request { json.decode_strict<Request>(line) }

pub fn Reply.line(self) -> Text { "{json.encode(self)}\n" }
