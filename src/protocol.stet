// The requests and replies, each of which is one line of JSON. README.md describes them.
import json { Json }
import ./history { Report }
import ./inventory { Inventory }
import ./mailings { Mailing }
import ./names { ClaimId, MailingId, PlayerId, RequestKey, Stat }
import ./refusal { Refusal }
import ./state { Claim, Listing, Mailbox }

// A connection's first line.
type Greeting = hello(Credentials)
Greeting is Json { tag = :member("op") }

data Credentials { token: Text }

// Returns the token, or none if the line isn't a greeting.
pub fn parse_greeting(line: [u8]) -> Text? {
  :hello(credentials) = json.decode_strict<Greeting>(line) catch _ { return none }
  credentials.token
}

pub type Request =
  | post(Mailing)
  | recall(Recall)
  | list(Page)
  | record(Batch)
  | withdraw(Correction)
  | login(Login)
  | collect(Collection)
  | confirm(Confirmation)

pub Request is Json { tag = :member("op") }

type Reports = List<Report> where it.size <= 1_000, "must have at most 1000 facts"

pub data Recall { id: MailingId }
pub data Page { after: MailingId? = none }
pub data Batch { facts: Reports }
pub data Correction { facts: Reports, record: Reports = [] }
pub data Login { player: PlayerId, after: MailingId? = none }
pub data Confirmation { player: PlayerId, id: ClaimId }

pub data Collection {
  player: PlayerId,
  mailing: MailingId,
  inventory: Inventory,
  key: RequestKey? = none,  // It's the same in each retry of one request.
}

pub Collection is Json { null_is_none = false }

pub type Reply =
  | ok
  | mailings(Listing)
  | withdrawn(Withdrawn)
  | mailbox(Mailbox)
  | claimed(Claim)
  | error(Problem)

pub Reply is Json {
  tag = :member("reply")
  claimed as "claim"
}

pub data Withdrawn { count: Int }

pub data Problem {
  code: Text,
  message: Text,
  players: List<PlayerId>? = none,
  stats: List<Stat>? = none,
}

pub fn error_reply(code: Str, message: Str) -> Reply { :error(Problem { code, message }) }

pub fn refusal_reply(refusal: Refusal) -> Reply {
  var problem = Problem { code: refusal.code, message: refusal.message }
  if refusal is :history_full(players) { problem.players = players }
  if refusal is :unknown_stat(stats) { problem.stats = stats }
  :error(problem)
}

// Unknown fields are refused, since a misspelled condition would give a gift to the wrong players.
pub fn parse(line: [u8]) -> Request { json.decode_strict<Request>(line) }

pub fn Reply.line(self) -> Text { "{json.encode(self)}\n" }
