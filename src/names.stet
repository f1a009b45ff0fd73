// The names that clients choose. They're compared exactly, so "Ann" and "ann" are two players.

pub type Name = Text where is_name(it), "must be 1 to 64 ASCII letters, digits or punctuation marks"

pub type MailingId = Name
pub type GroupId = Name
pub type PlayerId = Name
pub type ItemId = Name
pub type Stat = Name
pub type ClaimId = Name
pub type RequestKey = Name

fn is_name(text: Str) -> Bool { 1 <= text.size <= 64 and text.bytes.all(c => c is '!'..='~') }
