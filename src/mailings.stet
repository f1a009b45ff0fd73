// A mailing is stored once, however many players it's for.
import json { Json }
import ./items { Items }
import ./names { MailingId }

const max_attachments = 64

type Subject = Text where 1 <= it.size <= 256, "must be 1 to 256 bytes"
type Body = Text where it.size <= 4_096, "must be at most 4096 bytes"
type Attachments = Items where 1 <= it.size <= max_attachments, "must have 1 to 64 items"

// What staff post. It never changes afterward.
pub data Mailing is Json { id: MailingId, subject: Subject, body: Body = "", items: Attachments }
