// Amounts of items, as in a mailing's attachments or a claim.
import ./names { ItemId }

pub const max_count = 1_000_000_000_000

pub type Count = Int where 1 <= it <= max_count
pub type Items = Map<ItemId, Count>

pub fn count_of(items: Items, item: Text) -> Int { items.get(item) else 0 }
