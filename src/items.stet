// Amounts of items, as in a mailing's attachments or a claim.
import ./names { ItemId }

pub const max_count = 1_000_000_000_000

pub type Count = Int where 1 <= it <= max_count
pub type Items = Map<ItemId, Count>

pub fn count_of(items: Items, item: Text) -> Int {
  // The other claims about amounts all rest on this.
  claim if items.has(item) { result == items[item] } else { result == 0 }

  items.get(item) else 0
}

pub spec fn comes_before(items: Items, first: Text, second: Text) -> Bool {
  keys = items.keys()
  any j in 0..keys.size {
    keys[j] == second and any i in 0..j { keys[i] == first }
  }
}

// Keeps the order of `granted`, which decides what gets the free slots first.
pub fn minus(granted: Items, claimed: Items) -> Items {
  claim every item: Text {
    count_of(result, item) == max(count_of(granted, item) - count_of(claimed, item), 0)
  }

  claim every first, _ in result {
    every second, _ in result {
      if comes_before(granted, first, second) { comes_before(result, first, second) }
    }
  }

  var left: Items = Map()
  for item, count in granted {
    left[item] = Count.of(count - count_of(claimed, item)) else continue
  }

  left
}

pub fn plus(claimed: Items, more: Items) -> Items {
  require every item, count in more { count_of(claimed, item) + count <= max_count }
  claim every item: Text {
    count_of(result, item) == count_of(claimed, item) + count_of(more, item)
  }

  var total = copy claimed
  for item, count in more { total[item] = count_of(claimed, item) + count }

  total
}
