// Works out how much of a gift fits in a player's inventory.
import json { Json }
import ./items { comes_before, Count, count_of, Items }
import ./names { ItemId }

type Positive = Int where it >= 1
type NotNegative = Int where it >= 0

// A slot holds up to `stack_size` of the item. `room` is how many more fit in the slots that it
// already has.
pub data Stacking { stack_size: Positive, room: NotNegative = 0 }

// What a game server says of a player's inventory. It collects only the items that it lists.
pub data Inventory is Json { free_slots: NotNegative, stacks: Map<ItemId, Stacking> }

// Each item fills its partly used stacks and then takes free slots, in the order of `offered`.
pub fn Inventory.fit(self, offered: Items) -> Items {
  claim every item: Text { count_of(result, item) <= count_of(offered, item) }
  claim @can_hold(result)

  // Something is left behind only if there's no room for it.
  claim result.is_empty() == every item, _ in offered { not @has_room_for(item) }
  claim every item, count in offered {
    if count_of(result, item) < count { @is_full_of(item, after: result) }
  }

  // An item gets a free slot only once each listed item before it has been taken in full.
  claim every first, count in offered {
    every second, _ in offered {
      if comes_before(offered, first, second)
          and @stacks.has(first)
          and @takes_a_slot(second, result) {
        count_of(result, first) == count
      }
    }
  }

  var taken: Items = Map(), free_slots = @free_slots
  for item, count in offered {
    invariant every done, _ in taken { not _rest.has(done) and @stacks.has(done) }
    invariant @slots_for(taken) + free_slots == @free_slots
    invariant every done, wanted in offered {
      if not _rest.has(done) and @stacks.get(done) is some(its) and count_of(taken, done) < wanted {
        free_slots == 0 and fills_its_stacks(its, count_of(taken, done))
      }
    }

    stacking = @stacks.get(item) else continue
    (fitting, slots) = stacking.fit(count, free_slots)
    taken[item] = Count.of(fitting) else continue
    free_slots -= slots
  }

  taken
}

// Returns how many of `count` fit, and how many of the free slots they take.
fn Stacking.fit(self, count: Count, free_slots: NotNegative) -> (Int, NotNegative) {
  claim 0 <= result.0 <= count and result.1 == new_stacks(self, result.0) and result.1 <= free_slots
  claim if result.0 < count { result.1 == free_slots and fills_its_stacks(self, result.0) }

  if count <= @room { return (count, 0) }
  slots = (count - @room).ceil_div(@stack_size)
  if slots <= free_slots { (count, slots) } else { (@room + free_slots * @stack_size, free_slots) }
}

// **Fitting.** The game knows how each item stacks, and there's a free slot for each new stack.
pub spec fn Inventory.can_hold(self, items: Items) -> Bool {
  (every item, _ in items { @stacks.has(item) }) and @slots_for(items) <= @free_slots
}

pub spec fn Inventory.has_room_for(self, item: Text) -> Bool {
  @stacks.get(item) is some(stacking) and (stacking.room > 0 or @free_slots > 0)
}

// The game didn't list the item, or its stacks are full and there's no slot for another.
pub spec fn Inventory.is_full_of(self, item: Text, after: Items) -> Bool {
  stacking = @stacks.get(item) else return true
  @slots_for(after) == @free_slots and fills_its_stacks(stacking, count_of(after, item))
}

pub spec fn Inventory.takes_a_slot(self, item: Text, items: Items) -> Bool {
  @stacks.get(item) is some(stacking) and count_of(items, item) > stacking.room
}

spec fn Inventory.slots_for(self, items: Items) -> Int {
  items.entry_list().sum(entry => {
    if @stacks.get(entry.key) is some(stacking) { new_stacks(stacking, entry.value) } else { 0 }
  })
}

spec fn new_stacks(stacking: Stacking, count: Int) -> Int {
  if count <= stacking.room { 0 } else { (count - stacking.room - 1) / stacking.stack_size + 1 }
}

spec fn fills_its_stacks(stacking: Stacking, count: Int) -> Bool {
  count == stacking.room + new_stacks(stacking, count) * stacking.stack_size
}
