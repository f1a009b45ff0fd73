const offered: Items = Map.of_pairs([("potion", 25), ("sword", 2), ("gold", 500)])

fn fit(free_slots: NotNegative, stacks: [(ItemId, Stacking)]) -> Text {
  taken = Inventory { free_slots, stacks: Map.of_pairs(stacks) }.fit(offered)
  taken.map((item, count) => "{count} {item}").join(", ")
}

fn stacks_of(stack_size: Positive, room: NotNegative = 0) -> Stacking {
  Stacking { stack_size, room }
}

test "free slots go to the attachments in the mailing's order" {
  stacks: List<(ItemId, Stacking)> = [("sword", stacks_of(1)), ("potion", stacks_of(10))]
  expect fit(0, stacks) == ""
  expect fit(2, stacks) == "20 potion"
  expect fit(4, stacks) == "25 potion, 1 sword"
  expect fit(9, stacks) == "25 potion, 2 sword"
}

test "partly used stacks are filled first, and need no free slot" {
  expect fit(0, [("potion", stacks_of(10, room: 3))]) == "3 potion"
  expect fit(2, [("potion", stacks_of(10, room: 5))]) == "25 potion"
  expect fit(1, [("potion", stacks_of(10)), ("gold", stacks_of(1, room: 9_999))])
    == "10 potion, 500 gold"
}

test "the largest numbers don't overflow" {
  most = Int.max_value()
  expect fit(most, [("potion", stacks_of(most)), ("gold", stacks_of(most, room: most))])
    == "25 potion, 500 gold"
}
