import const_memory { Memory, TooLarge }

fn refusal_of<T: Owned>(call: fn() -> T fails TooLarge) -> Text? {
  _ = call() catch refusal { return "{refusal}" }
  none
}

test "an array of a terabyte is refused, and uses up no block id" {
  var memory = Memory()
  expect refusal_of(() => memory.allocate(1 << 40))
    == "can't allocate 1099511627776 bytes: the budget has 1073741824 left"
  expect "{memory.allocate(8)}" == "block0+0"
}
