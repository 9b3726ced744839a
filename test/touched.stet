// Checks that the time to ask what an attempt has touched goes with the answer, at full size.

import const_memory { Attempt, BlockId, Memory }

fn confirm(is_right: Bool, what: Str) {
  if not is_right { panic("it isn't so that {what}") }
}

// Asks after each of `count` changes, and stops as soon as that has taken two seconds.
fn ask_after_each<E>(
  edit memory: Memory,
  attempt: Attempt,
  expected: [BlockId],
  count: Int,
  change: fn(edit Memory, Int) fails E,
) -> Duration fails E | const_memory.NotOpen {
  start = Clock.monotonic()
  for n in 0..count {
    change(edit memory, n)
    confirm(memory.touched_blocks(attempt) == expected, "the list is right")
    confirm(Clock.monotonic() - start < 2s, "asking is fast")
  }

  Clock.monotonic() - start
}

fn with_an_inner_attempt() {
  var memory = Memory()
  outer = memory.begin_attempt()
  blocks = List.filled_by(400_000, _ => memory.allocate(8))
  _ = memory.begin_attempt()
  took = ask_after_each(edit memory, outer, [], blocks.size, (edit changed, n) => {
    changed.write(blocks[n], :u8, :int(1))
  })

  Console.print("400,000 writes in an inner attempt: {took}")
}

fn in_a_deep_nest(is_to_older: Bool) {
  var memory = Memory()
  older = memory.allocate(8)
  outer = memory.begin_attempt()
  expected: List<BlockId> = if is_to_older { [older.block] } else { [] }
  took = ask_after_each(edit memory, outer, expected, 200_000, (edit changed, _) => {
    local = changed.allocate(8)
    _ = changed.begin_attempt()
    changed.write(if is_to_older { older } else { local }, :u8, :int(1))
  })

  Console.print("200,000 nested attempts that touch {expected.size} older blocks: {took}")
}

fn main() {
  with_an_inner_attempt()
  for is_to_older in [false, true] { in_a_deep_nest(is_to_older) }
}
