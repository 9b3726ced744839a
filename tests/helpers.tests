import const_memory { Attempt, Fault, Layout, Memory, Place, Pointer, Problem }

// What a call was refused for, or none if it wasn't.
pub fn problem_of<T: Owned>(call: fn() -> T fails Fault) -> Problem? {
  _ = call() catch fault { return fault.problem }
  none
}

// The same as a message, for any kind of refusal.
pub fn message_of<T: Owned, E: Shown>(call: fn() -> T fails E) -> Text? {
  _ = call() catch refusal { return "{refusal}" }
  none
}

// Expects a call to be refused for `problem`, with a fault that names the `size` bytes at `at`.
// With no problem, it has to succeed.
pub fn expect_outcome<T: Owned>(
  at: Pointer,
  size: Int,
  problem: Problem?,
  call: fn() -> T fails Fault,
) {
  _ = call() catch fault {
    expect fault.at == at and fault.size == size and fault.problem == problem
    return
  }

  expect problem is none
}

pub fn bytes_at(memory: Memory, at: Pointer, size: Int) -> Place {
  Place { at, layout: Layout.array(memory.target, Layout.scalar(memory.target, :u8), size) }
}

pub fn ids_touched(memory: Memory, attempt: Attempt) -> List<Int> {
  memory.touched_blocks(attempt).map(block => Int(block))
}
