// How much an attempt saves. A copy of a Memory allocates all that the Memory holds, so these count
// that, and need no clock. test/attempts.stet has the timings.

import const_memory { Memory, Pointer }
import sim

fn bytes_held(memory: Memory) -> Int {
  var copies = List<Memory>()
  sim.bytes_allocated(() => copies.push(memory))
}

fn numbers(edit memory: Memory, size: Size) -> Pointer {
  at = memory.allocate(size)
  memory.fill(at, size, :number(0))
  at
}

fn add_one(edit memory: Memory, at: Pointer) {
  :int(number) = memory.read(at, :u32) else panic("a u32 is an integer")
  memory.write(at, :u32, :int(number + 1))
}

test "a million inner attempts that are kept save no more than a thousand" {
  set_time_limit(120s)
  var memory = Memory()
  at = numbers(edit memory, 64 << 20).plus(1 << 20)
  for _ in 0..200_000 { _ = memory.allocate(16) }
  at_first = bytes_held(memory)
  expect at_first > 64 << 20

  outer = memory.begin_attempt()
  var after_a_thousand = 0
  for count in 1..=1_000_000 {
    inner = memory.begin_attempt()
    add_one(edit memory, at)
    memory.keep(inner)
    if count == 1000 { after_a_thousand = bytes_held(memory) }
  }

  expect at_first < bytes_held(memory) <= after_a_thousand < at_first + 2000
  expect memory.read(at, :u32) == :int(1_000_000)
  memory.undo(outer)
  expect memory.read(at, :u32) == :int(0) and bytes_held(memory) == at_first
}

test "writing the same bytes again saves no more, and nothing stays saved at the end" {
  var memory = Memory()
  at = numbers(edit memory, 10_000)
  at_first = bytes_held(memory)

  attempt = memory.begin_attempt()
  memory.fill(at.plus(100), 9000, :number(1))
  saved = bytes_held(memory)
  for offset in 100..9000 by 7 { add_one(edit memory, at.plus(offset)) }
  memory.copy_bytes(at.plus(100), at, 9000)
  expect bytes_held(memory) == saved

  if each(false, true) { memory.keep(attempt) } else { memory.undo(attempt) }
  expect bytes_held(memory) == at_first
}

test "keeping an attempt drops what it saved of the outer attempt's own blocks" {
  var memory = Memory()
  _ = memory.begin_attempt()
  (written, freed) = (numbers(edit memory, 10_000), numbers(edit memory, 10_000))
  at_first = bytes_held(memory)

  inner = memory.begin_attempt()
  memory.fill(written, 10_000, :number(1))
  memory.free(freed.block)
  expect bytes_held(memory) > at_first + 10_000
  memory.keep(inner)
  expect bytes_held(memory) < at_first - 10_000
}

test "what inner attempts leave for an outer one to ask about goes when they end" {
  (depth, count, is_kept) = (each(1, 2), each(1, 8, 9, 500), each(false, true))
  var memory = Memory()
  for _ in 0..depth {
    _ = memory.allocate(8)
    _ = memory.begin_attempt()
  }

  blocks = List.filled_by(count, _ => memory.allocate(8))
  at_first = bytes_held(memory)
  (middle, inner) = (memory.begin_attempt(), memory.begin_attempt())
  for at in blocks { memory.write(at, :u8, :int(1)) }
  if is_kept { memory.keep(inner) } else { memory.undo(inner) }
  memory.keep(middle)
  expect bytes_held(memory) == at_first
}

test "freeing a large block in an attempt doesn't copy it, and nor does undoing that" {
  var memory = Memory()
  at = numbers(edit memory, 1 << 20)
  allocated = sim.bytes_allocated(() => {
    attempt = memory.begin_attempt()
    memory.free(at.block)
    memory.undo(attempt)
  })

  expect allocated < 2000 and memory.size_of(at.block) == 1 << 20
}

test "a pointer that's copied byte by byte in an attempt doesn't need the table" {
  var memory = Memory()
  (from, to) = (memory.allocate(8), memory.allocate(1 << 20).plus((1 << 20) - 8))
  memory.write(from, :pointer, :pointer(to))
  _ = memory.begin_attempt()
  allocated = sim.bytes_allocated(
    () => for index in 0..8 {
      memory.write_byte(to.plus(index), memory.read_byte(from.plus(index)))
    }
  )

  expect allocated < 2000 and memory.read(to, :pointer) == :pointer(to)
}

test "making a large block read-only in an attempt saves none of its bytes" {
  var memory = Memory()
  at = numbers(edit memory, 1 << 20)
  _ = memory.begin_attempt()
  expect sim.bytes_allocated(() => memory.make_read_only(at.block)) < 2000
}
