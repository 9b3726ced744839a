// Checks that an attempt's time goes with what it touches, at full size. tests/saved.tests checks
// its memory.

import const_memory { Attempt, Memory, Pointer }
import ./checks { confirm, time_of }

const size = 64 << 20

fn numbers(edit memory: Memory) -> Pointer {
  at = memory.allocate(size)
  memory.write_bytes(at, List.filled_by(size, index => u8.wrap(index + index / 251)))
  at
}

// Most of the pointers aren't aligned, so they go in the block's table.
fn small_attempts(is_pointer: Bool) {
  var memory = Memory()
  table = numbers(edit memory)
  for _ in 0..200_000 { _ = memory.allocate(16) }
  image = memory.export_block(table.block)

  took = time_of(
    () => for n in 0..100_000 {
      attempt = memory.begin_attempt()
      _ = memory.allocate(16)
      at = table.plus(n * 1_000_003 % (size - 7))
      if is_pointer {
        memory.write(at, :pointer, :pointer(at))
      } else {
        memory.write(at, :u32, :int(n))
      }

      memory.undo(attempt)
    }
  )

  Console.print("100,000 small attempts: {took}")
  confirm(took < 1s, "small attempts are fast")
  confirm(memory.export_block(table.block) == image, "small attempts are undone")
}

// The two memories take turns, so that a busy machine slows both.
fn large_copies(is_plain: Bool) {
  var memory = Memory()
  at = numbers(edit memory)
  if not is_plain {
    memory.write(at.plus(4096), :pointer, :pointer(at))
    memory.fill(at.plus(8192), 100, :unset)
  }

  image = memory.export_block(at.block)
  var other = copy memory, inside = 1h, outside = 1h
  attempt = memory.begin_attempt()
  first = time_of(() => memory.copy_bytes(at.plus(1), at, size - 1))
  other.copy_bytes(at.plus(1), at, size - 1)
  for _ in 1..10 {
    inside = min(inside, time_of(() => memory.copy_bytes(at.plus(1), at, size - 1)))
    outside = min(outside, time_of(() => other.copy_bytes(at.plus(1), at, size - 1)))
  }

  Console.print("A large copy: {first} at first, then {inside}, against {outside} with no attempt")
  confirm(inside < outside * 2, "a later copy is as fast as one with no attempt")
  memory.undo(attempt)
  confirm(memory.export_block(at.block) == image, "large copies are undone")
}

// Each level has a block of its own, and writes to its caller's and to a new part of the table. If
// ending one went through all that those inside it had done, this would take minutes.
fn deep_nest(is_kept: Bool) {
  var memory = Memory(), attempts = List<Attempt>()
  table = numbers(edit memory)
  image = memory.export_block(table.block)
  var local = memory.allocate(8)

  took = time_of(() => {
    for depth in 0..200_000 {
      attempts.push(memory.begin_attempt())
      memory.write(local, :u64, :int(depth))
      memory.write(table.plus(300 * depth), :u32, :int(depth))
      local = memory.allocate(8)
    }

    for attempt in reverse attempts[1..] {
      if is_kept { memory.keep(attempt) } else { memory.undo(attempt) }
    }

    memory.undo(attempts[0])
  })

  Console.print("200,000 nested attempts, {if is_kept { "kept" } else { "undone" }}: {took}")
  confirm(took < 5s, "a deep nest is fast")
  confirm(memory.export_block(table.block) == image, "a deep nest is undone")
  confirm(memory.bytes_in_use == size + 8, "its blocks are freed")
}

fn main() {
  for is_pointer in [false, true] { small_attempts(is_pointer) }
  for is_plain in [false, true] { large_copies(is_plain) }
  for is_kept in [true, false] { deep_nest(is_kept) }
}
