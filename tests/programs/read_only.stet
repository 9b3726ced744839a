// Checks that marking blocks is fast, however many there are and however large. test/read_only.sh
// builds and runs it.

import const_memory { Fault, Memory, Pointer }
import ../../test/checks { confirm }

fn takes_a_write(edit memory: Memory, at: Pointer) -> Bool {
  memory.write(at, :u32, :int(7)) catch Fault { problem: :read_only, .. } { return false }
  true
}

fn a_million_blocks() {
  start = Clock.monotonic()
  var memory = Memory()
  blocks = List.filled_by(1_000_000, _ => memory.allocate(16))
  for at in blocks {
    for offset in 0..16 { memory.write(at.plus(offset), :u8, :int(offset)) }
  }

  for id in 0..blocks.size by 2 { memory.make_read_only(blocks[id].block) }
  for id, at in blocks {
    confirm(takes_a_write(edit memory, at) == (id % 2 == 1), "just the odd blocks take a write")
  }

  took = Clock.monotonic() - start
  Console.print("A million blocks, half of them read-only: {took}")
  confirm(took < 1s, "a million blocks are fast")
}

// Undoing makes the block writable again, so each of these marks is a first one.
fn a_large_block() {
  var memory = Memory()
  at = memory.allocate(64 << 20)
  memory.fill(at, 64 << 20, :number(1))

  start = Clock.monotonic()
  for _ in 0..100_000 {
    attempt = memory.begin_attempt()
    memory.make_read_only(at.block)
    confirm(not takes_a_write(edit memory, at), "a large block refuses a write")
    memory.undo(attempt)
  }

  took = Clock.monotonic() - start
  Console.print("100,000 marks of a large block: {took}")
  confirm(took < 1s, "marking a large block is fast")
  confirm(takes_a_write(edit memory, at), "its marks are undone")
}

fn main() {
  a_million_blocks()
  a_large_block()
}
