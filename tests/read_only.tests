import const_memory { BlockId, Memory }
import ./helpers { message_of }

test "a mark covers one block, changes no byte and can be repeated" {
  var memory = Memory()
  size = each(0, 3, 256, 257)
  (before, at, after) = (memory.allocate(size), memory.allocate(size), memory.allocate(size))
  memory.fill(at, size, :number(7))
  expect not memory.is_read_only(at.block)

  for _ in 0..2 {
    memory.make_read_only(at.block)
    expect memory.is_read_only(at.block)
    expect not memory.is_read_only(before.block) and not memory.is_read_only(after.block)
    expect memory.size_of(at.block) == size and memory.bytes_in_use == 3 * size
    expect memory.read_bytes(at, size) == List.filled(size, u8(7))
  }
}

test "a read-only block can be freed, and the next one in its room is writable" {
  size = each(16, 300)
  var memory = Memory(budget: size)
  block = memory.allocate(size).block
  memory.make_read_only(block)
  memory.free(block)
  freed = "can't use 0 bytes at block0+0: the block has been freed"
  expect message_of(() => memory.make_read_only(block)) == freed
  expect message_of(() => memory.is_read_only(block)) == freed

  next = memory.allocate(size)
  expect next.block == BlockId(1) and not memory.is_read_only(next.block)
  memory.write(next, :u32, :int(1))

  id = each(7, -1)
  unknown = "can't use 0 bytes at block{id}+0: the block was never allocated"
  expect message_of(() => memory.make_read_only(BlockId(id))) == unknown
  expect message_of(() => memory.is_read_only(BlockId(id))) == unknown
}

test "undoing takes back a mark, and the writes that came before it" {
  var memory = Memory()
  size = each(8, 600)
  at = memory.allocate(size)
  memory.fill(at, size, :number(1))

  attempt = memory.begin_attempt()
  if each(false, true) { memory.fill(at, size, :number(2)) }
  if each(false, true) { _ = memory.begin_attempt() }
  memory.make_read_only(at.block)
  if each(false, true) { memory.free(at.block) }

  memory.undo(attempt)
  expect not memory.is_read_only(at.block)
  expect memory.read_bytes(at, size) == List.filled(size, u8(1))
  memory.write(at, :u8, :int(3))
}

test "a block that was read-only when an attempt began still is once that's undone" {
  var memory = Memory()
  block = memory.allocate(each(0, 8, 600)).block
  memory.make_read_only(block)

  attempt = memory.begin_attempt()
  if each(false, true) { memory.make_read_only(block) }
  if each(false, true) { memory.free(block) }
  memory.undo(attempt)
  expect memory.is_read_only(block)
}

test "a mark that's kept becomes part of the attempt around it" {
  var memory = Memory()
  block = memory.allocate(8).block
  (outer, inner) = (memory.begin_attempt(), memory.begin_attempt())
  memory.make_read_only(block)
  memory.keep(inner)

  last = memory.begin_attempt()
  memory.free(block)
  is_freed = each(false, true)
  if is_freed { memory.keep(last) } else { memory.undo(last) }
  expect is_freed or memory.is_read_only(block)

  memory.undo(outer)
  expect not memory.is_read_only(block)
}

test "marking an older block touches it, unless it was read-only already" {
  var memory = Memory()
  (marked, writable) = (memory.allocate(8).block, memory.allocate(8).block)
  memory.make_read_only(marked)

  attempt = memory.begin_attempt()
  for block in [marked, writable, memory.allocate(8).block] { memory.make_read_only(block) }
  expect memory.touched_blocks(attempt) == [writable]
  memory.keep(attempt)
  expect memory.is_read_only(writable)
}
