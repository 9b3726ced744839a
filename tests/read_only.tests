import const_memory { BlockId, Byte, Image, Layout, Memory, Piece, Place, Pointer }
import ./helpers { expect_outcome, message_of, problem_of }

test "a mark covers one block, changes no byte and can be repeated" {
  var memory = Memory()
  size = each(0, 3, 256, 257)
  (before, at, after) = (memory.allocate(size), memory.allocate(size), memory.allocate(size))
  memory.fill(at, size, :number(7))
  expect not memory.is_read_only(at.block)

  for _ in 0..2 {
    memory.make_read_only(at.block)
    expect memory.is_read_only(at.block)
    expect not memory.is_read_only(before.block) and not memory.is_read_only(after.block)
    expect memory.size_of(at.block) == size and memory.bytes_in_use == 3 * size
    expect memory.read_bytes(at, size) == List.filled(size, u8(7))
  }
}

test "a read-only block can be freed, and the next one in its room is writable" {
  size = each(16, 300)
  var memory = Memory(budget: size)
  block = memory.allocate(size).block
  memory.make_read_only(block)
  memory.free(block)
  freed = "can't use 0 bytes at block0+0: the block has been freed"
  expect message_of(() => memory.make_read_only(block)) == freed
  expect message_of(() => memory.is_read_only(block)) == freed

  next = memory.allocate(size)
  expect next.block == BlockId(1) and not memory.is_read_only(next.block)
  memory.write(next, :u32, :int(1))

  id = each(7, -1)
  unknown = "can't use 0 bytes at block{id}+0: the block was never allocated"
  expect message_of(() => memory.make_read_only(BlockId(id))) == unknown
  expect message_of(() => memory.is_read_only(BlockId(id))) == unknown
}

test "a literal can be read, but not written to or unset" {
  var memory = Memory()
  at = memory.allocate(3)
  memory.write_bytes(at, [104, 105, 0])
  expect not memory.is_read_only(at.block)
  memory.make_read_only(at.block)
  expect memory.is_read_only(at.block) and memory.read(at.plus(1), :u8) == :int(105)
  expect message_of(() => memory.write(at.plus(1), :u8, :int(105)))
    == "can't use 1 byte at block0+1: the block is read-only"
  expect message_of(() => memory.fill(at, 3, :unset))
    == "can't use 3 bytes at block0+0: the block is read-only"

  memory.make_read_only(at.block)
  image = memory.export_block(at.block)
  expect image.bytes == [104, 105, 0] and image.is_read_only
}

test "a mark doesn't cover a copy, or a block that's pointed to" {
  var memory = Memory()
  (constant, other) = (memory.allocate(16), memory.allocate(16))
  memory.write(constant, :u32, :int(7))
  memory.write(constant.plus(8), :pointer, :pointer(other))
  memory.make_read_only(constant.block)

  memory.copy_bytes(other, constant, 16)
  :pointer(pointer) = memory.read(constant.plus(8), :pointer) else panic("a pointer was written")
  memory.write(pointer, :u32, :int(9))
  for from in [other, constant] {
    expect message_of(() => memory.copy_bytes(constant, from, 16))
      == "can't use 16 bytes at block0+0: the block is read-only"
  }

  images = memory.export_reachable(constant.block)
  expect images.map(image => (image.bytes[0], image.is_read_only)) == [(7, true), (9, false)]
}

test "every other refusal comes first, and an access of no bytes succeeds" {
  var memory = Memory()
  at = memory.allocate(8)
  memory.make_read_only(at.block)
  if each(false, true) { _ = memory.begin_attempt() }

  expect message_of(() => memory.write(at.plus(6), :u32, :int(0)))
    == "can't use 4 bytes at block0+6: the block has 8 bytes"
  expect message_of(() => memory.write(at, :u8, :int(256)))
    == "can't use 1 byte at block0+0: the value doesn't fit the type u8"
  expect message_of(() => memory.copy_bytes(at, Pointer { block: BlockId(5) }, 4))
    == "can't use 4 bytes at block5+0: the block was never allocated"

  no_piece = Piece { pointer: at, index: 8 }
  expect problem_of(() => memory.write_byte(at, :piece(no_piece))) == :does_not_fit(:pointer)
  expect problem_of(() => memory.fill(at, 8, :piece(no_piece))) == :does_not_fit(:pointer)
  expect problem_of(() => memory.fill(at, -1, :unset)) == :out_of_bounds(8)

  word = Place { at, layout: Layout.scalar(memory.target, :u32) }
  pair = Place { at, layout: Layout.array(memory.target, word.layout, 2) }
  expect problem_of(() => memory.store(pair, :int(0))) == :not_a_scalar
  expect problem_of(() => memory.assign(word, pair)) == :size_mismatch(8)

  empty = Place { at, layout: Layout.array(memory.target, word.layout, 0) }
  memory.fill(at.plus(8), 0, :number(1))
  memory.write_bytes(at, [])
  memory.copy_bytes(at, at, 0)
  memory.assign(empty, empty)
  expect message_of(() => memory.read(at, :u32))
    == "can't use 4 bytes at block0+0: bytes 0 to 3 are unset"
}

test "a read-only record can be assigned from, but not to" {
  var memory = Memory()
  node = Layout.record(memory.target, [
    ("value", Layout.scalar(memory.target, :i32)),
    ("next", Layout.scalar(memory.target, :pointer)),
  ])

  (constant, other) = (memory.declare(node), memory.declare(node))
  next = constant.field("next")
  memory.store(next, :pointer(other.at))
  memory.make_read_only(constant.at.block)
  expect message_of(() => memory.store(next, :address(0)))
    == "can't use 8 bytes at block0+8: the block is read-only"
  expect message_of(() => memory.assign(constant, other))
    == "can't use 16 bytes at block0+0: the block is read-only"

  byte = memory.read_byte(next.at)
  expect byte is :piece(_)
  expect message_of(() => memory.write_byte(next.at, byte))
    == "can't use 1 byte at block0+8: the block is read-only"

  memory.assign(other, constant)
  for place in [constant, other] {
    expect memory.load(place.field("next")) == :pointer(other.at)
  }
}

// The aligned writes would take a short way, and those in an attempt would be saved.
test "every call that writes is refused, and changes and touches nothing" {
  var memory = Memory()
  (at, source) = (memory.allocate(each(16, 600)).plus(each(0, 3)), memory.allocate(8))
  memory.write(source, :u64, :int(1))
  place = Place { at, layout: Layout.scalar(memory.target, :u64) }
  memory.make_read_only(at.block)
  image = memory.export_block(at.block)
  attempt = if each(false, true) { some(memory.begin_attempt()) } else { none }

  for byte in [Byte.unset, :number(1), :piece(Piece { pointer: source, index: 0 })] {
    expect_outcome(at, 1, :read_only, () => memory.write_byte(at, byte))
    expect_outcome(at, 8, :read_only, () => memory.fill(at, 8, byte))
  }

  expect_outcome(at, 8, :read_only, () => memory.write(at, :u64, :int(1)))
  expect_outcome(at, 8, :read_only, () => memory.write(at, :pointer, :pointer(source)))
  expect_outcome(at, 8, :read_only, () => memory.store(place, :int(1)))
  expect_outcome(at, 2, :read_only, () => memory.write_bytes(at, [1, 2]))
  expect_outcome(at, 8, :read_only, () => memory.copy_bytes(at, source, 8))
  expect_outcome(at, 8, :read_only, () => memory.assign(place, Place { ..place, at: source }))

  expect memory.export_block(at.block) == image
  if attempt is some(open) { expect memory.touched_blocks(open).is_empty() }
}

test "a mark changes nothing else in an image, or in one that was exported before it" {
  var memory = Memory()
  size = each(16, 600)
  at = memory.allocate(size, 8)
  memory.fill(at, size, each(Byte.unset, :number(1)))
  if each(false, true) { memory.write(at.plus(each(0, 3)), :pointer, :pointer(at)) }

  before = memory.export_block(at.block)
  memory.make_read_only(at.block)
  expect memory.export_block(at.block) == Image { ..before, is_read_only: true }
  expect not before.is_read_only
}

test "undoing takes back a mark, and the writes that came before it" {
  var memory = Memory()
  size = each(8, 600)
  at = memory.allocate(size)
  memory.fill(at, size, :number(1))

  attempt = memory.begin_attempt()
  if each(false, true) { memory.fill(at, size, :number(2)) }
  if each(false, true) { _ = memory.begin_attempt() }
  memory.make_read_only(at.block)
  if each(false, true) { memory.free(at.block) }

  memory.undo(attempt)
  expect not memory.is_read_only(at.block)
  expect memory.read_bytes(at, size) == List.filled(size, u8(1))
  memory.write(at, :u8, :int(3))
}

test "a block that was read-only when an attempt began still is once that's undone" {
  var memory = Memory()
  block = memory.allocate(each(0, 8, 600)).block
  memory.make_read_only(block)

  attempt = memory.begin_attempt()
  if each(false, true) { memory.make_read_only(block) }
  if each(false, true) { memory.free(block) }
  memory.undo(attempt)
  expect memory.is_read_only(block)
}

test "a mark that's kept becomes part of the attempt around it" {
  var memory = Memory()
  block = memory.allocate(8).block
  (outer, inner) = (memory.begin_attempt(), memory.begin_attempt())
  memory.make_read_only(block)
  memory.keep(inner)

  last = memory.begin_attempt()
  memory.free(block)
  is_freed = each(false, true)
  if is_freed { memory.keep(last) } else { memory.undo(last) }
  expect is_freed or memory.is_read_only(block)

  memory.undo(outer)
  expect not memory.is_read_only(block)
}

test "marking an older block touches it, unless it was read-only already" {
  var memory = Memory()
  (marked, writable) = (memory.allocate(8).block, memory.allocate(8).block)
  memory.make_read_only(marked)

  attempt = memory.begin_attempt()
  for block in [marked, writable, memory.allocate(8).block] { memory.make_read_only(block) }
  expect memory.touched_blocks(attempt) == [writable]
  memory.keep(attempt)
  expect memory.is_read_only(writable)
}
