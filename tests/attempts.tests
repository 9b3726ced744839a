import const_memory { Attempt, BlockId, Fault, Layout, Memory, NotOpen, Piece, Place, Pointer }
import ./helpers { ids_touched, message_of }

test "undoing takes back writes and new blocks, but no id or number" {
  var memory = Memory()
  at = memory.allocate(8)
  memory.write(at, :u32, :int(7))

  attempt = memory.begin_attempt()
  memory.write(at, :u32, :int(9))
  memory.write(at.plus(4), :u32, :int(5))
  local = memory.allocate(4)
  expect attempt.number == 0 and memory.read(at, :u32) == :int(9)

  memory.undo(attempt)
  expect memory.read(at, :u32) == :int(7)
  expect message_of(() => memory.read(at.plus(4), :u32))
    == "can't use 4 bytes at block0+4: bytes 4 to 7 are unset"
  expect message_of(() => memory.read(local, :u32))
    == "can't use 4 bytes at block1+0: the block has been freed"
  expect memory.allocate(4).block == BlockId(2)
  expect memory.begin_attempt().number == 1
}

test "undoing mends a pointer that was cut, and cuts one that was mended" {
  var memory = Memory()
  at = memory.allocate(24)
  memory.write(at, :pointer, :pointer(at.plus(1)))
  memory.write(at.plus(11), :pointer, :pointer(at.plus(2)))
  memory.write_byte(at.plus(13), :number(0))

  attempt = memory.begin_attempt()
  memory.write_byte(at.plus(13), :piece(Piece { pointer: at.plus(2), index: 2 }))
  memory.write_byte(at.plus(3), :number(0))
  expect memory.read(at, :pointer) fails
  expect memory.read(at.plus(11), :pointer) == :pointer(at.plus(2))

  memory.undo(attempt)
  expect memory.read(at, :pointer) == :pointer(at.plus(1))
  expect message_of(() => memory.read(at.plus(11), :pointer))
    == "can't use 8 bytes at block0+11: byte 13 should be piece 2 of a pointer to block0+2, "
      + "but is the number 0"
}

test "a block that's freed gives its size back at once, and undoing brings it back" {
  var memory = Memory(budget: 1000)
  (large, root) = (memory.allocate(600, 16), memory.allocate(8))
  memory.write(large.plus(599), :u8, :int(1))
  memory.write(root, :pointer, :pointer(large))
  images = memory.export_reachable(root.block)

  attempt = memory.begin_attempt()
  memory.free(large.block)
  expect memory.export_block(root.block) fails Fault { problem: :dangling_pointer(0, _), .. }

  expect memory.allocate(992).block == BlockId(2)

  memory.undo(attempt)
  expect memory.bytes_in_use == 608
  expect images.size == 2 and memory.export_reachable(root.block) == images
  expect memory.allocate(393) fails refusal
    and "{refusal}" == "can't allocate 393 bytes: the budget has 392 left"
}

test "an image that was exported in an attempt stays as it is" {
  var memory = Memory()
  at = memory.allocate(2)
  attempt = memory.begin_attempt()
  memory.write_bytes(at, [1, 2])
  image = memory.export_block(at.block)
  memory.undo(attempt)
  expect image.bytes == [1, 2] and image.unset.is_empty()
}

test "a block that's written to and then freed comes back as it was before the write" {
  var memory = Memory()
  size = each(8, 256, 600)
  at = memory.allocate(size)
  memory.fill(at, size, :number(1))
  image = memory.export_block(at.block)

  attempt = memory.begin_attempt()
  memory.write(at.plus(size - 8), :pointer, :pointer(at))
  if each(false, true) { _ = memory.begin_attempt() }
  memory.free(at.block)
  other = memory.allocate(size)
  memory.fill(other, size, :number(2))

  memory.undo(attempt)
  expect memory.export_block(at.block) == image and memory.size_of(other.block) is none
  expect memory.open_attempt_count() == 0
}

test "an attempt that has ended or never began can't be kept, undone or asked about" {
  var memory = Memory()
  (outer, inner) = (memory.begin_attempt(), memory.begin_attempt())
  memory.undo(inner)
  _ = memory.begin_attempt()
  number = each(-1, 1, 3, 1000)
  expect message_of(() => memory.undo(Attempt { number })) == "attempt {number} isn't open"
  expect message_of(() => memory.keep(Attempt { number })) == "attempt {number} isn't open"
  expect memory.touched_blocks(Attempt { number }) fails NotOpen { .. }
  expect memory.open_attempt_count() == 2
  memory.undo(outer)
}

test "an attempt that's kept becomes part of the one around it" {
  var memory = Memory()
  at = memory.allocate(1)
  memory.write(at, :u8, :int(1))

  outer = memory.begin_attempt()
  memory.write(at, :u8, :int(2))
  kept = memory.begin_attempt()
  memory.write(at, :u8, :int(3))
  memory.keep(kept)
  undone = memory.begin_attempt()
  memory.write(at, :u8, :int(4))
  expect memory.open_attempt_count() == 2 and undone.number == 2

  memory.undo(undone)
  expect memory.read(at, :u8) == :int(3)
  memory.undo(outer)
  expect memory.read(at, :u8) == :int(1)
}

test "ending an attempt ends those inside it" {
  var memory = Memory()
  at = memory.allocate(1)
  memory.write(at, :u8, :int(1))

  first = memory.begin_attempt()
  memory.write(at, :u8, :int(2))
  second = memory.begin_attempt()
  memory.write(at, :u8, :int(3))
  memory.keep(first)
  expect memory.open_attempt_count() == 0
  expect message_of(() => memory.undo(second)) == "attempt 1 isn't open"
  expect memory.read(at, :u8) == :int(3)

  (third, fourth) = (memory.begin_attempt(), memory.begin_attempt())
  memory.free(at.block)
  memory.undo(third)
  expect memory.read(at, :u8) == :int(3)
  expect message_of(() => memory.keep(fourth)) == "attempt 3 isn't open"
}

test "the outer attempt's bytes come back, whichever of the two wrote more" {
  var memory = Memory()
  at = memory.allocate(2000)
  memory.fill(at, 2000, :number(1))
  image = memory.export_block(at.block)
  (outer_size, inner_size) = each((1, 2000), (2000, 1))

  outer = memory.begin_attempt()
  memory.fill(at, outer_size, :number(2))
  local = memory.allocate(8)
  inner = memory.begin_attempt()
  memory.fill(at, inner_size, :unset)
  memory.free(local.block)
  memory.keep(inner)

  memory.undo(outer)
  expect memory.export_block(at.block) == image and memory.size_of(local.block) is none
}

test "an attempt lists the older blocks that it wrote to or freed" {
  var memory = Memory()
  at = List.filled_by(5, _ => memory.allocate(8))
  memory.write(at[4], :u8, :int(7))

  outer = memory.begin_attempt()
  memory.write(at[4], :u8, :int(7))
  memory.free(at[1].block)
  memory.fill(at[0], 0, :number(1))
  expect memory.write(at[0], :u8, :int(256)) fails
  local = memory.allocate(8)
  memory.copy_bytes(local, at[3], 8)

  inner = memory.begin_attempt()
  memory.write(local, :u8, :int(1))
  memory.write(at[2], :u8, :int(1))
  expect ids_touched(memory, inner) == [2, 5]
  expect ids_touched(memory, outer) == [1, 2, 4]

  memory.undo(inner)
  expect ids_touched(memory, outer) == [1, 4]
}

test "what an inner attempt touched is listed until it's undone" {
  var memory = Memory()
  at = List.filled_by(2, _ => memory.allocate(8))
  (outer, middle) = (memory.begin_attempt(), memory.begin_attempt())
  memory.write(at[1], :u8, :int(1))
  expect ids_touched(memory, outer) == [1]

  inner = memory.begin_attempt()
  for block in at { memory.write(block, :u8, :int(2)) }
  expect ids_touched(memory, outer) == [0, 1]
  memory.undo(inner)
  expect ids_touched(memory, outer) == [1]
  memory.undo(middle)
  expect ids_touched(memory, outer).is_empty()
}

test "every call that writes touches its block, even if it changes nothing" {
  var memory = Memory()
  (at, source) = (memory.allocate(8), memory.allocate(8))
  for block in [at, source] { memory.write(block, :u64, :int(0)) }
  place = Place { at, layout: Layout.scalar(memory.target, :u64) }

  attempt = memory.begin_attempt()
  match each(0..8) {
    0 => memory.write(at, :u64, :int(0))
    1 => memory.store(place, :int(0))
    2 => memory.assign(place, Place { ..place, at: source })
    3 => memory.write_byte(at, :number(0))
    4 => memory.write_bytes(at, [0])
    5 => memory.fill(at, 8, :number(0))
    6 => memory.copy_bytes(at, source, 8)
    else => memory.copy_bytes(at, at, 8)
  }

  expect ids_touched(memory, attempt) == [0]
}

test "a refused call or an access of no bytes touches nothing, but freeing an empty block does" {
  var memory = Memory()
  (at, empty) = (memory.allocate(8), memory.allocate(0))
  no_piece = Piece { pointer: at, index: 8 }

  attempt = memory.begin_attempt()
  expect memory.write(at.plus(5), :u32, :int(0)) fails
  expect memory.write_byte(at, :piece(no_piece)) fails
  expect memory.write_byte(at.plus(8), :unset) fails
  expect memory.fill(at, 8, :piece(no_piece)) fails
  expect memory.copy_bytes(at, empty, 8) fails
  expect memory.write_byte(Pointer { block: BlockId(-1) }, :unset) fails
  memory.write_bytes(at.plus(3), [])
  memory.copy_bytes(at.plus(3), at, 0)
  expect ids_touched(memory, attempt).is_empty()

  memory.free(empty.block)
  expect ids_touched(memory, attempt) == [1]
}
