import const_memory { BlockId, Memory, Piece, Pointer, Range, Target, TooLarge }
import ./helpers { message_of, problem_of }

test "a new block is unset until it's written" {
  var memory = Memory()
  at = memory.allocate(8)
  expect memory.read_byte(at) == :unset
  memory.write_bytes(at.plus(2), "hi")
  expect memory.read_bytes(at.plus(2), 2) == "hi".bytes
  expect memory.unset_ranges(at.block)
    == [Range { offset: 0, size: 2 }, Range { offset: 4, size: 4 }]
  expect message_of(() => memory.read_bytes(at.plus(2), 4).size)
    == "can't use 4 bytes at block0+2: bytes 4 to 5 are unset"
}

test "bytes can be unset again" {
  var memory = Memory()
  at = memory.allocate(4)
  memory.fill(at, 4, :number(7))
  memory.write_byte(at.plus(1), :unset)
  expect message_of(() => memory.read_bytes(at, 4).size)
    == "can't use 4 bytes at block0+0: byte 1 is unset"
}

test "a piece isn't a number" {
  var memory = Memory()
  at = memory.allocate(1)
  memory.write_byte(at, :piece(Piece { pointer: at.plus(-4), index: 3 }))
  expect problem_of(() => memory.read_bytes(at, 1).size)
    == :piece_as_number(0, Piece { pointer: at.plus(-4), index: 3 })
  expect message_of(() => memory.read_bytes(at, 1).size) is some(message)
    and message.ends_with("byte 0 is piece 3 of a pointer to block0-4, which has no address yet")
}

test "an overlapping copy works in both directions" {
  var memory = Memory()
  at = memory.allocate(6)
  memory.write_bytes(at, "abcdef")
  memory.copy_bytes(at.plus(1), at, 4)
  expect memory.read_bytes(at, 6) == "aabcdf".bytes
  memory.copy_bytes(at, at.plus(2), 4)
  expect memory.read_bytes(at, 6) == "bcdfdf".bytes
}

test "copying unset bytes unsets the destination" {
  var memory = Memory()
  (source, destination) = (memory.allocate(4), memory.allocate(4))
  memory.write_bytes(source, "a")
  memory.write_bytes(destination, "wxyz")
  memory.copy_bytes(destination, source, 3)
  expect memory.unset_ranges(destination.block) == [Range { offset: 1, size: 2 }]
}

test "an access outside a block is refused, however far outside" {
  var memory = Memory()
  start = memory.allocate(8)
  (low, high) = (Int.min_value(), Int.max_value())
  (offset, size) =
    each((-1, 1), (8, 1), (9, 0), (0, 9), (0, -1), (high, high), (low, low), (1, high))
  at = start.plus(offset)
  expect problem_of(() => memory.fill(at, size, :number(0))) == :out_of_bounds(8)
  expect problem_of(() => memory.read_bytes(at, size).size) == :out_of_bounds(8)
  expect problem_of(() => memory.copy_bytes(at, start, size)) == :out_of_bounds(8)
  expect problem_of(() => memory.copy_bytes(start, at, size)) == :out_of_bounds(8)
  expect memory.unset_ranges(start.block) == [Range { offset: 0, size: 8 }]
  expect memory.read_bytes(start.plus(8), 0).is_empty()
}

test "a freed block stays freed when others are allocated" {
  var memory = Memory()
  stale = memory.allocate(8)
  memory.free(stale.block)
  fresh = memory.allocate(8)
  expect memory.size_of(stale.block) is none and memory.size_of(fresh.block) == 8
  expect problem_of(() => memory.read_byte(stale)) == :freed
  expect problem_of(() => memory.free(stale.block)) == :freed
  expect problem_of(() => memory.read_byte(Pointer { block: BlockId(each(-1, 2)) }))
    == :no_such_block
}

test "a block has to fit the target's addresses" {
  var memory = Memory(Target { pointer_size: 2 })
  _ = memory.allocate(0xffff)
  expect memory.allocate(0x1_0000) fails TooLarge.for_target
}

test "moving a pointer too far is noticed" {
  expect Pointer { block: BlockId(0), offset: 1 }.checked_plus(Int.max_value()) is none
}

test "a new block has nothing from a freed one, and doesn't disturb its neighbors" {
  size = each(1, 8, 9, 32, 255, 256, 257, 1000)
  var memory = Memory()
  blocks = List.filled_by(4, _ => memory.allocate(size))
  for at in blocks { memory.fill(at, size, :number(7)) }
  memory.fill(blocks[1], size, :piece(Piece { pointer: blocks[0], index: 0 }))
  for at in blocks[1..3] { memory.free(at.block) }

  for _ in 0..3 {
    fresh = memory.allocate(size)
    expect memory.export_block(fresh.block).unset == [Range { offset: 0, size }]
    memory.fill(fresh, size, :number(9))
  }

  for at in [blocks[0], blocks[3]] { expect memory.read_bytes(at, size).all(byte => byte == 7) }
}
