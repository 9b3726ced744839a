import const_memory { BlockId, Layout, Memory, Piece, Place, Pointer, Range, Target }
import ./helpers { bytes_at, message_of, problem_of }

test "a union that once held a pointer can be exported after it's cleared" {
  var memory = Memory()
  target = memory.target
  other = memory.allocate(4)
  either = memory.declare(Layout.union(target, [
    ("p", Layout.scalar(target, :pointer)),
    ("c", Layout.scalar(target, :u8)),
  ]))
  memory.store(either.field("p"), :pointer(other))
  memory.store(either.field("c"), :int(1))
  expect message_of(() => memory.export_block(either.at.block))
    == "can't use 8 bytes at block1+0: byte 1 is piece 1 of a pointer to block0+0, "
      + "but not part of a whole one"

  memory.clear_leftover_pieces(either)
  expect memory.load(either.field("c")) == :int(1)
  image = memory.export_block(either.at.block)
  expect image.bytes == [1, 0, 0, 0, 0, 0, 0, 0] and image.relocations.is_empty()
  expect image.unset == [Range { offset: 1, size: 7 }]

  memory.make_read_only(either.at.block)
  expect message_of(() => memory.clear_leftover_pieces(either))
    == "can't use 8 bytes at block1+0: the block is read-only"
}

test "clearing keeps a pointer that's partly in the place, and the pieces outside it" {
  var memory = Memory()
  at = memory.allocate(16)
  for offset in [0, 8] { memory.write(at.plus(offset), :pointer, :pointer(at)) }
  memory.write(at.plus(11), :u8, :int(5))
  layout = Layout.scalar(memory.target, :u64)

  attempt = memory.begin_attempt()
  memory.clear_leftover_pieces(Place { at: at.plus(4), layout })
  expect memory.read(at, :pointer) == :pointer(at) and memory.read(at.plus(11), :u8) == :int(5)
  expect memory.unset_ranges(at.block) == [Range { offset: 8, size: 3 }]
  expect message_of(() => memory.export_block(at.block))
    == "can't use 16 bytes at block0+0: byte 12 is piece 4 of a pointer to block0+0, "
      + "but not part of a whole one"
  expect memory.touched_blocks(attempt) == [BlockId(0)]

  memory.undo(attempt)
  for index in 0..3 {
    expect memory.read_byte(at.plus(8 + index)) == :piece(Piece { pointer: at, index: u8(index) })
  }

  expect message_of(() => memory.clear_leftover_pieces(Place { at: at.plus(12), layout }))
    == "can't use 8 bytes at block0+12: the block has 16 bytes"
}

test "the halves of a pointer in neighboring blocks are both left over" {
  var memory = Memory(Target { pointer_size: each(2, 4, 8) })
  half = memory.target.pointer_size / 2
  blocks = List.filled_by(3, _ => memory.allocate(8))
  memory.write(blocks[0], :pointer, :pointer(blocks[0]))
  memory.copy_bytes(blocks[1].plus(8 - half), blocks[0], half)
  memory.copy_bytes(blocks[2], blocks[0].plus(half), half)

  at = blocks[each(1, 2)]
  memory.clear_leftover_pieces(bytes_at(memory, at, 8))
  expect memory.unset_ranges(at.block) == [Range { offset: 0, size: 8 }]
}

test "a whole pointer to a freed block isn't left over" {
  var memory = Memory()
  (at, freed) = (memory.allocate(8), memory.allocate(8))
  memory.write(at, :pointer, :pointer(freed))
  memory.free(freed.block)
  memory.clear_leftover_pieces(bytes_at(memory, at, 8))
  expect memory.read(at, :pointer) == :pointer(freed)
}

test "clearing is refused as a fill is, and touches what that does, with nothing to clear" {
  var memory = Memory()
  blocks = List.filled_by(3, _ => memory.allocate(8))
  memory.make_read_only(blocks[1].block)
  memory.free(blocks[2].block)
  attempt = memory.begin_attempt()
  at = Pointer { block: BlockId(each(-1..4)), offset: each(-1, 0, 8, Int.max_value()) }
  size = each(0, 8, 9)
  place = bytes_at(memory, at, size)

  var filled = copy memory
  expect problem_of(() => memory.clear_leftover_pieces(place))
    == problem_of(() => filled.fill(at, size, :unset))
  expect memory.touched_blocks(attempt) == filled.touched_blocks(attempt)
}
