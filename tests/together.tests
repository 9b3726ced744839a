// Short stories in which several kinds of call meet, each with its exact answers.

import const_memory { Layout, Memory, Piece, Range, Relocation, Target }
import ./helpers { bytes_at, ids_touched, message_of }

test "a record that's assigned to an integer brings its padding along" {
  var memory = Memory()
  scalar = Layout.scalar(memory.target, :u64)
  number = memory.declare(scalar)
  record = memory.declare(Layout.record(memory.target, [
    ("tag", Layout.scalar(memory.target, :u8)),
    ("count", Layout.scalar(memory.target, :u32)),
  ]))
  memory.store(number, :int(5))
  memory.store(record.field("tag"), :int(1))
  memory.store(record.field("count"), :int(2))

  memory.assign(number, record)
  expect message_of(() => memory.load(number))
    == "can't use 8 bytes at block0+0: bytes 1 to 3 are unset"
  memory.fill(number.at.plus(1), 3, :number(0))
  expect memory.load(number) == :int(8589934593)
}

test "the halves of two pointers make a whole one only if the two are equal" {
  var memory = Memory()
  at = memory.allocate(32)
  for (offset, to) in [(0, 1), (8, 1), (16, 2)] {
    memory.write(at.plus(offset), :pointer, :pointer(at.plus(to)))
  }

  memory.copy_bytes(at.plus(24), at, 4)
  memory.copy_bytes(at.plus(28), at.plus(12), 4)
  expect memory.read(at.plus(24), :pointer) == :pointer(at.plus(1))
  memory.copy_bytes(at.plus(28), at.plus(20), 4)
  expect message_of(() => memory.read(at.plus(24), :pointer))
    == "can't use 8 bytes at block0+24: byte 28 should be piece 4 of a pointer to block0+1, "
      + "but is piece 4 of a pointer to block0+2"
}

test "a read names its unset bytes, and its pieces once those are set" {
  var memory = Memory(Target { pointer_size: 4 })
  at = memory.allocate(8)
  memory.write(at, :pointer, :pointer(at))
  expect message_of(() => memory.read(at, :u64))
    == "can't use 8 bytes at block0+0: bytes 4 to 7 are unset"
  memory.write(at.plus(4), :u32, :int(0))
  expect message_of(() => memory.read(at, :u64))
    == "can't use 8 bytes at block0+0: byte 0 is piece 0 of a pointer to block0+0, "
      + "which has no address yet"
}

test "an address is exported as bytes, and a pointer beside it as a relocation" {
  var memory = Memory(Target { pointer_size: 2, byte_order: :big })
  at = memory.allocate(5)
  memory.write(at, :pointer, :address(0x1234))
  memory.write(at.plus(2), :pointer, :pointer(at.plus(-1)))

  image = memory.export_block(at.block)
  expect image.bytes == [0x12, 0x34, 0, 0, 0]
  expect image.relocations == [Relocation { offset: 2, pointer: at.plus(-1) }]
  expect image.unset == [Range { offset: 4, size: 1 }]
}

test "clearing finds a whole pointer between two leftover pieces of it" {
  var memory = Memory(Target { pointer_size: 2 })
  at = memory.allocate(4)
  for offset, index in [0, 0, 1, 1] {
    memory.write_byte(at.plus(offset), :piece(Piece { pointer: at, index: u8(index) }))
  }

  memory.clear_leftover_pieces(bytes_at(memory, at, 4))
  image = memory.export_block(at.block)
  expect image.relocations == [Relocation { offset: 1, pointer: at }]
  expect image.unset == [Range { offset: 0, size: 1 }, Range { offset: 3, size: 1 }]
}

test "an export names a leftover piece before a pointer to a freed block" {
  var memory = Memory()
  (at, freed) = (memory.allocate(16), memory.allocate(1))
  for offset in [0, 8] { memory.write(at.plus(offset), :pointer, :pointer(freed)) }
  memory.write(at.plus(15), :u8, :int(7))
  memory.free(freed.block)
  expect message_of(() => memory.export_block(at.block))
    == "can't use 16 bytes at block0+0: byte 8 is piece 0 of a pointer to block1+0, "
      + "but not part of a whole one"

  memory.clear_leftover_pieces(bytes_at(memory, at, 16))
  expect message_of(() => memory.export_block(at.block))
    == "can't use 16 bytes at block0+0: the pointer at byte 0 is to block1+0, which isn't allocated"
}

test "undoing brings back a cleared pointer that crosses byte 256" {
  var memory = Memory()
  at = memory.allocate(260)
  memory.write(at.plus(252), :pointer, :pointer(at))

  attempt = memory.begin_attempt()
  memory.write(at.plus(256), :u8, :int(1))
  memory.clear_leftover_pieces(bytes_at(memory, at, 260))
  expect memory.unset_ranges(at.block)
    == [Range { offset: 0, size: 256 }, Range { offset: 257, size: 3 }]

  memory.undo(attempt)
  expect memory.read(at.plus(252), :pointer) == :pointer(at)
  expect memory.unset_ranges(at.block) == [Range { offset: 0, size: 252 }]
}

test "an outer attempt has touched what a kept one did, and not what an undone one did" {
  var memory = Memory()
  blocks = List.filled_by(12, _ => memory.allocate(8))
  (outer, middle) = (memory.begin_attempt(), memory.begin_attempt())
  for at in reverse blocks[..8] { memory.write(at, :u8, :int(1)) }

  inner = memory.begin_attempt()
  memory.free(blocks[11].block)
  memory.make_read_only(blocks[10].block)
  memory.clear_leftover_pieces(bytes_at(memory, blocks[9], 8))
  expect ids_touched(memory, inner) == [9, 10, 11]
  expect ids_touched(memory, outer) == [0, 1, 2, 3, 4, 5, 6, 7, 9, 10, 11]

  memory.undo(inner)
  memory.keep(middle)
  last = memory.begin_attempt()
  expect last.number == 3 and ids_touched(memory, last) == []
  expect ids_touched(memory, outer) == [0, 1, 2, 3, 4, 5, 6, 7]
  expect memory.bytes_in_use == 96
}
