import const_memory { ByteOrder, Memory, Mismatch, Piece, Scalar, Target, Value }
import ./helpers { message_of, problem_of }

fn memory_for_each_target() -> Memory {
  Memory(Target { pointer_size: each(2, 4, 8), byte_order: each(ByteOrder.all) })
}

test "a pointer that's copied byte by byte is the same pointer" {
  var memory = memory_for_each_target()
  pointee = memory.allocate(16).plus(5)
  from = memory.allocate(80).plus(each(0, 59, 63))
  to = memory.allocate(80).plus(each(0, 1, 62))
  memory.write(from, :pointer, :pointer(pointee))
  for index in 0..memory.target.pointer_size {
    expect problem_of(() => memory.read(to, :pointer)) is some(:unset(_))
    memory.write_byte(to.plus(index), memory.read_byte(from.plus(index)))
  }

  expect memory.read(to, :pointer) == :pointer(pointee)
}

test "every mixture of two pointers is refused" {
  var memory = memory_for_each_target()
  size = memory.target.pointer_size
  first = memory.allocate(4)
  second = each(first.plus(1), memory.allocate(4))
  sources = memory.allocate(16)
  mixed = memory.allocate(80).plus(each(0, 63))
  memory.write(sources, :pointer, :pointer(first))
  memory.write(sources.plus(8), :pointer, :pointer(second))
  for choices in 1..(1 << size) - 1 {
    for index in 0..size {
      memory.copy_bytes(mixed.plus(index), sources.plus(index + 8 * ((choices >> index) & 1)), 1)
    }

    expect problem_of(() => memory.read(mixed, :pointer)) is some(:broken_pointer(_))
  }
}

test "pieces that are out of order are refused" {
  var memory = Memory()
  at = memory.allocate(16)
  memory.write(at, :pointer, :pointer(at))
  memory.write(at.plus(8), :pointer, :pointer(at))
  expect message_of(() => memory.read(at.plus(4), :pointer))
    == "can't use 8 bytes at block0+4: byte 4 should be piece 0 of a pointer to block0+0, "
      + "but is piece 4 of a pointer to block0+0"
}

test "a partial overwrite breaks a pointer until the piece is put back" {
  var memory = Memory()
  at = memory.allocate(8)
  memory.write(at, :pointer, :pointer(at))
  index = each(0..8)
  saved = memory.read_byte(at.plus(index))
  memory.write(at.plus(index), :u8, :int(index))
  expected = Piece { pointer: at, index: u8(index) }
  expect problem_of(() => memory.read(at, :pointer))
    == :broken_pointer(Mismatch { offset: index, expected, found: :number(u8(index)) })
  expect problem_of(() => memory.read(at, :u64)) is some(:piece_as_number(_, _))
  expect memory.read(at.plus(index), :u8) == :int(index)

  memory.write_byte(at.plus(index), saved)
  expect memory.read(at, :pointer) == :pointer(at)
}

test "a pointer can't be read as any other type" {
  var memory = Memory()
  at = memory.allocate(8)
  memory.write(at, :pointer, :pointer(at))
  scalar = each(Scalar.all.filter(other => other != :pointer))
  expect problem_of(() => memory.read(at, scalar))
    == :piece_as_number(0, Piece { pointer: at, index: 0 })
}

test "numbers in a pointer's place are an address" {
  var memory = memory_for_each_target()
  at = memory.allocate(8)
  memory.write(at, :pointer, :pointer(at))
  memory.fill(at, 8, :number(0))
  expect memory.read(at, :pointer) == :address(0)
  memory.write(at, :pointer, :address(0xbeef))
  expect memory.read(at, :pointer) == :address(0xbeef)
}

test "an address or an offset has to fit the target's pointers" {
  var memory = Memory(Target { pointer_size: 2 })
  at = memory.allocate(2)
  memory.write(at, :pointer, :address(0xffff))
  memory.write(at, :pointer, :pointer(at.plus(each(-0xffff, 0xffff))))
  refused: Value =
    each(:address(0x1_0000), :pointer(at.plus(0x1_0000)), :pointer(at.plus(-0x1_0000)))
  expect problem_of(() => memory.write(at, :pointer, refused)) == :does_not_fit(:pointer)
}

test "a pointer that doesn't fit can't be smuggled in as pieces" {
  var memory = Memory(Target { pointer_size: 2 })
  at = memory.allocate(2)
  piece = each(Piece { pointer: at.plus(0x1_0000), index: 0 }, Piece { pointer: at, index: 2 })
  expect problem_of(() => memory.write_byte(at, :piece(piece))) == :does_not_fit(:pointer)
}
