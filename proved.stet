// Rules that take several calls to state. This file is only here for its claims, and the package's
// users can't import it.

import ./const_memory { Fault, Memory, Pointer, Scalar, TooLarge, Value }
import ./internals/region { is_piece }

// A pointer that's stored, and then copied byte by byte to anywhere that it fits, is read back as
// the same pointer. The copy mustn't overwrite a byte before it reads it.
pub fn copy_a_pointer(edit memory: Memory, pointer: Pointer, from: Pointer, to: Pointer) -> Value
    fails Fault {
  spec size = (old memory).target.pointer_size

  proved require memory.holds(from, size) and memory.holds(to, size)
  proved require memory.target.can_span(pointer.offset)
  proved require to.block != from.block or not from.offset < to.offset < from.offset + size
  claim succeeds and result is :pointer(copied) and copied == pointer

  memory.write(from, :pointer, :pointer(pointer))
  for index in 0..memory.target.pointer_size {
    invariant every i in 0..index { is_piece(memory.content(to, i), pointer, i) }
    invariant every i in index..size { is_piece(memory.content(from, i), pointer, i) }

    memory.write_byte(to.plus(index), memory.read_byte(from.plus(index)))
  }

  memory.read(to, :pointer)
}

// One byte of another pointer, put anywhere in a pointer, leaves no value of any kind there.
pub fn mix_two_pointers(
  edit memory: Memory,
  one: Pointer,
  other: Pointer,
  at: Pointer,
  spare: Pointer,
  index: Size,
) -> Value fails Fault {
  proved require one != other and at.block != spare.block and index < memory.target.pointer_size
  claim fails

  memory.write(at, :pointer, :pointer(one))
  memory.write(spare, :pointer, :pointer(other))
  memory.copy_bytes(at.plus(index), spare.plus(index), 1)

  spec neighbor = if index == 0 { 1 } else { 0 }
  prove is_piece(memory.content(at, index), other, index)
  prove is_piece(memory.content(at, neighbor), one, neighbor)
  memory.read(at, :pointer)
}

// Any value that can be written is read back as it was, even after a write to other bytes.
pub fn write_and_read(
  edit memory: Memory,
  at: Pointer,
  scalar: Scalar,
  value: Value,
  elsewhere: Pointer,
  bytes: [u8],
) -> Value fails Fault {
  spec size = scalar.size((old memory).target)

  proved require memory.can_write(at, scalar, value) and memory.holds(elsewhere, bytes.size)
  proved require elsewhere.block != at.block
    or elsewhere.offset + bytes.size <= at.offset
    or at.offset + size <= elsewhere.offset
  claim succeeds and result == value

  memory.write(at, scalar, value)
  memory.write_bytes(elsewhere, bytes)
  prove memory.has_value(at, scalar, value)
  memory.read(at, scalar)
}

// Nothing can be read from a new block, even if it has the room of one that was just freed.
pub fn read_a_new_block(
  edit memory: Memory,
  freed: Pointer,
  size: Size,
  offset: Int,
  scalar: Scalar,
) -> Value fails Fault | TooLarge {
  claim fails

  memory.free(freed.block)
  at = Pointer { block: memory.allocate(size).block, offset }
  prove memory.content(at, 0) is none or memory.content(at, 0) == :unset
  memory.read(at, scalar)
}
