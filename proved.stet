// Rules that take several calls to state. This file is only here for its claims, and the package's
// users can't import it.

import ./const_memory { Fault, Memory, Pointer, Value }
import ./internals/region { is_piece }

// A pointer that's stored, and then copied byte by byte to anywhere that it fits, is read back as
// the same pointer. The copy mustn't overwrite a byte before it reads it.
pub fn copy_a_pointer(edit memory: Memory, pointer: Pointer, from: Pointer, to: Pointer) -> Value
    fails Fault {
  spec size = (old memory).target.pointer_size

  proved require memory.holds(from, size) and memory.holds(to, size)
  proved require memory.target.can_span(pointer.offset)
  proved require to.block != from.block or not from.offset < to.offset < from.offset + size
  claim succeeds and result is :pointer(copied) and copied == pointer

  memory.write(from, :pointer, :pointer(pointer))
  for index in 0..memory.target.pointer_size {
    invariant memory.holds(from, size) and memory.holds(to, size)
    invariant every i in 0..index { is_piece(memory.content(to, i), pointer, i) }
    invariant every i in index..size { is_piece(memory.content(from, i), pointer, i) }

    memory.write_byte(to.plus(index), memory.read_byte(from.plus(index)))
  }

  memory.read(to, :pointer)
}

// One byte of another pointer, put anywhere in a pointer, leaves no value of any kind there.
pub fn mix_two_pointers(
  edit memory: Memory,
  one: Pointer,
  other: Pointer,
  at: Pointer,
  spare: Pointer,
  index: Size,
) -> Value fails Fault {
  proved require one != other and at.block != spare.block and index < memory.target.pointer_size
  claim fails

  memory.write(at, :pointer, :pointer(one))
  memory.write(spare, :pointer, :pointer(other))
  memory.copy_bytes(at.plus(index), spare.plus(index), 1)

  spec neighbor = if index == 0 { 1 } else { 0 }
  prove is_piece(memory.content(at.plus(index), 0), other, index)
  prove is_piece(memory.content(at, index), other, index)
  prove is_piece(memory.content(at, neighbor), one, neighbor)
  memory.read(at, :pointer)
}
