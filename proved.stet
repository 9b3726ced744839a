// Rules that take several calls to state. This file is only here for its claims, and the package's
// users can't import it.

import ./const_memory {
  Attempt, BlockId, Byte, Fault, Memory, NotOpen, Place, Pointer, Scalar, Target, TooLarge, Value,
}
import ./internals/region { is_piece }

// A pointer that's stored, and then copied byte by byte to any writable place, is read back as
// the same pointer. The copy mustn't overwrite a byte before it reads it.
pub fn copy_a_pointer(edit memory: Memory, pointer: Pointer, from: Pointer, to: Pointer) -> Value
    fails Fault {
  spec size = (old memory).target.pointer_size

  proved require memory.is_writable(from, size) and memory.is_writable(to, size)
  proved require memory.target.can_span(pointer.offset)
  proved require to.block != from.block or not from.offset < to.offset < from.offset + size
  claim succeeds and result is :pointer(copied) and copied == pointer

  memory.write(from, :pointer, :pointer(pointer))
  for index in 0..memory.target.pointer_size {
    invariant every i in 0..index { is_piece(memory.content(to, i), pointer, i) }
    invariant every i in index..size { is_piece(memory.content(from, i), pointer, i) }

    memory.write_byte(to.plus(index), memory.read_byte(from.plus(index)))
  }

  memory.read(to, :pointer)
}

// One byte of another pointer, put anywhere in a pointer, leaves no value of any kind there.
pub fn mix_two_pointers(
  edit memory: Memory,
  one: Pointer,
  other: Pointer,
  at: Pointer,
  spare: Pointer,
  index: Size,
) -> Value fails Fault {
  proved require one != other and at.block != spare.block and index < memory.target.pointer_size
  claim fails

  memory.write(at, :pointer, :pointer(one))
  memory.write(spare, :pointer, :pointer(other))
  memory.copy_bytes(at.plus(index), spare.plus(index), 1)

  spec neighbor = if index == 0 { 1 } else { 0 }
  prove is_piece(memory.content(at, index), other, index)
  prove is_piece(memory.content(at, neighbor), one, neighbor)
  memory.read(at, :pointer)
}

// Any value that can be written is read back as it was, even after a write to other bytes.
pub fn write_and_read(
  edit memory: Memory,
  at: Pointer,
  scalar: Scalar,
  value: Value,
  elsewhere: Pointer,
  bytes: [u8],
) -> Value fails Fault {
  spec size = scalar.size((old memory).target)

  proved require memory.can_write(at, scalar, value) and memory.is_writable(elsewhere, bytes.size)
  proved require elsewhere.block != at.block
    or elsewhere.offset + bytes.size <= at.offset
    or at.offset + size <= elsewhere.offset
  claim succeeds and result == value

  memory.write(at, scalar, value)
  memory.write_bytes(elsewhere, bytes)
  prove memory.has_value(at, scalar, value)
  memory.read(at, scalar)
}

// Nothing can be read from a new block, even if it has the room of one that was just freed.
pub fn read_a_new_block(
  edit memory: Memory,
  freed: Pointer,
  size: Size,
  offset: Int,
  scalar: Scalar,
) -> Value fails Fault | TooLarge {
  claim fails

  memory.free(freed.block)
  at = Pointer { block: memory.allocate(size).block, offset }
  prove memory.content(at, 0) is none or memory.content(at, 0) == :unset
  memory.read(at, scalar)
}

// A call that changes a Memory. `store`, `assign` and `declare` only make one of these.
pub type Step =
  | allocate(Int)
  | free(BlockId)
  | make_read_only(BlockId)
  | write(Pointer, Scalar, Value)
  | write_byte(Pointer, Byte)
  | write_bytes(Pointer, List<u8>)
  | fill(Pointer, Int, Byte)
  | copy_bytes(Pointer, Pointer, Int)
  | clear_leftover_pieces(Place)
  | begin_attempt
  | keep(Attempt)
  | undo(Attempt)

// Whatever an attempt does, and whichever inner attempts it keeps, undoes or leaves open, undoing
// it leaves just the blocks that there were, as they were.
pub fn try_and_undo(edit memory: Memory, steps: [Step]) fails NotOpen {
  spec depth = (old memory).open_attempt_count()

  claim succeeds and memory.open_attempt_count() == depth
  claim memory.bytes_in_use == old memory.bytes_in_use
  claim every block: BlockId { memory.size_of(block) == (old memory).size_of(block) }
  claim every block: BlockId {
    memory.size_of(block) is none or memory.alignment_of(block) == (old memory).alignment_of(block)
  }

  claim every block: BlockId { memory.has_mark(block) == (old memory).has_mark(block) }
  claim every at: Pointer { memory.content(at, 0) == (old memory).content(at, 0) }

  attempt = memory.begin_attempt()
  for step in steps {
    invariant memory.began_from(attempt, depth, old memory)

    take_step(edit memory, step, attempt) catch _ {}
  }

  memory.undo(attempt)
}

// Whatever is done to a new Memory, with any attempts, a block is only read-only if it was made so.
pub fn ask_after_steps(target: Target, budget: Size, steps: [Step], block: BlockId) -> Bool
    fails Fault {
  claim if succeeds and result {
    any step in steps { step is :make_read_only(marked) and marked == block }
  }

  var memory = Memory(target, budget)
  for done, step in steps {
    invariant not memory.may_have_mark(block)
      or any k in 0..done { steps[k] is :make_read_only(marked) and marked == block }

    // Numbers start at 0, so no step that could succeed is skipped.
    take_step(edit memory, step, Attempt { number: -1 }) catch _ {}
  }

  memory.is_read_only(block)
}

// The step is skipped if it would end `attempt`.
inline fn take_step(edit memory: Memory, step: Step, attempt: Attempt)
    fails Fault | NotOpen | TooLarge {
  match step {
    :allocate(size) => { _ = memory.allocate(size) }
    :free(block) => memory.free(block)
    :make_read_only(block) => memory.make_read_only(block)
    :write(at, scalar, value) => memory.write(at, scalar, value)
    :write_byte(at, byte) => memory.write_byte(at, byte)
    :write_bytes(at, bytes) => memory.write_bytes(at, bytes)
    :fill(at, size, byte) => memory.fill(at, size, byte)
    :copy_bytes(to, from, size) => memory.copy_bytes(to, from, size)
    :clear_leftover_pieces(place) => memory.clear_leftover_pieces(place)
    :begin_attempt => { _ = memory.begin_attempt() }
    :keep(inner) => if inner.number > attempt.number { memory.keep(inner) }
    :undo(inner) => if inner.number > attempt.number { memory.undo(inner) }
  }
}

// A pointer from an attempt that was undone reaches nothing, not even the block that's made next.
pub fn read_after_undoing(edit memory: Memory, size: Size, scalar: Scalar, value: Value) -> Value
    fails Fault | NotOpen | TooLarge {
  claim fails

  attempt = memory.begin_attempt()
  stale = memory.allocate(size)
  memory.undo(attempt)
  memory.write(memory.allocate(size), scalar, value)
  prove memory.content(stale, 0) is none
  memory.read(stale, scalar)
}
