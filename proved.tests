test "a pointer survives a copy byte by byte, from anywhere to anywhere" {
  (target, from) = (Target { pointer_size: each(2, 4, 8) }, each(8, 11, 16))
  for to in 0..=24 {
    if from < to < from + target.pointer_size { continue }
    var memory = Memory(target)
    at = memory.allocate(32)
    pointer = at.plus(to - 3)
    expect copy_a_pointer(edit memory, pointer, at.plus(from), at.plus(to)) == :pointer(pointer)
  }
}

test "one byte of another pointer spoils a pointer" {
  (target, offset) = (Target { pointer_size: each(2, 4, 8) }, each(0, 3))
  for index in 0..target.pointer_size {
    var memory = Memory(target)
    (at, spare) = (memory.allocate(16).plus(offset), memory.allocate(8))
    expect mix_two_pointers(edit memory, at, at.plus(1), at, spare, index) fails Fault {
      problem: :broken_pointer(_),
      ..,
    }
  }
}

test "a value is read back after a write beside it" {
  (scalar, value) = each((Scalar.i16, Value.int(-2)), (:f32, :f32_bits(7)), (:bool, :bool(true)))
  var memory = Memory(Target { byte_order: each(:little, :big) })
  at = memory.allocate(16).plus(each(1, 7))
  expect write_and_read(edit memory, at, scalar, value, at.plus(-1), [0xff]) == value
}

test "the link in a freed block's room can't be read from the next block there" {
  var memory = Memory()
  freed = memory.allocate(8)
  expect read_a_new_block(edit memory, freed, 8, each(0..8), :u8) fails Fault {
    problem: :unset(_),
    ..,
  }
}

test "an attempt is undone with all that's inside it" {
  var memory = Memory()
  (at, freed) = (memory.allocate(8), memory.allocate(8))
  memory.write(at, :pointer, :pointer(freed))
  images = memory.export_reachable(at.block)
  try_and_undo(edit memory, [
    :begin_attempt,
    :make_read_only(freed.block),
    :free(freed.block),
    :keep(Attempt { number: 1 }),
    :begin_attempt,
    :write_bytes(at, [1]),
    :allocate(8),
  ])

  expect memory.export_reachable(at.block) == images and memory.bytes_in_use == 16
}

test "a pointer from an undone attempt can't read the next block" {
  var memory = Memory()
  expect read_after_undoing(edit memory, 8, :u8, :int(1)) fails Fault { problem: :freed, .. }
}

test "a block that's brought back by undoing has its own mark, and not that of the next in its room" {
  marked = BlockId(each(0, 1))
  steps: List<Step> = [
    :allocate(8),
    :make_read_only(marked),
    :begin_attempt,
    :free(BlockId(0)),
    :allocate(8),
    :make_read_only(marked),
    :undo(Attempt { number: 0 }),
  ]

  expect ask_after_steps(Target {}, 8, steps, BlockId(0)) == (marked == BlockId(0))
}
