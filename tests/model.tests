// Runs generated steps on a Memory with two blocks, and on the plain version.

import const_memory { BlockId, Byte, Memory, Pointer, Range, Relocation, Scalar, Target, Value }
import ./helpers { problem_of }
import ./plain as plains { Plain }

const block_size = 140

// Most offsets are near the ends of a block or of a word in its masks, so that steps often meet.
type Spot = anywhere(Offset) | near(Edge, Nudge)
type Offset = Int where 0 <= it <= block_size
type Edge = Int where it == 0 or it == 64 or it == 128 or it == block_size
type Nudge = Int where -9 <= it <= 9
type Which = Int where 0 <= it <= 1

data At { block: Which, spot: Spot }

type Step =
  | write_number(At, Width, u64)
  | write_pointer(At, Which, Which)
  | write_bytes(At, List<u8>)
  | fill(At, Spot, u8?)
  | move(At, At, Spot)
  | move_each_byte(At, At, Width)

table Width | size: Int | scalar: Scalar {
  one       | 1         | :u8
  two       | 2         | :u16
  four      | 4         | :u32
  eight     | 8         | :u64
}

fn Spot.offset(self) -> Int {
  match self {
    :anywhere(offset) => offset
    :near(edge, nudge) => edge + nudge
  }
}

fn At.pointer(self) -> Pointer { Pointer { block: BlockId(@block), offset: @spot.offset() } }

// Takes a step in both, and expects them to agree on whether it's allowed.
fn take_step(edit memory: Memory, edit plain: Plain, step: Step) {
  match step {
    :write_number(at, width, bits) => {
      number = bits >> (64 - 8 * width.size)
      problem = problem_of(() => memory.write(at.pointer(), width.scalar, :int(number)))
      expect (problem is none) == plain.put(at.pointer(), plain.bytes_of(number, width.size))
    }
    :write_pointer(at, block, offset) => {
      pointer = Pointer { block: BlockId(block), offset }
      problem = problem_of(() => memory.write(at.pointer(), :pointer, :pointer(pointer)))
      expect (problem is none) == plain.put(at.pointer(), plain.pieces_of(pointer))
    }
    :write_bytes(at, numbers) => {
      problem = problem_of(() => memory.write_bytes(at.pointer(), numbers))
      expect (problem is none) == plain.put(at.pointer(), numbers.map(n => Byte.number(n)))
    }
    :fill(at, spot, number) => {
      size = spot.offset()
      byte = number.map(n => Byte.number(n)) else Byte.unset
      problem = problem_of(() => memory.fill(at.pointer(), size, byte))
      expect (problem is none) == (size >= 0 and plain.put(at.pointer(), List.filled(size, byte)))
    }
    :move(to, from, spot) => {
      problem = problem_of(() => memory.copy_bytes(to.pointer(), from.pointer(), spot.offset()))
      saved = plain.get(from.pointer(), spot.offset())
      expect (problem is none) == (saved is some(bytes) and plain.put(to.pointer(), bytes))
    }
    :move_each_byte(to, from, width) => for index in 0..width.size {
      (source, destination) = (from.pointer().plus(index), to.pointer().plus(index))
      problem = problem_of(() => memory.write_byte(destination, memory.read_byte(source)))
      saved = plain.get(source, 1)
      expect (problem is none) == (saved is some(bytes) and plain.put(destination, bytes))
    }
  }
}

fn value_at(memory: Memory, at: Pointer, scalar: Scalar) -> Value? {
  memory.read(at, scalar) catch _ { return none }
}

fn expect_same_reads(memory: Memory, plain: Plain, at: Pointer, width: Width) {
  expect memory.read_byte(at) == plain.blocks[Int(at.block)][at.offset]
  expect value_at(memory, at, width.scalar) == plain.number(at, width.size).map(n => Value.int(n))
  address = plain.number(at, plain.target.pointer_size).map(n => Value.address(n))
  expect value_at(memory, at, :pointer)
    == (plain.pointer(at).map(p => Value.pointer(p)) else address)
}

fn expect_same_export(memory: Memory, plain: Plain, block: BlockId) {
  bytes = plain.blocks[Int(block)]
  var relocations = List<Relocation>(), unset = List<Range>()
  for offset, byte in bytes {
    if plain.pointer(Pointer { block, offset }) is some(pointer) {
      relocations.push(Relocation { offset, pointer })
    }

    if byte is :unset {
      if offset == 0 or bytes[offset - 1] is not :unset { unset.push(Range { offset, size: 0 }) }
      unset[unset.size - 1].size += 1
    }
  }

  expect memory.unset_ranges(block) == unset
  if bytes.count(byte => byte is :piece(_)) != relocations.size * plain.target.pointer_size {
    expect problem_of(() => memory.export_block(block)) is some(:stray_piece(_, _))
    return
  }

  image = memory.export_block(block)
  expect image.relocations == relocations and image.unset == unset
  expect image.bytes == bytes.map(byte => if byte is :number(number) { number } else { 0 })
}

test "a Memory agrees with the plain version" (target: Target, steps: List<Step>, width: Width) {
  var memory = Memory(target), plain = Plain { target, blocks: [] }
  for _ in 0..2 {
    _ = memory.allocate(block_size)
    plain.blocks.push(List.filled(block_size, Byte.unset))
  }

  // One block starts full of pointers, so that even a short run cuts some.
  for offset in 0..=block_size - 8 by 11 {
    at = At { block: 1, spot: :anywhere(offset) }
    take_step(edit memory, edit plain, :write_pointer(at, 0, offset % 2))
  }

  for step in steps { take_step(edit memory, edit plain, step) }

  for block in [BlockId(0), BlockId(1)] {
    for offset in 0..block_size {
      expect_same_reads(memory, plain, Pointer { block, offset }, width)
    }

    expect_same_export(memory, plain, block)
  }
}
