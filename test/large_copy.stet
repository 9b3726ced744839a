// Checks that a large plain copy takes about as long as moving its bytes, even next to a pointer
// and unset bytes or inside one block, and that a copy of the whole block carries those too.

import const_memory { Memory, Range }
import ./checks { time_of }

const size = 64 << 20

// This leaves room for an unoptimized build and a busy machine, but not for work on each byte.
const most_times_slower = 4

// The two take turns, so that a busy machine slows both.
fn compare<E>(plain_move: fn(), our_copy: fn() fails E) fails E {
  var plain = Int.max_value(), ours = Int.max_value()
  for _ in 0..10 {
    plain = min(plain, time_of(plain_move).micros())
    ours = min(ours, time_of(our_copy).micros())
  }

  Console.print("{ours} us, against {plain} us for the bytes alone")
  if ours > most_times_slower * plain { panic("the copy was too slow") }
}

// This is too loose to notice a second move of the bytes, which tests/large_copy.tests catches.
fn copy_inside_a_block(bytes: [u8]) {
  var moved = copy bytes, memory = Memory()
  (at, half) = (memory.allocate(size), size / 2)
  memory.write_bytes(at, bytes)
  compare(() => moved.copy_items(0, half, half), () => memory.copy_bytes(at.plus(half), at, half))
  if memory.read_bytes(at, size) != moved { panic("the halves differ") }
}

fn main() {
  bytes = List.filled_by(size, index => u8.wrap(index + index / 251))
  copy_inside_a_block(bytes)

  var moved = List.filled(size, u8(0)), memory = Memory()
  (from, to) = (memory.allocate(size + 16), memory.allocate(size + 19).plus(3))
  memory.write(from, :pointer, :pointer(to))
  memory.write_bytes(from.plus(8), bytes)
  compare(() => moved.copy_from(bytes), () => memory.copy_bytes(to.plus(8), from.plus(8), size))

  memory.fill(to, size + 16, :number(0))
  memory.copy_bytes(to, from, size + 16)
  if memory.read_bytes(to.plus(8), size) != moved { panic("the numbers changed") }
  if memory.read(to, :pointer) != :pointer(to) { panic("the pointer changed") }
  unset = [Range { offset: 0, size: 3 }, Range { offset: size + 11, size: 8 }]
  if memory.unset_ranges(to.block) != unset { panic("the unset bytes changed") }

  // A short shift is cut into parts that run on several cores, and has to lose nothing between
  // them.
  for (destination, source) in [(9, 8), (8, 9), (4104, 8), (8, 4104)] {
    length = size - 4096
    memory.copy_bytes(to.plus(destination), to.plus(source), length)
    moved.copy_items(source - 8, destination - 8, length)
    if memory.read_bytes(to.plus(8), size) != moved { panic("a shift changed the numbers") }
  }
}
