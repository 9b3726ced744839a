// A copy that saves its source first moves each byte twice. A clock can't tell that from a busy
// machine, so these count the bytes that a copy allocates. test/large_copy.stet has the timings.

import const_memory { Memory }
import sim

const mib = 1 << 20

// No two stretches that a test moves onto each other are equal.
fn numbers(size: Size) -> List<u8> {
  var bytes = List<u8>()
  period = List.filled_by(65_521, index => u8.wrap(index + index / 251))
  while bytes.size < size { bytes.extend(period.first_items(size - bytes.size)) }
  bytes
}

test "copying one half of a large block onto the other allocates nothing" {
  (bytes, half) = (numbers(64 * mib), 32 * mib)
  var memory = Memory()
  at = memory.allocate(bytes.size)
  memory.write_bytes(at, bytes)
  expect sim.bytes_allocated(() => memory.copy_bytes(at.plus(half), at, half)) == 0
  expect memory.read_bytes(at, half) == bytes[..half]
  expect memory.read_bytes(at.plus(half), half) == bytes[..half]
}

test "a plain copy inside a block doesn't save its source, however the two overlap" {
  // A copy of 4 MiB or more is cut into parts, if it's a shift of up to 64 KiB.
  size = each(mib, 4 * mib)
  distance = each(1, 8, mib / 16, mib / 16 + 1, size / 2, size + 3)
  (to, from) = each((distance, 0), (0, distance))
  var bytes = numbers(size + distance), memory = Memory()
  at = memory.allocate(bytes.size)
  memory.write_bytes(at, bytes)

  // Such a shift saves the edge of each part, which is a sixteenth of it at most.
  expect sim.bytes_allocated(() => memory.copy_bytes(at.plus(to), at.plus(from), size)) < size / 8
  bytes.copy_items(from, to, size)
  expect memory.read_bytes(at, bytes.size) == bytes
}
