// Times the package on large blocks, and checks what each job left behind. Its one argument is the
// size of a block in MiB.

import const_memory { Layout, Memory, Pointer, Target }
import ../test/checks { confirm, time_of }

// A step that's odd, and far from small, visits the slots of a block in a scattered order.
const scatter = 1_000_003

// The largest blocks here are over the default budget.
const no_limit = Int.max_value()

// Prints the best of at least three runs, since the first ones pay for fresh pages of memory.
fn measure<E>(name: Str, count: Int, unit: Str, job: fn() fails E) fails E {
  var best = Int.max_value(), runs = 0
  deadline = Clock.monotonic() + 100ms
  while runs < 3 or Clock.monotonic() < deadline {
    runs += 1
    best = min(best, time_of(job).micros())
  }

  each_one = (1000.0 * F64(best) / F64(count)).to_fixed(1)
  Console.print("{name.pad_end(36)}{each_one.pad_start(8)} ns per {unit}")
}

fn plain_copies(size: Size) {
  kibs = size / 1024
  bytes = List.filled_by(size, index => u8.wrap(index))
  var moved = List.filled(size, u8(0))
  measure("memcpy, for comparison", kibs, "KiB", () => moved.copy_from(bytes))

  var memory = Memory(budget: no_limit)
  (from, to) = (memory.allocate(size + 8), memory.allocate(size + 8))
  memory.write_bytes(from, bytes)
  memory.write(from.plus(size), :pointer, :pointer(to))
  measure("plain copy", kibs, "KiB", () => memory.copy_bytes(to, from, size))
  confirm(memory.read_bytes(to, size) == moved, "the bytes were copied")
  measure("plain copy, overlapping", 2 * kibs, "KiB", () => {
    memory.copy_bytes(to.plus(1), to, size)
    memory.copy_bytes(to, to.plus(1), size)
  })

  confirm(memory.read_bytes(to, size) == bytes, "the bytes came back")
  blank = memory.allocate(size)
  measure(
    "export of unset bytes",
    kibs,
    "KiB",
    () => confirm(memory.export_block(blank.block).unset.size == 1, "it's all unset"),
  )
  measure("export of plain bytes", kibs, "KiB", () => {
    confirm(memory.export_block(from.block).relocations.size == 1, "it has one pointer")
  })
}

// The block is an array of `struct { uint32_t n; uint8_t tag; }`, which has padding.
fn padded_records(size: Size) {
  count = size / 8
  var memory = Memory(budget: no_limit)
  (from, to) = (memory.allocate(size), memory.allocate(size + 1).plus(1))
  measure(
    "write of two fields",
    count,
    "record",
    () => for n in 0..count {
      memory.write(from.plus(8 * n), :u32, :int(n))
      memory.write(from.plus(8 * n + 4), :u8, :int(1))
    },
  )

  measure("copy of padded records", size / 1024, "KiB", () => memory.copy_bytes(to, from, size))
  measure(
    "copy of one padded record",
    count,
    "record",
    () => for n in 0..count { memory.copy_bytes(to.plus(8 * n), from.plus(8 * n), 8) },
  )

  measure(
    "read of a field",
    count,
    "record",
    () => for n in 0..count {
      confirm(memory.read(to.plus(8 * n), :u32) == :int(n), "the field is right")
    },
  )

  target = memory.target
  (word, byte) = (Layout.scalar(target, :u32), Layout.scalar(target, :u8))
  record = Layout.record(target, [("n", word), ("tag", byte)])
  array = const_memory.Place { at: to, layout: Layout.array(target, record, count) }
  measure(
    "read of a field, by name",
    count,
    "record",
    () => for n in 0..count {
      confirm(memory.load(array.item(n).field("n")) == :int(n), "the field is right")
    },
  )

  measure("export of padded records", count, "record", () => {
    confirm(memory.export_block(from.block).unset.size == count, "each record has padding")
  })
}

fn confirm_pointers(memory: Memory, at: Pointer, count: Int, base: Pointer) {
  for n in 0..count {
    confirm(memory.read(at.plus(8 * n), :pointer) == :pointer(base.plus(n)), "the pointer is right")
  }
}

// One copy isn't aligned, so its pieces have to go in the table.
fn pointers(size: Size, target: Target) {
  Console.print("With {target.pointer_size}-byte pointers, {target.byte_order}-endian:")
  count = size / 8
  var memory = Memory(target, no_limit)
  (from, to) = (memory.allocate(size), memory.allocate(size + 3).plus(3))
  measure(
    "write of a pointer, scattered",
    count,
    "pointer",
    () => for step in 0..count {
      n = step * scatter % count
      memory.write(from.plus(8 * n), :pointer, :pointer(from.plus(n)))
    },
  )

  measure("read of a pointer", count, "pointer", () => confirm_pointers(memory, from, count, from))
  measure(
    "read of a pointer, scattered",
    count,
    "pointer",
    () => for step in 0..count {
      n = step * scatter % count
      confirm(
        memory.read(from.plus(8 * n), :pointer) == :pointer(from.plus(n)),
        "the pointer is right",
      )
    },
  )

  measure("copy of pointers", count, "pointer", () => memory.copy_bytes(to, from, size))
  confirm_pointers(memory, to, count, from)
  memory.fill(to, size, :unset)
  measure(
    "copy of pointers, byte by byte",
    size,
    "byte",
    () => for offset in 0..size {
      memory.write_byte(to.plus(offset), memory.read_byte(from.plus(offset)))
    },
  )

  confirm_pointers(memory, to, count, from)
  measure("export of pointers", count, "pointer", () => {
    confirm(memory.export_block(to.block).relocations.size == count, "each pointer is listed")
  })
}

fn small_blocks(count: Size) {
  var memory = Memory(budget: no_limit)
  measure(
    "allocate and free",
    count,
    "block",
    () => for _ in 0..count { memory.free(memory.allocate(16).block) },
  )

  var head = memory.allocate(0)
  for _ in 0..count {
    node = memory.allocate(16)
    memory.write(node, :pointer, :pointer(head))
    head = node
  }

  measure("export of a linked list", count, "block", () => {
    confirm(memory.export_reachable(head.block).size == count + 1, "each node is exported")
  })
}

fn main() -> u8 {
  mibs = Env.args().first()?.to_int() else 0
  if not 1 <= mibs <= 4096 {
    Log.line("give the size of a block in MiB, from 1 to 4096")
    return 2
  }

  size = mibs << 20
  plain_copies(size)
  padded_records(size)
  small_blocks(size / 256)
  pointers(size, Target {})
  pointers(size, Target { pointer_size: 4, byte_order: :big })
  0
}
