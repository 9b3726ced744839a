// Times the load that the package was tuned for: ten rounds of a compiler's evaluation of
// constants. Each round starts with a new Memory, and does these jobs:
//
// - build: Makes an array of 200,000 records of 32 bytes. Each has a tag, a pointer to a string of
//   its own, a hash, a pointer to a scattered other record, and unset padding. It's filled by field
//   name in a local, which is then assigned to the array and freed.
// - swap: Swaps 200,000 scattered pairs of records, through a spare one.
// - follow: Follows both pointers of every record. One read in 1,000 meets padding and is refused.
// - copy_records: Copies the array to a block of twice its size, shifts it there by one record, and
//   copies 20,000 more records there byte by byte.
// - link: Makes a list of 200,000 nodes of 24 bytes, which ends at that block. Each has a union
//   that's given a pointer, and in every second node is then overwritten with an integer.
// - integers: Stores and then loads each item of an array of a million integers.
// - copy_plain: Writes 16 MiB, and ten times copies that to a second block and shifts it by a byte.
// - export_all: Exports all that's reached from the list, the integers and that second block.
//
// It prints a checksum of what it read and exported, and logs each job's time. An argument gives
// another number of records than 200,000, and the other sizes follow it.

import const_memory { Image, Layout, Memory, Place, Pointer, Target, Value }

const target = Target { pointer_size: 8, byte_order: :little }
const rounds = 10
const usual_count = 200_000
const letters = "the quick brown fox jumps over the lazy dog, and then naps"

type Job = build | swap | follow | copy_records | link | integers | copy_plain | export_all

// Adds up the time that each job takes over all the rounds.
type Stopwatch { last: MonotonicTime, totals: List<Duration> }

fn Stopwatch.finish(edit self, job: Job) {
  now = Clock.monotonic()
  @totals[Int(job)] += now - @last
  @last = now
}

fn mix(sum: u64, number: Int) -> u64 { sum.rotate_left(5) +% u64.wrap(number) }

// The same scattered index below `count` for each `n`.
fn scattered(n: Int, count: Int) -> Int {
  spread = u64.wrap(n + 1) *% 0x9e37_79b9_7f4a_7c15
  Int(((spread ^ (spread >> 32)) *% 0xd6e8_feb8_6659_fd93).mul_high(u64(count)))
}

fn as_pointer(value: Value) -> Pointer {
  :pointer(pointer) = value else panic("the value should be a pointer")
  pointer
}

fn as_int(value: Value) -> Int {
  :int(number) = value else panic("the value should be an integer")
  Int(number)
}

fn build_records(edit memory: Memory, record: Layout, count: Int) -> Place {
  records = memory.declare(Layout.array(target, record, count))
  for n in 0..count {
    text = letters.bytes[n % 16..][..4 + scattered(n, 37)]
    name = memory.allocate(text.size)
    memory.write_bytes(name, text)

    local = memory.declare(record)
    memory.store(local.field("tag"), :int(n % 256))
    memory.store(local.field("name"), :pointer(name))
    memory.store(local.field("hash"), :int(scattered(n, 1 << 32)))
    memory.store(local.field("other"), :pointer(records.item(scattered(count + n, count)).at))
    memory.assign(records.item(n), local)
    memory.free(local.at.block)
  }

  records
}

fn swap_records(edit memory: Memory, records: Place, record: Layout, count: Int) {
  spare = memory.declare(record)
  for n in 0..count {
    one = records.item(scattered(2 * count + n, count))
    other = records.item(scattered(3 * count + n, count))
    memory.assign(spare, one)
    memory.assign(one, other)
    memory.assign(other, spare)
  }

  memory.free(spare.at.block)
}

fn follow_pointers(memory: Memory, records: Place, record: Layout, count: Int) -> u64 {
  var sum = u64(0)
  for n in 0..count {
    item = records.item(n)
    name = as_pointer(memory.load(item.field("name")))
    sum = mix(sum, as_int(memory.read(name, :u8)))
    other = Place { at: as_pointer(memory.load(item.field("other"))), layout: record }
    sum = mix(sum, as_int(memory.load(other.field("hash"))))

    // A record takes four reads, so this is one in 1,000.
    if n % 250 == 0 {
      _ = memory.read(other.at, :u32) catch fault {
        :unset(padding) = fault.problem else panic("the read should meet padding")
        sum = mix(sum, padding.offset)
      }
    }
  }

  sum
}

fn copy_records(edit memory: Memory, records: Place, record: Layout, count: Int) -> Pointer {
  size = records.layout.size
  grown = memory.allocate(2 * size, record.alignment)
  memory.copy_bytes(grown, records.at, size)
  memory.copy_bytes(grown.plus(record.size), grown, size)
  end = grown.plus(record.size + size)
  for offset in 0..count / 10 * record.size {
    memory.write_byte(end.plus(offset), memory.read_byte(records.at.plus(offset)))
  }

  grown
}

fn link_nodes(edit memory: Memory, last: Pointer, count: Int) -> Pointer {
  pointer = Layout.scalar(target, :pointer)
  payload = Layout.union(target, [("pointer", pointer), ("number", Layout.scalar(target, :i64))])
  layout = Layout.record(target, [
    ("next", pointer),
    ("kind", Layout.scalar(target, :u32)),
    ("payload", payload),
  ])

  var head = last
  for n in 0..count {
    node = memory.declare(layout)
    memory.store(node.field("next"), :pointer(head))
    memory.store(node.field("kind"), :int(n % 2))
    memory.store(node.field("payload").field("pointer"), :pointer(last.plus(32 * n)))
    if n % 2 == 1 {
      memory.store(node.field("payload").field("number"), :int(-n))
    }

    head = node.at
  }

  head
}

fn sum_integers(edit memory: Memory, integers: Place, count: Int) -> u64 {
  for n in 0..count { memory.store(integers.item(n), :int(7 * n - count)) }
  var sum = u64(0)
  for n in 0..count { sum = mix(sum, as_int(memory.load(integers.item(n)))) }
  sum
}

// The bytes are written a piece at a time, as from a file that's being embedded.
fn copy_plain(edit memory: Memory, size: Int) -> Pointer {
  (first, second) = (memory.allocate(size), memory.allocate(size))
  chunk = List.filled_by(min(size, 1 << 16), index => u8.wrap(index + index / 251))
  for offset in 0..size by 1 << 16 {
    memory.write_bytes(first.plus(offset), chunk.first_items(size - offset))
  }

  for _ in 0..10 {
    memory.copy_bytes(second, first, size)
    memory.copy_bytes(second.plus(1), second, size - 1)
  }

  second
}

// This samples each image, so that the time is the package's and not the checksum's.
fn sum_images(images: [Image]) -> u64 {
  var sum = u64(0)
  for image in images {
    sum = mix(mix(sum, Int(image.block)), image.relocations.size + image.unset.size)
    for at in 0..image.bytes.size by 4099 { sum = mix(sum, image.bytes[at]) }
    for at in 0..image.unset.size by 101 { sum = mix(sum, image.unset[at].offset) }
    for at in 0..image.relocations.size by 101 {
      sum = mix(sum, image.relocations[at].offset + image.relocations[at].pointer.offset)
    }
  }

  sum
}

fn evaluate(count: Int, edit watch: Stopwatch) -> u64 {
  pointer = Layout.scalar(target, :pointer)
  record = Layout.record(target, [
    ("tag", Layout.scalar(target, :u8)),
    ("name", pointer),
    ("hash", Layout.scalar(target, :u32)),
    ("other", pointer),
  ])

  // The largest counts need more than the default budget.
  var memory = Memory(target, budget: Int.max_value())
  records = build_records(edit memory, record, count)
  watch.finish(:build)
  swap_records(edit memory, records, record, count)
  watch.finish(:swap)
  followed = follow_pointers(memory, records, record, count)
  watch.finish(:follow)
  grown = copy_records(edit memory, records, record, count)
  watch.finish(:copy_records)
  list = link_nodes(edit memory, grown, count)
  watch.finish(:link)
  integers = memory.declare(Layout.array(target, Layout.scalar(target, :i32), 5 * count))
  loaded = sum_integers(edit memory, integers, 5 * count)
  watch.finish(:integers)
  plain = copy_plain(edit memory, (16 << 20) * count / usual_count)
  watch.finish(:copy_plain)

  root = memory.declare(Layout.array(target, pointer, 3))
  for index, part in [list, integers.at, plain] { memory.store(root.item(index), :pointer(part)) }
  exported = sum_images(memory.export_reachable(root.at.block))
  watch.finish(:export_all)  // This includes dropping the images and the memory.
  followed +% loaded +% exported
}

fn main() -> u8 {
  count = if Env.args().first() is some(arg) { arg.to_int() else 0 } else { usual_count }
  if not 2 <= count <= 10_000_000 {
    Log.line("give a number of records, from 2 to 10000000")
    return 2
  }

  var watch = Stopwatch { last: Clock.monotonic(), totals: Job.all.map(_ => 0s) }, sum = u64(0)
  for _ in 0..rounds { sum = sum.rotate_left(7) ^ evaluate(count, edit watch) }

  Console.print("checksum {sum}")
  for job in Job.all { Log.line("{job}: {watch.totals[Int(job)]}") }
  0
}
