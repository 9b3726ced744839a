// Evaluates a few lines of C by hand, as a compiler would, and prints what it would give a linker.
//
//   struct Entry { uint8_t tag; const char *name; };
//   struct Entry first = { 7, "hello" + 1 }, second;
//   for (i = 0; i < sizeof first; i++) ((char *)&second)[i] = ((char *)&first)[i];

import codec
import const_memory { Image, Layout, Memory, Place, Target }

fn show_read(memory: Memory, name: Str, place: Place) {
  value = memory.load(place) catch fault { return Console.print("{name}: {fault}") }
  Console.print("{name}: {value}")
}

fn show_image(image: Image) {
  Console.print("block{Int(image.block)}: {codec.hex(image.bytes)}")
  for relocation in image.relocations {
    Console.print("  at {relocation.offset}, fill in {relocation.pointer}")
  }

  for range in image.unset {
    Console.print("  at {range.offset}, {range.size} bytes are unset")
  }
}

fn main() {
  target = Target { pointer_size: 4 }
  entry = Layout.record(target, [
    ("tag", Layout.scalar(target, :u8)),
    ("name", Layout.scalar(target, :pointer)),
  ])

  var memory = Memory(target)
  hello = memory.allocate(6)
  memory.write_bytes(hello, "hello\0")
  (first, second) = (memory.declare(entry), memory.declare(entry))
  memory.store(first.field("tag"), :int(7))
  memory.store(first.field("name"), :pointer(hello.plus(1)))
  show_read(memory, "second.name before the copy", second.field("name"))

  for index in 0..entry.size {
    memory.write_byte(second.at.plus(index), memory.read_byte(first.at.plus(index)))
  }

  show_read(memory, "second.name after it", second.field("name"))

  // This overwrites one byte of the first pointer, and leaves its copy alone.
  memory.write(first.field("name").at.plus(2), :u8, :int(0))
  show_read(memory, "first.name, damaged", first.field("name"))

  for image in memory.export_reachable(second.at.block) { show_image(image) }
}
