// Uses up the budget with blocks of each small size in turn, fills them and frees them. It then
// prints its peak memory in MB. Its one argument is `numbers` or `pointers`, to fill them with.

import const_memory { Memory, Target }
import unix

fn fill_and_free(has_pointers: Bool) {
  var memory = Memory(Target { pointer_size: 4 }, 16 << 20)
  for size in 8..=256 by 8 {
    blocks = List.filled_by(memory.budget / size, _ => memory.allocate(size))
    for block in blocks {
      for offset in 0..size by 4 {
        at = block.plus(offset)
        memory.write(at, :pointer, if has_pointers { :pointer(at) } else { :address(1) })
      }
    }

    for at in blocks { memory.free(at.block) }
  }

  if memory.bytes_in_use != 0 { panic("some bytes are still in use") }
}

fn main() {
  fill_and_free(Env.args().first() == "pointers")
  :ok(_, _, peak) = Process.resource_usage() else panic("the peak can't be read")
  Console.print("{peak / 1_000_000}")
}
