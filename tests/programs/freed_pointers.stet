// Uses up the budget with blocks of each small size in turn, fills them and frees them. It then
// prints its peak memory in MiB. Its first argument is `numbers` or `pointers`, to fill them with.
// A second is a seed, which draws a smaller run that does those things in some other way.
// test/freed_pointers.sh builds it and compares the peaks.

import const_memory { Memory, Pointer, Target }
import random
import unix

data Run {
  target: Target = Target { pointer_size: 4 },
  budget: Size = 16 << 20,
  first_offset: Int = 0,
  is_overwritten: Bool = false,
  is_shuffled: Bool = false,
  leaves_some_live: Bool = false,
  ending: Ending = :free,
}

type Ending = free | free_in_kept_attempt | undo

fn any_run(seed: Int) -> Run {
  var rng = random.new(seed)
  Run {
    target: Target { pointer_size: 2 << rng.below(3) },
    budget: 1 << 20,
    first_offset: rng.below(2),
    is_overwritten: rng.chance(0.5),
    is_shuffled: rng.chance(0.5),
    leaves_some_live: rng.chance(0.5),
    ending: Ending.all[rng.below(Ending.all.size)],
  }
}

fn Run.fill(self, edit memory: Memory, block: Pointer, size: Int, has_pointers: Bool) {
  var offset = @first_offset
  while offset + @target.pointer_size <= size {
    at = block.plus(offset)
    memory.write(at, :pointer, if has_pointers { :pointer(at) } else { :address(1) })
    offset += @target.pointer_size
  }

  if @is_overwritten { memory.fill(block, size, :number(0)) }
}

fn Run.free(self, edit memory: Memory, blocks: [Pointer]) {
  for index, at in blocks {
    if not (@leaves_some_live and index % 16 == 0) { memory.free(at.block) }
  }
}

fn Run.use_each_size(self, has_pointers: Bool) {
  var memory = Memory(@target, @budget), rng = random.new(0)
  for size in 8..=256 by 8 {
    outer = memory.begin_attempt()
    var blocks = List.filled_by((@budget - memory.bytes_in_use) / size, _ => memory.allocate(size))
    for block in blocks { @fill(edit memory, block, size, has_pointers) }
    if @is_shuffled { rng.shuffle(edit blocks) }
    match @ending {
      :free => {
        memory.keep(outer)
        @free(edit memory, blocks)
      }
      :free_in_kept_attempt => {
        for some_blocks in blocks.chunks(100) {
          inner = memory.begin_attempt()
          @free(edit memory, some_blocks)
          memory.keep(inner)
        }

        memory.keep(outer)
      }
      :undo => memory.undo(outer)
    }
  }

  if memory.bytes_in_use != 0 and not @leaves_some_live { panic("some bytes are still in use") }
}

fn main() {
  args = Env.args()
  run = if args.get(1)?.to_int() is some(seed) { any_run(seed) } else { Run {} }
  run.use_each_size(args.first() == "pointers")
  :ok(_, _, peak) = Process.resource_usage() else panic("the peak can't be read")
  Console.print("{peak >> 20}")
}
