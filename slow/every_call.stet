// Makes each public call on values that the prover can't know, so that none of the package's code
// is left out of a proof of this program. importer.sh proves it as a user's. Each number that
// evaluated code could choose is any Int, so a call that takes only some of them fails the proof.

must only panic explicitly

import const_memory { Attempt, BlockId, Field, Layout, Memory, Pointer, Scalar, Target }

fn any_int(index: Size) -> Int { Env.args().get(index)?.to_int() else 0 }

fn layout_of(target: Target, scalar: Scalar, count: Int) -> Layout {
  item = Layout.scalar(target, scalar)
  record = Layout.record(target, [("items", Layout.array(target, item, count))])
  either = Layout.union(target, [("record", record), ("item", item)])
  (size, alignment, offset) = (any_int(0), any_int(1), any_int(2))
  Layout.explicit_record(target, size, alignment, [("either", Field { offset, layout: either })])
}

fn use_places(edit memory: Memory, layout: Layout, name: Str, index: Int) {
  whole = memory.declare(layout)
  (field, item) = (whole.field(name), whole.item(index))
  memory.store(field, memory.load(item))
  memory.assign(item, field)
  memory.clear_leftover_pieces(whole)
}

fn use_pointers(edit memory: Memory, from: Pointer, scalar: Scalar, size: Int) {
  to = memory.allocate(size, any_int(3)).plus(from.offset)
  memory.write(to, scalar, memory.read(from, scalar))
  memory.write_byte(to, memory.read_byte(from))
  memory.fill(to, size, memory.read_byte(from))
  memory.write_bytes(to, copy memory.read_bytes(from, size))
  memory.copy_bytes(to, from, size)
  if not memory.is_read_only(from.block) { memory.make_read_only(to.block) }
  memory.free(to.block)
}

fn use_attempts(edit memory: Memory, other: Attempt) {
  attempt = memory.begin_attempt()
  Console.print("{memory.open_attempt_count()} {memory.touched_blocks(other).size}")
  memory.keep(other)
  memory.undo(attempt)
}

fn show(memory: Memory, block: BlockId) {
  Console.print("{memory.bytes_in_use} of {memory.budget}")
  Console.print("{memory.size_of(block) else 0} {memory.unset_ranges(block)}")
  Console.print("{memory.export_block(block).bytes.size} {memory.export_reachable(block).size}")
}

fn main() {
  n = Env.args().size
  target = Target { pointer_size: if n == 0 { 8 } else { 4 } }
  scalar = Scalar.all[n % Scalar.all.size]
  var memory = Memory(target, budget: n)
  use_places(edit memory, layout_of(target, scalar, any_int(4)), "either", any_int(5))
  use_pointers(edit memory, Pointer { block: BlockId(n), offset: any_int(6) }, scalar, any_int(7))
  use_attempts(edit memory, Attempt { number: any_int(8) })
  show(memory, BlockId(n))
}
