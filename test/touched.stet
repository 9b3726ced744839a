// Checks that the time to ask what an attempt has touched goes with the answer, at full size.

import const_memory { Attempt, BlockId, Memory, NotOpen, Pointer }
import random { Rng }
import ./checks { confirm }

// Asks after each of `count` changes, and stops as soon as that has taken two seconds.
fn ask_after_each<E>(
  edit memory: Memory,
  attempt: Attempt,
  expected: [BlockId],
  count: Int,
  change: fn(edit Memory, Int) fails E,
) -> Duration fails E | NotOpen {
  start = Clock.monotonic()
  for n in 0..count {
    change(edit memory, n)
    confirm(memory.touched_blocks(attempt) == expected, "the list is right")
    confirm(Clock.monotonic() - start < 2s, "asking is fast")
  }

  Clock.monotonic() - start
}

fn with_an_inner_attempt() {
  var memory = Memory()
  outer = memory.begin_attempt()
  blocks = List.filled_by(400_000, _ => memory.allocate(8))
  _ = memory.begin_attempt()
  took = ask_after_each(edit memory, outer, [], blocks.size, (edit changed, n) => {
    changed.write(blocks[n], :u8, :int(1))
  })

  Console.print("400,000 writes in an inner attempt: {took}")
}

fn in_a_deep_nest(is_to_older: Bool) {
  var memory = Memory()
  older = memory.allocate(8)
  outer = memory.begin_attempt()
  expected: List<BlockId> = if is_to_older { [older.block] } else { [] }
  took = ask_after_each(edit memory, outer, expected, 200_000, (edit changed, _) => {
    local = changed.allocate(8)
    _ = changed.begin_attempt()
    changed.write(if is_to_older { older } else { local }, :u8, :int(1))
  })

  Console.print("200,000 nested attempts that touch {expected.size} older blocks: {took}")
}

// Does something to each of the blocks, among attempts that begin, and are kept or undone.
fn touch_in_a_nest(edit memory: Memory, edit rng: Rng, blocks: [Pointer]) {
  (begin_chance, end_chance) = (rng.float().powi(4), rng.float().powi(4))
  var open: List<Attempt> = [memory.begin_attempt()]
  for at in blocks {
    if rng.chance(begin_chance) { open.push(memory.begin_attempt()) }
    if memory.size_of(at.block) is none or memory.is_read_only(at.block) { continue }
    match rng.below(8) {
      0 => memory.free(at.block)
      1 => memory.make_read_only(at.block)
      else => memory.write(at, :u8, :int(1))
    }

    if open.size > 1 and rng.chance(end_chance) and open.pop() is some(inner) {
      if rng.chance(0.5) { memory.keep(inner) } else { memory.undo(inner) }
    }
  }
}

// The attempt has touched just a few blocks. Very many others were touched before it began, or are
// its own, or were touched in an attempt that's been undone. None of those may slow the asking.
fn among_other_changes(seed: Int) {
  var memory = Memory(), rng = random.new(seed)
  var older = List.filled_by(50_000, _ => memory.allocate(8))
  rng.shuffle(edit older)
  few = older.split_off(older.size - 1 - rng.below(4))
  if rng.chance(0.5) { touch_in_a_nest(edit memory, edit rng, older) }

  attempt = memory.begin_attempt()
  own = List.filled_by(50_000, _ => memory.allocate(8))
  for at in few {
    if rng.chance(0.5) { _ = memory.begin_attempt() }
    memory.write(at, :u8, :int(1))
  }

  touch_in_a_nest(edit memory, edit rng, own)
  undone = memory.begin_attempt()
  touch_in_a_nest(edit memory, edit rng, older)
  _ = memory.touched_blocks(attempt)
  memory.undo(undone)

  expected = few.map(at => at.block).sorted()
  took = ask_after_each(edit memory, attempt, expected, 100_000, (edit changed, n) => {
    inner = changed.begin_attempt()
    changed.write(few[n % few.size], :u8, :int(2))
    match rng.below(3) {
      0 => changed.keep(inner)
      1 => changed.undo(inner)
      else => {}
    }
  })

  Console.print("100,000 lists among the other changes of seed {seed}: {took}")
}

fn main() {
  for seed in 0..12 { among_other_changes(seed) }
  with_an_inner_attempt()
  for is_to_older in [false, true] { in_a_deep_nest(is_to_older) }
}
