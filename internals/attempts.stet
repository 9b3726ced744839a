// The attempts that are open. Each has a journal, and a change is only saved in the innermost one.

import ./blocks { Blocks }
import ./journal { Journal }
import ./pointer { BlockId, Pointer }

// Attempts are numbered from 0, in the order that they began.
pub data Attempt { number: Int }

Attempt is Shown {
  fn text(self) -> Text { "attempt {@number}" }
}

// The attempt has ended, or never began.
pub data NotOpen { attempt: Attempt }

NotOpen is Shown {
  fn text(self) -> Text { "{@attempt} isn't open" }
}

// The outermost attempt is first in `open`, so their numbers go up.
pub type Attempts {
  open: List<Level> = [],
  next_number: Int = 0,

  // The innermost journal's `block_count`, or 0. Every write reads this, so it's kept at hand.
  protected_count: Size = 0,
}

type Level { attempt: Attempt, journal: Journal }

pub fn Attempts.new() -> Attempts { Attempts {} }

pub fn Attempts.count(self) -> Size { @open.size }

pub fn Attempts.begin(edit self, blocks: Blocks, bytes_in_use: Size) -> Attempt {
  attempt = Attempt { number: @next_number }
  @next_number += 1
  @open.push(Level { attempt, journal: Journal(blocks, bytes_in_use) })
  @protected_count = blocks.count()
  attempt
}

// How many attempts are open around this one.
pub fn Attempts.depth_of(self, attempt: Attempt) -> Size fails NotOpen {
  depth = @open.partition_point(level => level.attempt.number < attempt.number)
  if @open.get(depth)?.attempt != attempt { fail NotOpen { attempt } }
  depth
}

// Whether a change to a block has to be saved, as it's from before the innermost attempt.
pub inline fn Attempts.protects(self, block: BlockId) -> Bool { Int(block) < @protected_count }

// This has to come before each write, and after all that could refuse it.
pub inline fn Attempts.save(edit self, blocks: Blocks, at: Pointer, size: Size) {
  if @protects(at.block) { @open[@open.size - 1].journal.save(blocks, at, size) }
}

pub inline fn Attempts.free(edit self, edit blocks: Blocks, id: BlockId) {
  if @protects(id) {
    @open[@open.size - 1].journal.free(edit blocks, id)
  } else {
    blocks.remove(id)
  }
}

// The blocks from before the attempt at `depth` that it has touched, or one inside it has.
pub fn Attempts.touched(self, depth: Size) -> List<BlockId> {
  require depth < @open.size

  var touched = List<BlockId>()
  end = @open[depth].journal.block_count
  for level in @open[depth..] { level.journal.list_touched(end, edit touched) }
  touched.sort()
  touched.dedup()
  touched
}

// Keeps the attempt at `depth` and those inside it.
pub fn Attempts.keep(edit self, depth: Size) {
  require depth < @open.size

  if depth == 0 { @open = [] }
  while @open.size > depth {
    level = @open.pop() else never
    @open[@open.size - 1].journal.absorb(level.journal)
  }

  @protected_count = @open.last()?.journal.block_count else 0
}

// Undoes the attempt at `depth` and those inside it, and returns the bytes in use when it began.
pub fn Attempts.undo(edit self, edit blocks: Blocks, depth: Size) -> Size {
  require depth < @open.size

  bytes_in_use = @open[depth].journal.bytes_in_use
  while @open.size > depth {
    var level = @open.pop() else never
    level.journal.undo(edit blocks)
    if edit @open.last() is some(outer) {
      outer.journal.note_undone(level.journal.block_count, blocks.count())
    }
  }

  if depth == 0 { @open = [] }  // This frees the list's room too.
  @protected_count = @open.last()?.journal.block_count else 0
  bytes_in_use
}
