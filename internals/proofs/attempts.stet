// What the claims say about the open attempts, and lemmas that a change keeps it true.

part of attempts

// Whether the numbers go up, and none is still to be given out.
spec fn are_numbered(open: [Level], next_number: Int) -> Bool {
  every depth, level in open {
    level.attempt.number < next_number
      and every outer in 0..depth { open[outer].attempt.number < level.attempt.number }
  }
}

// Whether each journal leads back from the start of the next, and the last from the blocks.
pub spec fn Attempts.lead_back(self, blocks: Blocks) -> Bool {
  opaque

  are_chained(@open, blocks)
}

spec fn are_chained(open: [Level], blocks: Blocks) -> Bool {
  every depth, level in open { level.journal.leads_back(end_of(open, depth, blocks)) }
}

// The blocks as they were when the attempt at `depth` was last the innermost.
spec fn end_of(open: [Level], depth: Int, blocks: Blocks) -> Blocks {
  if open.get(depth + 1) is some(inner) { inner.journal.start } else { blocks }
}

// The open attempt that has `depth` others around it.
pub spec fn Attempts.at(self, depth: Int) -> Attempt? { @open.get(depth)?.attempt }

// The blocks as they were when that attempt began.
pub spec fn Attempts.start_at(self, depth: Int) -> Blocks {
  require 0 <= depth < @count()

  @open[depth].journal.start
}

// Whether the `count` outermost attempts are those of `before`, with the same starts.
pub spec fn Attempts.has_same_outer(self, before: Attempts, count: Int) -> Bool {
  have_same_outer(@open, before.open, count)
}

spec fn have_same_outer(open: [Level], before: [Level], count: Int) -> Bool {
  count <= open.size and count <= before.size and every depth in 0..count {
    open[depth].attempt == before[depth].attempt
      and identical(open[depth].journal.start, before[depth].journal.start)
  }
}

// Whether no attempt has begun or ended.
pub spec fn Attempts.has_same_open(self, before: Attempts) -> Bool {
  @next_number == before.next_number
    and @count() == before.count()
    and @has_same_outer(before, @count())
}

// Whether the `size` bytes at `at` can be written to, with nothing more saved.
pub spec fn Attempts.allow(self, at: Pointer, size: Int) -> Bool {
  level = @open.last() else return true
  every i in at.offset..at.offset + size { level.journal.allows(at.block, i) }
}

// A write changes only its own bytes, and can be undone. Each of Memory's ends by citing this.
pub proof fn Attempts.wrote(self, before: Blocks, after: Blocks, at: Pointer, size: Int) {
  require before.is_sound(), before.holds(at, size), after.has_written(before, at, size)
  require @lead_back(before), not @protects(at.block) or @allow(at, size)
  claim after.is_sound() and after.is_same_outside(before, at, size) and @lead_back(after)

  wrote(before, after, at, size)
  if @open.last() is some(level) { level.journal.ignores(before, after) }
}

// The innermost attempt has added or removed a block of its own.
pub proof fn Attempts.ignore(self, before: Blocks, after: Blocks, id: BlockId) {
  require @lead_back(before), after.has_same_others(before, id)
  require (Int(id) == before.count() and after.count() > before.count())
    or (after.has_removed(before, id) and not @protects(id))
  claim @lead_back(after)

  if @open.last() is some(level) { level.journal.ignores(before, after) }
}

// Whether the attempt at `depth` has touched a block, or one inside it has.
pub spec fn Attempts.have_touched(self, depth: Int, id: BlockId) -> Bool {
  any inner in depth..@open.size { inner >= 0 and @open[inner].journal.has_touched(id) }
}

// A block from before an attempt is as it was, unless it has been touched.
pub proof fn Attempts.know_of_changes(self, depth: Int, blocks: Blocks) {
  require @lead_back(blocks), 0 <= depth < @open.size

  spec start = @start_at(depth)

  decreases @open.size - depth

  claim every id: BlockId {
    if Int(id) < start.count() {
      if @have_touched(depth, id) {
        start.live_extent(id) is not none
      } else {
        blocks.has_same_bytes_and_mark(start, id)
      }
    }
  }

  if depth + 1 < @open.size { @know_of_changes(depth + 1, blocks) }
}
