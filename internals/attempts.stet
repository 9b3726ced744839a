// The attempts that are open. Each has a journal, and a change is only saved in the innermost one.

part touched, proofs/attempts

import ./blocks { Blocks, wrote }
import ./journal { Journal }
import ./pointer { BlockId, Pointer }
import ./stamp_tree { no_stamp }
import ./stamps { Stamps }
import ./target { ByteCount }

// Attempts are numbered from 0, in the order that they began.
pub data Attempt { number: Int }

Attempt is Shown {
  fn text(self) -> Text { "attempt {@number}" }
}

// The attempt has ended, or never began.
pub data NotOpen { attempt: Attempt }

NotOpen is Shown {
  fn text(self) -> Text { "{@attempt} isn't open" }
}

// The outermost attempt is first in `open`, so their numbers go up.
pub type Attempts {
  open: List<Level> = [],
  pub readonly next_number: Int = 0,

  // The innermost journal's `protected_count`, or 0. Every write reads this, so it's kept at hand.
  protected_count: Size = 0,

  // These make it quick to list what an attempt has touched. touched.stet says how.
  stamps: Stamps = Stamps(),
}
  claim @next_number >= 0 and are_numbered(@open, @next_number)
  claim @protected_count == (@open.last()?.journal.protected_count else 0)
  claim are_stamped(@open, @stamps) and @stamps.are_before(@next_number)

type Level { attempt: Attempt, journal: Journal, start_stamps: ProofOnly<Stamps> }

// The `protected_count` of the attempt at `depth`. Outside every attempt, nothing is protected.
inline fn protected_at(open: [Level], depth: Int) -> Size {
  open.get(depth)?.journal.protected_count else 0
}

pub fn Attempts.new() -> Attempts {
  claim result.count() == 0 and result.next_number == 0
  claim every blocks: Blocks { result.lead_back(blocks) }

  Attempts {}
}

pub fn Attempts.count(self) -> Size { @open.size }

pub fn Attempts.begin(edit self, blocks: Blocks, bytes_in_use: ByteCount) -> Attempt {
  proved require @lead_back(blocks) and bytes_in_use == blocks.total_size()
  spec depth = (old self).count()

  claim result.number == old @next_number and @next_number == result.number + 1
  claim @lead_back(blocks) and @count() == depth + 1 and @has_same_outer(old self, depth)
  claim @at(depth) == result and identical(@start_at(depth), blocks)

  attempt = Attempt { number: @next_number }
  @next_number += 1
  journal = Journal(blocks, bytes_in_use)
  @open.push(Level { attempt, journal, start_stamps: proof_only(@stamps) })
  @protected_count = blocks.count()
  attempt
}

// How many attempts are open around this one.
pub fn Attempts.depth_of(self, attempt: Attempt) -> Size fails NotOpen {
  claim if succeeds { @at(result) == attempt }
  claim every depth in 0..@count() {
    if @at(depth) == attempt { succeeds and result == depth }
  }

  depth = @open.partition_point(level => level.attempt.number < attempt.number)
  if @open.get(depth)?.attempt != attempt { fail NotOpen { attempt } }
  depth
}

// Whether a change to a block has to be saved, as it's from before the innermost attempt.
pub inline fn Attempts.protects(self, block: BlockId) -> Bool { Int(block) < @protected_count }

// This has to come before each write, and after all that could refuse it.
pub inline fn Attempts.save(edit self, blocks: Blocks, at: Pointer, size: Size) {
  proved require blocks.is_sound() and blocks.holds(at, size) and @lead_back(blocks)
  claim @lead_back(blocks) and @has_same_open(old self) and @allow(at, size)

  if @protects(at.block) { @save_protected(blocks, at, size) }
}

// This is kept apart, so that the code for a write stays short.
fn Attempts.save_protected(edit self, blocks: Blocks, at: Pointer, size: Size) {
  proved require blocks.is_sound() and blocks.holds(at, size) and @lead_back(blocks)
  proved require @protects(at.block)
  claim @lead_back(blocks) and @has_same_open(old self) and @allow(at, size)

  if size == 0 { return }
  position = @touch(blocks, at.block)
  @open[@open.size - 1].journal.save(position, blocks, at, size)
}

pub inline fn Attempts.free(edit self, edit blocks: Blocks, id: BlockId) {
  proved require blocks.is_sound() and blocks.live_extent(id) is not none and @lead_back(blocks)
  claim blocks.is_sound() and blocks.has_removed(old blocks, id)
  claim @lead_back(blocks) and @has_same_open(old self)

  if @protects(id) {
    @touch(blocks, id)
    @open[@open.size - 1].journal.free(edit blocks, id)
  } else {
    blocks.remove(id)
    proof @ignore(old blocks, blocks, id)
  }
}

pub fn Attempts.make_read_only(edit self, edit blocks: Blocks, id: BlockId) {
  proved require blocks.is_sound() and blocks.live_extent(id) is not none and @lead_back(blocks)
  claim blocks.is_sound() and blocks.is_same_but_mark(old blocks, id) and blocks.is_read_only(id)
  claim @lead_back(blocks) and @has_same_open(old self)

  // Undoing this takes none of the block's bytes.
  if @protects(id) { @touch(blocks, id) }
  blocks.set_read_only(id, true)
  proof if @open.last() is some(level) { level.journal.ignores(old blocks, blocks) }
}

// Keeps the attempt at `depth` and those inside it.
pub fn Attempts.keep(edit self, depth: Size, now: ProofOnly<Blocks>) {
  require depth < @open.size
  proved require @lead_back(now)
  claim @lead_back(now) and @next_number == old @next_number
  claim @count() == depth and @has_same_outer(old self, depth)

  if depth == 0 { @open.clear() }  // No attempt is left to take over their changes.
  while @open.size > depth {
    invariant are_chained(@open, now) and have_same_outer(@open, old @open, @open.size)
    invariant are_stamped(@open, @stamps) and @stamps.are_before(@next_number)
    decreases @open.size

    level = @open.pop() else never
    level.drop_stamps(
      protected_at(@open, @open.size - 2),
      protected_at(@open, @open.size - 1),
      edit @stamps,
    )
    @open[@open.size - 1].journal.absorb(level.journal, now)
  }

  clean_up(edit @open, edit @stamps, edit @protected_count)
}

// Undoes the attempt at `depth` and those inside it, and returns the bytes in use when it began.
pub fn Attempts.undo(edit self, edit blocks: Blocks, depth: Size) -> ByteCount {
  require depth < @open.size
  proved require blocks.is_sound() and @lead_back(blocks)
  claim blocks.is_sound() and blocks.count() == (old blocks).count()
  claim blocks.is_back_at((old self).start_at(depth))
    and result == (old self).start_at(depth).total_size()
  claim @lead_back(blocks) and @next_number == old @next_number
  claim @count() == depth and @has_same_outer(old self, depth)

  bytes_in_use = @open[depth].journal.bytes_in_use
  while @open.size > depth {
    invariant are_chained(@open, blocks) and have_same_outer(@open, old @open, @open.size)
    invariant are_stamped(@open, @stamps) and @stamps.are_before(@next_number)
    invariant if (old @open).get(@open.size) is some(last) { blocks.is_back_at(last.journal.start) }
    decreases @open.size

    undo_innermost(edit @open, edit blocks, edit @stamps, proof_only(@next_number))
  }

  clean_up(edit @open, edit @stamps, edit @protected_count)
  bytes_in_use
}

fn undo_innermost(
  edit open: List<Level>,
  edit blocks: Blocks,
  edit stamps: Stamps,
  next_number: ProofOnly<Int>,
) {
  proved require not open.is_empty() and are_numbered(open, next_number)
  proved require blocks.is_sound() and are_chained(open, blocks)
  proved require are_stamped(open, stamps) and stamps.are_before(next_number)
  claim open.size == (old open).size - 1 and have_same_outer(open, old open, open.size)
  claim blocks.is_sound() and blocks.count() == (old blocks).count()
  claim are_chained(open, blocks) and blocks.is_back_at((old open)[open.size].journal.start)
  claim are_stamped(open, stamps) and stamps.are_before(next_number)

  level = open.pop() else never
  level.restore_stamps(protected_at(open, open.size - 1), edit stamps)
  first_own = level.journal.protected_count
  spec start = level.journal.start
  level.journal.undo(edit blocks)
  if edit open.last() is some(outer) {
    proof outer.journal.ignores(start, blocks)
    outer.journal.record_undone(blocks, first_own)
  }
}

// This follows the end of any attempts. It takes fields, since they don't yet fit together.
inline fn clean_up(edit open: List<Level>, edit stamps: Stamps, edit protected_count: Size) {
  if open.is_empty() { (open, stamps) = ([], Stamps()) }  // This frees their room too.
  protected_count = protected_at(open, open.size - 1)
}
