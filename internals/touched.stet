// Lists the blocks that an attempt has touched, in a time that goes with the list.
//
// An attempt's journal has the blocks that it touched itself, or took over from inner attempts that
// were kept. The rest are in the journals of the attempts that are still open inside it. Those may
// be very many, and full of blocks that it doesn't protect, so they're found by stamps instead:
//
// - When an attempt first touches a block that the one around it protects, it stamps the block with
//   its number. The block's old stamp becomes its note in the journal.
// - Undoing the attempt puts the old stamps back.
// - Keeping it leaves its stamps, which then stand for the attempt around it. It only drops those
//   that no attempt further out could ask about, to save their room.
//
// Numbers only go up. So a stamp from before an attempt is less than its number, and one from it or
// from inside it is at least that. The rest of an attempt's list is therefore the blocks that it
// protects whose stamps are at least the number of the attempt just inside it. `are_stamped` is the
// exact rule, and `know_of_stamps` proves this from it.

part of attempts

// The blocks from before the attempt at `depth` that it has touched, or one inside it has.
pub fn Attempts.touched(self, depth: Size, now: ProofOnly<Blocks>) -> List<BlockId> {
  require depth < @open.size
  proved require @lead_back(now)
  claim every i in 1..result.size { result[i - 1] < result[i] }
  claim every id: BlockId {
    result.has(id) == (Int(id) < @start_at(depth).count() and @have_touched(depth, id))
  }

  proof @know_of_changes(depth, now)
  proof @open[depth].journal.knows_of_changes(end_of(@open, depth, now))
  var touched = List<BlockId>()
  if @open.get(depth + 1) is some(inner) {
    proof @know_of_stamps(depth + 1)
    touched = @stamps.since(inner.attempt.number, protected_at(@open, depth))
  }

  // This step spares a user's proof a long search.
  prove every id: BlockId {
    touched.has(id) == (0 <= Int(id) < @start_at(depth).count() and @have_touched(depth + 1, id))
  }

  for id, _ in @open[depth].journal.touched { touched.push(BlockId(id)) }
  touched.sort()
  touched.dedup()
  touched
}

// This has to come before each change to a protected block. It returns the position of the block's
// entry in the innermost journal.
inline fn Attempts.touch(edit self, blocks: Blocks, id: BlockId) -> ignorable Int {
  proved require blocks.live_extent(id) is not none and @lead_back(blocks) and @protects(id)
  claim @lead_back(blocks) and @has_same_open(old self)
  claim @open[@open.size - 1].journal.touched.position(Int(id)) == result

  @open[@open.size - 1].journal.touched.position(Int(id)) else @touch_first(blocks, id)
}

fn Attempts.touch_first(edit self, blocks: Blocks, id: BlockId) -> Int {
  proved require blocks.live_extent(id) is not none and @lead_back(blocks) and @protects(id)
  proved require not @open[@open.size - 1].journal.has_touched(id)
  claim @lead_back(blocks) and @has_same_open(old self)
  claim @open[@open.size - 1].journal.touched.position(Int(id)) == result

  needs_stamp = Int(id) < protected_at(@open, @open.size - 2)
  edit level = @open[@open.size - 1]
  old_stamp = if needs_stamp { @stamps.set(Int(id), level.attempt.number) } else { no_stamp }
  level.journal.add(blocks, id, old_stamp)
}

// For undoing. The attempt around this one protects the ids below `end`.
fn Level.restore_stamps(self, end: Size, edit stamps: Stamps) {
  proved require @has_stamped(end, stamps) and every id, _ in @journal.touched { id >= 0 }
  claim every id: Size {
    stamps.at(id) == if id < end { @start_stamps.at(id) } else { (old stamps).at(id) }
  }

  for id, entry in @journal.touched {
    invariant every other: Size {
      stamps.at(other)
        == if other < end and not _rest.has(other) {
          @start_stamps.at(other)
        } else {
          (old stamps).at(other)
        }
    }

    if id < end { stamps.set(id, entry.note) }
  }
}

// For keeping. It drops the stamps that this attempt gave to the ids in first..end. It goes through
// those ids or its own, whichever are fewer, or a deep nest would take quadratic time.
fn Level.drop_stamps(self, first: Size, end: Size, edit stamps: Stamps) {
  claim every id: Size {
    stamps.at(id) == (old stamps).at(id) or (id >= first and stamps.at(id) == no_stamp)
  }

  if first == 0 {
    stamps.clear()
  } else if end - first < @journal.touched.size {
    for id in first..end { stamps.set(id, no_stamp) }
  } else {
    for id, _ in @journal.touched {
      if first <= id < end { stamps.set(id, no_stamp) }
    }
  }
}

// The claims are written in terms of these definitions, which are never compiled.

// Whether each attempt's stamps are right, as they were when it was last the innermost.
spec fn are_stamped(open: [Level], stamps: Stamps) -> Bool {
  every depth, level in open {
    end = open.get(depth - 1)?.journal.protected_count else 0
    end <= level.journal.protected_count
      and level.has_stamped(end, open.get(depth + 1)?.start_stamps else stamps)
  }
}

// Whether the stamps tell which of the ids below `end` an attempt has touched, and its notes are
// the stamps that those had before.
spec fn Level.has_stamped(self, end: Int, now: Stamps) -> Bool {
  opaque

  @attempt.number >= 0 and @start_stamps.are_before(@attempt.number) and every id: Size {
    if id < end {
      if @journal.note(id) is some(note) {
        note == @start_stamps.at(id) and now.at(id) >= @attempt.number
      } else {
        now.at(id) == @start_stamps.at(id)
      }
    }
  }
}

// The stamps tell whether the attempt at `depth`, or one inside it, has touched a block that the
// one around it protects.
proof fn Attempts.know_of_stamps(self, depth: Int) {
  require 0 <= depth < @open.size

  spec level = @open[depth]

  decreases @open.size - depth

  claim every id: Size {
    if id < (@open.get(depth - 1)?.journal.protected_count else 0) {
      if @have_touched(depth, BlockId(id)) {
        @stamps.at(id) >= level.attempt.number
      } else {
        @stamps.at(id) == level.start_stamps.at(id) and @stamps.at(id) < level.attempt.number
      }
    }
  }

  if depth + 1 < @open.size { @know_of_stamps(depth + 1) }
}
