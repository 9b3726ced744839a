// Gives some block ids a stamp, and finds those below a given id whose stamps are late enough. The
// time for that goes with how many it finds, and the memory with how many ids have a stamp.

import ./pointer { BlockId }
import ./stamp_tree { Stamp, StampTree, no_stamp }

const most_few = 8

// Most attempts stamp only a few blocks, and a list of those is much quicker to edit than a tree.
pub type Stamps { few: List<Entry> = [], tree: StampTree = StampTree() }
  claim @few.is_empty() or @tree.is_empty()
  claim every i, entry in @few {
    every j in 0..i { @few[j].id != entry.id }
  }

type Entry { id: Size, stamp: Stamp }

pub fn Stamps.new() -> Stamps {
  claim every id: Size { result.at(id) == no_stamp }

  Stamps {}
}

// Returns the stamp that the id had.
pub fn Stamps.set(edit self, id: Size, stamp: Stamp) -> ignorable Stamp {
  claim result == (old self).at(id)
  claim every other: Size {
    @at(other) == if other == id { stamp } else { (old self).at(other) }
  }

  if not @tree.is_empty() { return @tree.set(id, stamp) }
  found = @few.find_where(entry => entry.id == id)
  before = if found is some(index) { @few.swap_remove(index).stamp } else { no_stamp }
  if stamp != no_stamp { @few.push(Entry { id, stamp }) }
  if @few.size > most_few { @move_to_tree() }
  before
}

fn Stamps.move_to_tree(edit self) {
  claim every id: Size { @at(id) == (old self).at(id) }

  for done, entry in @few {
    invariant every k in 0..done { @tree.at(@few[k].id) == @few[k].stamp }

    @tree.set(entry.id, entry.stamp)
  }

  @few.clear()
}

pub fn Stamps.clear(edit self) {
  claim every id: Size { @at(id) == no_stamp }

  @few.clear()
  if not @tree.is_empty() { @tree = StampTree() }
}

// The ids below `end` whose stamps are `earliest` or later, in any order.
pub fn Stamps.since(self, earliest: Int, end: Size) -> List<BlockId> {
  proved require earliest > no_stamp
  claim every id: BlockId {
    result.has(id) == (0 <= Int(id) < end and @at(Int(id)) >= earliest)
  }

  var found = @tree.since(earliest, end).map(id => BlockId(id))
  for entry in @few {
    if entry.id < end and entry.stamp >= earliest { found.push(BlockId(entry.id)) }
  }

  found
}

// The claims are written in terms of these definitions, which are never compiled.

pub spec fn Stamps.at(self, id: Size) -> Int {
  opaque

  claim every entry in @few { entry.id != id or result == entry.stamp }
  claim result == @tree.at(id) or any entry in @few { entry.id == id }

  @few.first_where(entry => entry.id == id)?.stamp else @tree.at(id)
}

pub spec fn Stamps.are_before(self, number: Int) -> Bool {
  every id: Size { @at(id) < number }
}
