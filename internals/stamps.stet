// Gives some block ids a stamp, and finds those below a given id whose stamps are recent. The time
// for that goes with how many it finds, and the memory with how many ids have a stamp.

import ./pointer { BlockId }

pub type Stamp = Int where it >= no_stamp

pub const no_stamp = -1

const group_size = 16

// A search goes through all of the top layer, so one with more groups than this gets another above.
const most_top_groups = 8

// The first layer has the ids' stamps. Each of the others has the latest of each group below it.
pub type Stamps { layers: List<Layer> = [] }
  claim every height in 1..@layers.size { @layers[height].covers(@layers[height - 1]) }

// A group with no stamps is left out.
type Layer { groups: Map<Size, [Stamp; group_size]> = Map() }

pub fn Stamps.new() -> Stamps {
  claim every id: Size { result.at(id) == no_stamp }

  Stamps {}
}

// Returns the stamp that the id had.
pub fn Stamps.set(edit self, id: Size, stamp: Stamp) -> ignorable Stamp {
  claim result == (old self).at(id)
  claim every other: Size {
    @at(other) == if other == id { stamp } else { (old self).at(other) }
  }

  if @layers.is_empty() { @layers.push(Layer {}) }
  (before, first_latest) = @layers[0].set(id, stamp)
  var key: Size = id / group_size, latest = first_latest
  for height in 1..@layers.size {
    (was, above) = @layers[height].set(key, latest)
    if was == latest { break }
    (key, latest) = (key / group_size, above)
  }

  top = @layers.size - 1
  if @layers[top].groups.size > most_top_groups { @layers.push(@layers[top].summary()) }
  if @layers[0].groups.is_empty() { @layers.truncate(1) }
  before
}

// The ids below `end` whose stamps are `earliest` or later, in no particular order.
pub fn Stamps.since(self, earliest: Size, end: Size) -> List<BlockId> {
  claim every id: BlockId {
    result.has(id) == (0 <= Int(id) < end and @at(Int(id)) >= earliest)
  }

  top = @layers.last() else return []
  var ends: List<Size> = [end]
  for height in 1..@layers.size { ends.push(ends[height - 1].ceil_div(group_size)) }

  var keys = top.groups.keys()
  for height, layer in reverse @layers { keys = layer.since(keys, earliest, ends[height]) }
  keys.map(id => BlockId(id))
}

// Returns the stamp that was there, and the latest that its group has now.
fn Layer.set(edit self, index: Size, stamp: Stamp) -> (Stamp, Stamp) {
  claim result.0 == (old self).at(index)
  claim every other: Size {
    @at(other) == if other == index { stamp } else { (old self).at(other) }
  }

  claim every other: Size {
    other / group_size != index / group_size or @at(other) <= result.1
  }

  edit group = @groups.get_or_insert(index / group_size, [no_stamp; group_size])
  before = replace(edit group[index % group_size], stamp)
  latest = latest_in(group)
  if latest == no_stamp { @groups.swap_remove(index / group_size) }
  (before, latest)
}

inline fn latest_in(group: [Stamp; group_size]) -> Stamp {
  claim every stamp in group { stamp <= result }

  var latest: Stamp = no_stamp
  for stamp in group { latest = max(latest, stamp) }
  latest
}

fn Layer.summary(self) -> Layer {
  claim result.covers(self)

  var above = Layer {}
  for key, group in @groups { _ = above.set(key, latest_in(group)) }
  above
}

// The indexes below `end` whose stamps are `earliest` or later, in the groups that `keys` names.
fn Layer.since(self, keys: [Size], earliest: Size, end: Size) -> List<Size> {
  claim every index: Size {
    result.has(index) == (index < end and keys.has(index / group_size) and @at(index) >= earliest)
  }

  var found = List<Size>()
  for key in keys {
    group = @groups.get(key) else continue
    for offset, stamp in group {
      index = key * group_size + offset
      if stamp >= earliest and index < end { found.push(index) }
    }
  }

  found
}

// The claims are written in terms of these definitions, which are never compiled.

pub spec fn Stamps.at(self, id: Int) -> Int { @layers.first()?.at(id) else no_stamp }

spec fn Layer.at(self, index: Int) -> Int {
  key = Size.of(index / group_size) else return no_stamp
  if index >= 0 and @groups.get(key) is some(group) { group[index % group_size] } else { no_stamp }
}

spec fn Layer.covers(self, below: Layer) -> Bool {
  every index: Size { @at(index / group_size) >= below.at(index) }
}
