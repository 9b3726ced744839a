// A sparse tree of stamps by id. Each branch knows its latest stamp, so a search skips the rest.

pub type Stamp = Int where it >= no_stamp

pub const no_stamp = -1

const group_size = 16

// A search goes through all of the top layer, so one with more groups than this gets another above.
const most_top_groups = 8

// The first layer has the ids' stamps. Each of the others has the latest of each group below it.
pub type StampTree { layers: List<Layer> = [] }
  claim every height in 1..@layers.size { @layers[height].covers(@layers[height - 1]) }

// A group with no stamps is left out.
type Layer { groups: Map<Size, Group> = Map() }

type Group { stamps: [Stamp; group_size] = [no_stamp; group_size], latest: Stamp = no_stamp }
  claim every stamp in @stamps { stamp <= @latest }

pub fn StampTree.new() -> StampTree {
  claim every id: Size { result.at(id) == no_stamp }

  StampTree {}
}

pub fn StampTree.is_empty(self) -> Bool {
  claim if result {
    every id: Size { @at(id) == no_stamp }
  }

  @layers.is_empty()
}

// Returns the stamp that the id had.
pub fn StampTree.set(edit self, id: Size, stamp: Stamp) -> ignorable Stamp {
  claim result == (old self).at(id)
  claim every other: Size {
    @at(other) == if other == id { stamp } else { (old self).at(other) }
  }

  if @layers.is_empty() { @layers.push(Layer {}) }
  (before, changed) = @layers[0].set(id, stamp)
  var index = id, latest = changed
  for height in 1..@layers.size {
    // Only the group that has just changed may be later than the layer above it says.
    invariant latest is none or latest == @layers[height - 1].latest(index / group_size)
    invariant every above in 1..@layers.size {
      every key: Size {
        @layers[above].at(key) >= @layers[above - 1].latest(key)
          or (above == height and key == index / group_size and latest is not none)
      }
    }

    index /= group_size
    latest = @layers[height].set(index, latest else break).1
  }

  top = @layers.size - 1
  if @layers[top].groups.size > most_top_groups { @layers.push(@layers[top].summary()) }
  if @layers[0].groups.is_empty() { @layers = [] }
  before
}

// The ids below `end` whose stamps are `earliest` or later, in any order.
pub fn StampTree.since(self, earliest: Int, end: Size) -> List<Size> {
  proved require earliest > no_stamp
  claim every id: Size { result.has(id) == (id < end and @at(id) >= earliest) }

  top = @layers.last() else return []
  var ends: List<Size> = [end]
  for height in 1..@layers.size {
    invariant ends.size == height and ends[0] == end
    invariant every above in 1..height { ends[above] * group_size >= ends[above - 1] }

    ends.push(ends[height - 1].ceil_div(group_size))
  }

  var keys = top.groups.keys()
  for height, layer in reverse @layers {
    invariant every index: Size {
      keys.has(index)
        == if height == @layers.size {
          top.groups.has(index)
        } else {
          index < ends[height] and @layers[height].at(index) >= earliest
        }
    }

    keys = layer.since(keys, earliest, ends[height])
  }

  keys
}

// Returns the stamp that was there, and the latest of its group if that has changed.
inline fn Layer.set(edit self, index: Size, stamp: Stamp) -> (Stamp, Stamp?) {
  claim result.0 == (old self).at(index)
  claim every other: Size {
    @at(other) == if other == index { stamp } else { (old self).at(other) }
  }

  claim every other: Size {
    @latest(other)
      == if other == index / group_size and result.1 is some(changed) {
        changed
      } else {
        (old self).latest(other)
      }
  }

  key = index / group_size
  edit group = @groups.get_or_insert_by(key, () => Group {})
  was_latest = group.latest
  before = group.set(index % group_size, stamp)
  latest = group.latest
  if latest == no_stamp { @groups.swap_remove(key) }
  (before, if latest == was_latest { none } else { latest })
}

inline fn Group.set(edit self, offset: Size, stamp: Stamp) -> Stamp {
  require offset < group_size

  before = replace(edit @stamps[offset], stamp)
  if stamp >= @latest {
    @latest = stamp
  } else if before == @latest {
    var latest: Stamp = no_stamp
    for other in @stamps { latest = max(latest, other) }
    @latest = latest
  }

  before
}

fn Layer.summary(self) -> Layer {
  claim result.covers(self)

  var above = Layer {}
  for key, group in @groups { _ = above.set(key, group.latest) }
  above
}

// The indexes below `end` whose stamps are `earliest` or later, in the groups that `keys` names.
fn Layer.since(self, keys: [Size], earliest: Int, end: Size) -> List<Size> {
  proved require earliest > no_stamp
  claim every index: Size {
    result.has(index) == (index < end and keys.has(index / group_size) and @at(index) >= earliest)
  }

  var found = List<Size>()
  for key in keys {
    group = @groups.get(key) else continue
    spec before = found
    for offset, stamp in group.stamps {
      invariant every index: Size {
        found.has(index)
          == (before.has(index)
            or (index < end and 0 <= index - key * group_size < offset and @at(index) >= earliest))
      }

      index = key * group_size + offset
      if stamp >= earliest and index < end { found.push(index) }
    }
  }

  found
}

// The claims are written in terms of these definitions, which are never compiled.

pub spec fn StampTree.at(self, id: Size) -> Int { @layers.first()?.at(id) else no_stamp }

spec fn Layer.at(self, index: Size) -> Int {
  group = @groups.get(index / group_size) else return no_stamp
  group.stamps[index % group_size]
}

spec fn Layer.latest(self, key: Size) -> Int { @groups.get(key)?.latest else no_stamp }

spec fn Layer.covers(self, below: Layer) -> Bool {
  every key: Size { @at(key) >= below.latest(key) }
}
