import sim

// Some ids are neighbors, and others are far enough apart to need many layers.
fn any_id() -> Size { Sim.below(40) << sim.one_of([0, 0, 4, 8, 20, 50]) }

// The groups above have just the latest stamps, so a search never goes down one in vain.
fn StampTree.is_tidy(self) -> Bool {
  if @layers.any(layer => layer.groups.any((_, group) => group.stamps.max() != group.latest)) {
    return false
  }

  for height in 1..@layers.size {
    if @layers[height].groups != @layers[height - 1].summary().groups { return false }
  }

  (@layers.last()?.groups.size else 0) <= most_top_groups + @layers.size
}

test "the tree agrees with a plain map" (steps: u8) {
  var tree = StampTree(), model = Map<Size, Stamp>()
  for _ in 0..steps {
    (id, stamp) = (any_id(), Sim.below(6) - 1)
    expect tree.set(id, stamp) == (model.put(id, stamp) else no_stamp)
    expect tree.is_tidy()

    (earliest, end) = (Sim.below(5), any_id() + Sim.below(2))
    recent = model.filter((other, found) => other < end and found >= earliest)
    expect tree.since(earliest, end).sorted() == recent.keys().sorted()
  }

  for id, _ in model { tree.set(id, no_stamp) }
  expect tree.is_empty()
}
