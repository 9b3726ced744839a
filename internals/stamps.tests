import sim

// Some ids are neighbors, and others are far enough apart to need many layers.
fn any_id() -> Size { Sim.below(40) << sim.one_of([0, 0, 4, 8, 20, 50]) }

// The groups above have just the latest stamps, so a search never goes down one in vain.
fn Stamps.is_tidy(self) -> Bool {
  for height in 1..@layers.size {
    if @layers[height].groups != @layers[height - 1].summary().groups { return false }
  }

  (@layers.last()?.groups.size else 0) <= most_top_groups + @layers.size
}

test "the stamps agree with a plain map" (steps: u8) {
  var stamps = Stamps(), model = Map<Size, Stamp>()
  for _ in 0..steps {
    (id, stamp) = (any_id(), Sim.below(6) - 1)
    expect stamps.set(id, stamp) == (model.put(id, stamp) else no_stamp)
    expect stamps.is_tidy()

    (earliest, end) = (Sim.below(5), any_id() + Sim.below(2))
    recent = model.filter((other, found) => other < end and found >= earliest)
    expect stamps.since(earliest, end).map(block => Int(block)).sorted()
      == recent.map((other, _) => Int(other)).sorted()
  }

  for id, _ in model { stamps.set(id, no_stamp) }
  expect stamps.layers.size <= 1 and stamps.layers.all(layer => layer.groups.is_empty())
}
