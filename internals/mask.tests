const size = 260

type Position = Int where 0 <= it <= size

type Step =
  | add(Position, Position)
  | remove(Position, Position)
  | move(Position, Position, Position)

fn Mask.list(self) -> List<Bool> { List.filled_by(2 * size + line_size, at => @has(at)) }

test "a mask agrees with a list of Bools" (steps: List<Step>, a: Position, b: Position) {
  var mask = Mask.new(), model = mask.list()
  (start, end) = (min(a, b), max(a, b))
  for step in steps {
    match step {
      :add(from, to) => {
        mask.add_range(from, to)
        for at in from..to { model[at] = true }
      }
      :remove(from, to) => {
        mask.remove_range(from, to)
        for at in from..to { model[at] = false }
      }
      :move(c, d, to) => {
        mask.add_shifted(mask.slice(min(c, d), max(c, d)), to)
        for at, is_in in copy model[min(c, d)..max(c, d)] {
          if is_in { model[to + at] = true }
        }
      }
    }

    expect mask.list() == model
    expect mask.first_in(start, end) == model[start..end].find(true).map(at => start + at)
    expect mask.run_end(start, end) == start + (model[start..end].find(false) else end - start)
  }
}

test "ranges that begin and end at the edges of words" {
  start = each(0, 1, 63, 64, 65, 128)
  end = each(128, 129, 191, 192, 193)
  var mask = Mask.new()
  mask.add_range(start, end)
  expect every at in 0..size { mask.has(at) == (start <= at < end) }

  mask.add_range(0, size)
  mask.remove_range(start, end)
  expect every at in 0..size { mask.has(at) != (start <= at < end) }
}

test "a slice of a range with nothing in it takes no memory" {
  var mask = Mask.new()
  mask.add_range(0, 10)
  mask.add_range(1000, 1010)
  expect mask.slice(10, 1000).words.is_empty()
}

test "a mask that's emptied in one go leaves nothing to scan" {
  var mask = Mask.new()
  mask.add_range(0, 100_001)
  mask.remove_range(0, 100_001)
  expect mask.words.size <= 1
}
