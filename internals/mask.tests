const size = 260

type Position = Int where 0 <= it <= size

type Step = add(Position, Position) | remove(Position, Position)

fn Mask.add_range(edit self, start: Size, end: Size) {
  for line in start / line_size..end.ceil_div(line_size) {
    @add_to_line(line, bits_within(line, start, end))
  }
}

fn Mask.list(self) -> List<Bool> { List.filled_by(2 * size + line_size, at => @has(at)) }

test "a mask agrees with a list of Bools" (steps: List<Step>, a: Position, b: Position) {
  var mask = Mask.new(), model = mask.list()
  (start, end) = (min(a, b), max(a, b))
  for step in steps {
    match step {
      :add(from, to) => {
        mask.add_range(from, to)
        for at in from..to { model[at] = true }
      }
      :remove(from, to) => {
        mask.remove_range(from, to)
        for at in from..to { model[at] = false }
      }
    }

    expect mask.list() == model
    expect mask.first_in(start, end) == model[start..end].find(true).map(at => start + at)
  }
}

test "ranges that begin and end at the edges of words" {
  start = each(0, 1, 63, 64, 65, 128)
  end = each(128, 129, 191, 192, 193)
  var mask = Mask.new()
  mask.add_range(start, end)
  expect every at in 0..size { mask.has(at) == (start <= at < end) }

  mask.add_range(0, size)
  mask.remove_range(start, end)
  expect every at in 0..size { mask.has(at) != (start <= at < end) }
}

test "a mask that's emptied in one go leaves nothing to scan" {
  var mask = Mask.new()
  mask.add_range(0, 100_001)
  mask.remove_range(0, 100_001)
  expect mask.words.size <= 1
}
