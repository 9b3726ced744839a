import ./pointer { BlockId }

const size = 200

type Position = Int where 0 <= it <= size
type Width = Int where it == 2 or it == 4 or it == 8
type Offset = Int where 0 <= it <= 1
type Index = u8 where it < 8

type Step =
  | write_pointer(Position, Offset)
  | write_piece(Position, Offset, Index)
  | write_numbers(Position, [Index; 8])  // These look like the indexes of pieces.
  | fill(Position, Position, u8)
  | unset(Position, Position)
  | copy_within(Position, Position, Position)

fn pointer_to(offset: Int) -> Pointer { Pointer { block: BlockId(0), offset } }

fn piece(offset: Int, index: Int) -> Byte {
  :piece(Piece { pointer: pointer_to(offset), index: u8(index) })
}

fn Region.list(self) -> List<Byte> { List.filled_by(@size, at => @byte(at)) }

fn take_step(edit region: Region, edit model: List<Byte>, step: Step, width: Width) {
  match step {
    :write_pointer(at, offset) => {
      region.write_pointer(at, width, pointer_to(offset))
      for index in 0..width { model[at + index] = piece(offset, index) }
    }
    :write_piece(at, offset, index) => {
      region.fill(at, at + 1, piece(offset, index))
      model[at] = piece(offset, index)
    }
    :write_numbers(at, numbers) => {
      region.write_numbers(at, numbers.map(number => u8(number)))
      for index, number in numbers { model[at + index] = :number(number) }
    }
    :fill(a, b, number) => {
      region.fill(min(a, b), max(a, b), :number(number))
      model[min(a, b)..max(a, b)].fill(:number(number))
    }
    :unset(a, b) => {
      region.fill(min(a, b), max(a, b), :unset)
      model[min(a, b)..max(a, b)].fill(:unset)
    }
    :copy_within(to, from, most) => {
      count = min(most, size + 8 - max(to, from))
      region.copy_within(to, from, count)
      for index, byte in copy model[from..from + count] { model[to + index] = byte }
    }
  }
}

test "a region agrees with a list of tagged bytes" (steps: List<Step>, width: Width) {
  var region = Region(size + 8), model = List.filled(size + 8, Byte.unset)
  for step in steps {
    take_step(edit region, edit model, step, width)
    expect region.list() == model
  }

  for at in 0..=size {
    bytes = model[at..at + width]
    numbers = bytes.filter_map(byte => if byte is :number(number) { number } else { none })
    expect region.numbers(at, at + width) == if numbers.size == width { numbers } else { none }

    whole = [0, 1].first_where(offset => bytes == List.filled_by(width, i => piece(offset, i)))
    expect region.pointer(at, width) == whole.map(offset => pointer_to(offset))
  }
}

test "numbers that look like the indexes of pieces aren't a pointer" {
  var region = Region(8)
  region.write_pointer(0, 8, pointer_to(0))
  at = each(0..8)
  region.write_numbers(at, [u8(at)])
  expect region.pointer(0, 8) is none
}

test "a run of unset bytes is cut to the range that was asked about" {
  var region = Region(300)
  region.fill(0, 10, :number(1))
  region.fill(200, 201, :number(1))
  expect region.first_unset(0, 300) == Range { offset: 10, size: 190 }
  expect region.first_unset(50, 70) == Range { offset: 50, size: 20 }
  expect region.first_unset(0, 10) is none
}

// Numbers, gaps, whole pointers and cut ones, with a period that doesn't divide a line.
fn patchwork() -> Region {
  var region = Region(size)
  for at in 0..size - 22 by 23 {
    region.write_pointer(at, 8, pointer_to(at))
    region.write_pointer(at + 8, 8, pointer_to(0))
    region.write_numbers(at + 14, [u8(at), 1, 2, 3, 4])
  }

  region
}

test "a copy gives what the source had before it, at any overlap" {
  from = each(0, 1, 7, 60, 64, 65)
  count = each(0, 1, 8, 63, 64, 65, 130)
  before = patchwork()
  saved = before.list()
  for to in 0..=70 {
    expected = saved[..to] + saved[from..from + count] + saved[to + count..]
    var within = copy before, across = copy before
    within.copy_within(to, from, count)
    across.copy_from(to, before, from, count)
    expect within.list() == expected and across.list() == expected
  }
}

test "an aligned pointer needs no table, even if it's copied byte by byte" {
  var region = Region(24)
  region.write_pointer(0, 8, pointer_to(5))
  region.copy_within(8, 0, 8)
  for at in 0..8 { expect region.quick_write_byte(16 + at, region.byte(8 + at)) }
  expect region.pointer(16, 8) == pointer_to(5) and not region.has_loose(0, 24)
}

test "a pointer that's too wide to pack is kept all the same" {
  edges = [-1, 0, (1 << 29) - 1, 1 << 29, (1 << 31) - 1, 1 << 31, Int.max_value(), Int.min_value()]
  pointer = Pointer { block: BlockId(each(edges)), offset: each(edges) }
  var region = Region(16)
  region.write_pointer(0, 8, pointer)
  for at in 0..8 { region.fill(8 + at, 9 + at, region.byte(at)) }
  expect region.pointer(0, 8) == pointer and region.pointer(8, 8) == pointer
}

test "a quick copy moves what the general one does, or nothing" {
  (from, count) = (each(0, 7, 17), each(0..=9))
  var before = Region(size + 16)
  for at in 0..size by 24 {
    before.write_pointer(at, 8, pointer_to(at))
    before.write_numbers(at + 9, [u8(at), 1])
  }

  before.write_pointer(size + 3, 8, pointer_to(1))
  for to in [0, 1, 6, 8, 15, 17] {
    var expected = copy before, within = copy before, across = copy before
    is_quick = within.quick_copy_within(to, from, count)
    expect across.quick_copy_from(to, before, from, count) == is_quick
    if max(to, from) < 16 { expect is_quick == (1 <= count <= 8) }
    if is_quick { expected.copy_within(8 * to, 8 * from, 8 * count) }
    expect within.list() == expected.list() and across.list() == expected.list()
  }
}
