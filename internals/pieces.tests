import ./bits { low_bits }
import ./pointer { BlockId }

const size = 200

type Position = Int where 0 <= it <= size
type Width = Int where 1 <= it <= 8
type Offset = Int where 0 <= it <= 2  // With so few pointers, neighbors are often the same one.

type Step =
  | put(Position, Width, Offset)
  | erase(Position, Position)
  | free(Position, Position)
  | move(Position, Position, Position)

fn pointer_to(offset: Int) -> Pointer { Pointer { block: BlockId(0), offset } }

// No share is empty or overlaps another, and no pointer has two in a line.
fn Pieces.is_tidy(self) -> Bool {
  for number, page in @pages {
    for index, line in page.lines {
      shares = line.shares
      present = @present.line(number * lines_per_page + index)
      if shares.sum(share => share.bits.count_ones()) != present.count_ones() { return false }
      for share in shares {
        if share.bits == 0 { return false }
        if shares.count(other => other.pointer == share.pointer) != 1 { return false }
      }
    }
  }

  true
}

test "the table agrees with a list of each byte's owner" (steps: List<Step>, width: Width) {
  var pieces = Pieces(), untrimmed = Untrimmed {}, model = List<Pointer?>.filled(2 * size + 8, none)
  for step in steps {
    match step {
      :put(at, count, offset) => {
        pieces.put(at, low_bits(count), pointer_to(offset))
        model[at..at + count].fill(pointer_to(offset))
      }
      :erase(start, end) => {
        pieces.erase(start, end)
        for at in start..end { model[at] = none }
      }
      :free(start, end) => {
        pieces.free(start, end, edit untrimmed)
        for line in 0..end / line_size { pieces.trim(line) }
        for at in start..end { model[at] = none }
      }
      :move(a, b, to) => {
        pieces.copy_in(pieces.copy_out(min(a, b), max(a, b)), to)
        for at, owner in copy model[min(a, b)..max(a, b)] {
          if owner is not none { model[to + at] = owner }
        }
      }
    }

    expect pieces.is_tidy()
  }

  for at in 0..2 * size {
    expect pieces.owner(at) == model[at]
    is_sole = model[at..at + width].all(owner => owner == model[at])
    expect pieces.sole_owner(at, at + width) == if is_sole { model[at] } else { none }
  }
}

test "a pointer that crosses a line or a page has to own its bytes on both sides" {
  at = each(line_size, lines_per_page * line_size) - 4
  var pieces = Pieces()
  pieces.put(at, 0xff, pointer_to(1))
  expect pieces.sole_owner(at, at + 8) == pointer_to(1)
  pieces.put(at + each(0..8), 1, pointer_to(2))
  expect pieces.sole_owner(at, at + 8) is none
}

test "erasing every piece empties the table" {
  var pieces = Pieces()
  for n in 0..100 { pieces.put(3 + 8 * n, 0xff, pointer_to(n)) }
  pieces.erase(0, 1000)
  expect pieces.pages.all(page => page.lines.all(line => line.shares.is_empty()))
}

test "pointers that are far apart need no room for the lines between them" {
  var pieces = Pieces()
  for at in [0, 1 << 20] { pieces.put(at, 0xff, pointer_to(at)) }
  expect pieces.pages.sum(page => page.lines.size) == 2
  pieces.copy_in(pieces.copy_out(0, 2 << 20), 5001)
  expect pieces.sole_owner((1 << 20) + 5001, (1 << 20) + 5009) == pointer_to(1 << 20)
}

test "freeing gives back each page that has no piece left, apart from the latest" {
  var pieces = Pieces(), untrimmed = Untrimmed {}
  end = 3 * most_untrimmed * line_size
  for at in 0..end by 8 { pieces.put(at, 0xff, pointer_to(at)) }
  if each(false, true) { pieces.erase(8, end) }
  for at in 8..end by 8 { pieces.free(at, at + 8, edit untrimmed) }
  expect pieces.pages.count(page => not page.lines.is_empty())
    == 1 + most_untrimmed / lines_per_page
  expect pieces.sole_owner(0, 8) == pointer_to(0)
}
