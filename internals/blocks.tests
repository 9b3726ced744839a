import sim

test "blocks that come and go reuse the same room" {
  var blocks = Blocks()
  for _ in 0..100 {
    ids = [24, 0, 256, 300, 17].map(size => blocks.add(size, 1))
    for id in ids { blocks.remove(id) }
  }

  expect blocks.used_cells == 3 + 32 + 3 and blocks.regions.size == 2
}

test "a small block gets a region of its own once the shared one is full" {
  var blocks = Blocks()
  blocks.used_cells = no_cell - 1
  expect blocks.extent(blocks.add(9, 1)) == Extent { region: 1, start: 0, size: 9 }
}

test "a block that's taken out can be put back, after another has taken its room" {
  size = each(0, 20, 256, 300)
  var blocks = Blocks(), numbers = Region(size)
  numbers.fill(0, size, :number(7))
  id = blocks.add(size, 16)
  blocks.copy_in(Pointer { block: id }, numbers)
  bytes = blocks.take_out(id)
  expect blocks.extent(id) is none

  other = blocks.add(size, 1)
  blocks.put_back(id, bytes)
  expect blocks.count() == 2 and blocks.alignment(id) == 16
  expect blocks.copy_out(Pointer { block: id }, size).numbers(0, size) == numbers.numbers(0, size)
  expect (blocks.copy_out(Pointer { block: other }, size).first_unset(0, size)?.size else 0) == size

  // A small block is small again, and doesn't keep a region to itself.
  expect (blocks.extent(id)?.region == shared) == (size <= most_small_size)
}

test "a slot takes 8 bytes" {
  var slots = List<Slot>()
  expect sim.bytes_allocated(() => slots.reserve_exact(1000)) == 8000
}
