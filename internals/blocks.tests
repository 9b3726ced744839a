test "blocks that come and go reuse the same room" {
  var blocks = Blocks()
  for _ in 0..100 {
    ids = [24, 0, 256, 300, 17].map(size => blocks.add(size, 1))
    for id in ids { blocks.remove(id) }
  }

  expect blocks.used_cells == 3 + 32 + 3 and blocks.regions.size == 2
}

test "a small block gets a region of its own once the shared one is full" {
  var blocks = Blocks()
  blocks.used_cells = no_cell - 1
  expect blocks.extent(blocks.add(9, 1)) == Extent { region: 1, start: 0, size: 9 }
}
