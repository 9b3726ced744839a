// The parts are small here. test/large_copy.stet moves bytes at the real size.
test "a move in parts acts as if its source was saved first" {
  (to, from, size) = (each(0..=5), each(0..=5), each(0, 191, 192, 193, 194, 195, 196, 239, 240))
  before = List.filled_by(250, index => u8(index))
  expected = before[..to] + before[from..from + size] + before[to + size..]
  var within = copy before, across = copy before
  move_within(edit within, to, from, size, part_size: 48)
  move_across(edit across[to..to + size], before[from..from + size], part_size: 48)
  expect within == expected and across == expected
}
