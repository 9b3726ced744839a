fn flags(bitmap: [u8]) -> List<Bool> {
  List.filled_by(
    bitmap.size * cell_size,
    at => (bitmap[at / cell_size] >> (at % cell_size)) & 1 == 1,
  )
}

const sample: List<u8> = [0x5a, 0xff, 0xff, 0x0f, 0x00, 0xb3, 0xff, 0x81, 0x7e, 0x00]

test "a range is set, cleared and tested without its neighbors" {
  (start, is_set) = (each(0..=20), each(true, false))
  for end in start..=80 {
    var bitmap = copy sample, expected = flags(sample)
    expect has_all(bitmap, start, end) == not expected[start..end].has(false)
    set_range(edit bitmap, start, end, is_set)
    expected[start..end].fill(is_set)
    expect flags(bitmap) == expected
  }
}

test "a range of bits can be moved by any distance" {
  (from, to) = (each(0..=9), each(0..=9))
  for size in 1..=39 {
    var bitmap = copy sample, expected = flags(sample)
    put_range(edit bitmap, to, to + size, shifted(sample, from, from + size, to % cell_size))
    expected.copy_items(from, to, size)
    expect flags(bitmap) == expected
  }
}
