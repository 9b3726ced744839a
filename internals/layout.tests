fn offsets(layout: Layout) -> List<Int> {
  :record(fields) = layout.shape else return []
  fields.value.map((_, field) => Int(field.offset))
}

test "a record is padded as in C" {
  (pointer_size, expected, size) = each((4, [0, 4, 8], 12), (8, [0, 8, 16], 24))
  target = Target { pointer_size }
  node = Layout.record(target, [
    ("tag", Layout.scalar(target, :u8)),
    ("next", Layout.scalar(target, :pointer)),
    ("count", Layout.scalar(target, :u16)),
  ])

  expect offsets(node) == expected and node.size == size and node.alignment == pointer_size
  expect node.field("next")?.offset == pointer_size and node.field("previous") is none
}

test "a union is as large as its largest field, padded to its alignment" {
  target = Target {}
  either = Layout.union(target, [
    ("text", Layout.array(target, Layout.scalar(target, :u8), 5)),
    ("n", Layout.scalar(target, :i32)),
  ])
  expect offsets(either) == [0, 0] and either.size == 8 and either.alignment == 4
}

test "an empty record takes no room" {
  target = Target {}
  expect Layout.record(target, []).size == 0
    and Layout.array(target, Layout.union(target, []), 1 << 56).size == 0
}

test "a record's fields are aligned, and don't overlap" (
  target: Target,
  parts: List<(Scalar, u8)>,
) {
  names = List.filled_by(parts.size, index => "field{index}")
  layouts =
    parts.map(((scalar, count)) => Layout.array(target, Layout.scalar(target, scalar), count % 4))
  record =
    Layout.record(target, List.filled_by(parts.size, index => (names[index][..], layouts[index])))
  var end = 0
  for index, offset in offsets(record) {
    expect offset % layouts[index].alignment == 0 and end <= offset < end + layouts[index].alignment
    end = offset + layouts[index].size
  }

  expect record.size % record.alignment == 0 and end <= record.size < end + record.alignment
}

test "impossible layouts are refused" {
  target = Target { pointer_size: 2 }
  word = Layout.scalar(target, :u32)
  expect Layout.union(target, [("a", word), ("a", word)]) fails BadLayout.duplicate_field("a")
  expect Layout.explicit_record(target, 4, 1, [
    ("a", Field { offset: 1, layout: word }),
  ]) fails BadLayout.field_outside("a")

  half = Layout.array(target, word, 0x2000)
  expect Layout.record(target, [("a", half), ("b", half)]) fails TooLarge.for_target
  expect Layout.array(Target {}, word, 1 << 56) fails TooLarge.for_target
}

test "a field is found by its whole name, in a record of any size" {
  (target, count) = (Target {}, each(1, most_fields_to_scan, most_fields_to_scan + 1, 40))
  names = List.filled_by(count, index => "f{index}")
  record = Layout.record(target, names.map(name => (name[..], Layout.scalar(target, :u8))))
  for index, name in names { expect record.field(name)?.offset == index }
  for name in ["", "f", "f00", "f{count}"] { expect record.field(name) is none }
}

test "a record whose size isn't a multiple of its alignment is refused" {
  target = Target {}
  (word, byte) = (Layout.scalar(target, :i32), Layout.scalar(target, :u8))
  fields: List<(Str, Field)> = [
    ("n", Field { offset: 0, layout: word }),
    ("tag", Field { offset: 4, layout: byte }),
  ]
  expect Layout.explicit_record(target, 5, 4, fields) fails BadLayout(bad)
    and "{bad}" == "the size 5 isn't a multiple of the alignment 4"
}

test "a record's other refusals come before the one for its size" {
  target = Target { pointer_size: 2 }
  first = Field { offset: 0, layout: Layout.scalar(target, :i32) }
  outside = Field { offset: 5, layout: Layout.scalar(target, :u8) }
  expect Layout.explicit_record(target, 5, 4, [
    ("n", first),
    ("tag", outside),
  ]) fails BadLayout.field_outside("tag")
  expect Layout.explicit_record(target, 5, 4, [
    ("n", first),
    ("n", first),
  ]) fails BadLayout.duplicate_field("n")
  expect Layout.explicit_record(target, 0x1_0001, 4, []) fails TooLarge.for_target
}

test "an explicit record may have any size that's a multiple of its alignment" {
  (size, alignment) = (each(0..=17), each(1, 2, 4, 16))
  if size % alignment == 0 {
    expect Layout.explicit_record(Target {}, size, alignment, []).size == size
  } else {
    expect Layout.explicit_record(Target {}, size, alignment, []) fails BadLayout.misaligned_size(
      _, _,
    )
  }
}

// Why a record with a u8 named `a` is refused, or none if it isn't.
fn refusal_of(size: Int, alignment: Int, offset: Int) -> Text? {
  field = Field { offset, layout: Layout.scalar(Target {}, :u8) }
  _ = Layout.explicit_record(Target {}, size, alignment, [("a", field)]) catch refusal {
    return "{refusal}"
  }

  none
}

test "a record's alignment is checked first, and then its size" {
  expect refusal_of(-1, 0, 0) == "the alignment 0 isn't a power of two"
  expect refusal_of(each(-1, (1 << 56) + 1), 1, each(0, -1))
    == "the object is too large for the target"
}

test "a field at any offset outside its record is refused" {
  expect refusal_of(8, 1, each(-1, 8, Int.max_value()))
    == "the field a doesn't fit inside its record"
  expect refusal_of(8, 1, 7) is none
}
