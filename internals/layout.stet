// Types as they lie in memory.

import ./scalar { Scalar }
import ./target { Alignment, Target, TooLarge, checked_alignment }

// The parts of a layout are shared, so it's cheap to copy.
pub type Layout {
  pub readonly size: Size,
  pub readonly alignment: Alignment,
  pub readonly shape: Shape,
}
  // An array doesn't pad its items, so this is what keeps them aligned.
  claim @size % @alignment == 0
  claim if @shape is :array(item, count) { @size == item.size * count }
  claim if @shape is :record(fields) {
    every _, field in fields.value { 0 <= field.offset <= @size - field.layout.size }
  }

// A union is a record whose fields overlap.
pub type Shape = scalar(Scalar) | record(Frozen<Map<Text, Field>>) | array(Frozen<Layout>, Size)

pub data Field { offset: Int, layout: Layout }

pub type BadLayout = duplicate_field(Text) | field_outside(Text) | misaligned_size(Size, Alignment)

BadLayout is Shown {
  fn text(self) -> Text {
    match self {
      :duplicate_field(name) => "there are two fields named {name}"
      :field_outside(name) => "the field {name} doesn't fit inside its record"
      :misaligned_size(size, alignment) =>
        "the size {size} isn't a multiple of the alignment {alignment}"
    }
  }
}

// A scalar is aligned to its size.
pub fn Layout.scalar(target: Target, scalar: Scalar) -> Layout {
  size = scalar.size(target)
  Layout { size, alignment: size, shape: :scalar(scalar) }
}

pub fn Layout.array(target: Target, item: Layout, count: Int) -> Layout fails TooLarge {
  claim never panics
  claim succeeds == (0 <= count <= 1 << 56 and target.has_size(item.size * count))
  claim if succeeds {
    result.shape is :array(each_item, length)
      and identical(each_item.value, item)
      and length == count
  }

  // The count is checked by itself, since any number of empty items has size 0.
  items = Size.of(count) else fail TooLarge.for_target
  size = target.checked_size(i128(item.size) * items)
  Layout { size, alignment: item.alignment, shape: :array(Frozen.of(item), items) }
}

// Lays out the fields in order, as a C struct does.
pub fn Layout.record(target: Target, fields: [(Str, Layout)]) -> Layout fails BadLayout | TooLarge {
  // Each field is aligned and comes after those before it, so a write to one changes no other.
  claim if succeeds {
    every i, (name, layout) in fields {
      result.field(name) is some(field)
        and identical(field.layout, layout)
        and field.offset % layout.alignment == 0
        and every j in 0..i {
          result.field(fields[j].0) is some(before)
            and before.offset + before.layout.size <= field.offset
        }
    }
  }

  var placed = List<(Str, Field)>(), end: Size = 0, alignment: Alignment = 1
  for done, (name, layout) in fields {
    invariant placed.size == done and every i, (key, field) in placed {
      key == fields[i].0
        and identical(field.layout, fields[i].1)
        and field.offset % field.layout.alignment == 0
        and field.offset + field.layout.size <= end
        and every j in 0..i { placed[j].1.offset + placed[j].1.layout.size <= field.offset }
    }

    offset = padded(target, end, layout.alignment)
    placed.push((name, Field { offset, layout }))
    end = target.checked_size(offset + layout.size)
    alignment = max(alignment, layout.alignment)
  }

  Layout.explicit_record(target, padded(target, end, alignment), alignment, placed)
}

// Starts every field at offset 0, as a C union does.
pub fn Layout.union(target: Target, fields: [(Str, Layout)]) -> Layout fails BadLayout | TooLarge {
  claim if succeeds {
    every (name, layout) in fields {
      identical(result.field(name), some(Field { offset: 0, layout }))
    }
  }

  var placed = List<(Str, Field)>(), end: Size = 0, alignment: Alignment = 1
  for done, (name, layout) in fields {
    // The proof takes a long search without this.
    invariant placed.size == done and every i, (key, field) in placed {
      key == fields[i].0 and field.offset == 0 and identical(field.layout, fields[i].1)
    }

    placed.push((name, Field { offset: 0, layout }))
    end = max(end, layout.size)
    alignment = max(alignment, layout.alignment)
  }

  Layout.explicit_record(target, padded(target, end, alignment), alignment, placed)
}

// For a compiler that packs, reorders or aligns fields by rules of its own. They may overlap, and
// be at any offset inside it, but the size has to be a multiple of the alignment.
pub fn Layout.explicit_record(
  target: Target,
  size: Int,
  alignment: Int,
  fields: [(Str, Field)],
) -> Layout fails BadLayout | TooLarge {
  claim never panics
  claim if not alignment.is_power_of_two() {
    fails TooLarge.bad_alignment(refused) and refused == alignment
  } else if not 0 <= size <= 1 << 56 {
    fails TooLarge.for_target
  }

  claim if succeeds {
    result.size == size
      and result.alignment == alignment
      and every (name, field) in fields { identical(result.field(name), some(field)) }
  }

  aligned_to = checked_alignment(alignment)
  bytes = Size.of(size) else fail TooLarge.for_target
  var by_name = Map<Text, Field>()
  for done, (name, field) in fields {
    // An importer's proof takes a long search without these.
    invariant every _, kept in by_name { 0 <= kept.offset <= bytes - kept.layout.size }
    invariant every i in 0..done { identical(by_name.get(fields[i].0), some(fields[i].1)) }

    if not 0 <= field.offset <= bytes - field.layout.size { fail BadLayout.field_outside(name) }
    if by_name.has(name) { fail BadLayout.duplicate_field(name) }
    by_name[name] = field
  }

  _ = target.checked_size(bytes)
  if bytes % aligned_to != 0 { fail BadLayout.misaligned_size(bytes, aligned_to) }
  Layout { size: bytes, alignment: aligned_to, shape: :record(Frozen.of(by_name)) }
}

fn padded(target: Target, size: Size, alignment: Alignment) -> Size fails TooLarge {
  claim if succeeds {
    size <= result < size + alignment and result % alignment == 0
  }

  target.checked_size(i128(size.ceil_div(alignment)) * alignment)
}

// With this many fields or fewer, comparing their names is quicker than hashing one.
const most_fields_to_scan = 8

pub inline fn Layout.field(self, name: Str) -> read Field? {
  claim if result is some(field) { 0 <= field.offset <= @size - field.layout.size }
  claim identical(result, if @shape is :record(fields) { fields.value.get(name) } else { none })

  :record(fields) = @shape else return none
  if fields.value.size > most_fields_to_scan { return hashed_field(fields.value, name) }
  for key, field in fields.value {
    if key == name { return field }
  }

  none
}

fn hashed_field(fields: Map<Text, Field>, name: Str) -> read Field? {
  from fields

  fields.get(name)
}
