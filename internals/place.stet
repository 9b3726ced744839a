// Typed field access.

import ./fault { Fault, Problem }
import ./layout { Layout }
import ./pointer { Pointer }

// A pointer that's viewed as a type, like C's `*(T *)at`. Making one doesn't touch memory, so it's
// checked against its block only when it's used.
pub data Place { at: Pointer, layout: Layout }

pub inline fn Place.field(self, name: Str) -> Place fails Fault {
  claim if succeeds { result.is_inside(self) }
  claim succeeds == (@layout.field(name) is some(field) and @can_move(field.offset))
  claim if succeeds {
    @layout.field(name) is some(field) and result.is_part(self, field.offset, field.layout)
  }

  field = @layout.field(name) else fail @fault(:no_such_field(name))
  @part(field.offset, field.layout)
}

// The index is checked against the array, so it can't reach a field that comes after it.
pub inline fn Place.item(self, index: Int) -> Place fails Fault {
  claim if succeeds { result.is_inside(self) }
  claim succeeds
    == (@layout.shape is :array(item, count)
      and 0 <= index < count
      and @can_move(index * item.size))
  claim if succeeds {
    @layout.shape is :array(item, _) and result.is_part(self, index * item.size, item.value)
  }

  // An item is aligned from the array's start, however its layout was made.
  claim if succeeds {
    (result.at.offset - @at.offset) % result.layout.alignment == 0
  }

  :array(item, count) = @layout.shape else fail @fault(:not_an_array)
  if not 0 <= index < count { fail @fault(:no_such_item(index, count)) }
  @part(index * item.size, item.value)
}

inline fn Place.part(self, offset: Int, layout: Layout) -> Place fails Fault {
  at = @at.checked_plus(offset) else fail @fault(:offset_overflow)
  Place { at, layout }
}

fn Place.fault(self, take problem: Problem) -> Fault {
  Fault { at: @at, size: @layout.size, problem }
}

// The claims are written in terms of these definitions, which are never compiled.

// Whether all of a place's bytes are another's too.
pub spec fn Place.is_inside(self, whole: Place) -> Bool {
  @at.block == whole.at.block
    and whole.at.offset <= @at.offset
    and @at.offset + @layout.size <= whole.at.offset + whole.layout.size
}

// Whether a place is `offset` bytes into another, and has the given layout.
pub spec fn Place.is_part(self, whole: Place, offset: Int, layout: Layout) -> Bool {
  @at.block == whole.at.block
    and @at.offset == whole.at.offset + offset
    and identical(@layout, layout)
}

// Whether a place can be moved forward without its offset overflowing.
pub spec fn Place.can_move(self, bytes: Int) -> Bool { @at.offset + bytes <= Int.max_value() }
