// Typed field access.

import ./fault { Fault, Problem }
import ./layout { Layout }
import ./pointer { Pointer }

// A pointer that's viewed as a type, like C's `*(T *)at`. Making one doesn't touch memory, so it's
// checked against its block only when it's used.
pub data Place { at: Pointer, layout: Layout }

pub inline fn Place.field(self, name: Str) -> Place fails Fault {
  claim if succeeds { result.is_inside(self) }

  field = @layout.field(name) else fail @fault(:no_such_field(name))
  @part(field.offset, field.layout)
}

// The index is checked against the array, so it can't reach a field that comes after it.
pub inline fn Place.item(self, index: Int) -> Place fails Fault {
  claim if succeeds { result.is_inside(self) }

  :array(item, count) = @layout.shape else fail @fault(:not_an_array)
  if not 0 <= index < count { fail @fault(:no_such_item(index, count)) }
  @part(index * item.size, item.value)
}

inline fn Place.part(self, offset: Int, layout: Layout) -> Place fails Fault {
  at = @at.checked_plus(offset) else fail @fault(:offset_overflow)
  Place { at, layout }
}

fn Place.fault(self, take problem: Problem) -> Fault {
  Fault { at: @at, size: @layout.size, problem }
}

// Whether all of a place's bytes are another's too. The claims use this, which is never compiled.
pub spec fn Place.is_inside(self, whole: Place) -> Bool {
  @at.block == whole.at.block
    and whole.at.offset <= @at.offset
    and @at.offset + @layout.size <= whole.at.offset + whole.layout.size
}
