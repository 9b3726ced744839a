// Generated C types, with their sizes and offsets worked out by C's rules and not by the package.

import const_memory { Layout, Place, Scalar }
import sim
import ./plain as plains { Plain }

pub type CType =
  | scalar(Scalar)
  | array(Frozen<CType>, Int)
  | record(List<CType>)
  | union(List<CType>)

// A place as the package found it, beside the offset and the type that it should have.
pub data Part { place: Place, offset: Int, c_type: CType }

pub fn any_type(depth: Int) -> CType {
  match if depth == 0 { 0 } else { Sim.below(5) } {
    0 => :scalar(sim.one_of([sim.one_of(Scalar.all), sim.one_of(Scalar.all), :pointer]))
    1 => :array(Frozen.of(any_type(depth - 1)), Sim.below(4))
    2 => :union(List.filled_by(Sim.below(4), _ => any_type(depth - 1)))
    else => :record(List.filled_by(sim.one_of([0, 2, 3, 3, 10]), _ => any_type(depth - 1)))
  }
}

pub fn CType.layout(self, plain: Plain) -> Layout {
  members = match self {
    :scalar(scalar) => return Layout.scalar(plain.target, scalar)
    :array(item, count) => return Layout.array(plain.target, item.layout(plain), count)
    :record(members) | :union(members) => members
  }

  names = List.filled_by(members.size, index => "f{index}")
  fields = List.filled_by(members.size, index => (names[index][..], members[index].layout(plain)))
  if self is :union(_) {
    Layout.union(plain.target, fields)
  } else {
    Layout.record(plain.target, fields)
  }
}

pub fn CType.alignment(self, plain: Plain) -> Int {
  match self {
    :scalar(scalar) => plain.size_of(scalar)
    :array(item, _) => item.alignment(plain)
    :record(members) | :union(members) =>
      members.map(member => member.alignment(plain)).max() else 1
  }
}

pub fn CType.size(self, plain: Plain) -> Int {
  end = match self {
    :scalar(scalar) => plain.size_of(scalar)
    :array(item, count) => count * item.size(plain)
    :record(members) => end_of(members, plain)
    :union(members) => members.map(member => member.size(plain)).max() else 0
  }

  end.round_up(@alignment(plain))
}

fn end_of(members: [CType], plain: Plain) -> Int {
  var end = 0
  for member in members {
    end = end.round_up(member.alignment(plain)) + member.size(plain)
  }

  end
}

// A field or an item, or none if the type has neither.
pub fn Part.any_member(self, plain: Plain) -> Part? {
  match @c_type {
    :array(item, count) if count > 0 => {
      index = Sim.below(count)
      Part {
        place: @place.item(index),
        offset: @offset + index * item.size(plain),
        c_type: item.value,
      }
    }
    :record(members) | :union(members) if members.size > 0 => {
      index = Sim.below(members.size)
      before = if @c_type is :union(_) { 0 } else { end_of(members[..index], plain) }
      offset = @offset + before.round_up(members[index].alignment(plain))
      Part { place: @place.field("f{index}"), offset, c_type: members[index] }
    }
    else => none
  }
}
