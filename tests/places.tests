import const_memory {
  BlockId, Field, Layout, Memory, Place, Pointer, Problem, Range, Scalar, Target,
}
import ./helpers { expect_outcome, message_of, problem_of }

const target = Target {}

fn scalar(kind: Scalar) -> Layout { Layout.scalar(target, kind) }

// struct { uint8_t tag; void *next; int16_t scores[2]; uint32_t id; }
fn node_layout() -> Layout {
  Layout.record(target, [
    ("tag", scalar(:u8)),
    ("next", scalar(:pointer)),
    ("scores", Layout.array(target, scalar(:i16), 2)),
    ("id", scalar(:u32)),
  ])
}

// union { void *pointer; uint64_t whole; uint32_t halves[2]; }
fn word_layout() -> Layout {
  Layout.union(target, [
    ("pointer", scalar(:pointer)),
    ("whole", scalar(:u64)),
    ("halves", Layout.array(target, scalar(:u32), 2)),
  ])
}

test "assigning a record carries its pointers, its padding and its unset fields" {
  var memory = Memory()
  (first, second) = (memory.declare(node_layout()), memory.declare(node_layout()))
  memory.store(first.field("tag"), :int(1))
  memory.store(first.field("next"), :pointer(second.field("id").at))
  memory.store(first.field("scores").item(1), :int(-5))
  memory.fill(second.at, 24, :number(0))
  memory.assign(second, first)

  expect memory.load(second.field("next")) == :pointer(second.at.plus(20))
  expect memory.load(second.field("scores").item(1)) == :int(-5)
  expect memory.unset_ranges(second.at.block)
    == [Range { offset: 1, size: 7 }, Range { offset: 16, size: 2 }, Range { offset: 20, size: 4 }]
}

test "a union's wider member can be read once all of its bytes are set" {
  var memory = Memory()
  word = memory.declare(word_layout())
  memory.store(word.field("halves").item(0), :int(1))
  expect problem_of(() => memory.load(word.field("whole"))) == :unset(Range { offset: 4, size: 4 })
  memory.store(word.field("halves").item(1), :int(2))
  expect memory.load(word.field("whole")) == :int(0x2_0000_0001)
}

test "a union doesn't turn a pointer into a number" {
  var memory = Memory()
  word = memory.declare(word_layout())
  memory.store(word.field("pointer"), :pointer(word.at))
  expect problem_of(() => memory.load(word.field("whole"))) is some(:piece_as_number(0, _))

  memory.store(word.field("halves").item(0), :int(9))
  expect memory.load(word.field("halves").item(0)) == :int(9)
  expect problem_of(() => memory.load(word.field("whole"))) is some(:piece_as_number(4, _))
  expect problem_of(() => memory.load(word.field("pointer"))) is some(:broken_pointer(_))
}

test "an index can't leave its array" {
  var memory = Memory()
  scores = memory.declare(node_layout()).field("scores")
  index = each(-1, 2, Int.max_value())
  expect message_of(() => scores.item(index))
    == "can't use 4 bytes at block0+16: index {index} is outside an array of 2"
}

test "a place has to be used as its type allows" {
  var memory = Memory()
  node = memory.declare(node_layout())
  tag = node.field("tag")
  expect problem_of(() => node.field("name")) == :no_such_field("name")
  expect problem_of(() => tag.field("tag")) == :no_such_field("tag")
  expect problem_of(() => node.item(0)) == :not_an_array
  expect problem_of(() => memory.load(node)) == :not_a_scalar
  expect problem_of(() => memory.store(node, :int(0))) == :not_a_scalar
  expect problem_of(() => memory.assign(tag, node)) == :size_mismatch(24)
}

test "a place that's cast from a bad pointer is refused" {
  var memory = Memory()
  small = memory.allocate(8)
  next = Place { at: small, layout: node_layout() }.field("next")
  expect problem_of(() => memory.load(next)) == :out_of_bounds(8)
  far = Place { at: small.plus(Int.max_value()), layout: node_layout() }
  expect problem_of(() => far.field("next")) == :offset_overflow
}

test "a pointer's layout for another pointer size is refused, before the block is looked at" {
  narrow = Target { pointer_size: 4 }
  layout = Layout.record(narrow, [
    ("next", Layout.scalar(narrow, :pointer)),
    ("value", Layout.scalar(narrow, :i32)),
  ])
  var memory = Memory()
  node = memory.declare(layout)
  (next, value) = (node.field("next"), node.field("value"))
  message = "can't use 4 bytes at block0+0: the layout is for 4-byte pointers, but the target's have 8 bytes"

  memory.store(value, :int(7))
  expect message_of(() => memory.store(next, :pointer(node.at))) == message
  expect message_of(() => memory.load(next)) == message
  expect memory.unset_ranges(node.at.block) == [Range { offset: 0, size: 4 }]
  expect memory.load(value) == :int(7)

  memory.free(node.at.block)
  expect message_of(() => memory.load(next)) == message
}

test "only loads and stores of a pointer mind which target a layout is for" {
  (ours, theirs, kind) = (each(2, 4, 8), each(2, 4, 8), each(Scalar.all))
  layout = Layout.scalar(Target { pointer_size: theirs }, kind)
  var memory = Memory(Target { pointer_size: ours })
  place = memory.declare(layout)
  memory.fill(place.at, layout.size, :number(0))
  memory.assign(memory.declare(layout), place)
  if kind is not :pointer or ours == theirs { return memory.store(place, memory.load(place)) }

  // Neither a missing block nor a value of the wrong kind is noticed first.
  problem = Problem.pointer_size_mismatch(theirs, ours)
  for at in [place.at, Pointer { block: BlockId(9) }] {
    expect_outcome(at, theirs, problem, () => memory.load(Place { at, layout }))
    expect_outcome(at, theirs, problem, () => memory.store(Place { at, layout }, :bool(true)))
  }
}

test "a packed record's fields may be at any offset, and an array doesn't pad it" {
  fields: List<(Str, Field)> = [
    ("tag", Field { offset: 0, layout: scalar(:u8) }),
    ("n", Field { offset: 1, layout: scalar(:i32) }),
  ]
  var memory = Memory()
  items = memory.declare(Layout.array(target, Layout.explicit_record(target, 5, 1, fields), 3))
  expect List.filled_by(3, index => items.item(index).at.offset) == [0, 5, 10]
  expect Layout.explicit_record(target, 8, 4, fields).field("n")?.offset == 1
}
