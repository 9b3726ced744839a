// Evaluated code may choose any Int as a size, a count, an alignment or a field's offset. Each one
// has to be taken or refused, and never stop the program.

import const_memory { BlockId, Field, Layout, Memory, Target }
import ./helpers { message_of }

test "a size or a count that's negative or over 2^56 is too large for the target" {
  var memory = Memory()
  target = memory.target
  byte = Layout.scalar(target, :u8)
  for size in [-1, (1 << 56) + 1] {
    expect message_of(() => memory.allocate(size)) == "the object is too large for the target"
  }

  for count in [-1, 1 << 60] {
    expect message_of(() => Layout.array(target, byte, count))
      == "the object is too large for the target"
  }
}

// A number that evaluated code might choose. Most are beside a power of two, where the limits are.
type Number = anything(Int) | near(Power, Nudge) | near_negative(Power, Nudge)
type Power = Int where it == 0 or it == 16 or it == 32 or it == 48 or it == 56 or it == 62
type Nudge = Int where -1 <= it <= 1

fn Number.value(self) -> Int {
  match self {
    :anything(number) => number
    :near(power, nudge) => (1 << power) + nudge
    :near_negative(power, nudge) => nudge - (1 << power)
  }
}

fn fits(machine: Target, bytes: i128) -> Bool {
  0 <= bytes <= 1 << 56 and bytes < i128(1) << (8 * machine.pointer_size)
}

test "any size is allocated or refused" (machine: Target, number: Number) {
  (size, budget) = (number.value(), 1 << 16)
  var memory = Memory(machine, budget)
  if not fits(machine, size) {
    expect memory.allocate(size) fails :for_target
  } else if size > budget {
    expect memory.allocate(size) fails :for_budget(asked, left) and asked == size and left == budget
  } else {
    at = memory.allocate(size)
    expect memory.size_of(at.block) == size
  }
}

test "any count gives an array or is refused" (machine: Target, number: Number) {
  count = number.value()
  item = Layout.array(machine, Layout.scalar(machine, :u8), each(0, 1, 256))
  if 0 <= count <= 1 << 56 and fits(machine, i128(count) * item.size) {
    expect Layout.array(machine, item, count).size == count * item.size
  } else {
    expect Layout.array(machine, item, count) fails :for_target
  }
}

test "an alignment that isn't a power of two is refused first, and uses up no block id" {
  var memory = Memory()
  (size, alignment) = (each(8, -1, 1 << 40), each(3, 0, -8, Int.min_value()))
  expect message_of(() => memory.allocate(size, alignment))
    == "the alignment {alignment} isn't a power of two"
  expect "{memory.allocate(8, 1 << 62)}" == "block0+0" and memory.bytes_in_use == 8
}

fn is_alignment(number: Int) -> Bool { List.filled_by(63, power => 1 << power).has(number) }

test "any alignment gives a block or is refused" (machine: Target, number: Number, amount: Number) {
  (alignment, size) = (number.value(), each(8, amount.value()))
  var memory = Memory(machine, 100)
  refusal = message_of(() => memory.allocate(size, alignment))
  if not is_alignment(alignment) {
    expect refusal == "the alignment {alignment} isn't a power of two"
  } else if 0 <= size <= 100 {
    expect refusal is none and memory.export_block(BlockId(0)).alignment == alignment
    return
  } else {
    expect refusal == message_of(() => memory.allocate(size))
  }

  expect memory.bytes_in_use == 0 and memory.allocate(0).block == BlockId(0)
}

test "any size, alignment and offset give a record or are refused" (
  machine: Target,
  numbers: [Number; 3],
) {
  (size, alignment) = (numbers[0].value(), each(1, 4, numbers[1].value()))
  field = Field { offset: each(0, numbers[2].value()), layout: Layout.scalar(machine, :u16) }
  expected: Text? = if not is_alignment(alignment) {
    "the alignment {alignment} isn't a power of two"
  } else if not 0 <= size <= 1 << 56 {
    "the object is too large for the target"
  } else if not 0 <= field.offset <= size - 2 {
    "the field a doesn't fit inside its record"
  } else if not fits(machine, size) {
    "the object is too large for the target"
  } else if size % alignment != 0 {
    "the size {size} isn't a multiple of the alignment {alignment}"
  } else {
    none
  }

  record = Layout.explicit_record(machine, size, alignment, [("a", field)]) catch refusal {
    expect expected == "{refusal}"
    return
  }

  expect expected is none and record.size == size and record.alignment == alignment
  expect record.field("a")?.offset == field.offset
}
