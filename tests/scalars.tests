import const_memory { ByteOrder, Memory, Range, Scalar, Target, Value }
import ./helpers { message_of, problem_of }

test "the target decides the order of a number's bytes" {
  var little = Memory(), big = Memory(Target { byte_order: :big })
  (a, b) = (little.allocate(4), big.allocate(4))
  little.write(a, :u32, :int(0x0102_0304))
  big.write(b, :u32, :int(0x0102_0304))
  expect little.read_bytes(a, 4) == [4, 3, 2, 1] and big.read_bytes(b, 4) == [1, 2, 3, 4]
  expect little.read(a, :u16) == :int(0x0304) and big.read(b, :u16) == :int(0x0102)
}

test "each integer type holds its whole range, and nothing outside it" {
  (scalar, low, high) = each(
    (Scalar.u8, i128(0), i128(0xff)),
    (:u16, 0, 0xffff),
    (:u32, 0, 0xffff_ffff),
    (:u64, 0, 0xffff_ffff_ffff_ffff),
    (:i8, -0x80, 0x7f),
    (:i16, -0x8000, 0x7fff),
    (:i32, -0x8000_0000, 0x7fff_ffff),
    (:i64, -0x8000_0000_0000_0000, 0x7fff_ffff_ffff_ffff),
  )

  var memory = Memory(Target { byte_order: each(ByteOrder.all) })
  at = memory.allocate(9).plus(1)
  for n in [low, 0, 1, high] {
    memory.write(at, scalar, :int(n))
    expect memory.read(at, scalar) == :int(n)
  }

  expect problem_of(() => memory.write(at, scalar, :int(low - 1))) == :does_not_fit(scalar)
  expect problem_of(() => memory.write(at, scalar, :int(high + 1))) == :does_not_fit(scalar)
  expect memory.read(at, scalar) == :int(high)
}

test "bytes can be read as another type" {
  var memory = Memory()
  at = memory.allocate(8)
  memory.write(at, :f32, :f32_bits(F32(1).bits()))
  expect memory.read(at, :u32) == :int(0x3f80_0000)
  memory.write(at, :f64, :f64_bits(F64(-2).bits()))
  expect memory.read(at, :u64) == :int(0xc000_0000_0000_0000)
  memory.write(at, :i16, :int(-2))
  expect memory.read(at, :u16) == :int(0xfffe) and memory.read(at, :i8) == :int(-2)
}

test "a float that's read and written keeps its bits, even if it's a NaN" {
  (float, integer, bits) = each(
    (Scalar.f32, Scalar.u32, i128(0x7fa0_0001)),
    (:f32, :u32, 0x8000_0000),
    (:f64, :u64, 0xfff4_0000_0000_0001),
  )

  var memory = Memory()
  at = memory.allocate(8)
  memory.write(at, integer, :int(bits))
  memory.write(at, float, memory.read(at, float))
  expect memory.read(at, integer) == :int(bits)
}

test "a bool is 0 or 1" {
  var memory = Memory()
  at = memory.allocate(1)
  memory.write(at, :bool, :bool(true))
  expect memory.read(at, :u8) == :int(1) and memory.read(at, :bool) == :bool(true)
  memory.write(at, :u8, :int(2))
  expect message_of(() => memory.read(at, :bool))
    == "can't use 1 byte at block0+0: a bool is 0 or 1, but this is 2"
}

test "one unset byte stops a read of any type" {
  scalar = each(Scalar.all)
  var memory = Memory()
  at = memory.allocate(80).plus(61)
  for gap in 0..scalar.size(memory.target) {
    memory.fill(at, 8, :number(0))
    memory.write_byte(at.plus(gap), :unset)
    expect problem_of(() => memory.read(at, scalar)) == :unset(Range { offset: 61 + gap, size: 1 })
  }
}

test "a value of another kind is refused" {
  var memory = Memory()
  at = memory.allocate(8)
  (scalar, value) = each(
    (Scalar.u64, Value.pointer(at)),
    (:pointer, :int(0)),
    (:f32, :f64_bits(0)),
    (:bool, :int(1)),
  )

  expect problem_of(() => memory.write(at, scalar, value)) == :does_not_fit(scalar)
}

test "bits that a type has no room for aren't decoded" {
  (scalar, bits) = each(
    (Scalar.u8, u64(0x100)),
    (:i8, 0xffff_ffff_ffff_ffff),
    (:i16, 0x1_8000),
    (:u32, 0x1_0000_0000),
    (:f32, 0x1_0000_0000),
  )

  expect scalar.decode(bits) is none
}
