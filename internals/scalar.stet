// The types that a single read or write can have, and how their values become bits and bytes.

import ./pointer { Pointer }
import ./target { ByteOrder, Target }

// A signed integer's `sign` is its top bit. A pointer is narrower on some targets.
pub table Scalar | most_size: Int | is_integer: Bool | sign: u64 {
  bool           | 1              | false            | 0
  u8             | 1              | true             | 0
  u16            | 2              | true             | 0
  u32            | 4              | true             | 0
  u64            | 8              | true             | 0
  i8             | 1              | true             | 1 << 7
  i16            | 2              | true             | 1 << 15
  i32            | 4              | true             | 1 << 31
  i64            | 8              | true             | 1 << 63
  f32            | 4              | false            | 0
  f64            | 8              | false            | 0
  pointer        | 8              | false            | 0
}

// A float is passed as its IEEE 754 bits, since an F32 or an F64 would lose a NaN's payload.
pub type Value =
  | bool(Bool)
  | int(i128)
  | f32_bits(u32)
  | f64_bits(u64)
  | pointer(Pointer)
  | address(u64)  // A plain number in a pointer's place, such as null or a device's register.

pub inline fn Scalar.size(self, target: Target) -> Size {
  claim result is 1 | 2 | 4 | 8

  if self is :pointer { target.pointer_size } else { @most_size }
}

// The bits for a value. Returns none if it's of another kind or out of range, or is a pointer with
// no address.
pub inline fn Scalar.encode(self, value: Value, target: Target) -> u64? {
  claim if result is some(bits) { @decode(bits) == value }
  claim (result is not none) == @has_number(value, target)
  claim if result is some(bits) { bits == low_bytes(value.bits(), @size(target)) }

  if value is :int(n) {
    bits = u64.wrap(n) & @all_bits()
    return if @is_integer and @integer(bits) == n { bits } else { none }
  }

  match (self, value) {
    (:f32, :f32_bits(bits)) => u64(bits)
    (:f64, :f64_bits(bits)) => bits
    (:bool, :bool(is_true)) => if is_true { 1 } else { 0 }
    (:pointer, :address(address)) if target.has_address(address) => address
    else => none
  }
}

// Returns none if the bits don't fit the type, as for a bool that's neither 0 nor 1.
pub inline fn Scalar.decode(self, bits: u64) -> Value? {
  claim (result is none) == (bits != low_bytes(bits, @most_size) or (self is :bool and bits > 1))

  // Whatever the bits are, a value is one that the type has, and none of them is lost.
  claim if result is some(value) {
    @has_number(value, Target {}) and low_bytes(value.bits(), @most_size) == bits
  }

  claim every target: Target {
    if bits == low_bytes(bits, @size(target)) and result is some(value) {
      @has_number(value, target) and low_bytes(value.bits(), @size(target)) == bits
    }
  }

  if bits > @all_bits() { return none }
  match self {
    :u8 | :u16 | :u32 | :u64 | :i8 | :i16 | :i32 | :i64 => :int(@integer(bits))
    :f32 => :f32_bits(u32(bits))
    :f64 => :f64_bits(bits)
    :bool => if bits <= 1 { :bool(bits == 1) } else { none }
    :pointer => :address(bits)
  }
}

inline fn Scalar.all_bits(self) -> u64 { u64.max_value() >> (64 - 8 * @most_size) }

inline fn Scalar.integer(self, bits: u64) -> i128 { i128(bits ^ @sign) - @sign }

// Turns the low `size` bytes from little-endian order to the given one, or back.
pub inline fn in_order(bits: u64, size: Size, order: ByteOrder) -> u64 {
  require 1 <= size <= 8
  claim every i in 0..size { byte_of(result, i) == byte_in_order(bits, size, order, i) }
  claim every i in 0..size { byte_of(bits, i) == byte_in_order(result, size, order, i) }
  claim if bits == low_bytes(bits, size) { result == low_bytes(result, size) }

  if order is :little { bits } else { bits.swap_bytes() >> (64 - 8 * size) }
}

pub fn load_bits(bytes: [u8], order: ByteOrder) -> u64 {
  require bytes.size is 1 | 2 | 4 | 8
  claim every i in 0..bytes.size { bytes[i] == byte_in_order(result, bytes.size, order, i) }
  claim result == low_bytes(result, bytes.size)

  is_little = order is :little
  match bytes.size {
    1 => bytes[0]
    2 => if is_little { bytes.load_le16(0) } else { bytes.load_be16(0) }
    4 => if is_little { bytes.load_le32(0) } else { bytes.load_be32(0) }
    else => if is_little { bytes.load_le64(0) } else { bytes.load_be64(0) }
  }
}

// Stores as many of the low bits as fit.
pub fn store_bits(edit bytes: [u8], bits: u64, order: ByteOrder) {
  require bytes.size is 1 | 2 | 4 | 8
  claim every i in 0..bytes.size { bytes[i] == byte_in_order(bits, bytes.size, order, i) }

  match (bytes.size, order) {
    (1, _) => bytes[0] = u8.wrap(bits)
    (2, :little) => bytes.store_le16(0, u16.wrap(bits))
    (2, :big) => bytes.store_be16(0, u16.wrap(bits))
    (4, :little) => bytes.store_le32(0, u32.wrap(bits))
    (4, :big) => bytes.store_be32(0, u32.wrap(bits))
    (_, :little) => bytes.store_le64(0, bits)
    (_, :big) => bytes.store_be64(0, bits)
  }
}

// The claims are written in terms of these definitions, which are never compiled.

// Whether a value is one that this type has, other than a pointer with no address.
pub spec fn Scalar.has_number(self, value: Value, target: Target) -> Bool {
  match (self, value) {
    (:u8, :int(n)) => 0 <= n < 1 << 8
    (:u16, :int(n)) => 0 <= n < 1 << 16
    (:u32, :int(n)) => 0 <= n < 1 << 32
    (:u64, :int(n)) => 0 <= n < 1 << 64
    (:i8, :int(n)) => -(1 << 7) <= n < 1 << 7
    (:i16, :int(n)) => -(1 << 15) <= n < 1 << 15
    (:i32, :int(n)) => -(1 << 31) <= n < 1 << 31
    (:i64, :int(n)) => -(1 << 63) <= n < 1 << 63
    (:bool, :bool(_)) | (:f32, :f32_bits(_)) | (:f64, :f64_bits(_)) => true
    (:pointer, :address(address)) => address < 1 << (8 * target.pointer_size)
    else => false
  }
}

// A value as 64 bits, with a negative integer in two's complement. A pointer has none yet.
pub spec fn Value.bits(self) -> u64 {
  match self {
    :int(n) => u64.wrap(n)
    :bool(is_true) => if is_true { 1 } else { 0 }
    :f32_bits(bits) => u64(bits)
    :f64_bits(bits) | :address(bits) => bits
    :pointer(_) => 0
  }
}

// The byte at position `index`, when a machine stores the low `size` bytes of `bits`.
pub spec fn byte_in_order(bits: u64, size: Int, order: ByteOrder, index: Int) -> u8 {
  require 0 <= index < size <= 8

  byte_of(bits, if order is :little { index } else { size - 1 - index })
}

pub spec fn low_bytes(bits: u64, size: Int) -> u64 {
  require 1 <= size <= 8

  bits & (u64.max_value() >> (64 - 8 * size))
}

pub proof fn low_bytes_are_kept(bits: u64, size: Int, order: ByteOrder) {
  require 1 <= size <= 8
  claim every i in 0..size {
    byte_in_order(low_bytes(bits, size), size, order, i) == byte_in_order(bits, size, order, i)
  }
}

// No two values of a type are stored as the same bytes.
pub proof fn bytes_decide_the_number(scalar: Scalar, target: Target, one: Value, other: Value) {
  spec size = scalar.size(target)
  spec order = target.byte_order

  require scalar.has_number(one, target), scalar.has_number(other, target)
  require every i in 0..size {
    byte_in_order(one.bits(), size, order, i) == byte_in_order(other.bits(), size, order, i)
  }

  claim one == other

  prove every k in 0..size { byte_of(one.bits(), k) == byte_of(other.bits(), k) } by {
    prove byte_in_order(one.bits(), size, order, size - 1 - k)
      == byte_in_order(other.bits(), size, order, size - 1 - k)
    prove byte_in_order(one.bits(), size, order, k) == byte_in_order(other.bits(), size, order, k)
  }

  prove low_bytes(one.bits(), size) == low_bytes(other.bits(), size) by { cases size }
}
