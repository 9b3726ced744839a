// The types that a single read or write can have, and how their values become bits and bytes.

import ./pointer { Pointer }
import ./target { ByteOrder, Target }

pub type Scalar = bool | u8 | u16 | u32 | u64 | i8 | i16 | i32 | i64 | f32 | f64 | pointer

// A float is passed as its IEEE 754 bits, since an F32 or an F64 would lose a NaN's payload.
pub type Value =
  | bool(Bool)
  | int(i128)
  | f32_bits(u32)
  | f64_bits(u64)
  | pointer(Pointer)
  | address(u64)  // A plain number in a pointer's place, such as null or a device's register.

pub fn Scalar.size(self, target: Target) -> Size {
  match self {
    :u8 | :i8 | :bool => 1
    :u16 | :i16 => 2
    :u32 | :i32 | :f32 => 4
    :u64 | :i64 | :f64 => 8
    :pointer => target.pointer_size
  }
}

// The bits for a value. Returns none if it's of another kind or out of range, or is a pointer with
// no address.
pub fn Scalar.encode(self, value: Value, target: Target) -> u64? {
  claim if result is some(bits) { @decode(bits) == value }

  match (self, value) {
    (:u8, :int(n)) => u64(try u8.of(n))
    (:u16, :int(n)) => u64(try u16.of(n))
    (:u32, :int(n)) => u64(try u32.of(n))
    (:u64, :int(n)) => u64.of(n)
    (:i8, :int(n)) => u64(u8.wrap(try i8.of(n)))
    (:i16, :int(n)) => u64(u16.wrap(try i16.of(n)))
    (:i32, :int(n)) => u64(u32.wrap(try i32.of(n)))
    (:i64, :int(n)) => u64.wrap(try Int.of(n))
    (:f32, :f32_bits(bits)) => u64(bits)
    (:f64, :f64_bits(bits)) => bits
    (:bool, :bool(is_true)) => if is_true { 1 } else { 0 }
    (:pointer, :address(address)) if target.has_address(address) => address
    else => none
  }
}

// Returns none only for a bool that's neither 0 nor 1.
pub fn Scalar.decode(self, bits: u64) -> Value? {
  match self {
    :u8 | :u16 | :u32 | :u64 => :int(bits)
    :i8 => :int(i8.wrap(bits))
    :i16 => :int(i16.wrap(bits))
    :i32 => :int(i32.wrap(bits))
    :i64 => :int(Int.wrap(bits))
    :f32 => :f32_bits(u32.wrap(bits))
    :f64 => :f64_bits(bits)
    :bool => if bits <= 1 { :bool(bits == 1) } else { none }
    :pointer => :address(bits)
  }
}

pub fn load_bits(bytes: [u8], order: ByteOrder) -> u64 {
  require bytes.size is 1 | 2 | 4 | 8

  is_little = order is :little
  match bytes.size {
    1 => bytes[0]
    2 => if is_little { bytes.load_le16(0) } else { bytes.load_be16(0) }
    4 => if is_little { bytes.load_le32(0) } else { bytes.load_be32(0) }
    else => if is_little { bytes.load_le64(0) } else { bytes.load_be64(0) }
  }
}

// Stores as many of the low bits as fit.
pub fn store_bits(edit bytes: [u8], bits: u64, order: ByteOrder) {
  require bytes.size is 1 | 2 | 4 | 8

  match (bytes.size, order) {
    (1, _) => bytes[0] = u8.wrap(bits)
    (2, :little) => bytes.store_le16(0, u16.wrap(bits))
    (2, :big) => bytes.store_be16(0, u16.wrap(bits))
    (4, :little) => bytes.store_le32(0, u32.wrap(bits))
    (4, :big) => bytes.store_be32(0, u32.wrap(bits))
    (_, :little) => bytes.store_le64(0, bits)
    (_, :big) => bytes.store_be64(0, bits)
  }
}
