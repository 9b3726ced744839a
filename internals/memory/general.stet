// The general way to do each access, and the checks that come first. A public call falls back on
// these when its short way (quick.stet) gives up.

part of const_memory

fn Memory.general_read(self, at: Pointer, scalar: Scalar) -> Value fails Fault {
  claim every pointer: Pointer {
    (succeeds and result is :pointer(found) and found == pointer)
      == (scalar is :pointer and @spells(at, pointer))
  }

  claim if succeeds and result is not :pointer(_) { @has_numbers(at, scalar.size(@target)) }
  claim if scalar is not :bool and @has_numbers(at, scalar.size(@target)) { succeeds }
  claim if succeeds { @has_value(at, scalar, result) }
  claim if fails {
    every value: Value { not @has_value(at, scalar, value) }
  }

  size = scalar.size(@target)
  spot = @locate(at, size)
  region = @blocks.region(spot.region)
  if scalar is :pointer and region.pointer(spot.at, size) is some(pointer) {
    return :pointer(pointer)
  }

  bytes = region.numbers(spot.at, spot.at + size)
    else fail if scalar is :pointer { @not_a_pointer(at) } else { @not_numbers(at, size) }
  bits = load_bits(bytes, @target.byte_order)
  value = scalar.decode(bits) else fail Fault { at, size, problem: :not_a_bool(bytes[0]) }
  proof low_bytes_are_kept(value.bits(), size, @target.byte_order)
  value
}

fn Memory.general_write(edit self, at: Pointer, scalar: Scalar, value: Value) fails Fault {
  claim succeeds == (old self).can_write(at, scalar, value)
  claim if succeeds { @has_value(at, scalar, value) }
  claim @is_same_outside(old self, at, scalar.size(@target))
  claim if fails { identical(self, old self) }
  claim @attempts.has_same_open(old @attempts)

  size = scalar.size(@target)
  proof low_bytes_are_kept(value.bits(), size, @target.byte_order)
  if scalar is :pointer and value is :pointer(pointer) and @target.can_span(pointer.offset) {
    spot = @prepare_write(at, size)
    @blocks.region(spot.region).write_pointer(spot.at, size, pointer)
  } else {
    bits = scalar.encode(value, @target) else fail @does_not_fit(at, size, scalar)
    order = @target.byte_order
    spot = @prepare_write(at, size)
    @blocks.region(spot.region).write_bits(spot.at, size, bits, order)
  }

  proof @attempts.wrote(old @blocks, @blocks, at, size)
}

fn Memory.general_write_byte(edit self, at: Pointer, byte: Byte) fails Fault {
  claim succeeds == ((old self).is_writable(at, 1) and @target.has_byte(byte))
  claim if succeeds { @content(at, 0) == byte } else { identical(self, old self) }
  claim @is_same_outside(old self, at, 1) and @attempts.has_same_open(old @attempts)

  if not @target.has_byte(byte) { fail @does_not_fit(at, 1, :pointer) }
  spot = @prepare_write(at, 1)
  @blocks.region(spot.region).write_byte(spot.at, byte)
  proof @attempts.wrote(old @blocks, @blocks, at, 1)
}

fn Memory.general_copy(edit self, to: Pointer, from: Pointer, size: Int) fails Fault {
  claim succeeds == ((old self).holds(from, size) and (old self).is_writable(to, size))
  claim if succeeds {
    every i in 0..size { @content(to, i) == (old self).content(from, i) }
  } else {
    identical(self, old self)
  }

  claim @is_same_outside(old self, to, size) and @attempts.has_same_open(old @attempts)

  source = @locate(from, size)
  destination = @prepare_write(to, size)
  @blocks.copy_bytes(destination, source, size)
  proof @attempts.wrote(old @blocks, @blocks, to, size)
}

// Checks that some bytes are writable, saves them for any open attempt, and returns where they are.
// This has to come before each write that doesn't take a short way, and after all else that could
// refuse it.
inline fn Memory.prepare_write(edit self, at: Pointer, size: Int) -> Spot fails Fault {
  spot = @locate(at, size)
  if size > 0 and @blocks.is_read_only(at.block) { fail Fault { at, size, problem: :read_only } }
  @attempts.save(@blocks, at, size)
  spot
}

inline fn Memory.scalar_of(self, place: Place) -> Scalar fails Fault {
  size = place.layout.size
  :scalar(scalar) = place.layout.shape
    else fail Fault { at: place.at, size, problem: :not_a_scalar }

  // Only a pointer's size depends on the target.
  if scalar.size(@target) != size {
    fail Fault { at: place.at, size, problem: :pointer_size_mismatch(size, @target.pointer_size) }
  }

  scalar
}

// Checks that an access is inside a live block.
inline fn Memory.locate(self, at: Pointer, size: Int) -> Spot fails Fault {
  claim succeeds == @holds(at, size)
  claim if succeeds { @blocks.has_spot(result, at, size) }

  count = Size.of(size) else fail @outside(at, size)
  @blocks.locate(at, count) else fail @outside(at, size)
}

inline fn Memory.block(self, id: BlockId) -> Block fails Fault {
  @blocks.view(id) else fail @outside(Pointer { block: id }, 0)
}
