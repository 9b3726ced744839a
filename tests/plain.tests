// A plain version of Memory, which keeps a tag for every byte. It's written from the spec, and uses
// only the package's data types.

import const_memory {
  BlockId, Byte, Mismatch, Piece, Pointer, Problem, Range, Relocation, Scalar, Target, Value,
}

// `changes` has a block for each call that wrote to one, freed one or turned one read-only.
pub data Plain {
  target: Target,
  blocks: List<List<Byte>>,
  freed: List<BlockId> = [],
  marked: List<BlockId> = [],
  changes: List<BlockId> = [],
}

pub fn Plain.get(self, at: Pointer, size: Int) -> List<Byte>? {
  (try @blocks[Int(at.block)].slice(at.offset, at.offset + size)).list()
}

// Returns false, and changes nothing, if the bytes don't fit.
pub fn Plain.put(edit self, at: Pointer, bytes: [Byte]) -> Bool {
  if @get(at, bytes.size) is none { return false }
  for index, byte in bytes { @blocks[Int(at.block)][at.offset + index] = byte }
  if not bytes.is_empty() { @changes.push(at.block) }
  true
}

pub fn Plain.free(edit self, block: BlockId) {
  @freed.push(block)
  @changes.push(block)
}

pub fn Plain.make_read_only(edit self, block: BlockId) {
  if @marked.has(block) { return }
  @marked.push(block)
  @changes.push(block)
}

pub fn Plain.is_live(self, block: BlockId) -> Bool {
  0 <= Int(block) < @blocks.size and not @freed.has(block)
}

// An attempt is just a copy of the whole memory, as it was at the start.
pub fn Plain.go_back_to(edit self, start: Plain) {
  count = @blocks.size
  self = start
  while @blocks.size < count {
    @freed.push(BlockId(@blocks.size))
    @blocks.push([])
  }
}

pub fn Plain.touched_since(self, start: Plain) -> List<BlockId> {
  ids = List.filled_by(@blocks.size, id => BlockId(id))
  ids.filter(id => start.is_live(id) and @changes[start.changes.size..].has(id))
}

pub fn Plain.bytes_in_use(self) -> Int {
  var total = 0
  for id, bytes in @blocks {
    if @is_live(BlockId(id)) { total += bytes.size }
  }

  total
}

pub fn Plain.pieces_of(self, pointer: Pointer) -> List<Byte> {
  List.filled_by(@target.pointer_size, index => Byte.piece(Piece { pointer, index: u8(index) }))
}

pub fn Plain.bytes_of(self, number: u64, size: Int) -> List<Byte> {
  bytes = List.filled_by(size, index => Byte.number(u8((number >> (8 * index)) & 0xff)))
  if @target.byte_order is :big { bytes.reversed() } else { bytes }
}

pub fn Plain.number(self, at: Pointer, size: Int) -> u64? {
  bytes = try @get(at, size)
  var number = u64(0)
  for byte in if @target.byte_order is :big { bytes } else { bytes.reversed() } {
    :number(digit) = byte else return none
    number = number * 256 + digit
  }

  number
}

pub fn Plain.pointer(self, at: Pointer) -> Pointer? {
  bytes = try @get(at, @target.pointer_size)
  :piece(first) = bytes[0] else return none
  if bytes == @pieces_of(first.pointer) { first.pointer } else { none }
}

pub fn Plain.size_of(self, scalar: Scalar) -> Int {
  match scalar {
    :bool | :u8 | :i8 => 1
    :u16 | :i16 => 2
    :u32 | :i32 | :f32 => 4
    :u64 | :i64 | :f64 => 8
    :pointer => @target.pointer_size
  }
}

// How many patterns of bits a type has.
pub fn Plain.patterns_of(self, scalar: Scalar) -> i128 { i128(1) << (8 * @size_of(scalar)) }

// The bytes for a value, or none if the type doesn't have it.
pub fn Plain.encode(self, scalar: Scalar, value: Value) -> List<Byte>? {
  patterns = @patterns_of(scalar)
  number: i128 = match (scalar, value) {
    (:pointer, :pointer(pointer)) if -patterns < pointer.offset < patterns =>
      return @pieces_of(pointer)
    (:pointer, :address(address)) if address < patterns => address
    (:u8 | :u16 | :u32 | :u64, :int(n)) if 0 <= n < patterns => n
    (:i8 | :i16 | :i32 | :i64, :int(n)) if -patterns / 2 <= n < patterns / 2 =>
      (n + patterns) % patterns
    (:f32, :f32_bits(bits)) => bits
    (:f64, :f64_bits(bits)) => bits
    (:bool, :bool(is_true)) => if is_true { 1 } else { 0 }
    else => return none
  }

  @bytes_of(u64(number), @size_of(scalar))
}

// The value at `at`, which has to be one that `why_no_value` allows.
pub fn Plain.value(self, at: Pointer, scalar: Scalar) -> Value {
  if scalar is :pointer and @pointer(at) is some(pointer) { return :pointer(pointer) }
  number = @number(at, @size_of(scalar)) else panic("the bytes are numbers")
  patterns = @patterns_of(scalar)
  match scalar {
    :u8 | :u16 | :u32 | :u64 => :int(number)
    :i8 | :i16 | :i32 | :i64 =>
      :int(if number < patterns / 2 { i128(number) } else { number - patterns })
    :f32 => :f32_bits(u32(number))
    :f64 => :f64_bits(number)
    :bool => :bool(number == 1)
    :pointer => :address(number)
  }
}

pub fn Plain.why_no_value(self, at: Pointer, scalar: Scalar) -> Problem? {
  if scalar is :pointer { return @why_not_a_pointer(at) }
  if @why_not_numbers(at, @size_of(scalar)) is some(problem) { return problem }
  if scalar is :bool and @number(at, 1) is some(n) and n > 1 { :not_a_bool(u8(n)) } else { none }
}

pub fn Plain.why_not_inside(self, at: Pointer, size: Int) -> Problem? {
  bytes = @blocks.get(Int(at.block)) else return :no_such_block
  if @freed.has(at.block) { return :freed }
  if 0 <= at.offset <= at.offset + size <= bytes.size { none } else { :out_of_bounds(bytes.size) }
}

pub fn Plain.why_no_write(self, at: Pointer, size: Int) -> Problem? {
  if @why_not_inside(at, size) is some(problem) { return problem }
  if size > 0 and @marked.has(at.block) { :read_only } else { none }
}

pub fn Plain.why_not_numbers(self, at: Pointer, size: Int) -> Problem? {
  if @why_not_inside(at, size) is some(problem) { return problem }
  if @unset_ranges(at, size).first() is some(range) { return :unset(range) }
  for offset in at.offset..at.offset + size {
    if @blocks[Int(at.block)][offset] is :piece(piece) { return :piece_as_number(offset, piece) }
  }

  none
}

// Numbers are allowed, since they're read as an address.
pub fn Plain.why_not_a_pointer(self, at: Pointer) -> Problem? {
  problem = try @why_not_numbers(at, @target.pointer_size)
  :piece_as_number(_, first) = problem else return problem
  for index in 0..@target.pointer_size {
    offset = at.offset + index
    expected = Piece { pointer: first.pointer, index: u8(index) }
    found = @blocks[Int(at.block)][offset]
    if found != :piece(expected) { return :broken_pointer(Mismatch { offset, expected, found }) }
  }

  none
}

pub fn Plain.unset_ranges(self, at: Pointer, size: Int) -> List<Range> {
  bytes = @blocks[Int(at.block)]
  var ranges = List<Range>()
  for offset in at.offset..at.offset + size {
    if bytes[offset] is not :unset { continue }
    if offset == at.offset or bytes[offset - 1] is not :unset {
      ranges.push(Range { offset, size: 0 })
    }

    ranges[ranges.size - 1].size += 1
  }

  ranges
}

pub fn Plain.relocations(self, block: BlockId) -> List<Relocation> {
  var relocations = List<Relocation>()
  for offset, byte in @blocks[Int(block)] {
    if byte is :piece(_) and @pointer(Pointer { block, offset }) is some(pointer) {
      relocations.push(Relocation { offset, pointer })
    }
  }

  relocations
}

// The bytes at `at`, with each piece unset unless a whole pointer in the block covers it.
pub fn Plain.without_leftovers(self, at: Pointer, size: Int) -> List<Byte> {
  whole = @relocations(at.block)
  List.filled_by(size, index => {
    offset = at.offset + index
    byte = @blocks[Int(at.block)][offset]
    is_covered = whole.any(found => found.offset <= offset < found.offset + @target.pointer_size)
    if byte is :piece(_) and not is_covered { Byte.unset } else { byte }
  })
}

pub fn Plain.why_no_export(self, block: BlockId) -> Problem? {
  if @why_not_inside(Pointer { block }, 0) is some(problem) { return problem }
  relocations = @relocations(block)
  var rest = copy @blocks[Int(block)]
  for relocation in relocations {
    rest[relocation.offset..][..@target.pointer_size].fill(:unset)
  }

  for offset, byte in rest {
    if byte is :piece(piece) { return :stray_piece(offset, piece) }
  }

  for Relocation { offset, pointer } in relocations {
    if @why_not_inside(Pointer { block: pointer.block }, 0) is not none {
      return :dangling_pointer(offset, pointer)
    }
  }

  none
}

// The blocks that `root` leads to, nearest first. It ends with any block that can't be exported.
pub fn Plain.reached(self, root: BlockId) -> List<BlockId> {
  var found: List<BlockId> = [root], done = 0
  while done < found.size {
    if @why_no_export(found[done]) is not none { return copy found[..done + 1] }
    for relocation in @relocations(found[done]) { found.push_unique(relocation.pointer.block) }
    done += 1
  }

  found
}
