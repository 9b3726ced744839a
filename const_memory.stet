// Memory for a compile-time evaluator. It remembers which bytes are unset, and which are pieces of
// a pointer that has no address yet. A read returns a value or fails with a Fault that says why,
// and a call that fails changes nothing.
//
// This file has the public calls and their claims. The words that the claims use, such as `holds`
// and `has_value`, are defined in internals/memory/terms.stet.

pub module

// Evaluated code chooses the offsets and sizes, so no index or sum may be left to a guard.
must only panic explicitly

part internals/memory/general, internals/memory/faults, internals/memory/images
part internals/memory/terms

import ./internals/attempts as tries { Attempts }
import ./internals/block { Block }
import ./internals/blocks {
  Blocks, Spot, leftovers_are_seen, too_many_regions, total_changes_with, total_is_back,
}
import ./internals/fault
import ./internals/image as exports { image_of }
import ./internals/layout as layouts
import ./internals/place as places
import ./internals/pointer as pointers { are_in_order, are_runs, is_in_ranges, is_relocated }
import ./internals/reach { are_reached, reach_from }
import ./internals/region { has_content, is_piece, number_or_zero }
import ./internals/scalar as scalars {
  byte_in_order, bytes_decide_the_number, in_order, load_bits, low_bytes_are_kept,
}
import ./internals/target as targets { checked_alignment }

pub type Alignment = targets.Alignment
pub type Attempt = tries.Attempt
pub type BadLayout = layouts.BadLayout
pub type BlockId = pointers.BlockId
pub type Byte = pointers.Byte
pub type ByteCount = targets.ByteCount
pub type ByteOrder = targets.ByteOrder
pub type Fault = fault.Fault
pub type Field = layouts.Field
pub type Image = exports.Image
pub type Layout = layouts.Layout
pub type Mismatch = fault.Mismatch
pub type NotOpen = tries.NotOpen
pub type Piece = pointers.Piece
pub type Place = places.Place
pub type Pointer = pointers.Pointer
pub type PointerSize = targets.PointerSize
pub type Problem = fault.Problem
pub type Range = pointers.Range
pub type Relocation = pointers.Relocation
pub type Scalar = scalars.Scalar
pub type Shape = layouts.Shape
pub type Target = targets.Target
pub type TooLarge = targets.TooLarge
pub type Value = scalars.Value

const default_budget = 1 << 30

pub type Memory {
  pub readonly target: Target,
  pub readonly budget: ByteCount,
  pub readonly bytes_in_use: ByteCount,
  blocks: Blocks,
  attempts: Attempts,
}
  // The live blocks' sizes never add up to more than the budget.
  claim @bytes_in_use == @blocks.total_size() and @bytes_in_use <= @budget
  // No two blocks share a byte, and the room of freed blocks is ready for reuse.
  claim @blocks.is_sound()
  // Each open attempt can be undone, and that would stay within the budget.
  claim @attempts.lead_back(@blocks)
  claim every depth in 0..@attempts.count() { @attempts.start_at(depth).total_size() <= @budget }
  // No other call opens or ends an attempt, or changes what undoing it goes back to.
  claim every pub method except [begin_attempt, keep, undo] {
    @attempts.has_same_open(old @attempts)
  }
  // A call that's refused changes nothing.
  claim every pub method {
    if fails { identical(self, old self) }
  }
  // The other claims read the target and the budget, so those mustn't change under them.
  claim every pub method { @target == old @target and @budget == old @budget }
  // No block's id is handed out again.
  claim every pub method { @blocks.count() >= old @blocks.count() }
  // A block that has been freed stays freed, unless that's undone.
  claim every pub method except [undo] {
    every id in 0..old @blocks.count() {
      (old self).size_of(BlockId(id)) is not none or @size_of(BlockId(id)) is none
    }
  }
  // A read-only block keeps its bytes and its mark, until it's freed or the mark is undone.
  claim every pub method except [free, undo] {
    every block: BlockId {
      not (old self).has_mark(block) or @blocks.has_same_bytes_and_mark(old @blocks, block)
    }
  }
  // No other call makes a block read-only. Undoing only brings back the marks that there were.
  claim every pub method except [make_read_only, undo] {
    every block: BlockId { (old self).has_mark(block) or not @has_mark(block) }
  }

// The budget limits the sum of the live blocks' sizes. README.md says what it doesn't count.
pub fn Memory.new(target: Target = Target {}, budget: ByteCount = default_budget) -> Memory {
  claim result.target == target and result.budget == budget and result.bytes_in_use == 0
  claim every block: BlockId { result.size_of(block) is none }
  claim result.open_attempt_count() == 0 and result.next_attempt_number() == 0

  Memory { target, budget, bytes_in_use: 0, blocks: Blocks(), attempts: Attempts() }
}

// Adds a block whose bytes are all unset, and returns a pointer to its start. An empty block can
// stand for a function or an outside symbol. The alignment is only passed on to the block's export.
pub fn Memory.allocate(edit self, size: Int, alignment: Int = 1) -> Pointer fails TooLarge {
  claim never panics except [too_many_regions]
  claim if alignment.is_power_of_two() {
    succeeds == (old self).has_room_for(size)
  } else {
    fails TooLarge.bad_alignment(refused) and refused == alignment
  }

  claim if succeeds { @has_added(old self, result, size, alignment) }

  aligned_to = checked_alignment(alignment)
  bytes = @target.checked_size(size)
  left = @budget - @bytes_in_use
  if bytes > left { fail TooLarge.for_budget(bytes, left) }

  block = @blocks.add(bytes, aligned_to)
  @bytes_in_use += bytes
  proof total_changes_with(old @blocks, @blocks, block)
  proof @attempts.ignore(old @blocks, @blocks, block)
  Pointer { block }
}

// Adds a block for one value of a type, such as a variable.
pub inline fn Memory.declare(edit self, layout: Layout) -> Place fails TooLarge {
  claim never panics except [too_many_regions]
  claim succeeds == (old self).has_room_for(layout.size)
  claim if succeeds {
    identical(result.layout, layout)
      and @has_added(old self, result.at, layout.size, layout.alignment)
  }

  Place { at: @allocate(layout.size, layout.alignment), layout }
}

// The block's size goes back to the budget. Pointers to it can still be read and copied, but not
// followed.
pub fn Memory.free(edit self, block: BlockId) fails Fault {
  claim never panics
  claim succeeds == ((old self).size_of(block) is not none)
  claim @size_of(block) is none and @has_same_others(old self, block)
  claim @bytes_in_use == old @bytes_in_use - ((old self).size_of(block) else 0)

  size = @size_of(block) else fail @outside(Pointer { block }, 0)
  @attempts.free(edit @blocks, block)
  proof total_changes_with(old @blocks, @blocks, block)
  @bytes_in_use -= size
}

// Returns none unless the block is allocated now.
pub fn Memory.size_of(self, block: BlockId) -> Size? { @blocks.extent(block)?.size }

// From now on, a call that would write any byte of the block is refused. It can still be freed.
pub fn Memory.make_read_only(edit self, block: BlockId) fails Fault {
  claim never panics
  claim succeeds == ((old self).size_of(block) is not none)
  claim if succeeds { @has_mark(block) }
  claim @blocks.is_same_but_mark(old @blocks, block)

  if not @is_read_only(block) { @attempts.make_read_only(edit @blocks, block) }
}

pub fn Memory.is_read_only(self, block: BlockId) -> Bool fails Fault {
  claim never panics
  claim succeeds == (@size_of(block) is not none)
  claim if succeeds { result == @has_mark(block) }

  if @size_of(block) is none { fail @outside(Pointer { block }, 0) }
  @blocks.is_read_only(block)
}

pub inline fn Memory.load(self, place: Place) -> Value fails Fault {
  claim never panics

  // A number never comes from unset bytes or a piece, and a pointer never from mixed pieces.
  claim if succeeds and result is not :pointer(_) { @has_numbers(place.at, place.layout.size) }
  claim if succeeds and result is :pointer(pointer) { @spells(place.at, pointer) }

  // It gives a value exactly when the bytes are that value's.
  claim every value: Value {
    (succeeds and result == value)
      == (@scalar_in(place.layout) is some(scalar) and @has_value(place.at, scalar, value))
  }

  @read(place.at, @scalar_of(place))
}

// Only the place's own bytes change, so the rest of a union keeps what it had.
pub inline fn Memory.store(edit self, place: Place, value: Value) fails Fault {
  claim never panics
  claim succeeds
    == (@scalar_in(place.layout) is some(scalar) and (old self).can_write(place.at, scalar, value))
  claim if succeeds {
    @scalar_in(place.layout) is some(scalar) and @has_value(place.at, scalar, value)
  }

  claim @is_same_outside(old self, place.at, place.layout.size)

  @write(place.at, @scalar_of(place), value)
}

// Copies a whole value with its padding. The places may overlap, but have to be the same size.
pub inline fn Memory.assign(edit self, to: Place, from: Place) fails Fault {
  claim never panics
  claim succeeds
    == (to.layout.size == from.layout.size
      and (old self).holds(from.at, to.layout.size)
      and (old self).is_writable(to.at, to.layout.size))
  claim if succeeds {
    every i in 0..to.layout.size { @content(to.at, i) == (old self).content(from.at, i) }
  }

  claim @is_same_outside(old self, to.at, to.layout.size)

  size = to.layout.size
  if from.layout.size != size {
    fail Fault { at: to.at, size, problem: :size_mismatch(from.layout.size) }
  }

  @copy_bytes(to.at, from.at, size)
}

// Unsets each piece in the place that isn't part of a whole pointer in its block, such as those
// that a union's old member leaves. It's refused as a fill would be, and touches the block as one
// would.
pub fn Memory.clear_leftover_pieces(edit self, place: Place) fails Fault {
  claim never panics
  claim terminates
  claim succeeds == (old self).is_writable(place.at, place.layout.size)
  claim if succeeds {
    every i in 0..place.layout.size {
      @content(place.at, i)
        == if (old self).is_leftover(place.at, i) {
          some(Byte.unset)
        } else {
          (old self).content(place.at, i)
        }
    }
  }

  claim @is_same_outside(old self, place.at, place.layout.size)

  // No number and no whole pointer is lost, wherever it is.
  claim every other: Pointer {
    (old self).content(other, 0) is not some(:number(_))
      or @content(other, 0) == (old self).content(other, 0)
  }

  claim every other: Pointer {
    every pointer: Pointer {
      not (old self).spells(other, pointer) or @spells(other, pointer)
    }
  }

  (at, size) = (place.at, place.layout.size)
  _ = @prepare_write(at, size)
  @blocks.clear_leftovers(at, size, @target.pointer_size)
  proof @attempts.wrote(old @blocks, @blocks, at, size)
}

// Reads the bytes as the given type, whatever type wrote them. They don't have to be aligned.
pub inline fn Memory.read(self, at: Pointer, scalar: Scalar) -> Value fails Fault {
  claim never panics

  // A value comes from numbers alone, or from all the pieces of one pointer in order.
  claim if succeeds and result is not :pointer(_) { @has_numbers(at, scalar.size(@target)) }
  claim every pointer: Pointer {
    (succeeds and result is :pointer(found) and found == pointer)
      == (scalar is :pointer and @spells(at, pointer))
  }

  claim if scalar is not :bool and @has_numbers(at, scalar.size(@target)) { succeeds }

  // It gives a value exactly when the bytes are that value's.
  claim if succeeds { @has_value(at, scalar, result) }
  claim every value: Value {
    if @has_value(at, scalar, value) { succeeds and result == value }
  } by {
    if @has_value(at, scalar, value) and succeeds { has_one_value(self, at, scalar, value, result) }
  }

  size = scalar.size(@target)
  if scalar is :pointer and size == 8 and @blocks.quick_pointer(at) is some(pointer) {
    return :pointer(pointer)
  }

  if @blocks.quick_bits(at, size) is some(bits)
      and scalar.decode(in_order(bits, size, @target.byte_order)) is some(value) {
    proof low_bytes_are_kept(value.bits(), size, @target.byte_order)
    return value
  }

  @general_read(at, scalar)
}

// An integer that's out of range is refused and not wrapped, since wrapping is the language's rule.
pub inline fn Memory.write(edit self, at: Pointer, scalar: Scalar, value: Value) fails Fault {
  claim never panics
  claim succeeds == (old self).can_write(at, scalar, value)
  claim if succeeds { @has_value(at, scalar, value) }
  claim @is_same_outside(old self, at, scalar.size(@target))

  size = scalar.size(@target)
  proof low_bytes_are_kept(value.bits(), size, @target.byte_order)
  is_written = if value is :pointer(pointer) {
    scalar is :pointer
      and size == 8
      and not @attempts.protects(at.block)
      and @blocks.quick_write_pointer(at, pointer)
  } else {
    scalar.encode(value, @target) is some(bits)
      and not @attempts.protects(at.block)
      and @blocks.quick_write_bits(at, size, in_order(bits, size, @target.byte_order))
  }

  proof if is_written { @attempts.wrote(old @blocks, @blocks, at, size) }
  if not is_written { @general_write(at, scalar, value) }
}

// Returns whatever the byte is, so that an evaluator can move it as C's `unsigned char` would.
pub inline fn Memory.read_byte(self, at: Pointer) -> Byte fails Fault {
  claim never panics
  claim succeeds == @holds(at, 1)
  claim if succeeds { @content(at, 0) == result }

  spot = @locate(at, 1)
  @blocks.region(spot.region).byte(spot.at)
}

pub inline fn Memory.write_byte(edit self, at: Pointer, byte: Byte) fails Fault {
  claim never panics
  claim succeeds == ((old self).is_writable(at, 1) and @target.has_byte(byte))
  claim if succeeds { @content(at, 0) == byte }
  claim @is_same_outside(old self, at, 1)

  is_written = not @attempts.protects(at.block)
    and @target.has_byte(byte)
    and @blocks.quick_write_byte(at, byte)
  proof if is_written { @attempts.wrote(old @blocks, @blocks, at, 1) }
  if not is_written { @general_write_byte(at, byte) }
}

// Like memset. To make bytes unset again, pass `:unset`.
pub fn Memory.fill(edit self, at: Pointer, size: Int, byte: Byte) fails Fault {
  claim never panics
  claim succeeds == ((old self).is_writable(at, size) and @target.has_byte(byte))
  claim if succeeds {
    every i in 0..size { @content(at, i) == byte }
  }

  claim @is_same_outside(old self, at, size)

  if not @target.has_byte(byte) { fail @does_not_fit(at, size, :pointer) }
  spot = @prepare_write(at, size)
  @blocks.region(spot.region).fill(spot.at, spot.at + size, byte)
  proof @attempts.wrote(old @blocks, @blocks, at, size)
}

// Borrows bytes that all have to be numbers.
pub fn Memory.read_bytes(self, at: Pointer, size: Int) -> [u8] fails Fault {
  claim never panics
  claim succeeds == (@holds(at, size) and @has_numbers(at, size))
  claim if succeeds {
    result.size == size and every i, number in result { @content(at, i) == :number(number) }
  }

  spot = @locate(at, size)
  @blocks.region(spot.region).numbers(spot.at, spot.at + size) else fail @not_numbers(at, size)
}

pub fn Memory.write_bytes(edit self, at: Pointer, bytes: [u8]) fails Fault {
  claim never panics
  claim succeeds == (old self).is_writable(at, bytes.size)
  claim if succeeds {
    every i, number in bytes { @content(at, i) == :number(number) }
  }

  claim @is_same_outside(old self, at, bytes.size)

  spot = @prepare_write(at, bytes.size)
  @blocks.region(spot.region).write_numbers(spot.at, bytes)
  proof @attempts.wrote(old @blocks, @blocks, at, bytes.size)
}

// Like memmove: the ranges may overlap. Unset bytes and pieces of pointers stay what they were.
pub inline fn Memory.copy_bytes(edit self, to: Pointer, from: Pointer, size: Int) fails Fault {
  claim never panics
  claim succeeds == ((old self).holds(from, size) and (old self).is_writable(to, size))
  claim if succeeds {
    every i in 0..size { @content(to, i) == (old self).content(from, i) }
  }

  claim @is_same_outside(old self, to, size)

  is_copied =
    0 <= size <= 64 and not @attempts.protects(to.block) and @blocks.quick_copy(to, from, size)
  proof if is_copied { @attempts.wrote(old @blocks, @blocks, to, size) }
  if not is_copied { @general_copy(to, from, size) }
}

// Begins an attempt, inside any that are open.
pub fn Memory.begin_attempt(edit self) -> Attempt {
  spec depth = (old self).open_attempt_count()

  claim identical(@blocks, old @blocks)
  claim result.number == (old self).next_attempt_number()
    and @next_attempt_number() == result.number + 1
  claim @open_attempt_count() == depth + 1 and @attempts.has_same_outer(old @attempts, depth)
  claim @began_from(result, depth, old self)

  @attempts.begin(@blocks, @bytes_in_use)
}

pub fn Memory.open_attempt_count(self) -> Size { @attempts.count() }

// The blocks that were live when an attempt began and have since been written to, freed or turned
// read-only, in order of id. A write counts even if it changed nothing, unless it was of no bytes
// or has been undone.
pub fn Memory.touched_blocks(self, attempt: Attempt) -> List<BlockId> fails NotOpen {
  claim never panics
  claim terminates
  claim succeeds == @is_open(attempt)
  claim if succeeds {
    every i in 1..result.size { result[i - 1] < result[i] }
  }

  // Each block in the list was live at the start, and no change to such a block goes unlisted.
  claim every depth in 0..@attempts.count() {
    if succeeds and @attempts.at(depth) == attempt {
      @lists_changes(@attempts.start_at(depth), result)
    }
  }

  found = @attempts.depth_of(attempt)
  proof @attempts.know_of_changes(found, @blocks)
  @attempts.touched(found, proof_only(@blocks))
}

// Ends an attempt and those inside it. Their changes stay, as part of any attempt around them.
pub fn Memory.keep(edit self, attempt: Attempt) fails NotOpen {
  claim never panics
  claim terminates
  claim succeeds == (old self).is_open(attempt)
  claim if succeeds { @has_ended(old self, attempt) }
  claim identical(@blocks, old @blocks)

  @attempts.keep(@attempts.depth_of(attempt), proof_only(@blocks))
}

// Ends an attempt and those inside it, and takes back all that they did. The blocks that they
// allocated are freed, those that they freed are live again, and the marks that they made are gone.
pub fn Memory.undo(edit self, attempt: Attempt) fails NotOpen {
  claim never panics except [too_many_regions]
  claim terminates
  claim succeeds == (old self).is_open(attempt)
  claim if succeeds {
    @has_ended(old self, attempt) and @is_back_at((old @attempts).start_at(@open_attempt_count()))
  }

  depth = @attempts.depth_of(attempt)
  @bytes_in_use = @attempts.undo(edit @blocks, depth)
  proof total_is_back((old @attempts).start_at(depth), @blocks)
}

// The runs of unset bytes in a block, in order.
pub fn Memory.unset_ranges(self, block: BlockId) -> List<Range> fails Fault {
  claim never panics
  claim terminates
  claim succeeds == (@size_of(block) is not none)
  claim if succeeds { @lists_unset(block, result) }

  @block(block).unset_ranges()
}

// Returns a block's bytes, and the pointers to fill in. It fails if the block has a piece that
// isn't part of a whole pointer, or a pointer to a block that has been freed.
pub fn Memory.export_block(self, block: BlockId) -> Image fails Fault {
  claim never panics
  claim terminates
  claim succeeds == @can_export(block)
  claim if succeeds { @has_image(block, result) }

  // No piece is lost silently.
  claim if succeeds {
    every i: Int {
      @content(Pointer { block }, i) is not some(:piece(_))
        or any relocation in result.relocations {
          relocation.offset <= i < relocation.offset + @target.pointer_size
        }
    }
  }

  start = Pointer { block }
  image = @image(block)
  for relocation in image.relocations {
    prove @blocks.pointee(block, relocation.offset) == relocation.pointer.block
    if @size_of(relocation.pointer.block) is none {
      problem = Problem.dangling_pointer(relocation.offset, relocation.pointer)
      fail Fault { at: start, size: image.bytes.size, problem }
    }
  }

  image
}

// Exports a block and all that it leads to, once each, with the nearest first.
pub fn Memory.export_reachable(self, root: BlockId) -> List<Image> fails Fault {
  claim never panics
  claim terminates
  claim succeeds == every block: BlockId { not @leads_to(root, block) or @can_export(block) }
  claim if succeeds {
    result.first()?.block == root and every i, image in result {
      @has_image(image.block, image)
        and @leads_to(root, image.block)
        and every j in 0..i { result[j].block != image.block }
    }
  }

  // The linker is never left with a pointer to a block that it wasn't given, or that was freed.
  claim if succeeds {
    every image in result {
      every relocation in image.relocations {
        @size_of(relocation.pointer.block) is not none
          and any other in result { other.block == relocation.pointer.block }
      }
    }
  }

  reach = reach_from(@blocks, root, @target.pointer_size)
  if not reach.is_sound {
    for done, block in reach.found {
      // One of these blocks can't be exported, so the loop fails before it ends.
      invariant every k in 0..done { @can_export(reach.found[k]) }

      _ = @export_block(block)
    }

    never
  }

  images = @images(reach.found)
  prove every i, image in images {
    every relocation in image.relocations {
      @blocks.pointee(reach.found[i], relocation.offset) == relocation.pointer.block
    }
  }

  prove every block in reach.found {
    any image in images { image.block == block }
  }

  images
}
