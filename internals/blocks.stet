// Where each block's bytes are. Small blocks share one region, so that making one allocates nothing
// and costs 8 bytes beyond its cells. A larger block has a region of its own.

part rooms, proofs/blocks

import ./bitmap { cell_size }
import ./block { Block }
import ./packed { pack }
import ./pieces { Untrimmed }
import ./pointer { BlockId, Byte, Pointer }
import ./region { Region, ScalarSize, are_whole_cells, is_piece }
import ./scalar { low_bytes }
import ./target { Alignment, PointerSize }

const most_small_size = 256

// The shared region's index, and how many bytes it grows by at most.
const shared = 0
const growth = 4096

// This ends a list of free cells. So no cell has this index.
const no_cell = u32.max_value()

// A freed block leaves a slot that's never reused, so a stale pointer is always noticed.
pub type Blocks {
  slots: List<Slot>,
  regions: List<Region>,
  spare_regions: List<u32>,

  // The shared region's cells from `used_cells` on have never been used. The cells of freed blocks
  // are in one list for each length, whose links are written in the cells themselves.
  used_cells: u32,
  first_free: [u32; most_small_size / cell_size + 1],

  // This is for the shared region's table of pieces. Its type says why it's kept here.
  untrimmed: Untrimmed,

  // What each run of used cells is for, by its first cell. `is_sound` ties this to the rest.
  rooms: ProofOnly<SpecMap<Int, Room>>,
} where regions.size > shared

// For a small block, `index` is its first cell. For a large one it's its region, which has its
// size.
type Slot { index: u32, size: SmallSize, alignment_bits: Exponent, kind: Kind }
type SmallSize = u16 where it <= most_small_size
type Exponent = u8 where it < 63

// Being read-only is part of the kind, so a slot takes 8 bytes, and one test of it tells a write
// both where the block is and that it may go ahead.
type Kind = small | small_read_only | large | large_read_only | freed

inline fn Kind.is_small(self) -> Bool { self is :small | :small_read_only }

inline fn Kind.is_large(self) -> Bool { self is :large | :large_read_only }

// A live block is the `size` bytes at `start` in a region. It always begins a cell.
pub data Extent { region: Size, start: Size, size: Size }

// Where an access is, in a region.
pub data Spot { region: Size, at: Size }

pub fn Blocks.new() -> Blocks {
  claim result.is_sound() and result.count() == 0 and result.total_size() == 0

  Blocks {
    slots: [],
    regions: [Region(0)],
    spare_regions: [],
    used_cells: 0,
    first_free: [no_cell; most_small_size / cell_size + 1],
    untrimmed: Untrimmed {},
    rooms: proof_only(SpecMap<Int, Room>()),
  }
}

// How many blocks there have been, including those that were freed.
pub fn Blocks.count(self) -> Size { @slots.size }

// Returns none unless the block is allocated now.
pub inline fn Blocks.extent(self, id: BlockId) -> Extent? {
  proved require @is_sound()
  claim result == @live_extent(id)

  slot = try @slots.get(Int(id))
  if slot.kind.is_small() {
    return Extent { region: shared, start: Int(slot.index) * cell_size, size: slot.size }
  }

  if slot.kind is :freed { return none }
  Extent { region: slot.index, start: 0, size: @region(slot.index).size }
}

// Returns none unless the `size` bytes at `at` are inside a live block.
pub inline fn Blocks.locate(self, at: Pointer, size: Size) -> Spot? {
  proved require @is_sound()
  claim (result is not none) == @holds(at, size)
  claim if result is some(spot) { @has_spot(spot, at, size) }

  extent = try @extent(at.block)
  if at.offset < 0 or at.offset > extent.size - size { return none }
  Spot { region: extent.region, at: extent.start + at.offset }
}

// The same, but it returns none for a read-only block too. Each kind has its own call, in which the
// compiler drops `locate`'s tests of the kind.
inline fn Blocks.locate_writable(self, at: Pointer, size: Size) -> Spot? {
  proved require @is_sound()
  claim if result is some(spot) { @is_writable(at, size) and @has_spot(spot, at, size) }

  kind = (try @slots.get(Int(at.block))).kind
  if kind is :small { return @locate(at, size) }
  if kind is :large { @locate(at, size) } else { none }
}

// Returns none unless the block is allocated now.
pub inline fn Blocks.view(self, id: BlockId) -> Block? {
  proved require @is_sound()
  claim result?.size == @live_extent(id)?.size
  claim if result is some(block) { @has_view(id, block) }

  proof is_inside_region(self, id)
  Extent { region: index, start, size } = try @extent(id)
  Block { region: @region(index), start, size, is_read_only: @is_read_only(id) }
}

pub fn Blocks.alignment(self, id: BlockId) -> Alignment {
  require 0 <= Int(id) < @count()
  claim @alignment_of(id) == result

  1 << Int(@slots[Int(id)].alignment_bits)
}

// Whether a block is live and read-only.
pub inline fn Blocks.is_read_only(self, id: BlockId) -> Bool {
  @slots.get(Int(id))?.kind is some(:small_read_only | :large_read_only)
}

pub fn Blocks.set_read_only(edit self, id: BlockId, is_read_only: Bool) {
  proved require @is_sound() and @live_extent(id) is not none
  claim @is_sound() and @is_same_but_mark(old self, id) and @is_read_only(id) == is_read_only

  edit slot = @slots[Int(id)]
  slot.kind = if slot.kind.is_small() {
    if is_read_only { :small_read_only } else { :small }
  } else {
    if is_read_only { :large_read_only } else { :large }
  }
}

pub inline fn Blocks.region(self, index: Size) -> edit Region {
  require index < @regions.size

  @regions[index]
}

// For a loop that's at `ids[index]`, starts to load what it will need in a few passes. A block's
// bytes can't be asked for until its slot has come.
pub inline fn Blocks.prefetch(self, ids: [BlockId], index: Size) {
  proved require @is_sound()

  if ids.get(index + 32) is some(id) { @slots.prefetch(Int(id)) }
  if ids.get(index + 16) is some(id) and @extent(id) is some(extent) {
    @region(extent.region).prefetch(extent.start)
  }
}

// Adds a block whose bytes are all unset.
pub inline fn Blocks.add(edit self, size: Size, alignment: Alignment) -> BlockId {
  proved require @is_sound()
  claim @is_sound() and @has_added(old self, size)
  claim Int(result) == (old self).count() and @alignment_of(result) == alignment

  alignment_bits = u8(alignment.trailing_zeros())
  if not (size <= most_small_size and @add_small(u16(size), alignment_bits)) {
    @add_large(Region(size), alignment_bits)
  }

  BlockId(@slots.size - 1)
}

// Returns false once the shared region is as large as it can be.
inline fn Blocks.add_small(edit self, size: SmallSize, alignment_bits: Exponent) -> Bool {
  proved require @is_sound()
  claim if result {
    @is_sound()
      and @has_added(old self, size)
      and @slots[@slots.size - 1].alignment_bits == alignment_bits
  } else {
    identical(self, old self)
  }

  count = Int(size).ceil_div(cell_size)
  spec room = Room { count, use: :taken_by(@slots.size) }
  var first = @first_free[count]
  if first != no_cell {
    proof first_free_is_retired(self, count)
    next = @regions[shared].reuse(first, count)
    @first_free[count] = next
    @rooms = proof_only(relinked(@rooms.with_entry(first, room), next, count, no_cell))
    @slots.push(Slot { index: first, size, alignment_bits, kind: :small })
    proof reused_a_room(old self, self, size, count)
    return true
  }

  first = @used_cells
  if count >= no_cell - first { return false }
  @used_cells += u32(count)
  end = Int(@used_cells) * cell_size
  if end > @regions[shared].size { @regions[shared].grow_to(end + min(end, growth)) }
  @rooms = proof_only(if count == 0 { @rooms } else { @rooms.with_entry(first, room) })
  @slots.push(Slot { index: first, size, alignment_bits, kind: :small })
  proof made_a_room(old self, self, size, count)
  true
}

fn Blocks.add_large(edit self, take region: Region, alignment_bits: Exponent) {
  proved require @is_sound() and region.ends_unset(region.size)
  claim @is_sound() and @count() == (old self).count() + 1
  claim @has_same_others(old self, BlockId((old self).count()))
  claim @has_block(BlockId((old self).count()), old region)
  claim @slots[@slots.size - 1].alignment_bits == alignment_bits
  claim @slots[@slots.size - 1].kind is :large

  index = @spare_regions.pop() else u32.of(@regions.size) else too_many_regions()
  if index < @regions.size { @regions[index] = region } else { @regions.push(region) }
  @slots.push(Slot { index, size: 0, alignment_bits, kind: :large })
}

pub fn too_many_regions() -> never { panic("2^32 large blocks would take terabytes") }

pub inline fn Blocks.remove(edit self, id: BlockId) {
  proved require @is_sound() and @live_extent(id) is not none
  claim @is_sound() and @has_removed(old self, id)

  slot = @slots[Int(id)]
  if slot.kind.is_large() {
    _ = @remove_large(id)
    return
  }

  @slots[Int(id)].kind = :freed
  count = Int(slot.size).ceil_div(cell_size)
  if count > 0 {
    next = @first_free[count]
    @regions[shared].retire(slot.index, count, next, edit @untrimmed)
    @first_free[count] = slot.index
    spec room = Room { count, use: :free_after(no_cell) }
    @rooms = proof_only(relinked(@rooms.with_entry(slot.index, room), next, count, slot.index))
  }

  proof freed_a_room(old self, self, id, count)
}

fn Blocks.remove_large(edit self, id: BlockId) -> Region {
  require 0 <= Int(id) < @slots.size
  proved require @is_sound() and @slots[Int(id)].kind.is_large()
  claim @is_sound() and @has_removed(old self, id)
  claim (old self).has_block(id, result) and result.ends_unset(result.size)

  index = @slots[Int(id)].index
  @slots[Int(id)].kind = :freed
  @spare_regions.push(index)
  replace(edit @regions[index], Region(0))
}

// Removes a block, and returns its bytes. Those of a large block aren't copied.
pub fn Blocks.take_out(edit self, id: BlockId) -> Region {
  proved require @is_sound() and @live_extent(id) is not none
  claim @is_sound() and @has_removed(old self, id)
  claim (old self).has_block(id, result) and result.ends_unset(result.size)

  slot = @slots[Int(id)]
  if slot.kind.is_large() { return @remove_large(id) }
  bytes = @copy_out(Pointer { block: id }, slot.size)
  @remove(id)
  bytes
}

// Makes a freed block live and writable, with these bytes and the alignment that it had. Its old
// room may be another block's by now, so it's added as a new block, whose slot is then moved.
pub fn Blocks.put_back(edit self, id: BlockId, take bytes: Region) {
  proved require @is_sound() and 0 <= Int(id) < @count() and @live_extent(id) is none
  proved require bytes.ends_unset(bytes.size)
  claim @is_sound() and @count() == (old self).count() and @has_same_others(old self, id)
  claim @has_block(id, old bytes) and @alignment_of(id) == (old self).alignment_of(id)

  alignment_bits = @slots[Int(id)].alignment_bits
  if bytes.size <= most_small_size and @add_small(u16(bytes.size), alignment_bits) {
    @copy_in(Pointer { block: BlockId(@slots.size - 1) }, bytes)
  } else {
    @add_large(bytes, alignment_bits)
  }

  @move_last_slot(id)
}

fn Blocks.move_last_slot(edit self, id: BlockId) {
  spec last = BlockId((old self).count() - 1)

  proved require @is_sound() and 0 <= Int(id) < Int(last) and @live_extent(id) is none
  claim @is_sound() and @count() == Int(last)
  claim every other: BlockId {
    other == last or @has_renumbered(other, old self, if other == id { last } else { other })
  }

  slot = @slots.pop() else never
  @slots[Int(id)] = slot
  spec room = Room { count: (slot.size + 7) / cell_size, use: :taken_by(Int(id)) }
  @rooms = proof_only(
    if slot.kind.is_small() and slot.size > 0 {
      @rooms.with_entry(slot.index, room)
    } else {
      @rooms
    }
  )
  proof moved_a_slot(old self, self, id)
}

pub fn Blocks.copy_out(self, at: Pointer, size: Size) -> Region {
  proved require @is_sound() and @holds(at, size)
  claim result.size == size and result.ends_unset(size)
  claim every i in 0..size { result.content(i) == @content(at.block, at.offset + i) }

  spot = @locate(at, size) else never
  var bytes = Region(size)
  bytes.copy_from(0, @region(spot.region), spot.at, size)
  bytes
}

pub fn Blocks.copy_in(edit self, at: Pointer, bytes: Region) {
  proved require @is_sound() and @holds(at, bytes.size)
  claim @is_sound() and @is_same_outside(old self, at, bytes.size)
  claim every i in at.offset..at.offset + bytes.size {
    @content(at.block, i) == bytes.content(i - at.offset)
  }

  spot = @locate(at, bytes.size) else never
  @region(spot.region).copy_from(spot.at, bytes, 0, bytes.size)
  proof wrote(old self, self, at, bytes.size)
}

// Unsets the pieces among the `size` bytes at `at` that aren't part of a whole pointer.
pub fn Blocks.clear_leftovers(edit self, at: Pointer, size: Size, width: PointerSize) {
  proved require @is_sound() and @holds(at, size)
  claim @has_written(old self, at, size)
  claim every i in at.offset..at.offset + size {
    @content(at.block, i)
      == if (old self).is_leftover(at.block, i, width) {
        some(Byte.unset)
      } else {
        (old self).content(at.block, i)
      }
  }

  extent = @extent(at.block) else never
  proof is_inside_region(self, at.block)
  proof leftovers_are_in_region(self, at.block, extent, width)
  @region(extent.region)
    .clear_leftovers(extent.start, extent.size, width, at.offset, at.offset + size)
}

// The two may be in the same region.
pub fn Blocks.copy_bytes(edit self, to: Spot, from: Spot, size: Size) {
  require to.region < @regions.size, to.at + size <= @regions[to.region].size
  require from.region < @regions.size, from.at + size <= @regions[from.region].size
  claim @has_copied(old self, to, from, size)

  if to.region == from.region { return @regions[to.region].copy_within(to.at, from.at, size) }
  @regions.edit_two(to.region, from.region, (edit destination, edit source) => {
    destination.copy_from(to.at, source, from.at, size)
  })
}

// The short ways of quick.stet, for a pointer into any block. Each gives up on a bad pointer too,
// and on a write to a read-only block.

pub fn Blocks.quick_bits(self, at: Pointer, size: ScalarSize) -> u64? {
  proved require @is_sound()
  claim if result is some(bits) {
    bits == low_bytes(bits, size) and every i in 0..size {
      @content(at.block, at.offset + i) == :number(byte_of(bits, i))
    }
  }

  spot = try @locate(at, size)
  @region(spot.region).quick_bits(spot.at, size)
}

pub fn Blocks.quick_pointer(self, at: Pointer) -> Pointer? {
  proved require @is_sound()
  claim if result is some(pointer) { @spells(at, cell_size, pointer) }

  spot = try @locate(at, cell_size)
  if spot.at % cell_size != 0 { return none }
  (region, cell) = (@region(spot.region), spot.at / cell_size)
  pointer = try region.quick_pointer(cell)
  if spot.region != shared { @look_ahead(region, cell) }
  pointer
}

// Code that reads a pointer in a large block is often going through an array, and following each
// item's pointers. That would wait on memory twice for each, first for the slot and then for the
// bytes. So this starts on those of later items. The distance is a multiple of most items' sizes.
inline fn Blocks.look_ahead(self, region: Region, cell: Size) {
  proved require @is_sound()

  if region.quick_pointer(cell + 2 * look_ahead_cells) is some(far) {
    @slots.prefetch(Int(far.block))
  }

  if region.quick_pointer(cell + look_ahead_cells) is some(near)
      and @locate(near, 1) is some(spot) {
    @region(spot.region).prefetch(spot.at)
  }
}

const look_ahead_cells = 24

pub fn Blocks.quick_write_bits(edit self, at: Pointer, size: ScalarSize, bits: u64) -> Bool {
  proved require @is_sound()
  claim @has_tried_write(old self, at, size, result)
  claim if result {
    every i in 0..size {
      @content(at.block, at.offset + i) == :number(byte_of(bits, i))
    }
  }

  spot = @locate_writable(at, size) else return false
  @region(spot.region).quick_write_bits(spot.at, size, bits)
}

pub fn Blocks.quick_write_pointer(edit self, at: Pointer, pointer: Pointer) -> Bool {
  proved require @is_sound()
  claim @has_tried_write(old self, at, cell_size, result)
  claim if result { @spells(at, cell_size, pointer) }

  word = pack(pointer) else return false
  spot = @locate_writable(at, cell_size) else return false
  if spot.at % cell_size != 0 { return false }
  @region(spot.region).quick_write_packed(spot.at / cell_size, word)
}

pub fn Blocks.quick_write_byte(edit self, at: Pointer, byte: Byte) -> Bool {
  proved require @is_sound()
  claim @has_tried_write(old self, at, 1, result)
  claim if result { @content(at.block, at.offset) == byte }

  spot = @locate_writable(at, 1) else return false
  @region(spot.region).quick_write_byte(spot.at, byte)
}

pub fn Blocks.quick_copy(edit self, to: Pointer, from: Pointer, size: Size) -> Bool {
  proved require @is_sound()
  claim @has_tried_write(old self, to, size, result)
  claim if result {
    (old self).holds(from, size) and every i in 0..size {
      @content(to.block, to.offset + i) == (old self).content(from.block, from.offset + i)
    }
  }

  source = @locate(from, size) else return false
  destination = @locate_writable(to, size) else return false
  if not are_whole_cells(destination.at, source.at, size) { return false }
  (first, source_first, count) =
    (destination.at / cell_size, source.at / cell_size, size / cell_size)
  if destination.region == source.region {
    @region(source.region).quick_copy_within(first, source_first, count)
  } else {
    @regions.edit_two(destination.region, source.region, (edit region, edit source_region) => {
      region.quick_copy_from(first, source_region, source_first, count)
    })
  }
}
