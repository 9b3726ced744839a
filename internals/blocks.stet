// Where each block's bytes are. Small blocks share one region, so that making one allocates nothing
// and costs 8 bytes beyond its cells. A larger block has a region of its own.

import ./bitmap { cell_size }
import ./block { Block }
import ./packed { pack }
import ./pointer { BlockId, Byte, Pointer }
import ./region { Region, ScalarSize }
import ./target { Alignment }

const most_small_size = 256

// The shared region's index, and how many bytes it grows by at most.
const shared = 0
const growth = 4096

// This ends a list of free cells. So no cell has this index.
const no_cell = u32.max_value()

// A freed block leaves a slot that's never reused, so a stale pointer is always noticed.
pub type Blocks {
  slots: List<Slot>,
  regions: List<Region>,
  spare_regions: List<u32>,

  // The shared region's cells from `used_cells` on have never been used. The cells of freed blocks
  // are in one list for each length, whose links are written in the cells themselves.
  used_cells: u32,
  first_free: [u32; most_small_size / cell_size + 1],
}
  claim @regions.size > shared

// For a small block, `index` is its first cell. For a large one it's its region, which has its
// size.
type Slot { index: u32, size: SmallSize, alignment_bits: Exponent, kind: Kind }
type SmallSize = u16 where it <= most_small_size
type Exponent = u8 where it < 63
type Kind = small | large | freed

// A live block is the `size` bytes at `start` in a region. It always begins a cell.
pub data Extent { region: Size, start: Size, size: Size }

// Where an access is, in a region.
pub data Spot { region: Size, at: Size }

pub fn Blocks.new() -> Blocks {
  Blocks {
    slots: [],
    regions: [Region(0)],
    spare_regions: [],
    used_cells: 0,
    first_free: [no_cell; most_small_size / cell_size + 1],
  }
}

// How many blocks there have been, including those that were freed.
pub fn Blocks.count(self) -> Size { @slots.size }

// Returns none unless the block is allocated now.
pub inline fn Blocks.extent(self, id: BlockId) -> Extent? {
  slot = try @slots.get(Int(id))
  if slot.kind is :small {
    return Extent { region: shared, start: Int(slot.index) * cell_size, size: slot.size }
  }

  if slot.kind is :freed { return none }
  Extent { region: slot.index, start: 0, size: @region(slot.index).size }
}

// Returns none unless the `size` bytes at `at` are inside a live block.
pub inline fn Blocks.locate(self, at: Pointer, size: Size) -> Spot? {
  extent = try @extent(at.block)
  if at.offset < 0 or at.offset > extent.size - size { return none }
  Spot { region: extent.region, at: extent.start + at.offset }
}

// Returns none unless the block is allocated now.
pub inline fn Blocks.view(self, id: BlockId) -> Block? {
  Extent { region: index, start, size } = try @extent(id)
  region = @region(index)
  if start % cell_size != 0 or start + size > region.size { panic("a block is inside its region") }
  Block { region, start, size }
}

pub fn Blocks.alignment(self, id: BlockId) -> Alignment {
  slot = @slots.get(Int(id)) else panic("the block was located")
  1 << Int(slot.alignment_bits)
}

pub inline fn Blocks.region(self, index: Size) -> edit Region {
  @regions.get(index) else panic("a live block has a region")
}

// For a loop that's at `ids[index]`, starts to load what it will need in a few passes. A block's
// bytes can't be asked for until its slot has come.
pub inline fn Blocks.prefetch(self, ids: [BlockId], index: Size) {
  if ids.get(index + 32) is some(id) { @slots.prefetch(Int(id)) }
  if ids.get(index + 16) is some(id) and @extent(id) is some(extent) {
    @region(extent.region).prefetch(extent.start)
  }
}

// Adds a block whose bytes are all unset.
pub inline fn Blocks.add(edit self, size: Size, alignment: Alignment) -> BlockId {
  alignment_bits = u8(alignment.trailing_zeros())
  if size <= most_small_size and @take_cells(size.ceil_div(cell_size)) is some(index) {
    @slots.push(Slot { index, size: u16(size), alignment_bits, kind: :small })
  } else {
    index = @add_region(size)
    @slots.push(Slot { index, size: 0, alignment_bits, kind: :large })
  }

  BlockId(@slots.size - 1)
}

// Returns the first of some unset cells, or none once the shared region is as large as it can be.
inline fn Blocks.take_cells(edit self, count: Size) -> u32? {
  reused = @first_free[count]
  if reused != no_cell {
    edit region = @region(shared)
    if count == 0 or reused + count > region.size / cell_size {
      panic("free cells are in the shared region")
    }

    @first_free[count] = region.reuse(reused, count)
    return reused
  }

  first = @used_cells
  if count >= no_cell - first { return none }
  @used_cells += u32(count)
  end = Int(@used_cells) * cell_size
  if end > @region(shared).size { @region(shared).grow_to(end + min(end, growth)) }
  first
}

fn Blocks.add_region(edit self, size: Size) -> u32 {
  if @spare_regions.pop() is some(index) {
    @region(index) = Region(size)
    return index
  }

  index = u32.of(@regions.size) else panic("2^32 large blocks would take terabytes")
  @regions.push(Region(size))
  index
}

// The block has to be live.
pub inline fn Blocks.remove(edit self, id: BlockId) {
  edit live = @slots.get(Int(id)) else panic("the block was located")
  slot = replace(edit live, Slot { ..live, kind: :freed })
  if slot.kind is :large { return @remove_region(slot.index) }
  count = Int(slot.size).ceil_div(cell_size)
  if count == 0 { return }
  edit region = @region(shared)
  if slot.index + count > region.size / cell_size { panic("a small block is in the shared region") }
  region.retire(slot.index, count, @first_free[count])
  @first_free[count] = slot.index
}

fn Blocks.remove_region(edit self, index: u32) {
  @region(index) = Region(0)
  @spare_regions.push(index)
}

// The two may be in the same region.
pub fn Blocks.copy_bytes(edit self, to: Spot, from: Spot, size: Size) {
  require to.region < @regions.size, to.at + size <= @regions[to.region].size
  require from.region < @regions.size, from.at + size <= @regions[from.region].size

  if to.region == from.region { return @regions[to.region].copy_within(to.at, from.at, size) }
  @regions.edit_two(to.region, from.region, (edit destination, edit source) => {
    destination.copy_from(to.at, source, from.at, size)
  })
}

// The short ways of quick.stet, for a pointer into any block. Each gives up on a bad pointer too.

pub fn Blocks.quick_bits(self, at: Pointer, size: ScalarSize) -> u64? {
  claim result is none
    or (@live_extent(at.block) is some(extent)
      and 0 <= at.offset <= extent.size - size
      and every i in 0..size {
        @regions[extent.region].content(extent.start + at.offset + i) is some(:number(_))
      })

  spot = try @locate(at, size)
  @region(spot.region).quick_bits(spot.at, size)
}

pub fn Blocks.quick_pointer(self, at: Pointer) -> Pointer? {
  spot = try @locate(at, cell_size)
  if spot.at % cell_size != 0 { return none }
  (region, cell) = (@region(spot.region), spot.at / cell_size)
  pointer = try region.quick_pointer(cell)
  if spot.region != shared { @look_ahead(region, cell) }
  pointer
}

// Code that reads a pointer in a large block is often going through an array, and following each
// item's pointers. That would wait on memory twice for each, first for the slot and then for the
// bytes. So this starts on those of later items. The distance is a multiple of most items' sizes.
inline fn Blocks.look_ahead(self, region: Region, cell: Size) {
  if region.quick_pointer(cell + 2 * look_ahead_cells) is some(far) {
    @slots.prefetch(Int(far.block))
  }

  if region.quick_pointer(cell + look_ahead_cells) is some(near)
      and @locate(near, 1) is some(spot) {
    @region(spot.region).prefetch(spot.at)
  }
}

const look_ahead_cells = 24

pub fn Blocks.quick_write_bits(edit self, at: Pointer, size: ScalarSize, bits: u64) -> Bool {
  spot = @locate(at, size) else return false
  @region(spot.region).quick_write_bits(spot.at, size, bits)
}

pub fn Blocks.quick_write_pointer(edit self, at: Pointer, pointer: Pointer) -> Bool {
  word = pack(pointer) else return false
  spot = @locate(at, cell_size) else return false
  spot.at % cell_size == 0 and @region(spot.region).quick_write_packed(spot.at / cell_size, word)
}

pub fn Blocks.quick_write_byte(edit self, at: Pointer, byte: Byte) -> Bool {
  spot = @locate(at, 1) else return false
  @region(spot.region).quick_write_byte(spot.at, byte)
}

pub fn Blocks.quick_copy(edit self, to: Pointer, from: Pointer, size: Size) -> Bool {
  source = @locate(from, size) else return false
  destination = @locate(to, size) else return false
  if (source.at | destination.at | size) % cell_size != 0 { return false }
  (first, source_first, count) =
    (destination.at / cell_size, source.at / cell_size, size / cell_size)
  if destination.region == source.region {
    return @region(source.region).quick_copy_within(first, source_first, count)
  }

  @regions.edit_two(destination.region, source.region, (edit region, edit source_region) => {
    region.quick_copy_from(first, source_region, source_first, count)
  })
}

// Where a block is, or none unless it's live. The claims use this, which is never compiled.
pub spec fn Blocks.live_extent(self, id: BlockId) -> Extent? {
  slot = try @slots.get(Int(id))
  match slot.kind {
    :small => Extent { region: shared, start: Int(slot.index) * cell_size, size: slot.size }
    :large => Extent { region: slot.index, start: 0, size: (try @regions.get(slot.index)).size }
    :freed => none
  }
}
