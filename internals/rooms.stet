// The rules that keep blocks apart, and what the claims say about a block's bytes. None of this is
// compiled.

part of blocks

// Where a block is, or none unless it's live.
pub spec fn Blocks.live_extent(self, id: BlockId) -> Extent? {
  slot = try @slots.get(Int(id))
  match slot.kind {
    :small | :small_read_only => Extent {
      region: shared,
      start: Int(slot.index) * cell_size,
      size: slot.size,
    }
    :large | :large_read_only => Extent {
      region: slot.index,
      start: 0,
      size: (try @regions.get(slot.index)).size,
    }
    :freed => none
  }
}

// The sum of the live blocks' sizes.
pub spec fn Blocks.total_size(self) -> Int {
  opaque

  range_list(0, @slots.size).sum(id => @live_size(BlockId(id)))
}

pub spec fn Blocks.live_size(self, id: BlockId) -> Int { @live_extent(id)?.size else 0 }

// A byte of a block, or none if it isn't inside a live one.
pub spec fn Blocks.content(self, id: BlockId, offset: Int) -> Byte? {
  extent = try @live_extent(id)
  if not 0 <= offset < extent.size { return none }
  (try @regions.get(extent.region)).content(extent.start + offset)
}

// Whether the `size` bytes at `at` are inside a live block.
pub spec fn Blocks.holds(self, at: Pointer, size: Int) -> Bool {
  @live_extent(at.block) is some(extent) and 0 <= at.offset <= at.offset + size <= extent.size
}

// Whether those bytes can be written to as well.
pub spec fn Blocks.is_writable(self, at: Pointer, size: Int) -> Bool {
  @holds(at, size) and (size == 0 or not @is_read_only(at.block))
}

// Whether the `width` bytes at `at` are the pieces of `pointer`, in order.
pub spec fn Blocks.spells(self, at: Pointer, width: Int, pointer: Pointer) -> Bool {
  every i in 0..width { is_piece(@content(at.block, at.offset + i), pointer, i) }
}

// Whether a block is live, and each of its pieces is part of a whole pointer.
pub spec fn Blocks.has_whole_pointers(self, id: BlockId, width: Int) -> Bool {
  @live_extent(id) is some(extent) and every i in 0..extent.size {
    if @content(id, i) is some(:piece(piece)) {
      piece.index < width
        and @spells(Pointer { block: id, offset: i - piece.index }, width, piece.pointer)
    }
  }
}

// Whether a byte is a piece, but not of a whole pointer in its block.
pub spec fn Blocks.is_leftover(self, id: BlockId, offset: Int, width: Int) -> Bool {
  some(:piece(piece)) = @content(id, offset) else return false
  first = offset - piece.index
  not (piece.index < width
    and every i in first..first + width { is_piece(@content(id, i), piece.pointer, i - first) })
}

// The block that a byte points to, if it's a piece.
pub spec fn Blocks.pointee(self, id: BlockId, offset: Int) -> BlockId? {
  if @content(id, offset) is some(:piece(piece)) { piece.pointer.block } else { none }
}

// Whether a block has only whole pointers, and they're all to live blocks.
pub spec fn Blocks.can_export(self, id: BlockId, width: Int) -> Bool {
  @has_whole_pointers(id, width) and every i: Int {
    if @pointee(id, i) is some(other) { @live_extent(other) is not none }
  }
}

// Whether all of a block's pointers are to blocks in `set`.
pub spec fn Blocks.points_within(self, id: BlockId, set: [BlockId]) -> Bool {
  every i: Int {
    if @pointee(id, i) is some(other) { set.has(other) }
  }
}

// Whether no pointer leads out of a set of blocks.
pub spec fn Blocks.is_closed(self, set: [BlockId]) -> Bool {
  every id in set { @points_within(id, set) }
}

// Whether `root` leads to a block, which is to say that every closed set with `root` has it too.
pub spec fn Blocks.leads_to(self, root: BlockId, id: BlockId) -> Bool {
  opaque

  every set: List<BlockId> {
    if set.has(root) and @is_closed(set) { set.has(id) }
  }
}

// Whether the `size` bytes at `at` are the ones at a spot, and are inside its region.
pub spec fn Blocks.has_spot(self, spot: Spot, at: Pointer, size: Int) -> Bool {
  @live_extent(at.block) is some(extent)
    and spot.region == extent.region
    and spot.at == extent.start + at.offset
    and spot.region < @regions.size
    and spot.at + size <= @regions[spot.region].size
}

// The alignment that a block was allocated with.
pub spec fn Blocks.alignment_of(self, id: BlockId) -> Int? {
  1 << (try @slots.get(Int(id))).alignment_bits
}

// Whether all the blocks are as they were, apart from the `size` bytes at `at`.
pub spec fn Blocks.is_same_outside(self, before: Blocks, at: Pointer, size: Int) -> Bool {
  @slots == before.slots
    and @total_size() == before.total_size()
    and (every id: BlockId { @live_extent(id) == before.live_extent(id) })
    and every id: BlockId {
      every i: Int {
        (id == at.block and at.offset <= i < at.offset + size)
          or @content(id, i) == before.content(id, i)
      }
    }
}

// Whether a short way either wrote only the `size` bytes at `at`, or gave up and changed nothing.
pub spec fn Blocks.has_tried_write(
  self,
  before: Blocks,
  at: Pointer,
  size: Int,
  is_written: Bool,
) -> Bool {
  if not is_written { return identical(self, before) }
  before.is_writable(at, size) and @has_written(before, at, size)
}

// Whether the only change is that the `size` bytes at `to` are what those at `from` were.
pub spec fn Blocks.has_copied(self, before: Blocks, to: Spot, from: Spot, size: Int) -> Bool {
  identical(self, Blocks { ..before, regions: @regions })
    and @is_edit_of(before, to.region, to.at, to.at + size)
    and before.regions.get(from.region) is some(source)
    and every i in to.at..to.at + size {
      @regions[to.region].content(i) == source.content(i - to.at + from.at)
    }
}

// Whether all the blocks but one are as they were.
pub spec fn Blocks.has_same_others(self, before: Blocks, block: BlockId) -> Bool {
  every id: BlockId {
    id == block
      or (@live_extent(id) == before.live_extent(id)
        and @alignment_of(id) == before.alignment_of(id)
        and @is_read_only(id) == before.is_read_only(id)
        and every i: Int { @content(id, i) == before.content(id, i) })
  }
}

// Whether a block has the size, the alignment and the bytes that it had, or is freed as it was.
pub spec fn Blocks.has_same_bytes(self, before: Blocks, id: BlockId) -> Bool {
  @live_extent(id)?.size == before.live_extent(id)?.size
    and @alignment_of(id) == before.alignment_of(id)
    and every i: Int { @content(id, i) == before.content(id, i) }
}

// The same, with its read-only mark too. That's all that a user can see of a block, so it may have
// moved.
pub spec fn Blocks.has_same_bytes_and_mark(self, before: Blocks, id: BlockId) -> Bool {
  @has_same_bytes(before, id) and @is_read_only(id) == before.is_read_only(id)
}

// Whether the only change is to a block's mark.
pub spec fn Blocks.is_same_but_mark(self, before: Blocks, id: BlockId) -> Bool {
  @slots.size == before.slots.size
    and @total_size() == before.total_size()
    and @has_same_others(before, id)
    and @has_same_bytes(before, id)
}

// Whether each block of `start` is as it was then, and no later one is live.
pub spec fn Blocks.is_back_at(self, start: Blocks) -> Bool {
  @are_freed(start.slots.size, @slots.size) and every id: BlockId {
    Int(id) >= start.slots.size or @has_same_bytes_and_mark(start, id)
  }
}

// Whether first..end are the ids of blocks that have been freed.
pub spec fn Blocks.are_freed(self, first: Int, end: Int) -> Bool {
  first <= end <= @slots.size
    and every id: BlockId { not first <= Int(id) < end or @live_extent(id) is none }
}

// Whether each block of `before` has its alignment still, and has its size too unless it's freed.
pub spec fn Blocks.is_later_than(self, before: Blocks) -> Bool {
  before.slots.size <= @slots.size and every id: BlockId {
    if Int(id) < before.slots.size {
      @alignment_of(id) == before.alignment_of(id)
        and (@live_extent(id) is none or @live_extent(id)?.size == before.live_extent(id)?.size)
    }
  }
}

// Whether the only change is that a block has been freed.
pub spec fn Blocks.has_removed(self, before: Blocks, id: BlockId) -> Bool {
  @slots.size == before.slots.size
    and @live_extent(id) is none
    and @alignment_of(id) == before.alignment_of(id)
    and @has_same_others(before, id)
}

// Whether the block that was `was` in `before` is now `id`, with nothing changed or moved.
spec fn Blocks.has_renumbered(self, id: BlockId, before: Blocks, was: BlockId) -> Bool {
  @live_extent(id) == before.live_extent(was)
    and @alignment_of(id) == before.alignment_of(was)
    and @is_read_only(id) == before.is_read_only(was)
    and every i: Int { @content(id, i) == before.content(was, i) }
}

// Whether a block is live, and has just the bytes of a region.
pub spec fn Blocks.has_block(self, id: BlockId, bytes: Region) -> Bool {
  @live_extent(id)?.size == bytes.size
    and every i in 0..bytes.size { @content(id, i) == bytes.content(i) }
}

// Whether the only change is a new last block, of `size` unset bytes.
pub spec fn Blocks.has_added(self, before: Blocks, size: Int) -> Bool {
  id = BlockId(before.slots.size)
  @slots.size == before.slots.size + 1
    and @has_same_others(before, id)
    and @live_extent(id) is some(extent)
    and extent.size == size
    and not @is_read_only(id)
    and every i in 0..size { @content(id, i) == :unset }
}

// A room is some cells of the shared region that were handed out together. It keeps its length.
spec data Room { count: Int, use: Use }

// A room is a block's, or is in a free list after some other room. The first is after `no_cell`.
spec type Use = taken_by(Int) | free_after(Int)

pub spec fn Blocks.is_sound(self) -> Bool {
  opaque

  are_apart(@rooms, @used_cells)
    and have_rooms(@slots, @rooms, @used_cells)
    and have_own_regions(@slots, @spare_regions, @regions.size)
    and are_linked(@rooms, @first_free, @regions[shared])
    and is_unset_from(@regions[shared], @used_cells)
    and every id: BlockId { @has_unset_tail(id) }
}

spec fn are_apart(rooms: SpecMap<Int, Room>, used_cells: Int) -> Bool {
  every first, room in rooms {
    0 <= first
      and 1 <= room.count <= most_small_size / cell_size
      and first + room.count <= used_cells
      and every other, _ in rooms { other <= first or first + room.count <= other }
  }
}

// Whether each small block with any bytes has a room to itself.
spec fn have_rooms(slots: [Slot], rooms: SpecMap<Int, Room>, used_cells: Int) -> Bool {
  every id, slot in slots {
    if slot.kind.is_small() {
      slot.index <= used_cells
        and (slot.size == 0
          or rooms.get(slot.index)
            == Room { count: (slot.size + 7) / cell_size, use: :taken_by(id) })
    }
  }
}

// Whether each large block has a region to itself, and the spare ones belong to none.
spec fn have_own_regions(slots: [Slot], spare: [u32], count: Int) -> Bool {
  (every id, slot in slots {
    if slot.kind.is_large() {
      shared < slot.index < count
        and (every other in 0..id {
          not slots[other].kind.is_large() or slots[other].index != slot.index
        })
        and every index in spare { index != slot.index }
    }
  })
    and every i, index in spare {
      shared < index < count and every j in 0..i { spare[j] != index }
    }
}

// Whether the free lists lead only to free rooms of their length, and to none of those twice.
spec fn are_linked(rooms: SpecMap<Int, Room>, first_free: [u32], region: Region) -> Bool {
  (every count, first in first_free { is_link(rooms, first, count, no_cell) })
    and every first, room in rooms {
      if room.use is :free_after(_) {
        region.is_retired(first, room.count)
          and is_link(rooms, region.link(first), room.count, first)
      }
    }
}

spec fn is_link(rooms: SpecMap<Int, Room>, link: Int, count: Int, previous: Int) -> Bool {
  link == no_cell or rooms.get(link) == Room { count, use: :free_after(previous) }
}

spec fn is_unset_from(region: Region, cell: Int) -> Bool {
  cell < no_cell
    and region.size % cell_size == 0
    and cell * cell_size <= region.size
    and every i in cell * cell_size..region.size { region.content(i) == :unset }
}

// Whether the rest of a block's last cell is unset.
spec fn Blocks.has_unset_tail(self, id: BlockId) -> Bool {
  extent = @live_extent(id) else return true
  @regions.get(extent.region) is some(region) and region.ends_unset(extent.start + extent.size)
}

// The rooms, once the one that a link leads to is after `previous` in its list.
spec fn relinked(
  rooms: SpecMap<Int, Room>,
  link: Int,
  count: Int,
  previous: Int,
) -> SpecMap<Int, Room> {
  if link == no_cell {
    rooms
  } else {
    rooms.with_entry(link, Room { count, use: :free_after(previous) })
  }
}
