// Memory's claims are written in terms of these definitions, which are never compiled.

part of const_memory

// Whether a new block of this size fits both the target and the budget.
pub spec fn Memory.has_room_for(self, size: Int) -> Bool {
  @target.has_size(size) and @bytes_in_use + size <= @budget
}

pub spec fn Memory.alignment_of(self, block: BlockId) -> Int? { @blocks.alignment_of(block) }

pub spec fn Memory.next_attempt_number(self) -> Int { @attempts.next_number }

pub spec fn Memory.is_open(self, attempt: Attempt) -> Bool {
  any depth in 0..@attempts.count() { @attempts.at(depth) == attempt }
}

// Whether an attempt is open inside `depth` others, and began when the blocks were those of
// `start`.
pub spec fn Memory.began_from(self, attempt: Attempt, depth: Int, start: Memory) -> Bool {
  @attempts.at(depth) == attempt and identical(@attempts.start_at(depth), start.blocks)
}

// Whether the live blocks are just those of `start`, each with its size, alignment, mark and bytes.
spec fn Memory.is_back_at(self, start: Blocks) -> Bool {
  @blocks.is_back_at(start) and @bytes_in_use == start.total_size()
}

// Whether `touched` has only blocks that were live in `start`, and the others are as they were.
spec fn Memory.lists_changes(self, start: Blocks, touched: [BlockId]) -> Bool {
  every id: BlockId {
    if start.live_extent(id) is none {
      not touched.has(id)
    } else {
      touched.has(id) or @blocks.has_same_bytes_and_mark(start, id)
    }
  }
}

// Whether the attempts that are still open are just those that were around `attempt`.
pub spec fn Memory.has_ended(self, before: Memory, attempt: Attempt) -> Bool {
  before.attempts.at(@attempts.count()) == attempt
    and @attempts.has_same_outer(before.attempts, @attempts.count())
    and @next_attempt_number() == before.next_attempt_number()
}

// The byte that's `index` bytes past `at`, or none if that isn't inside a live block.
pub spec fn Memory.content(self, at: Pointer, index: Int) -> Byte? {
  @blocks.content(at.block, at.offset + index)
}

// Whether the `size` bytes at `at` are inside a live block.
pub spec fn Memory.holds(self, at: Pointer, size: Int) -> Bool { @blocks.holds(at, size) }

// Whether a block is live and read-only.
pub spec fn Memory.has_mark(self, block: BlockId) -> Bool { @blocks.is_read_only(block) }

// Whether a block is read-only, or undoing some open attempt would make it so.
pub spec fn Memory.may_have_mark(self, block: BlockId) -> Bool {
  @has_mark(block)
    or any depth in 0..@attempts.count() { @attempts.start_at(depth).is_read_only(block) }
}

// Whether the `size` bytes at `at` are inside a live block, and none is in a read-only one.
pub spec fn Memory.is_writable(self, at: Pointer, size: Int) -> Bool {
  @blocks.is_writable(at, size)
}

pub spec fn Memory.has_numbers(self, at: Pointer, size: Int) -> Bool {
  every i in 0..size { @content(at, i) is some(:number(_)) }
}

// Whether the bytes at `at` are all the pieces of `pointer`, in order.
pub spec fn Memory.spells(self, at: Pointer, pointer: Pointer) -> Bool {
  every i in 0..@target.pointer_size { is_piece(@content(at, i), pointer, i) }
}

// Whether the byte that's `index` bytes past `at` is a piece, but not of a whole pointer.
pub spec fn Memory.is_leftover(self, at: Pointer, index: Int) -> Bool {
  @blocks.is_leftover(at.block, at.offset + index, @target.pointer_size)
}

// Whether the bytes at `at` are the low `size` bytes of `bits`, in the target's order.
pub spec fn Memory.has_bits(self, at: Pointer, size: Int, bits: u64) -> Bool {
  size <= 8 and every i in 0..size {
    @content(at, i) == :number(byte_in_order(bits, size, @target.byte_order, i))
  }
}

// Whether the bytes at `at` stand for `value`, when they're taken as the given type.
pub spec fn Memory.has_value(self, at: Pointer, scalar: Scalar, value: Value) -> Bool {
  if value is :pointer(pointer) { return scalar is :pointer and @spells(at, pointer) }
  scalar.has_number(value, @target) and @has_bits(at, scalar.size(@target), value.bits())
}

// A layout's type, if it's a scalar that has the same size on this target.
pub spec fn Memory.scalar_in(self, layout: Layout) -> Scalar? {
  if layout.shape is :scalar(scalar) and scalar.size(@target) == layout.size {
    scalar
  } else {
    none
  }
}

// Whether a value is of the given type, and there are writable bytes for it at `at`.
pub spec fn Memory.can_write(self, at: Pointer, scalar: Scalar, value: Value) -> Bool {
  @is_writable(at, scalar.size(@target))
    and if value is :pointer(pointer) {
      scalar is :pointer and @target.can_span(pointer.offset)
    } else {
      scalar.has_number(value, @target)
    }
}

// Whether `ranges` are a block's runs of unset bytes, in order, with each as long as it can be.
pub spec fn Memory.lists_unset(self, block: BlockId, ranges: [Range]) -> Bool {
  @size_of(block) is some(size) and are_runs(ranges, size) and every i in 0..size {
    is_in_ranges(ranges, i) == (@content(Pointer { block }, i) == :unset)
  }
}

// Whether a block is live, and each of its pieces is part of a whole pointer to a live block.
pub spec fn Memory.can_export(self, block: BlockId) -> Bool {
  @blocks.can_export(block, @target.pointer_size)
}

// Whether a block is `root`, or can be reached from it by following pointers.
pub spec fn Memory.leads_to(self, root: BlockId, block: BlockId) -> Bool {
  @blocks.leads_to(root, block)
}

// Whether an image has a block's numbers, pointers and unset bytes, and nothing else.
pub spec fn Memory.has_image(self, block: BlockId, image: Image) -> Bool {
  (start, width) = (Pointer { block }, @target.pointer_size)
  image.block == block
    and @size_of(block) == image.bytes.size
    and @blocks.alignment_of(block) == image.alignment
    and @has_mark(block) == image.is_read_only
    and (every i, byte in image.bytes { byte == number_or_zero(@content(start, i)) })
    and @lists_unset(block, image.unset)
    and are_in_order(image.relocations, width, image.bytes.size)
    and (every relocation in image.relocations {
      @spells(Pointer { block, offset: relocation.offset }, relocation.pointer)
    })
    and every i in 0..image.bytes.size {
      @content(start, i) is not some(:piece(_)) or is_relocated(image.relocations, width, i)
    }
}

// Some bytes stand for one value of a type at most.
proof fn has_one_value(memory: Memory, at: Pointer, scalar: Scalar, one: Value, other: Value) {
  require memory.has_value(at, scalar, one), memory.has_value(at, scalar, other)
  claim one == other

  // The first byte decides whether they're both pointers or both numbers.
  prove (one is :pointer(_)) == (memory.content(at, 0) is some(:piece(_)))
    and (other is :pointer(_)) == (memory.content(at, 0) is some(:piece(_)))

  if one is not :pointer(_) { bytes_decide_the_number(scalar, memory.target, one, other) }
}

// Whether every block and every byte is as it was, apart from the `size` bytes at `at`.
pub spec fn Memory.is_same_outside(self, before: Memory, at: Pointer, size: Int) -> Bool {
  @blocks.is_same_outside(before.blocks, at, size)
}

// Whether every block but one has the size, the alignment, the mark and the bytes that it had.
pub spec fn Memory.has_same_others(self, before: Memory, block: BlockId) -> Bool {
  @blocks.has_same_others(before.blocks, block)
}

// Whether the only change is a writable block of unset bytes at `at`, with an id that's new.
pub spec fn Memory.has_added(self, before: Memory, at: Pointer, size: Int, alignment: Int) -> Bool {
  Int(at.block) == before.blocks.count()
    and at.offset == 0
    and before.size_of(at.block) is none
    and @size_of(at.block) == size
    and @bytes_in_use == before.bytes_in_use + size
    and @blocks.alignment_of(at.block) == alignment
    and not @has_mark(at.block)
    and (every i in 0..size { @content(at, i) == :unset })
    and @has_same_others(before, at.block)
}
