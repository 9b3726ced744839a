// Compares a Memory with the plain version on long runs, in which blocks of many sizes come and go.
// Every answer has to be the same, down to the details of a fault.

import const_memory {
  Attempt, BlockId, Byte, Fault, Image, Layout, Memory, NotOpen, Piece, Place, Pointer, Scalar,
  Target, Value,
}
import sim
import ./c_types { Part, any_type }
import ./helpers { expect_outcome }
import ./plain as plains { Plain }

// A tidy run keeps to aligned places and whole pointers, as most programs do, so its exports get
// far.
type Run { memory: Memory, plain: Plain, alignments: List<Int> = [], is_tidy: Bool }

fn Run.new(target: Target, is_tidy: Bool) -> Run {
  Run { memory: Memory(target), plain: Plain { target, blocks: [] }, is_tidy }
}

fn Run.is_odd(self) -> Bool { not @is_tidy and Sim.below(4) == 0 }

fn Run.any_size(self) -> Int {
  if @is_odd() { return Sim.below(sim.one_of([10, 70, 300])) }
  8 * sim.one_of([0, 1, 2, 3, 4, 4, 8, 9, 16, 17, 32, 33, 70])
}

// It's usually a recent block, so that steps often meet.
fn Run.any_block(self) -> BlockId {
  count = @plain.blocks.size
  BlockId(if Sim.below(8) == 0 { Sim.below(count + 2) - 1 } else { count - 1 - Sim.below(4) })
}

fn Run.any_place(self) -> Pointer {
  block = @any_block()
  size = @plain.blocks.get(Int(block))?.size else 0
  offset = Sim.below(sim.one_of([size, min(size, 32)]) + 1)
  Pointer { block, offset: if @is_odd() { offset - 1 } else { offset / 8 * 8 } }
}

// Some are on each side of a power of two, where a compact form would run out of bits.
fn Run.any_pointer(self) -> Pointer {
  if @is_tidy {
    return Pointer { block: BlockId(Sim.below(@plain.blocks.size)), offset: 1 }
  }

  edge = sim.one_of([1, -1]) * (1 << (24 + Sim.below(10))) - Sim.below(2)
  match Sim.below(8) {
    0 => Pointer { block: BlockId(edge) }
    1 if @plain.target.can_span(edge) => Pointer { block: @any_block(), offset: edge }
    else => Pointer { block: @any_block(), offset: Sim.below(3) - 1 }
  }
}

fn Run.any_byte(self) -> Byte {
  index = u8(Sim.below(@plain.target.pointer_size))
  if @is_odd() { return :piece(Piece { pointer: @any_pointer(), index }) }
  sim.one_of([Byte.unset, :number(0), :number(index + 1), :number(0xff)])
}

// It's usually of the type's kind, and often at an end of its range or just past one.
fn Run.any_value(self, scalar: Scalar) -> Value {
  patterns = @plain.patterns_of(scalar)
  edge = sim.one_of([0, 1, patterns / 2, -patterns / 2, patterns]) - Sim.below(2)
  number = sim.one_of([edge, edge, 0x0807_0605_0403_0201 % patterns])
  match if Sim.below(8) == 0 { sim.one_of(Scalar.all) } else { scalar } {
    :bool => :bool(Sim.below(2) == 0)
    :f32 => :f32_bits(u32.wrap(number))
    :f64 => :f64_bits(u64.wrap(number))
    :pointer => if Sim.below(2) == 0 {
      :pointer(@any_pointer())
    } else {
      :address(u64.wrap(number))
    }
    else => :int(number)
  }
}

fn Run.allocate(edit self) { @add_block(@any_size(), 1 << sim.one_of([0, 3, 12, 62])) }

fn Run.add_block(edit self, size: Size, alignment: Int) {
  expect @memory.allocate(size, alignment) == Pointer { block: BlockId(@plain.blocks.size) }
  @plain.blocks.push(List.filled(size, Byte.unset))
  @alignments.push(alignment)
}

fn Run.free(edit self, block: BlockId) {
  problem = @plain.why_not_inside(Pointer { block }, 0)
  expect_outcome(Pointer { block }, 0, problem, () => @memory.free(block))
  if problem is none { @plain.free(block) }
}

fn Run.make_read_only(edit self, block: BlockId) {
  problem = @plain.why_not_inside(Pointer { block }, 0)
  expect_outcome(Pointer { block }, 0, problem, () => @memory.is_read_only(block))
  expect_outcome(Pointer { block }, 0, problem, () => @memory.make_read_only(block))
  if problem is none { @plain.make_read_only(block) }
}

// Expects a call to leave `bytes` at `at`, if they fit there and the block is writable.
fn Run.expect_write(edit self, at: Pointer, bytes: [Byte], call: fn(edit Memory) fails Fault) {
  problem = @plain.why_no_write(at, bytes.size)
  expect_outcome(at, bytes.size, problem, () => call(edit @memory))
  if problem is none { expect @plain.put(at, bytes) }
}

// The same for a value, which is refused if the type doesn't have it.
fn Run.expect_store(
  edit self,
  at: Pointer,
  scalar: Scalar,
  value: Value,
  call: fn(edit Memory) fails Fault,
) {
  if @plain.encode(scalar, value) is some(bytes) { return @expect_write(at, bytes, call) }
  problem = @plain.why_not_inside(at, @plain.size_of(scalar)) else :does_not_fit(scalar)
  expect_outcome(at, @plain.size_of(scalar), problem, () => call(edit @memory))
}

fn Run.expect_load(self, at: Pointer, scalar: Scalar, call: fn() -> Value fails Fault) {
  problem = @plain.why_no_value(at, scalar)
  expect_outcome(at, @plain.size_of(scalar), problem, call)
  if problem is none { expect call() == @plain.value(at, scalar) }
}

fn Run.write(edit self, at: Pointer, scalar: Scalar, value: Value) {
  @expect_store(at, scalar, value, (edit memory) => memory.write(at, scalar, value))
}

fn Run.write_bytes(edit self, at: Pointer, numbers: [u8]) {
  bytes = numbers.map(number => Byte.number(number))
  @expect_write(at, bytes, (edit memory) => memory.write_bytes(at, numbers))
}

fn Run.fill(edit self, at: Pointer, size: Int, byte: Byte) {
  if @plain.why_not_inside(at, size) is some(problem) {
    expect_outcome(at, size, problem, () => @memory.fill(at, size, byte))
  } else {
    @expect_write(at, List.filled(size, byte), (edit memory) => memory.fill(at, size, byte))
  }
}

fn Run.copy_bytes(edit self, to: Pointer, from: Pointer, size: Int) {
  if @plain.why_not_inside(from, size) is some(problem) {
    expect_outcome(from, size, problem, () => @memory.copy_bytes(to, from, size))
  } else if @plain.get(from, size) is some(saved) {
    @expect_write(to, saved, (edit memory) => memory.copy_bytes(to, from, size))
  }
}

fn Run.copy_each_byte(edit self, to: Pointer, from: Pointer, size: Int) {
  for index in 0..size {
    source = from.plus(index)
    expect_outcome(source, 1, @plain.why_not_inside(source, 1), () => @memory.read_byte(source))
    byte = @memory.read_byte(source) catch _ { continue }
    expect @plain.get(source, 1) == [byte]
    @expect_write(to.plus(index), [byte], (edit memory) => memory.write_byte(to.plus(index), byte))
    if not @is_tidy and Sim.below(4) == 0 { @expect_same_reads(to) }
  }
}

fn Run.clear_leftover_pieces(edit self, place: Place) {
  (at, size) = (place.at, place.layout.size)
  if @plain.why_not_inside(at, size) is some(problem) {
    expect_outcome(at, size, problem, () => @memory.clear_leftover_pieces(place))
  } else {
    cleared = @plain.without_leftovers(at, size)
    @expect_write(at, cleared, (edit memory) => memory.clear_leftover_pieces(place))
    @expect_same_block(at.block)
  }
}

fn Run.step(edit self) {
  at = @any_place()
  match Sim.below(17) {
    0 => @allocate()
    1 => if not @is_tidy or Sim.below(8) == 0 { @free(at.block) }
    2..=5 => {
      pointer = @any_pointer()
      pieces = @plain.pieces_of(pointer)
      @expect_write(at, pieces, (edit memory) => memory.write(at, :pointer, :pointer(pointer)))
    }
    6 | 7 => {
      scalar = sim.one_of(Scalar.all.filter(kind => not @is_tidy or kind.most_size == 8))
      value = @any_value(scalar)
      @write(at, scalar, value)
      @expect_load(at, scalar, () => @memory.read(at, scalar))
    }
    8 => @write_bytes(at, List.filled_by(@any_size(), index => u8.wrap(255 - 7 * index)))
    9 => @fill(at, @any_size(), @any_byte())
    10..=13 => @copy_bytes(at, @any_place(), @any_size())
    14 => {
      layout = Layout.array(@plain.target, Layout.scalar(@plain.target, :u8), @any_size())
      @clear_leftover_pieces(Place { at, layout })
    }
    else => @copy_each_byte(at, @any_place(), if @is_tidy { 16 } else { Sim.below(20) })
  }

  @expect_same_reads(at)
}

fn Run.expect_same_reads(self, at: Pointer) {
  for scalar in [sim.one_of(Scalar.all), :pointer] {
    @expect_load(at, scalar, () => @memory.read(at, scalar))
  }

  length = @any_size()
  problem = @plain.why_not_numbers(at, length)
  expect_outcome(at, length, problem, () => @memory.read_bytes(at, length).size)
  if problem is none {
    expect @memory.read_bytes(at, length).map(n => Byte.number(n)) == @plain.get(at, length)
  }
}

fn Run.expected_image(self, block: BlockId) -> Image {
  bytes = @plain.blocks[Int(block)]
  Image {
    block,
    alignment: @alignments[Int(block)],
    bytes: bytes.map(byte => if byte is :number(number) { number } else { 0 }),
    relocations: @plain.relocations(block),
    unset: @plain.unset_ranges(Pointer { block }, bytes.size),
    is_read_only: @plain.marked.has(block),
  }
}

fn Run.expect_same_block(self, block: BlockId) {
  problem = @plain.why_no_export(block)
  size = @memory.size_of(block) else 0
  expect_outcome(Pointer { block }, size, problem, () => @memory.export_block(block))
  if problem is none { expect @memory.export_block(block) == @expected_image(block) }
  if problem is some(:freed) {
    expect @memory.size_of(block) is none
    return
  }

  bytes = @plain.blocks[Int(block)]
  expect @memory.size_of(block) == bytes.size
  expect @memory.is_read_only(block) == @plain.marked.has(block)
  expect @memory.unset_ranges(block) == @plain.unset_ranges(Pointer { block }, bytes.size)
  expect List.filled_by(bytes.size, offset => @memory.read_byte(Pointer { block, offset })) == bytes
}

fn Run.expect_same_exports(self, root: BlockId) {
  reached = @plain.reached(root)
  last = reached[reached.size - 1]
  images = @memory.export_reachable(root) catch fault {
    expect fault.problem == @plain.why_no_export(last) and fault.at == Pointer { block: last }
    expect fault.size == (@memory.size_of(last) else 0)
    return
  }

  expect @plain.why_no_export(last) is none
  expect images == reached.map(block => @expected_image(block))
}

test "a Memory agrees with the plain version on long runs" (
  is_usual: Bool,
  target: Target,
  is_tidy: Bool,
  has_marks: Bool,
  steps: u8,
) {
  var run = Run(if is_usual { Target {} } else { target }, is_tidy)
  for _ in 0..4 { run.allocate() }
  for _ in 0..steps {
    if has_marks and Sim.below(16) == 0 { run.make_read_only(run.any_block()) }
    run.step()
  }

  for block in 0..run.plain.blocks.size { run.expect_same_block(BlockId(block)) }
  for _ in 0..3 { run.expect_same_exports(run.any_block()) }
}

// The next test has two blocks of this size, and steps that shrink when it fails.
const block_size = 140

// Most offsets are near the ends of a block or of a word in its masks, so that steps often meet.
// They're used as sizes too, so some of those are negative.
type Spot = anywhere(Offset) | near(Edge, Nudge)
type Offset = Int where 0 <= it <= block_size
type Edge = Int where it == 0 or it == 64 or it == 128 or it == block_size
type Nudge = Int where -9 <= it <= 9
type Which = Int where 0 <= it <= 1

data At { block: Which, spot: Spot }

type Step =
  | write_number(At, Width, u64)
  | write_pointer(At, Which, Which)
  | write_bytes(At, List<u8>)
  | fill(At, Spot, u8?)
  | move(At, At, Spot)
  | move_each_byte(At, At, Width)

table Width | size: Int | scalar: Scalar {
  one       | 1         | :u8
  two       | 2         | :u16
  four      | 4         | :u32
  eight     | 8         | :u64
}

fn Spot.offset(self) -> Int {
  match self {
    :anywhere(offset) => offset
    :near(edge, nudge) => edge + nudge
  }
}

fn At.pointer(self) -> Pointer { Pointer { block: BlockId(@block), offset: @spot.offset() } }

fn Run.take_step(edit self, step: Step) {
  match step {
    :write_number(at, width, bits) =>
      @write(at.pointer(), width.scalar, :int(bits >> (64 - 8 * width.size)))
    :write_pointer(at, block, offset) =>
      @write(at.pointer(), :pointer, :pointer(Pointer { block: BlockId(block), offset }))
    :write_bytes(at, numbers) => @write_bytes(at.pointer(), numbers)
    :fill(at, spot, number) =>
      @fill(at.pointer(), spot.offset(), number.map(n => Byte.number(n)) else Byte.unset)
    :move(to, from, spot) => @copy_bytes(to.pointer(), from.pointer(), spot.offset())
    :move_each_byte(to, from, width) => @copy_each_byte(to.pointer(), from.pointer(), width.size)
  }
}

test "a Memory agrees with the plain version near the edges of blocks and words" (
  target: Target,
  steps: List<Step>,
  width: Width,
) {
  var run = Run(target, false)
  for _ in 0..2 { run.add_block(block_size, 1) }

  // One block starts full of pointers, so that even a short run cuts some.
  for offset in 0..=block_size - 8 by 11 {
    run.take_step(:write_pointer(At { block: 1, spot: :anywhere(offset) }, 0, offset % 2))
  }

  for step in steps { run.take_step(step) }

  for block in [BlockId(0), BlockId(1)] {
    run.expect_same_block(block)
    for offset in 0..block_size {
      at = Pointer { block, offset }
      for scalar in [width.scalar, :pointer] {
        run.expect_load(at, scalar, () => run.memory.read(at, scalar))
      }
    }
  }
}

// An open attempt, and the plain version as it was when that began.
type Begun { attempt: Attempt, start: Plain }

fn Run.expect_not_open(edit self, attempt: Attempt) {
  expect @memory.keep(attempt) fails NotOpen { attempt: named } and named == attempt
  expect @memory.undo(attempt) fails NotOpen { attempt: named } and named == attempt
  expect @memory.touched_blocks(attempt) fails NotOpen { attempt: named } and named == attempt
}

// It's usually the innermost attempt that ends.
fn Run.end_an_attempt(edit self, edit open: List<Begun>) {
  depth = if Sim.below(4) == 0 { Sim.below(open.size) } else { open.size - 1 }
  if Sim.below(2) == 0 {
    @memory.keep(open[depth].attempt)
  } else {
    @memory.undo(open[depth].attempt)
    @plain.go_back_to(open[depth].start)
    for block in 0..@plain.blocks.size { @expect_same_block(BlockId(block)) }
  }

  for ended in open.split_off(depth) { @expect_not_open(ended.attempt) }
}

test "attempts agree with copies of the plain version" (
  is_usual: Bool,
  target: Target,
  is_tidy: Bool,
  has_marks: Bool,
  steps: u8,
) {
  var run = Run(if is_usual { Target {} } else { target }, is_tidy)
  var open = List<Begun>(), next_number = 0
  for _ in 0..4 { run.allocate() }
  for _ in 0..steps {
    match Sim.below(16) {
      0..=2 => {
        attempt = run.memory.begin_attempt()
        expect attempt.number == next_number
        next_number += 1
        open.push(Begun { attempt, start: run.plain })
      }
      3 | 4 if not open.is_empty() => run.end_an_attempt(edit open)
      5 => run.allocate()
      6 if has_marks => run.make_read_only(run.any_block())
      else => run.step()
    }

    expect run.memory.open_attempt_count() == open.size
    expect run.memory.bytes_in_use == run.plain.bytes_in_use()
    for Begun { attempt, start } in open {
      expect run.memory.touched_blocks(attempt) == run.plain.touched_since(start)
    }
  }

  while not open.is_empty() { run.end_an_attempt(edit open) }
  for block in 0..run.plain.blocks.size { run.expect_same_block(BlockId(block)) }
  run.expect_same_exports(run.any_block())
}

// The runs above have few blocks. This one has hundreds, whose ids are far apart, and deeper nests.
test "attempts among many blocks agree with a list of the changes" (steps: u8) {
  var memory = Memory(), ids = List<BlockId>()
  var open = List<(Attempt, Size, Size)>(), changes = List<BlockId>()
  for _ in 0..steps {
    match Sim.below(10) {
      0 | 1 => for _ in 0..sim.one_of([1, 1, 20]) {
        for _ in 0..sim.one_of([0, 0, 100]) { _ = memory.allocate(0) }
        ids.push(memory.allocate(1).block)
      }
      2..=4 => open.push((memory.begin_attempt(), ids.size, changes.size))
      5 | 6 if not open.is_empty() => {
        depth = if Sim.below(8) == 0 { Sim.below(open.size) } else { open.size - 1 }
        (attempt, _, first_change) = open[depth]
        open.truncate(depth)
        if Sim.below(2) == 0 {
          memory.keep(attempt)
        } else {
          memory.undo(attempt)
          changes.truncate(first_change)
        }
      }
      else => for _ in 0..min(sim.one_of([1, 3, 30]), ids.size) {
        block = sim.one_of(ids)
        memory.write(Pointer { block }, :u8, :int(1)) catch Fault { problem: :freed, .. } {
          continue
        }

        changes.push(block)
      }
    }

    if open.is_empty() { continue }
    for (attempt, id_count, first_change) in [open[0], sim.one_of(open)] {
      changed = Set.of(changes[first_change..])
      expect memory.touched_blocks(attempt) == ids[..id_count].filter(id => changed.has(id))
    }
  }
}

fn Run.declare(edit self) -> Part {
  c_type = any_type(2)
  place = @memory.declare(c_type.layout(@plain))
  expect place.at == Pointer { block: BlockId(@plain.blocks.size) }
  @plain.blocks.push(List.filled(c_type.size(@plain), Byte.unset))
  @alignments.push(c_type.alignment(@plain))
  Part { place, offset: 0, c_type }
}

// It's usually a scalar, and sometimes a whole record or array.
fn Run.any_part(self, variables: [Part]) -> Part {
  var part = sim.one_of(variables)
  block = part.place.at.block
  while Sim.below(6) > 0 and part.any_member(@plain) is some(member) { part = member }
  expect part.place.at == Pointer { block, offset: part.offset }
  expect part.place.layout.size == part.c_type.size(@plain)
  part
}

fn Run.assign(edit self, to: Part, from: Part) {
  size = from.c_type.size(@plain)
  if to.c_type.size(@plain) != size {
    expect_outcome(
      to.place.at,
      to.c_type.size(@plain),
      :size_mismatch(size),
      () => @memory.assign(to.place, from.place),
    )
    return
  }

  saved = @plain.get(from.place.at, size) else panic("a part is inside its variable")
  @expect_write(to.place.at, saved, (edit memory) => memory.assign(to.place, from.place))
}

fn Run.use_a_place(edit self, variables: [Part]) {
  part = @any_part(variables)
  place = part.place
  if Sim.below(3) == 0 { @assign(part, @any_part(variables)) }
  if Sim.below(8) == 0 { @clear_leftover_pieces(place) }
  :scalar(scalar) = part.c_type else {
    expect_outcome(place.at, place.layout.size, :not_a_scalar, () => @memory.load(place))
    expect_outcome(place.at, place.layout.size, :not_a_scalar, () => @memory.store(place, :int(0)))
    return
  }

  @expect_load(place.at, scalar, () => @memory.load(place))
  value = @any_value(scalar)
  @expect_store(place.at, scalar, value, (edit memory) => memory.store(place, value))
  @expect_load(place.at, scalar, () => @memory.load(place))
}

test "places in generated types agree with the plain version" (
  target: Target,
  has_marks: Bool,
  steps: u8,
) {
  var run = Run(target, false), variables = List<Part>()
  for _ in 0..3 { variables.push(run.declare()) }
  for _ in 0..steps {
    if has_marks and Sim.below(32) == 0 { run.make_read_only(run.any_block()) }
    run.use_a_place(variables)
  }

  for variable in variables { run.expect_same_block(variable.place.at.block) }
}
