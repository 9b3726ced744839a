// These explain a refusal. They're kept apart, so that the code for an access stays short.

part of const_memory

fn Memory.outside(self, at: Pointer, size: Int) -> Fault {
  if @size_of(at.block) is some(whole) { return Fault { at, size, problem: :out_of_bounds(whole) } }
  Fault {
    at,
    size,
    problem: if 0 <= Int(at.block) < @blocks.count() { :freed } else { :no_such_block },
  }
}

// An access that's outside its block is refused for that first.
fn Memory.does_not_fit(self, at: Pointer, size: Int, scalar: Scalar) -> Fault {
  _ = @locate(at, size) catch outside { return outside }
  Fault { at, size, problem: :does_not_fit(scalar) }
}

fn Memory.not_numbers(self, at: Pointer, size: Size) -> Fault {
  proved require @holds(at, size) and not @has_numbers(at, size)

  block = @blocks.view(at.block) else never
  proof has_content(block.region)
  Fault { at, size, problem: block.why_not_numbers(at.offset, at.offset + size) }
}

fn Memory.not_a_pointer(self, at: Pointer) -> Fault {
  proved require @holds(at, @target.pointer_size) and not @has_numbers(at, @target.pointer_size)
  proved require every pointer: Pointer { not @spells(at, pointer) }

  size = @target.pointer_size
  block = @blocks.view(at.block) else never
  proof has_content(block.region)
  Fault { at, size, problem: block.why_not_a_pointer(at.offset, at.offset + size) }
}
