import const_memory { BlockId, Memory }
import ./helpers { message_of }

test "a mark covers one block, changes no byte and can be repeated" {
  var memory = Memory()
  size = each(0, 3, 256, 257)
  (before, at, after) = (memory.allocate(size), memory.allocate(size), memory.allocate(size))
  memory.fill(at, size, :number(7))
  expect not memory.is_read_only(at.block)

  for _ in 0..2 {
    memory.make_read_only(at.block)
    expect memory.is_read_only(at.block)
    expect not memory.is_read_only(before.block) and not memory.is_read_only(after.block)
    expect memory.size_of(at.block) == size and memory.bytes_in_use == 3 * size
    expect memory.read_bytes(at, size) == List.filled(size, u8(7))
  }
}

test "a read-only block can be freed, and the next one in its room is writable" {
  size = each(16, 300)
  var memory = Memory(budget: size)
  block = memory.allocate(size).block
  memory.make_read_only(block)
  memory.free(block)
  freed = "can't use 0 bytes at block0+0: the block has been freed"
  expect message_of(() => memory.make_read_only(block)) == freed
  expect message_of(() => memory.is_read_only(block)) == freed

  next = memory.allocate(size)
  expect next.block == BlockId(1) and not memory.is_read_only(next.block)
  memory.write(next, :u32, :int(1))

  id = each(7, -1)
  unknown = "can't use 0 bytes at block{id}+0: the block was never allocated"
  expect message_of(() => memory.make_read_only(BlockId(id))) == unknown
  expect message_of(() => memory.is_read_only(BlockId(id))) == unknown
}
