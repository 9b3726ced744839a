import const_memory { BlockId, Image, Memory, Piece, Range, Relocation, Scalar, Target }
import ./helpers { message_of, problem_of }

test "an image has zeros for pointers and unset bytes, and lists both" {
  var memory = Memory(Target { pointer_size: 2 })
  text = memory.allocate(5)
  at = memory.allocate(9, 4)
  memory.fill(at, 9, :number(0xaa))
  memory.write(at.plus(7), :pointer, :pointer(text.plus(5)))
  memory.write(at.plus(1), :pointer, :pointer(at.plus(-1)))
  memory.fill(at.plus(4), 2, :unset)

  expect memory.export_block(at.block) == Image {
    block: at.block,
    alignment: 4,
    bytes: [0xaa, 0, 0, 0xaa, 0, 0, 0xaa, 0, 0],
    relocations: [
      Relocation { offset: 1, pointer: at.plus(-1) },
      Relocation { offset: 7, pointer: text.plus(5) },
    ],
    unset: [Range { offset: 4, size: 2 }],
  }
}

test "what's left of a pointer stops an export, until a fill unsets it" {
  var memory = Memory()
  at = memory.allocate(8)
  memory.write(at, :pointer, :pointer(at))
  memory.write(at, :u8, :int(1))
  expect message_of(() => memory.export_block(at.block))
    == "can't use 8 bytes at block0+0: byte 1 is piece 1 of a pointer to block0+0, "
      + "but not part of a whole one"

  memory.fill(at.plus(1), 7, :unset)
  expect memory.export_block(at.block).bytes == [1, 0, 0, 0, 0, 0, 0, 0]
}

test "a pointer that's cut off by the end of its block stops an export" {
  var memory = Memory()
  (whole, short) = (memory.allocate(8), memory.allocate(7))
  memory.write(whole, :pointer, :pointer(whole))
  memory.copy_bytes(short, whole, 7)
  expect problem_of(() => memory.export_block(short.block))
    == :stray_piece(0, Piece { pointer: whole, index: 0 })
}

test "a pointer to a freed block can be read, but not exported" {
  var memory = Memory()
  (holder, local) = (memory.allocate(16), memory.allocate(4))
  memory.write(holder.plus(8), :pointer, :pointer(local))
  memory.free(local.block)
  expect memory.read(holder.plus(8), :pointer) == :pointer(local)
  expect problem_of(() => memory.export_reachable(holder.block)) == :dangling_pointer(8, local)
  expect problem_of(() => memory.export_block(local.block)) == :freed
}

test "a cycle is exported once, without the blocks that it doesn't reach" {
  var memory = Memory()
  nodes = List.filled_by(4, _ => memory.allocate(16))
  for (from, slot, to) in [(2, 0, 0), (2, 8, 3), (0, 0, 3), (3, 0, 2), (1, 0, 2)] {
    memory.write(nodes[from].plus(slot), :pointer, :pointer(nodes[to]))
  }

  expect memory.export_reachable(nodes[2].block).map(image => Int(image.block)) == [2, 0, 3]
}

test "a long list is exported in order" {
  var memory = Memory(), head = memory.allocate(0)
  for n in 0..5000 {
    node = memory.allocate(12)
    memory.write(node, :pointer, :pointer(head))
    memory.write(node.plus(8), :u16, :int(n))
    head = node
  }

  expected = List.filled_by(5001, n => memory.export_block(BlockId(5000 - n)))
  expect memory.export_reachable(head.block) == expected
}

test "each block is exported once, whether it's one of few or of many" {
  (count, unreached) = (each(2, 5, 70), each(0, 3000))
  var memory = Memory()
  for _ in 0..unreached { _ = memory.allocate(0) }
  nodes = List.filled_by(count, _ => memory.allocate(24))
  for n, node in nodes {
    for slot, to in [n / 2, (n + 1) % count, 0] {
      memory.write(node.plus(8 * slot), :pointer, :pointer(nodes[to]))
    }
  }

  images = memory.export_reachable(nodes[0].block)
  expect images == nodes.map(node => memory.export_block(node.block))
}

test "a long run of unset bytes ends at the first byte that's set, wherever that is" {
  (offset, kind) = (each(0, 8, 248, 255, 256, 264, 504, 512, 770, 1016), each(Scalar.u8, :pointer))
  var memory = Memory()
  at = memory.allocate(1027)
  memory.write(at.plus(offset), kind, if kind is :u8 { :int(0) } else { :pointer(at) })
  end = offset + kind.size(memory.target)
  unset = [Range { offset: 0, size: offset }, Range { offset: end, size: 1027 - end }].filter(
    range => range.size > 0
  )
  expect memory.unset_ranges(at.block) == unset and memory.export_block(at.block).unset == unset
}
