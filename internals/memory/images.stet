// Makes the images for an export, on several cores if there are many.

part of const_memory

// The images are written in place, since `parallel.map` would hold the list twice to join it.
fn Memory.images(self, blocks: [BlockId]) -> List<Image> {
  proved require every block in blocks { @can_export(block) }
  claim result.size == blocks.size and every i, block in blocks { @has_image(block, result[i]) }

  blank = Image { block: BlockId(0), alignment: 1, bytes: [], relocations: [], unset: [] }
  var images = List.filled(blocks.size, blank)
  images.parallel_chunks(images_per_part, (start, edit part) => {
    @fill_images(blocks, start, edit part)
  })

  images
}

inline fn Memory.fill_images(self, blocks: [BlockId], start: Size, edit part: [Image]) {
  require start + part.size <= blocks.size
  proved require every block in blocks { @can_export(block) }
  claim every i, image in part { @has_image(blocks[start + i], image) }

  for index in 0..part.size {
    @blocks.prefetch(blocks, start + index)
    part[index] = @image(blocks[start + index]) catch _ { never }
  }
}

// An export of fewer blocks than this stays on the caller's thread.
const images_per_part = 2048

// A block's image, whether or not its pointers are to live blocks.
inline fn Memory.image(self, id: BlockId) -> Image fails Fault {
  claim succeeds == @blocks.has_whole_pointers(id, @target.pointer_size)
  claim if succeeds { @has_image(id, result) }

  block = @block(id)
  proof leftovers_are_seen(@blocks, id, block, @target.pointer_size)
  image_of(id, block, @blocks.alignment(id), @target.pointer_size)
}
