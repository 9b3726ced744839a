// Moves of raw bytes. One of several megabytes is cut into parts, for several cores.

pub type PartSize = Int where 1 <= it <= 1 << 20

const usual_part_size = 1 << 20
const fewest_parts = 4

pub fn move_across(edit to: [u8], from: [u8], part_size: PartSize = usual_part_size) {
  require to.size == from.size

  if to.size < fewest_parts * part_size { return to.copy_from(from) }
  to.parallel_chunks(part_size, (start, edit part) => {
    part.copy_from(from[start..start + part.size])
  })
}

// The ranges may overlap. In a short shift, each part has most of its source inside itself. The
// rest is in the part next to it, which may be moved first, so those edges are saved beforehand.
pub fn move_within(
  edit bytes: [u8],
  to: Size,
  from: Size,
  size: Size,
  part_size: PartSize = usual_part_size,
) {
  require to + size <= bytes.size, from + size <= bytes.size

  distance = (to - from).abs()
  if size < fewest_parts * part_size or distance > part_size / 16 {
    return bytes.copy_items(from, to, size)
  }

  edges = bytes[from..from + size].chunks(part_size).map(source => {
    copy if to > from { source.first_items(distance) } else { source.last_items(distance) }
  })

  bytes[to..to + size].parallel_chunks(part_size, (start, edit part) => {
    edge = edges.get(start / part_size) else panic("each part has an edge")
    kept = Size.of(part.size - edge.size) else panic("an edge is no longer than its part")
    if to > from {
      part.copy_items(0, edge.size, kept)
      part[..edge.size].copy_from(edge)
    } else {
      part.copy_items(edge.size, 0, kept)
      part[kept..].copy_from(edge)
    }
  })
}
