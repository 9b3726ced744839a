// Moves of raw bytes. One of several megabytes is cut into parts, for several cores.

pub type PartSize = Int where 1 <= it <= 1 << 20

const usual_part_size = 1 << 20
const fewest_parts = 4

pub fn move_across(edit to: [u8], from: [u8], part_size: PartSize = usual_part_size) {
  require to.size == from.size
  claim every i in 0..to.size { to[i] == from[i] }

  if to.size < fewest_parts * part_size { return to.copy_from(from) }
  to.parallel_chunks(part_size, (start, edit part) => {
    part.copy_from(from[start..start + part.size])
  })
}

// The ranges may overlap. In a short shift, each part has most of its source inside itself. The
// rest is in the part next to it, which may be moved first, so those edges are saved beforehand.
pub fn move_within(
  edit bytes: [u8],
  to: Size,
  from: Size,
  size: Size,
  part_size: PartSize = usual_part_size,
) {
  require to + size <= bytes.size, from + size <= bytes.size
  claim every i in 0..bytes.size {
    bytes[i] == (old bytes)[if to <= i < to + size { i - to + from } else { i }]
  }

  claim never panics

  distance = (to - from).abs()
  if size < fewest_parts * part_size or distance > part_size / 16 {
    return bytes.copy_items(from, to, size)
  }

  edges = List.filled_by(size.ceil_div(part_size), index => {
    edge_of(bytes[from..from + size], index * part_size, part_size, to - from)
  })

  bytes[to..to + size].parallel_chunks(part_size, (start, edit part) => {
    invariant every i in 0..bytes.size {
      bytes[i] == (old bytes)[if to <= i < to + min(start, size) { i - to + from } else { i }]
    }

    shift(edit part, edges[start / part_size], to > from)
  })
}

// What the part at `start` needs from outside itself, if it's moved `distance` bytes up.
fn edge_of(source: [u8], start: Size, part_size: PartSize, distance: Int) -> List<u8> {
  require start <= source.size, -part_size <= distance <= part_size
  spec end = min(start + part_size, source.size)
  claim result.size == min(distance.abs(), end - start)
  claim every i, byte in result {
    byte == source[i + if distance > 0 { start } else { end - result.size }]
  }

  part = source[start..].first_items(part_size)
  copy if distance > 0 { part.first_items(distance) } else { part.last_items(-distance) }
}

// Moves a part's bytes along by the size of `edge`, which fills the gap.
fn shift(edit part: [u8], edge: [u8], is_up: Bool) {
  require edge.size <= part.size
  spec rest = (old part).size - edge.size
  claim every i in 0..part.size {
    part[i]
      == if is_up {
        if i < edge.size { edge[i] } else { (old part)[i - edge.size] }
      } else {
        if i < rest { (old part)[i + edge.size] } else { edge[i - rest] }
      }
  }

  kept = part.size - edge.size
  if is_up {
    part.copy_items(0, edge.size, kept)
    part[..edge.size].copy_from(edge)
  } else {
    part.copy_items(edge.size, 0, kept)
    part[kept..].copy_from(edge)
  }
}
