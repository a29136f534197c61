// A patch is the bytes of a partial update. For each rectangle it has a left, a top, a width and a
// height, in two bytes each, and then the rectangle's pixels, row by row.
part proofs/patch

import ./picture { Picture }
import ./rectangles { Change, Rectangle }

// What a label makes of one byte of its picture when it applies a patch, or none if the patch is
// malformed. This is written from PROTOCOL.md, and shares nothing with the code below.
spec fn byte_after(patch: [u8], column: Int, row: Int, before: u8) -> u8? {
  if patch.size == 0 { return before }
  if patch.size < 8 { return none }
  left = number_at(patch, 0)
  top = number_at(patch, 2)
  width = number_at(patch, 4)
  height = number_at(patch, 6)
  end = 8 + width * height
  if end > patch.size { return none }

  is_inside = left <= column < left + width and top <= row < top + height
  after = if is_inside { patch[8 + (row - top) * width + (column - left)] } else { before }
  byte_after(patch[end..], column, row, after)
}

spec fn number_at(bytes: [u8], at: Int) -> Int { 256 * Int(bytes[at]) + bytes[at + 1] }

// Whether applying the patch to `from` gives exactly `to`.
pub spec fn reproduces(patch: [u8], from: Picture, to: Picture) -> Bool {
  from.panel == to.panel and every column in 0..to.panel.columns(), row in 0..to.panel.height {
    byte_after(patch, column, row, from.byte_at(column, row)) == to.byte_at(column, row)
  }
}

pub fn between(from: Picture, to: Picture) -> List<u8> {
  require from.panel == to.panel

  // **Pixel for pixel.** Applying the rectangles reproduces the wanted picture.
  claim reproduces(result, from, to)

  // Nothing is painted past an edge, where a label would write it into the next row or beyond.
  claim every column: Int, row: Int, before: u8 {
    is_inside = 0 <= column < to.panel.columns() and 0 <= row < to.panel.height
    is_inside or byte_after(result, column, row, before) == before
  }

  encode(Change { from, to }.rectangles(), to)
}

fn encode(parts: [Rectangle], to: Picture) -> List<u8> {
  require parts.all(part => part.fits(to.panel))
  claim every column: Int, row: Int, before: u8 {
    byte_after(result, column, row, before)
      == if parts.any(part => part.has(column, row)) { to.byte_at(column, row) } else { before }
  }

  var patch = List<u8>()
  for done, part in parts {
    // The patch so far paints the earlier rectangles, and leaves every other byte alone.
    invariant every column: Int, row: Int, before: u8 {
      is_covered = parts[..done].any(earlier => earlier.has(column, row))
      byte_after(patch, column, row, before)
        == if is_covered { to.byte_at(column, row) } else { before }
    }

    bytes = encode_one(part, to)
    proof patches_apply_in_turn(patch, bytes)
    patch.extend(bytes)
  }

  patch
}

fn encode_one(part: Rectangle, to: Picture) -> List<u8> {
  require part.fits(to.panel)
  claim every column: Int, row: Int, before: u8 {
    byte_after(result, column, row, before)
      == if part.has(column, row) { to.byte_at(column, row) } else { before }
  }

  var header = List<u8>()
  header.put_be16(u16(part.left))
  header.put_be16(u16(part.top))
  header.put_be16(u16(part.width()))
  header.put_be16(u16(part.height()))
  header + crop(part, to)
}

fn crop(part: Rectangle, to: Picture) -> List<u8> {
  require part.fits(to.panel)
  claim result.size == part.width() * part.height()
  claim every column: Int, row: Int {
    if part.has(column, row) {
      result[(row - part.top) * part.width() + (column - part.left)] == to.byte_at(column, row)
    }
  }

  width = part.width()
  List.filled_by(part.area(), i => to.byte_at(part.left + i % width, part.top + i / width))
}
