part of patch

// Applying two joined patches is the same as applying one and then the other.
proof fn patches_apply_in_turn(first: [u8], second: [u8]) {
  claim every column: Int, row: Int, before: u8 {
    if byte_after(first, column, row, before) is some(middle) {
      byte_after(first + second, column, row, before) == byte_after(second, column, row, middle)
    }
  } by {
    apply_in_turn_at(first, second, column, row, before)
  }
}

proof fn apply_in_turn_at(first: [u8], second: [u8], column: Int, row: Int, before: u8) {
  claim if byte_after(first, column, row, before) is some(middle) {
    byte_after(first + second, column, row, before) == byte_after(second, column, row, middle)
  }

  if first.size > 0 and byte_after(first, column, row, before) is not none {
    left = number_at(first, 0)
    top = number_at(first, 2)
    width = number_at(first, 4)
    height = number_at(first, 6)
    end = 8 + width * height
    is_inside = left <= column < left + width and top <= row < top + height
    after = if is_inside { first[8 + (row - top) * width + (column - left)] } else { before }
    apply_in_turn_at(first[end..], second, column, row, after)
  }
}

pub proof fn empty_patch_changes_nothing(patch: [u8], from: Picture, to: Picture) {
  require reproduces(patch, from, to)
  claim if patch.is_empty() { from == to }

  if patch.is_empty() {
    prove every at in 0..to.bytes.size { from.bytes[at] == to.bytes[at] } by {
      (column, row) = (at % to.panel.columns(), at / to.panel.columns())
      prove byte_after(patch, column, row, from.byte_at(column, row)) == to.byte_at(column, row)
    }
  }
}
