// Copies bytes in rows of 64, each of which is one or two vector instructions.

const row_size = 64

// For a whole block, whose size is usually the same from one call to the next.
internal simd fn copy_block(edit to: [u8], from: [u8]) {
  require to.size == from.size

  if from.size % (8 * row_size) != 0 { return to.copy_from(from) }
  for at in 0..from.size by 8 * row_size {
    edit to_part = to[at..at + 8 * row_size]
    from_part = from[at..at + 8 * row_size]
    for row in 0..8 { copy_row(edit to_part, from_part, row * row_size) }
  }
}

// For a caller's record, whose size can't be predicted. It's quicker to copy some bytes several
// times than to branch on the size.
internal simd fn copy_record(edit to: [u8], from: [u8]) {
  require to.size == from.size

  if not row_size <= from.size <= 8 * row_size { return to.copy_from(from) }
  for row in 0..8 {
    copy_row(edit to, from, min(row * row_size, from.size - row_size))
  }
}

inline fn copy_row(edit to: [u8], from: [u8], at: Size) {
  require at + row_size <= from.size, to.size == from.size

  var row = [u32(0); 16]
  for k in 0..16 { row[k] = from.load_le32(at + 4 * k) }
  for k in 0..16 { to.store_le32(at + 4 * k, row[k]) }
}
