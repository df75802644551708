// Copies a caller's record in rows of 64 bytes, each of which is one or two vector instructions.

const row_size = 64

// A record's size often can't be predicted, so it's quicker to copy some bytes several times than
// to branch on it.
internal inline fn copy_record(edit to: [u8], from: [u8]) {
  require to.size == from.size
  claim to == from

  if row_size <= from.size <= 8 * row_size {
    copy_eight_rows(edit to, from)
  } else {
    to.copy_from(from)
  }
}

simd fn copy_eight_rows(edit to: [u8], from: [u8]) {
  require to.size == from.size, row_size <= from.size <= 8 * row_size
  claim to == from

  for row in 0..8 {
    invariant every i in 0..min(row * row_size, from.size) { to[i] == from[i] }

    copy_row(edit to, from, min(row * row_size, from.size - row_size))
  }
}

inline fn copy_row(edit to: [u8], from: [u8], at: Size) {
  require at + row_size <= from.size, to.size == from.size
  claim every i in 0..to.size {
    to[i] == if at <= i < at + row_size { from[i] } else { (old to)[i] }
  }

  var row = [u32(0); 16]
  for k in 0..16 { row[k] = from.load_le32(at + 4 * k) }
  for k in 0..16 { to.store_le32(at + 4 * k, row[k]) }
}
