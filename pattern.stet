// The ways in which a stream moves through a file, and what each one predicts.
import ./span { Shift, Span }

// The distance in bytes from the start of one read to the start of the next.
pub type Jump = Int where it != 0 and -(1 << 56) <= it <= 1 << 56

// Forward and backward are judged in whole blocks, so their reads may differ in size, overlap or
// leave small gaps. A stride is judged in bytes, so it needn't be a multiple of the block size.
pub type Pattern = forward | backward | strided(Jump)

// How a read relates to the one before it in a stream. It may touch no other block, be the step
// that the pattern predicts, or be a later step.
internal type Fit = same_place | next | further | unrelated

internal fn Pattern.fit(self, last: Span, read: Span) -> Fit {
  if last.covers(read) { return :same_place }

  match self {
    :forward if read.first_block < last.first_block => :unrelated
    :forward => if read.first_block <= last.last_block + 1 { :next } else { :further }
    :backward if read.last_block > last.last_block => :unrelated
    :backward => if read.last_block >= last.first_block - 1 { :next } else { :further }
    :strided(jump) => {
      moved = read.start - last.start
      if moved == jump { return :next }
      if moved % jump == 0 and moved / jump > 1 { :further } else { :unrelated }
    }
  }
}

// Whether the stream moves toward the end of the file.
internal fn Pattern.rises(self) -> Bool {
  match self {
    :forward => true
    :backward => false
    :strided(jump) => jump > 0
  }
}

// The block of a read that the stream comes to first, and the one that it comes to last.
internal fn Pattern.near_block(self, read: Span) -> Size {
  if @rises() { read.first_block } else { read.last_block }
}

internal fn Pattern.far_block(self, read: Span) -> Size {
  if @rises() { read.last_block } else { read.first_block }
}

// Any read that fits as the step after `last` touches this block. It may be outside the file.
internal fn Pattern.step_block(self, last: Span, shift: Shift) -> Int {
  match self {
    :forward => last.last_block + 1
    :backward => last.first_block - 1
    :strided(jump) => (last.start + jump) >> shift
  }
}

// Whether the stream comes to block a before block b.
internal fn Pattern.is_before(self, a: Int, b: Int) -> Bool {
  if @rises() { a < b } else { a > b }
}

// Returns the first block past `block` that the reads after `last` will touch, if they keep to the
// pattern. It may be outside the file.
internal fn Pattern.block_after(self, last: Span, block: Size, shift: Shift) -> Int {
  proved require last.is_cut_by(shift) and block << shift <= 1 << 56
  proved require not @is_before(block, @far_block(last))
  claim @is_before(block, result)

  match self {
    :forward => block + 1
    :backward => block - 1
    :strided(jump) if jump > 0 => {
      // It takes this many jumps for a read to end beyond the block.
      jumps = (((block + 1) << shift) - last.end) / jump + 1
      max(block + 1, (last.start + jumps * jump) >> shift)
    }
    :strided(jump) => {
      // It takes this many for a read to start before the block.
      jumps = (last.start - (block << shift)) / -jump + 1
      min(block - 1, (last.end - 1 + jumps * jump) >> shift)
    }
  }
}
