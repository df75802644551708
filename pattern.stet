// The ways in which a stream goes through a file, and what each one predicts.
import ./span { Distance, Gap, Shift, Span }

// The distance in bytes from the start of one read to the start of the next.
pub type Jump = Int where it != 0 and -(1 << 56) <= it <= 1 << 56

// Forward and backward are judged in whole blocks, so their reads may differ in size, overlap or
// leave small gaps. A stride is judged in bytes, so it needn't be a multiple of the block size. A
// paged stream is judged by the blocks that its reads start in, whatever their offsets there.
internal type Pattern = forward | backward | strided(Jump) | paged(Jump)

// A read seems to continue a pattern, across this gap. So did the `steps` reads before it, though
// no stream took them.
internal data Sighting { pattern: Pattern, steps: Size, gap: Gap }

// The strides that lead from one read to the other, in bytes and in blocks.
internal fn stride_in_bytes(from: Span, to: Span) -> Pattern? {
  :strided(try Jump.of(to.start - from.start))
}

internal fn stride_in_blocks(from: Span, to: Span) -> Pattern? {
  if (to.first_block - from.first_block).abs() < 2 { return none }
  :paged(try Jump.of(to.base - from.base))
}

// How a read relates to the one before it in a stream. It may touch no other block, be the rest of
// a record whose header that was, be the step that the pattern predicts, or be a later step.
internal type Fit = same_blocks | rest | next | further | unrelated

internal fn Pattern.fit(self, last: Span, read: Span) -> Fit {
  if last.covers(read) {
    // A short record may lie in the block where a long one ended.
    is_step = self is :strided(jump) and read.start - last.start == jump and read.trails(last)
    return if is_step { :next } else { :same_blocks }
  }

  match self {
    :forward if read.first_block < last.first_block => :unrelated
    :forward => if read.first_block <= last.last_block + 1 { :next } else { :further }
    :backward if read.last_block > last.last_block => :unrelated
    :backward => if read.last_block >= last.first_block - 1 { :next } else { :further }
    :strided(jump) => fit_of_stride(jump, distance: read.start - last.start)
    :paged(jump) => fit_of_stride(jump, distance: read.base - last.base)
  }
}

fn fit_of_stride(jump: Jump, distance: Distance) -> Fit {
  if distance == jump { return :next }
  if distance % jump == 0 and distance / jump > 1 { :further } else { :unrelated }
}

// Whether the stream goes toward the end of the file.
internal fn Pattern.rises(self) -> Bool {
  match self {
    :forward => true
    :backward => false
    :strided(jump) | :paged(jump) => jump > 0
  }
}

// The block of a read that the stream comes to first, and the one that it comes to last.
internal fn Pattern.near_block(self, read: Span) -> Size {
  if @rises() { read.first_block } else { read.last_block }
}

internal fn Pattern.far_block(self, read: Span) -> Size {
  if @rises() { read.last_block } else { read.first_block }
}

// Any read that fits as the step after `last` touches this block. It may be outside the file.
internal fn Pattern.step_block(self, last: Span, shift: Shift) -> Int {
  match self {
    :forward => last.last_block + 1
    :backward => last.first_block - 1
    :strided(jump) => (last.start + jump) >> shift
    :paged(jump) => (last.base + jump) >> shift
  }
}

// Whether a read is a step of a stride in bytes, and the block lies between it or the last and the
// next record in the file. A guess there was only too long, and no record was skipped.
internal fn Pattern.is_unread_end(self, last: Span, read: Span, block: Size, shift: Shift) -> Bool {
  :strided(jump) = self else return false
  slot = max(jump, -jump)
  is_after_read = read.last_block < block < (read.start + slot) >> shift
  is_after_last = last.last_block < block < (last.start + slot) >> shift
  (is_after_read or is_after_last)
    and fit_of_stride(jump, distance: read.start - last.start) is not :unrelated
}

// Whether the stream comes to block a before block b.
internal fn Pattern.is_before(self, a: Int, b: Int) -> Bool {
  if @rises() { a < b } else { a > b }
}

// Whether reads of this length are too close together to leave any block out.
internal fn Pattern.is_gapless(self, length: Size, shift: Shift) -> Bool {
  match self {
    :forward | :backward => true
    :strided(jump) => max(jump, -jump) - length < 1 << shift
    :paged(_) => false
  }
}

// Returns the first block past `block` that the reads after `last` will touch, if they keep to the
// pattern and have this length. It may be outside the file. Of a paged stream's reads, only the
// first block is known.
internal fn Pattern.block_after(self, last: Span, length: Size, block: Size, shift: Shift) -> Int {
  proved require last.is_cut_by(shift) and block << shift <= 1 << 56
  proved require not @is_before(block, @far_block(last))
  claim @is_before(block, result)

  match self {
    :forward => block + 1
    :backward => block - 1
    :strided(jump) => block_after_jumps(jump, last.start, length, block, shift)
    :paged(jump) => block_after_jumps(jump, last.base, 1, block, shift)
  }
}

inline fn block_after_jumps(
  jump: Jump,
  start: Size,
  length: Size,
  block: Size,
  shift: Shift,
) -> Int {
  proved require block << shift <= 1 << 56

  end = start + length
  if jump > 0 {
    // It takes this many jumps for a read to end beyond the block.
    jumps = max(((block + 1) << shift) - end, 0) / jump + 1
    max(block + 1, (start + jumps * jump) >> shift)
  } else {
    // It takes this many for a read to start before the block.
    jumps = (start - (block << shift)) / -jump + 1
    min(block - 1, (end - 1 + jumps * jump) >> shift)
  }
}
