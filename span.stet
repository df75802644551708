// Where a read falls in the file, both in bytes and in blocks.

// The end is just past the last byte, and the base is where the first block starts.
internal data Span { start: Size, end: Size, base: Size, first_block: Size, last_block: Size }
  where first_block <= last_block

// Consecutive blocks of the file. The end is just past the last.
internal data Blocks { first: Size, end: Size }

internal fn Blocks.has(self, block: Int) -> Bool { @first <= block < @end }

internal fn Blocks.size(self) -> Int { @end - @first }

internal type Distance = Int where -(1 << 56) <= it <= 1 << 56

// How many bytes it is from one read to another, by their starts and by their bases.
internal data Gap { starts: Distance, bases: Distance }

// A block has 2^shift bytes.
internal type Shift = Int where 0 <= it <= 56

// Whether the span has some bytes, and its blocks are the ones that they fall in.
internal spec fn Span.is_cut_by(self, shift: Shift) -> Bool {
  @start < @end
    and @first_block == @start >> shift
    and @base == @first_block << shift
    and @last_block == (@end - 1) >> shift
}

internal fn Span.new(start: Size, end: Size, shift: Shift) -> Span {
  require start < end
  claim result.start == start and result.end == end and result.is_cut_by(shift)

  first_block = start >> shift
  Span { start, end, base: first_block << shift, first_block, last_block: (end - 1) >> shift }
}

internal fn Span.size(self) -> Distance { @end - @start }

internal fn Span.gap_to(self, other: Span) -> Gap {
  Gap { starts: other.start - @start, bases: other.base - @base }
}

internal fn Span.touches(self, block: Int) -> Bool { @first_block <= block <= @last_block }

internal fn Span.overlaps(self, other: Span) -> Bool { (@start < other.end) & (other.start < @end) }

internal fn Span.runs_over(self) -> Bool { @last_block > @first_block }

// A small record has at most two blocks. A longer span is a part of the file that the caller could
// go on to scan, so being inside it isn't the same as staying put.
internal fn Span.is_long(self) -> Bool { @last_block - @first_block >= 2 }

// Whether the other read touches no block that this one doesn't.
internal fn Span.covers(self, other: Span) -> Bool {
  (@first_block <= other.first_block) & (other.last_block <= @last_block)
}

// Whether the other read is inside this one, and has its first or last block. Those are the only
// ones that the caller can have been partway through.
internal fn Span.has_at_an_end(self, other: Span) -> Bool {
  @covers(other) and (other.first_block == @first_block or other.last_block == @last_block)
}

// Whether it's as large as the other and starts somewhere else, so it's neither a piece of that nor
// a repeat.
internal fn Span.slides_from(self, other: Span) -> Bool {
  @start != other.start and @size() == other.size()
}

// Whether it's shorter than the other, and lies in the other's blocks, apart from the first.
internal fn Span.trails(self, other: Span) -> Bool {
  other.first_block < @first_block and @last_block <= other.last_block and @size() < other.size()
}

// Whether it's the other again with more, or only the bytes after it.
internal fn Span.goes_on_from(self, other: Span) -> Bool {
  (@start == other.start or @start == other.end) and @end > other.end
}

// Whether it starts after one of the two and before the other.
internal fn Span.is_between(self, a: Span, b: Span) -> Bool {
  a.start < @start < b.start or b.start < @start < a.start
}

// Whether no block lies between the two.
internal fn Span.adjoins(self, other: Span) -> Bool {
  @first_block <= other.last_block + 1 and other.first_block <= @last_block + 1
}
