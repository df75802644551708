// The lengths of a stream's recent records, and how long to guess that the next will be.
import ./span { Shift, Span }

const records_kept = 16

internal type Lengths {
  sizes: [Size; records_kept] = [0; records_kept],  // The latest is first, and 0 is no record.
  internal readonly guess: Size = 0,
}

internal fn Lengths.new() -> Lengths { Lengths {} }

internal fn Lengths.add(edit self, record: Span, shift: Shift) {
  proved require record.is_cut_by(shift)

  for age in reverse 1..records_kept { @sizes[age] = @sizes[age - 1] }
  @sizes[0] = record.size()

  // The shortest always pays off.
  @guess = 0
  for size in @sizes {
    if size > @guess and @pays_off(size, record.start - record.base, shift) { @guess = size }
  }
}

internal fn Lengths.longest(self) -> Size { @sizes.max() else never }

// Whether the recent records would have used at least half of the blocks guessed at this length,
// had they all started at this offset in a block.
fn Lengths.pays_off(self, length: Size, offset: Size, shift: Shift) -> Bool {
  guessed = ((offset + length - 1) >> shift) + 1
  var balance = 0
  for age, size in @sizes {
    invariant -(age << 58) <= balance <= age << 58

    used = ((offset + min(size, length) - 1) >> shift) + 1
    if size > 0 { balance += 2 * used - guessed }
  }

  balance >= 0
}
