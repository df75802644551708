// The way that a stream has been going, which says what its next step should be.
import ./numbers { tally }
import ./pattern { Fit, Pattern, Sighting, stride_in_blocks, stride_in_bytes }
import ./rows { Column }
import ./span { Gap, Shift, Span }

// A stream that stops before this many steps was a false start.
internal const trial_steps = 3

// While a table's columns are being learned, its rows look like changes of jump, and like strides
// in blocks. A stream with this many steps is past that.
const established_steps = 16

internal type Course {
  internal readonly pattern: Pattern,
  internal readonly last: Span,
  internal readonly last_gap: Gap,  // From the read before the last.
  internal readonly shift: Shift,
  internal readonly steps: Size,  // How many reads have followed the one that first showed it.

  // How many steps in a row have had the same jump in bytes as the one before, and how many have
  // had the same size too.
  even_steps: Size = 0,
  slides: Size = 0,

  // Whether its last step passed over a read that was halfway along it, which may have been chance.
  internal readonly is_suspect: Bool = false,

  // Whether its jump in bytes has been seen not to be a steady number of blocks.
  internal readonly drifts: Bool = false,
}
  claim @last.is_cut_by(@shift)

// A step that a stream is about to take.
internal data Step {
  read: Span,
  gap: Gap,
  new_pattern: Pattern?,  // It's none if the stream keeps its pattern.
  passes_over_reads: Bool,
}

internal fn Course.new(sighting: Sighting, read: Span, shift: Shift) -> Course {
  proved require read.is_cut_by(shift)

  Sighting { pattern, steps, gap } = sighting
  Course { pattern, last: read, last_gap: gap, shift, steps }
}

internal fn Course.is_on_trial(self) -> Bool { @steps < trial_steps }

internal fn Course.is_established(self) -> Bool { @steps >= established_steps }

// The block that its last step ended in.
internal fn Course.far_block(self) -> Size { @pattern.far_block(@last) }

// Any read that fits as its next step touches this block. It may be outside the file.
internal fn Course.step_block(self) -> Int { @pattern.step_block(@last, @shift) }

// The first block past this one that its next reads will touch, if they have this length.
internal fn Course.block_after(self, block: Size, length: Size) -> Int {
  proved require block << @shift <= 1 << 56 and not @pattern.is_before(block, @far_block())
  claim @pattern.is_before(block, result)

  @pattern.block_after(@last, length, block, @shift)
}

// Whether its jump takes it through this column in every row.
internal fn Course.keeps_to(self, column: Column) -> Bool {
  Sighting { steps: rows, gap, .. } = column.sighting
  match @pattern {
    // That may be by way of other columns, as when it's read twice for each read of another stream.
    :strided(jump) => jump == gap.starts or (@slides >= column.count and gap.starts % jump == 0)

    // If it's much older than the table, its offsets only pass for a column's until they wrap.
    :paged(jump) => jump == gap.bases and @steps > rows + established_steps
    else => false
  }
}

// A skip is a weak claim on a read, and staying is weaker still if the read may be a table's next.
// A new stream's step in blocks is weaker than an exact one.
internal fn Course.strength_of(self, fit: Fit, may_be_column: Bool) -> Int {
  if fit is :same_blocks | :rest and may_be_column {
    0
  } else if fit is :further {
    1
  } else if fit is :next and @pattern is :paged(_) and not @is_established() {
    2
  } else {
    3
  }
}

// A read that isn't the step that was expected, but repeats the stream's last jump, shows that the
// stream really has that stride.
internal inline fn Course.stride_shown_by(self, read: Span, fit: Fit) -> Pattern? {
  if fit is :next and @pattern is not :paged(_) { return none }

  gap = @last.gap_to(read)
  if gap.starts == @last_gap.starts {
    is_shown = match @pattern {
      // Offsets that rise and then wrap are evenly spaced for a while. So unless its offset stays
      // the same, a paged stream has to keep that up for most of its life.
      :paged(jump) if fit is :next =>
        @even_steps >= 2 and (gap.starts == jump or @even_steps > @steps / 2)
      :paged(_) => true
      else => fit is :further
    }

    if is_shown { return stride_in_bytes(@last, read) }
  }

  is_shown = gap.bases == @last_gap.bases and match @pattern {
    :paged(_) => fit is :further
    :strided(_) => fit is :unrelated and not @drifts
    else => false
  }

  if is_shown { stride_in_blocks(@last, read) } else { none }
}

// `shown` is the pattern that the read itself shows, and `better` is the steps by which other reads
// led to it. A single such read may be chance, so that has to happen twice running.
internal inline fn Course.step_to(self, read: Span, shown: Pattern?, better: Sighting?) -> Step {
  var pattern = shown, gap = @last.gap_to(read)
  if better is some(seen) and (seen.steps >= 2 or @is_suspect) {
    (pattern, gap) = (seen.pattern, seen.gap)
  }

  new_pattern = if pattern == @pattern { none } else { pattern }
  Step { read, gap, new_pattern, passes_over_reads: better is not none }
}

internal inline fn Course.add_step(edit self, step: Step) {
  proved require step.read.is_cut_by(@shift)

  Step { read, gap, .. } = step
  if step.new_pattern is some(pattern) {
    (@pattern, @is_suspect, @drifts) = (pattern, false, false)
  } else {
    // A step to the next block had no room for another move, so it doesn't clear the stream.
    @is_suspect = step.passes_over_reads or (@is_suspect and @last.adjoins(read))
  }

  // Streams of every kind take turns here, so a branch would often be mispredicted.
  has_same_jump = gap.starts == @last_gap.starts
  @even_steps = tally(@even_steps) * Int(has_same_jump)
  @slides = tally(@slides) * Int(has_same_jump & (read.size() == @last.size()))
  @drifts |= has_same_jump & (gap.bases != @last_gap.bases)
  @last = read
  @last_gap = gap
  @steps = tally(@steps)
}

// Makes its last step a whole record, of which it had only seen the header.
internal fn Course.lengthen_last(edit self, record: Span) {
  proved require record.is_cut_by(@shift)

  @last = record
}
