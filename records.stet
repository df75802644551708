// What a stream knows of the records that it reads. They may differ in length, and each may be read
// as a header and then a rest. Every method takes the stream's course as it is before the read.
import ./course { Course, Step }
import ./lengths { Lengths }
import ./pattern { Fit, Jump, Pattern }
import ./span { Blocks, Distance, Gap, Span }

internal type Records {
  // Of the records before the stream's last, since it took its pattern. They're only kept for a
  // stride in bytes, or a stream that revisits its blocks.
  lengths: Lengths = Lengths.new(),

  // Any step may turn out to be a header, until a rest has finished its record.
  is_finished: Bool = false,

  // Whether the stream has ever had steps that overlap, or a record in pieces.
  revisits: Bool,

  // A forward stream takes a header and its rest as two steps. In case it turns out to be a stride,
  // these say where its latest record began, how far that was from the one before, and whether the
  // stream has ever skipped a guess.
  start: Size,
  jump: Distance = 0,
  has_skipped: Bool = false,
}

// For a stream that came to its first read across this gap.
internal fn Records.new(read: Span, gap: Gap) -> Records {
  Records { start: read.start, revisits: gap.starts.abs() < read.size() }
}

// Whether the stream's last step was a header, and this read is its rest. A stream on trial may be
// chance, and mustn't take the second read of a scan.
internal fn Records.is_rest(self, course: Course, read: Span) -> Bool {
  last = course.last
  if @is_finished or course.is_on_trial() or not read.goes_on_from(last) { return false }

  match course.pattern {
    :forward => false

    // These have no use for a record's length, so they needn't see a rest in the header's blocks.
    :backward | :paged(_) => not last.covers(read)

    // Even pieces that fill the whole jump are a scan.
    :strided(jump) =>
      not (read.start == last.end and read.end - last.start == jump and jump % read.size() == 0)
  }
}

// Whether a read inside the blocks of the stream's last step could be a rest, or another record.
internal fn Records.may_share_blocks(self, course: Course) -> Bool {
  match course.pattern {
    :strided(_) | :paged(_) => true

    // A scan in large reads that has left a block out may be of records too.
    :forward => @has_skipped and course.last.size() >= 1 << course.shift
    :backward => false
  }
}

// Whether a read that needs no other block looks like a short record of its own. That's a fraction
// of the jump on if the stream has only seen the long ones.
internal fn Records.is_hidden_record(self, course: Course, read: Span) -> Bool {
  distance = read.start - course.last.start
  read.trails(course.last) and match course.pattern {
    :strided(jump) => 1 << course.shift <= distance <= jump and jump % distance == 0
    :paged(jump) => distance == jump
    else => @may_share_blocks(course) and read.start >= course.last.end
  }
}

// Where the next record starts, if it's as far on as the latest was.
internal fn Records.next_start(self) -> Int { @start + @jump }

// A forward stream that skips to there really has a stride.
internal inline fn Records.stride_shown_by(self, course: Course, read: Span, fit: Fit) -> Pattern? {
  is_shown = course.pattern is :forward and fit is :further and read.start == @next_start()
  if is_shown { :strided(try Jump.of(@jump)) } else { none }
}

// How long to take the stream's next reads to be, with a window of this many blocks.
internal fn Records.length_to_guess(self, course: Course, window: Size) -> Size {
  :strided(jump) = course.pattern else return course.last.size()
  if @lengths.guess == 0 { return course.last.size() }

  // Going backward, a record's end is guessed first, and a short one may use none of that. So no
  // more of it is guessed than fits in the window along with its start.
  is_cut = jump < 0
    and @lengths.guess != course.last.size()
    and 0 < window <= (@lengths.guess + (1 << course.shift) - 1) >> course.shift
  if is_cut { ((window - 1) << course.shift) + 1 } else { @lengths.guess }
}

// The blocks that the caller may be partway through. If it revisits them, that's all of the last
// record, which may yet be as long as any recent one, and a block more for the reads that weren't
// steps. Otherwise it's the last block's worth of the last read.
internal fn Records.blocks_in_use(self, course: Course, blocks_in_file: Size) -> Blocks {
  (last, shift) = (course.last, course.shift)
  size = min(last.size(), 1 << shift)
  (start, end) = if @revisits {
    (last.start, last.start + max(last.size(), @lengths.longest()) + (1 << shift))
  } else if course.pattern.rises() {
    (last.end - size, last.end)
  } else {
    (last.start, last.start + size)
  }

  Blocks { first: start >> shift, end: min(((end - 1) >> shift) + 1, blocks_in_file) }
}

internal inline fn Records.add_step(edit self, course: Course, step: Step, skips_guess: Bool) {
  if step.new_pattern is not none {
    @lengths = Lengths.new()
  } else if course.pattern is :strided(_) or @revisits {
    @lengths.add(course.last, course.shift)
  }

  @is_finished = false
  @revisits |= step.read.overlaps(course.last)
  @has_skipped |= skips_guess
  @note_start(course.last, step.read)
}

inline fn Records.note_start(edit self, last: Span, read: Span) {
  if read.goes_on_from(last) and last.start == @start { return }

  // In a scan of equal pieces, every second one would pass for a header.
  is_piece = read.start == last.end and read.size() == last.size()
  @jump = if is_piece { 0 } else { read.start - @start }
  @start = read.start
}

// Called when a rest has made the stream's last step into this record.
internal inline fn Records.add_rest(edit self, course: Course, record: Span, max_window: Size) {
  // A record in more pieces may have one more each time. A scan from here goes to another stream
  // after that, and so does the far end of a record that's too long to guess.
  may_go_on = course.pattern is :strided(_)
    and record.size() <= @lengths.guess
    and 2 * (record.last_block - record.first_block) < max_window
  @is_finished = not may_go_on
  @revisits = true
}
