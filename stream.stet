// A series of reads that keeps to a pattern, and the blocks that have been guessed for it.
import ./buffers { Buffers }
import ./course { Course }
import ./guesses { Guesses }
import ./lengths { Lengths }
import ./moves { Move, MoveCount }
import ./numbers { Positive }
import ./pattern { Fit, Jump, Pattern, Sighting }
import ./span { Blocks, Distance, Shift, Span }
import ./window { Window }

internal type Stream {
  internal readonly course: Course,
  internal readonly guesses: Guesses,
  internal readonly advanced_at: MoveCount,
  internal readonly judged_at: MoveCount,  // When its window was last judged.

  // The lengths of the records before its last, since it took its pattern. They're only kept for a
  // stride in bytes, or a stream that revisits its blocks.
  lengths: Lengths = Lengths.new(),
  is_finished: Bool = false,  // Whether no more reads can be the rest of its last.

  // A forward stream takes a header and its rest as two steps. In case it turns out to be a stride,
  // it notes where its latest record began, and how far that was from the one before.
  record_start: Size,
  record_jump: Distance = 0,
  has_skipped: Bool = false,

  // Whether it has ever had steps that overlap, or a record in pieces.
  revisits: Bool = false,

  // For proofs, how often it has been late since it last advanced.
  internal readonly lateness: ProofOnly<Lateness> = proof_only(Lateness { times: 0 }),
}
  claim @guesses.are_ahead_of(@course)

internal spec data Lateness { times: Int }

internal spec fn Stream.is_settled(self) -> Bool { @guesses.are_settled(@course) }

internal spec fn Stream.is_skipped_by(self, read: Span) -> Bool {
  @guesses.are_skipped_by(@course, read)
}

internal spec fn Stream.has_just_advanced(self, now: Int) -> Bool {
  @advanced_at == now and @judged_at == now and @lateness.times == 0
}

internal fn Stream.new(
  sighting: Sighting,
  read: Span,
  now: MoveCount,
  window: Window,
  shift: Shift,
) -> Stream {
  proved require read.is_cut_by(shift)
  claim result.is_settled()
    and result.lead() == 0
    and result.window() == window
    and result.course.shift == shift
  claim result.has_just_advanced(now) and result.course.last == read

  var stream = Stream {
    course: Course.new(sighting, read, shift),
    advanced_at: now,
    judged_at: now,
    guesses: Guesses.new(window),
    record_start: read.start,
    revisits: sighting.gap.starts.abs() < read.size(),
  }

  stream.aim()
  stream
}

// How long it takes its next reads to be.
fn Stream.length(self) -> Size {
  :strided(jump) = @course.pattern else return @course.last.size()
  if @lengths.guess == 0 { return @course.last.size() }

  // Going backward, a record's end is guessed first, and a short one may use none of that. So no
  // more of it is guessed than fits in the window along with its start.
  is_cut = jump < 0
    and @lengths.guess != @course.last.size()
    and 0 < @window().size <= (@lengths.guess + (1 << @course.shift) - 1) >> @course.shift
  if is_cut { ((@window().size - 1) << @course.shift) + 1 } else { @lengths.guess }
}

fn Stream.aim(edit self) {
  claim @course.pattern.is_before(@frontier(), @guesses.next_block)

  @guesses.aim(@course, @length())
}

fn Stream.frontier(self) -> Size { @guesses.frontier(@course) }

internal fn Stream.window(self) -> Window { @guesses.window }

internal fn Stream.last_move(self) -> Move { Move { read: @course.last, made_at: @advanced_at } }

// How many blocks have been guessed and not reached.
internal fn Stream.lead(self) -> Size { @guesses.lead() }

// Whether it has been still for longer than the other, and wouldn't be giving up its only guess.
internal fn Stream.can_spare_for(self, other: Stream) -> Bool {
  @advanced_at < other.advanced_at and @lead() >= 2
}

// A read that skips ahead belongs to the stream only if it lands among the guesses, or shows a new
// pattern. One that's inside a long step is left for other streams, unless it has only slid along.
internal fn Stream.fit(self, read: Span) -> Fit {
  fit = @course.pattern.fit(@course.last, read)
  if fit is not :next and @is_rest(read) { return :rest }
  if fit is :same_blocks and @hides_record(read) {
    return if @course.pattern is :strided(_) { :unrelated } else { :next }
  }

  if fit is :same_blocks and @course.last.is_long() and not read.slides_from(@course.last) {
    return :unrelated
  }

  if fit is :same_blocks | :next { return fit }
  is_among_guesses =
    fit is :further and not @course.pattern.is_before(@frontier(), @course.pattern.near_block(read))
  if is_among_guesses or @pattern_shown_by(read, fit) is not none { :further } else { :unrelated }
}

// A stream on trial may be chance, and mustn't take the second read of a scan.
fn Stream.is_rest(self, read: Span) -> Bool {
  not @is_finished
    and not @course.is_on_trial()
    and read.goes_on_from(@course.last)
    and match @course.pattern {
      :forward => false

      // These have no use for a record's length, so they needn't see a rest that needs no other
      // block.
      :backward | :paged(_) => not @course.last.covers(read)

      // Even pieces that fill the whole jump are a scan.
      :strided(jump) => not (read.start == @course.last.end
        and read.end - @course.last.start == jump
        and jump % read.size() == 0)
    }
}

// Whether a read inside its last one's blocks could be news to it.
internal fn Stream.is_watchful(self) -> Bool {
  match @course.pattern {
    :strided(_) | :paged(_) => true

    // A scan in large reads that has left a block out may be of records too.
    :forward => @has_skipped and @course.last.size() >= 1 << @course.shift
    :backward => false
  }
}

internal fn Stream.watches_for(self, read: Span) -> Bool { @is_rest(read) or @hides_record(read) }

// Whether a read that needs no other block looks like a short record of its own. That's a fraction
// of the jump on if the stream has only seen the long ones.
internal fn Stream.hides_record(self, read: Span) -> Bool {
  distance = read.start - @course.last.start
  read.trails(@course.last) and match @course.pattern {
    :strided(jump) => 1 << @course.shift <= distance <= jump and jump % distance == 0
    :paged(jump) => distance == jump
    else => @is_watchful() and read.start >= @course.last.end
  }
}

// The stride that a stream turns out to have, if a read that isn't the expected step shows one.
inline fn Stream.pattern_shown_by(self, read: Span, fit: Fit) -> Pattern? {
  if @course.stride_shown_by(read, fit) is some(stride) { return stride }
  if @course.pattern is :forward
      and fit is :further
      and read.start - @record_start == @record_jump {
    return :strided(try Jump.of(@record_jump))
  }

  none
}

// The block that its latest step ended in.
internal fn Stream.current_block(self) -> Blocks {
  block = @course.far_block()
  Blocks { first: block, end: block + 1 }
}

// The blocks that the caller may be partway through. If it revisits them, that's all of its last
// record, which may yet be as long as any recent one, and a block more for the reads that weren't
// steps. Otherwise it's the last block's worth of its last read.
internal fn Stream.blocks_in_use(self, blocks_in_file: Size) -> Blocks {
  size = min(@course.last.size(), 1 << @course.shift)
  (start, end) = if @revisits {
    (
      @course.last.start,
      @course.last.start + max(@course.last.size(), @lengths.longest()) + (1 << @course.shift),
    )
  } else if @course.pattern.rises() {
    (@course.last.end - size, @course.last.end)
  } else {
    (@course.last.start, @course.last.start + size)
  }

  Blocks {
    first: start >> @course.shift,
    end: min(((end - 1) >> @course.shift) + 1, blocks_in_file),
  }
}

// Called when a read of its blocks may be news, as it is once the stream advances or is replaced.
internal fn Stream.end_quiet(self, edit buffers: Buffers) {
  for block in @course.last.first_block..=@course.last.end >> @course.shift {
    buffers.end_quiet(block)
  }
}

// The lowest and highest of a range of blocks, outside which no read fits.
internal fn Stream.reach(self) -> (Int, Int) {
  claim result.0 < Int.max_value()

  step = @course.step_block()
  by_bytes = (@course.last.start + @course.last_gap.starts) >> @course.shift
  by_records = (@record_start + @record_jump) >> @course.shift
  by_blocks = (@course.last.base + @course.last_gap.bases) >> @course.shift
  (low, high) = (
    min(by_bytes, by_blocks),
    max(max(by_bytes, by_blocks), max(by_records, @course.last.end >> @course.shift)),
  )
  if @course.pattern.rises() {
    (min(@course.last.first_block, low), max(max(@frontier(), step), high))
  } else {
    (min(min(@frontier(), step), low), max(@course.last.last_block, high))
  }
}

internal proof fn fits_only_in_reach(stream: Stream, read: Span) {
  require read.is_cut_by(stream.course.shift) and stream.fit(read) is not :unrelated
  claim stream.reach().0 <= read.last_block and read.first_block <= stream.reach().1
}

// Goes on to a read that fits as the next step or a further one. `better` is the steps by which
// other reads led there, if they did.
internal fn Stream.advance(
  edit self,
  read: Span,
  now: MoveCount,
  edit buffers: Buffers,
  better: Sighting? = none,
) {
  proved require read.is_cut_by(@course.shift) and @guesses.hold_their_buffers(buffers)
  claim if (old self).is_skipped_by(read) {
    @window().size <= (old self).window().size / 2
  } else {
    @window().size == min((old self).window().size + (old @guesses).used_by(read), @window().limit)
  }

  // A read that keeps to the jump in bytes never costs the window anything, whatever its length.
  claim if old @course.pattern is :strided(jump) and read.start - old @course.last.start == jump {
    @window().size >= (old self).window().size
  }

  // But one that leaves out the next record halves it, if that record's start had been guessed.
  claim if (old self).leaves_out_record(read) {
    @window().size <= (old self).window().size / 2
  } by {
    prove (old self).is_skipped_by(read)
  }

  claim @is_settled() and @guesses.have_let_go(buffers, old @guesses, old buffers)
  claim @course.last == read and @has_just_advanced(now) and @lead() <= (old self).lead()

  @has_skipped |= @guesses.judge_step(@course, read, edit buffers)
  step =
    @course.step_to(read, @pattern_shown_by(read, @course.pattern.fit(@course.last, read)), better)
  if step.new_pattern is not none {
    @guesses.keep(0, edit buffers)
    @lengths = Lengths.new()
  } else if @course.pattern is :strided(_) or @revisits {
    @lengths.add(@course.last, @course.shift)
  }

  @revisits |= read.overlaps(@course.last)
  @note_record(read)
  @is_finished = false
  @course.add_step(step)
  @end_advance(now)
}

inline fn Stream.end_advance(edit self, now: MoveCount) {
  (@advanced_at, @judged_at) = (now, now)
  @lateness = proof_only(Lateness { times: 0 })
  @aim()
}

// Called before it steps to this read.
inline fn Stream.note_record(edit self, read: Span) {
  if read.goes_on_from(@course.last) and @course.last.start == @record_start { return }

  // In a scan of equal pieces, every second one would pass for a header.
  is_piece = read.start == @course.last.end and read.size() == @course.last.size()
  @record_jump = if is_piece { 0 } else { read.start - @record_start }
  @record_start = read.start
}

// Takes a read as the rest of its last step, which was only a header. That's no step of its own, so
// the stream ends up much as if the record had been read at once.
internal fn Stream.finish_record(edit self, read: Span, now: MoveCount, edit buffers: Buffers) {
  proved require read.is_cut_by(@course.shift)
    and @guesses.hold_their_buffers(buffers)
    and @fit(read) is :rest
  claim @is_settled() and @guesses.have_let_go(buffers, old @guesses, old buffers)
  claim @window().size
    >= min((old self).window().size + (old @guesses).used_by(read), @window().limit)
  claim @has_finished(old self, read) and @has_just_advanced(now) and @lead() <= (old self).lead()

  record = Span.new(@course.last.start, read.end, @course.shift)
  @guesses.judge_record(@course, record, edit buffers)
  @course.lengthen_last(record)
  @revisits = true

  // A record in more pieces may have one more each time. A scan from here goes to another stream
  // after that, and so does the far end of a record that's too long to guess.
  @is_finished = not (@course.pattern is :strided(_)
    and record.size() <= @lengths.guess
    and 2 * (record.last_block - record.first_block) < @window().limit)
  @end_advance(now)
}

// Whether its last step is the one that it was at, with this read as the rest.
internal spec fn Stream.has_finished(self, was: Stream, read: Span) -> Bool {
  read.goes_on_from(was.course.last)
    and @course.last.start == was.course.last.start
    and @course.last.end == read.end
}

spec fn Stream.leaves_out_record(self, read: Span) -> Bool {
  distance = read.start - @course.last.start
  @course.pattern is :strided(jump)
    and (if jump > 0 { distance >= 2 * jump } else { distance <= 2 * jump })
    and any guess in @guesses.ahead {
      guess.block == (@course.last.start + jump) >> @course.shift and not read.touches(guess.block)
    }
}

// Called when the stream has left its guesses unused for too long.
internal fn Stream.expire(edit self, now: MoveCount, edit buffers: Buffers) {
  proved require @guesses.hold_their_buffers(buffers)
  claim @window().size <= (old self).window().size / 2 and @is_settled()
  claim @judged_at == now and @lateness.times == old @lateness.times + 1
  claim @guesses.have_let_go(buffers, old @guesses, old buffers) and @lead() <= (old self).lead()

  @lateness = proof_only(Lateness { times: @lateness.times + 1 })
  @judged_at = now
  @guesses.judge(used: 0, unused: 1, edit buffers)
  @aim()
}

internal fn Stream.reopen(edit self) {
  @guesses.reopen()
  @aim()
}

// Lets go of all but the nearest guesses.
internal fn Stream.keep_guesses(edit self, count: Size, edit buffers: Buffers) {
  proved require @guesses.hold_their_buffers(buffers)
  claim @lead() == min((old self).lead(), count)
    and @course.pattern.is_before(@frontier(), @guesses.next_block)
  claim @guesses.have_let_go(buffers, old @guesses, old buffers)

  @guesses.keep(count, edit buffers)
  @aim()
}

// Records that a buffer has the next block to guess, or is loading it.
internal fn Stream.add_guess(edit self, buffer: Size, edit buffers: Buffers) {
  spec block = old @guesses.next_block

  proved require @is_settled() and @lead() < @window().size and @guesses.have_their_blocks(buffers)
  proved require 0 <= block and block << @course.shift <= 1 << 56
  proved require buffer < buffers.views.size and buffers.views[buffer].has(block)
  proved require buffers.pins[buffer] < 1 << 56
  claim @is_settled() and @guesses.have_their_blocks(buffers) and @lead() == (old self).lead() + 1
  claim @frontier() == block and (old @guesses).holds_on(buffer) == 0
  claim every id: Size {
    @guesses.holds_on(id) == (old @guesses).holds_on(id) + Int(id == buffer)
  }

  claim buffers.pins == (old buffers).pins.with_item_at(buffer, (old buffers).pins[buffer] + 1)
  claim buffers.spare_count == (old buffers).spare_count - Int((old buffers).is_spare(buffer))

  @guesses.add(@course, @length(), buffer, edit buffers)
}

internal fn Stream.next_neighbors(self, most: Positive, blocks_in_file: Size) -> Blocks {
  proved require @is_settled() and 0 <= @guesses.next_block < blocks_in_file
  proved require (blocks_in_file - 1) << @course.shift <= 1 << 56

  @guesses.next_neighbors(@course, @length(), most, blocks_in_file)
}

internal fn Stream.should_hold_back(self, count: Size, blocks_in_file: Size) -> Bool {
  proved require @is_settled() and @guesses.want_more(blocks_in_file)
  proved require (blocks_in_file - 1) << @course.shift <= 1 << 56
  claim if result { @window().size <= 2 * @lead() }

  @guesses.should_hold_back(@course, @length(), count, blocks_in_file)
}

internal fn Stream.hold_back(edit self) {
  proved require 0 < @window().size <= 2 * @lead()

  @guesses.hold_back()
}
