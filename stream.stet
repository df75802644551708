// A series of reads that keeps to a pattern. Its course says what its next step should be, its
// records say how long that is and whether it comes in pieces, and its guesses hold the blocks.
import ./buffers { Buffers }
import ./course { Course }
import ./guesses { Guesses }
import ./moves { Move, MoveCount }
import ./numbers { Positive }
import ./pattern { Fit, Pattern, Sighting }
import ./records { Records }
import ./span { Blocks, Shift, Span }
import ./window { Window }

internal type Stream {
  internal readonly course: Course,
  internal readonly records: Records,
  internal readonly guesses: Guesses,
  internal readonly advanced_at: MoveCount,
  internal readonly judged_at: MoveCount,  // When its window was last judged.

  // For proofs, how often it has been late since it last advanced.
  internal readonly lateness: ProofOnly<Lateness> = proof_only(Lateness { times: 0 }),
}
  claim @guesses.are_ahead_of(@course)

internal spec data Lateness { times: Int }

internal spec fn Stream.is_settled(self) -> Bool { @guesses.are_settled(@course) }

internal spec fn Stream.is_skipped_by(self, read: Span) -> Bool {
  @guesses.are_skipped_by(@course, read)
}

internal spec fn Stream.has_just_advanced(self, now: Int) -> Bool {
  @advanced_at == now and @judged_at == now and @lateness.times == 0
}

// Whether its last step is the one that it was at, with this read as the rest.
internal spec fn Stream.has_finished(self, was: Stream, read: Span) -> Bool {
  read.goes_on_from(was.course.last)
    and @course.last.start == was.course.last.start
    and @course.last.end == read.end
}

spec fn Stream.leaves_out_record(self, read: Span) -> Bool {
  distance = read.start - @course.last.start
  @course.pattern is :strided(jump)
    and (if jump > 0 { distance >= 2 * jump } else { distance <= 2 * jump })
    and any guess in @guesses.ahead {
      guess.block == (@course.last.start + jump) >> @course.shift and not read.touches(guess.block)
    }
}

internal fn Stream.new(
  sighting: Sighting,
  read: Span,
  now: MoveCount,
  window: Window,
  shift: Shift,
) -> Stream {
  proved require read.is_cut_by(shift)
  claim result.is_settled()
    and result.lead() == 0
    and result.window() == window
    and result.course.shift == shift
  claim result.has_just_advanced(now) and result.course.last == read

  var stream = Stream {
    course: Course.new(sighting, read, shift),
    advanced_at: now,
    judged_at: now,
    records: Records.new(read, sighting.gap),
    guesses: Guesses.new(window),
  }

  stream.aim()
  stream
}

// How long it takes its next reads to be.
fn Stream.length(self) -> Size { @records.length_to_guess(@course, @window().size) }

// Has to follow every change to its course or its window, and every guess that's given up.
fn Stream.aim(edit self) {
  claim @course.pattern.is_before(@frontier(), @guesses.next_block)

  @guesses.aim(@course, @length())
}

fn Stream.frontier(self) -> Size { @guesses.frontier(@course) }

internal fn Stream.window(self) -> Window { @guesses.window }

internal fn Stream.last_move(self) -> Move { Move { read: @course.last, made_at: @advanced_at } }

// How many blocks have been guessed and not reached.
internal fn Stream.lead(self) -> Size { @guesses.lead() }

// Whether it has been still for longer than the other, and wouldn't be giving up its only guess.
internal fn Stream.can_spare_for(self, other: Stream) -> Bool {
  @advanced_at < other.advanced_at and @lead() >= 2
}

// A read that skips ahead belongs to the stream only if it lands among the guesses, or shows a new
// pattern. One that's inside a long step is left for other streams, unless it has only slid along.
internal fn Stream.fit(self, read: Span) -> Fit {
  (pattern, last) = (@course.pattern, @course.last)
  fit = pattern.fit(last, read)
  if fit is not :next and @records.is_rest(@course, read) { return :rest }
  if fit is :same_blocks and @hides_record(read) {
    return if pattern is :strided(_) { :unrelated } else { :next }
  }

  if fit is :same_blocks and last.is_long() and not read.slides_from(last) { return :unrelated }
  if fit is :same_blocks | :next { return fit }
  is_among_guesses =
    fit is :further and not pattern.is_before(@frontier(), pattern.near_block(read))
  if is_among_guesses or @stride_shown_by(read, fit) is not none { :further } else { :unrelated }
}

internal fn Stream.hides_record(self, read: Span) -> Bool {
  @records.is_hidden_record(@course, read)
}

inline fn Stream.stride_shown_by(self, read: Span, fit: Fit) -> Pattern? {
  @course.stride_shown_by(read, fit) else @records.stride_shown_by(@course, read, fit)
}

// The lowest and highest of a range of blocks, outside which no read fits.
internal fn Stream.reach(self) -> (Int, Int) {
  claim result.0 < Int.max_value()

  (last, gap, shift) = (@course.last, @course.last_gap, @course.shift)
  step = @course.step_block()
  by_bytes = (last.start + gap.starts) >> shift
  by_records = @records.next_start() >> shift
  by_blocks = (last.base + gap.bases) >> shift
  low = min(by_bytes, by_blocks)
  high = max(max(by_bytes, by_blocks), max(by_records, last.end >> shift))
  if @course.pattern.rises() {
    (min(last.first_block, low), max(max(@frontier(), step), high))
  } else {
    (min(min(@frontier(), step), low), max(last.last_block, high))
  }
}

internal proof fn fits_only_in_reach(stream: Stream, read: Span) {
  require read.is_cut_by(stream.course.shift) and stream.fit(read) is not :unrelated
  claim stream.reach().0 <= read.last_block and read.first_block <= stream.reach().1
}

// Goes on to a read that fits as the next step or a further one. `better` is the steps by which
// other reads led there, if they did.
internal fn Stream.take_step(
  edit self,
  read: Span,
  now: MoveCount,
  edit buffers: Buffers,
  better: Sighting? = none,
) {
  proved require read.is_cut_by(@course.shift) and @guesses.hold_their_buffers(buffers)
  claim if (old self).is_skipped_by(read) {
    @window().size <= (old self).window().size / 2
  } else {
    @window().size == min((old self).window().size + (old @guesses).used_by(read), @window().limit)
  }

  // A read that keeps to the jump in bytes never costs the window anything, whatever its length.
  claim if old @course.pattern is :strided(jump) and read.start - old @course.last.start == jump {
    @window().size >= (old self).window().size
  }

  // But one that leaves out the next record halves it, if that record's start had been guessed.
  claim if (old self).leaves_out_record(read) {
    @window().size <= (old self).window().size / 2
  } by {
    prove (old self).is_skipped_by(read)
  }

  claim @is_settled() and @guesses.have_let_go(buffers, old @guesses, old buffers)
  claim @course.last == read and @has_just_advanced(now) and @lead() <= (old self).lead()

  shown = @stride_shown_by(read, @course.pattern.fit(@course.last, read))
  step = @course.step_to(read, shown, better)
  skips_guess = @guesses.judge_step(@course, read, edit buffers)
  if step.new_pattern is not none { @guesses.keep(0, edit buffers) }
  @records.add_step(@course, step, skips_guess)
  @course.add_step(step)
  @end_advance(now)
}

// Takes a read as the rest of its last step, which was only a header. That's no step of its own, so
// the stream ends up much as if the record had been read at once.
internal fn Stream.take_rest(edit self, read: Span, now: MoveCount, edit buffers: Buffers) {
  proved require read.is_cut_by(@course.shift)
    and @guesses.hold_their_buffers(buffers)
    and @fit(read) is :rest
  claim @is_settled() and @guesses.have_let_go(buffers, old @guesses, old buffers)
  claim @window().size
    >= min((old self).window().size + (old @guesses).used_by(read), @window().limit)
  claim @has_finished(old self, read) and @has_just_advanced(now) and @lead() <= (old self).lead()

  record = Span.new(@course.last.start, read.end, @course.shift)
  @guesses.judge_record(@course, record, edit buffers)
  @records.add_rest(@course, record, max_window: @window().limit)
  @course.lengthen_last(record)
  @end_advance(now)
}

inline fn Stream.end_advance(edit self, now: MoveCount) {
  (@advanced_at, @judged_at) = (now, now)
  @lateness = proof_only(Lateness { times: 0 })
  @aim()
}

// Called when the stream has left its guesses unused for too long.
internal fn Stream.expire(edit self, now: MoveCount, edit buffers: Buffers) {
  proved require @guesses.hold_their_buffers(buffers)
  claim @window().size <= (old self).window().size / 2 and @is_settled()
  claim @judged_at == now and @lateness.times == old @lateness.times + 1
  claim @guesses.have_let_go(buffers, old @guesses, old buffers) and @lead() <= (old self).lead()

  @lateness = proof_only(Lateness { times: @lateness.times + 1 })
  @judged_at = now
  @guesses.judge(used: 0, unused: 1, edit buffers)
  @aim()
}

internal fn Stream.reopen(edit self) {
  @guesses.reopen()
  @aim()
}

// Lets go of all but the nearest guesses.
internal fn Stream.keep_guesses(edit self, count: Size, edit buffers: Buffers) {
  proved require @guesses.hold_their_buffers(buffers)
  claim @lead() == min((old self).lead(), count)
    and @course.pattern.is_before(@frontier(), @guesses.next_block)
  claim @guesses.have_let_go(buffers, old @guesses, old buffers)

  @guesses.keep(count, edit buffers)
  @aim()
}

// Records that a buffer has the next block to guess, or is loading it.
internal fn Stream.add_guess(edit self, buffer: Size, edit buffers: Buffers) {
  spec block = old @guesses.next_block

  proved require @is_settled() and @lead() < @window().size and @guesses.have_their_blocks(buffers)
  proved require 0 <= block and block << @course.shift <= 1 << 56
  proved require buffer < buffers.views.size and buffers.views[buffer].has(block)
  proved require buffers.pins[buffer] < 1 << 56
  claim @is_settled() and @guesses.have_their_blocks(buffers) and @lead() == (old self).lead() + 1
  claim @frontier() == block and (old @guesses).holds_on(buffer) == 0
  claim every id: Size {
    @guesses.holds_on(id) == (old @guesses).holds_on(id) + Int(id == buffer)
  }

  claim buffers.pins == (old buffers).pins.with_item_at(buffer, (old buffers).pins[buffer] + 1)
  claim buffers.spare_count == (old buffers).spare_count - Int((old buffers).is_spare(buffer))

  @guesses.add(@course, @length(), buffer, edit buffers)
}

internal fn Stream.next_neighbors(self, most: Positive, blocks_in_file: Size) -> Blocks {
  proved require @is_settled() and 0 <= @guesses.next_block < blocks_in_file
  proved require (blocks_in_file - 1) << @course.shift <= 1 << 56

  @guesses.next_neighbors(@course, @length(), most, blocks_in_file)
}

internal fn Stream.should_hold_back(self, count: Size, blocks_in_file: Size) -> Bool {
  proved require @is_settled() and @guesses.want_more(blocks_in_file)
  proved require (blocks_in_file - 1) << @course.shift <= 1 << 56
  claim if result { @window().size <= 2 * @lead() }

  @guesses.should_hold_back(@course, @length(), count, blocks_in_file)
}

internal fn Stream.hold_back(edit self) {
  proved require 0 < @window().size <= 2 * @lead()

  @guesses.hold_back()
}
