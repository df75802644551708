// The blocks that have been guessed for a stream, and the window that limits them. Where a `length`
// is passed, it's how long the stream's next reads are taken to be.
import ./buffers { Buffers }
import ./course { Course }
import ./numbers { Positive }
import ./pattern { Pattern }
import ./refund { Refund }
import ./span { Blocks, Span }
import ./window { Window }

internal data Guess { block: Size, buffer: Size }

// What became of the guesses that a read reached. The unread ones were for the end of a record that
// turned out to be shorter, which is no skip.
data Reached { used: Size, skipped: Size, unread: Size }

internal type Guesses {
  internal readonly window: Window,

  // In the order that the stream should reach them. Each holds its buffer, so that a fast stream
  // can't push out a slow one's.
  internal readonly ahead: Deque<Guess> = Deque(),

  // The block to guess next, which may be outside the file.
  internal readonly next_block: Int = 0,

  // Whether it's going without more guesses until it next changes, so as to make a larger request.
  internal readonly is_holding_back: Bool = false,
  refund: Refund = Refund.nothing(),
}
  // It never holds back while over half of its window is empty.
  claim if @is_holding_back { 0 < @window.size <= 2 * @ahead.size }

// Whether they're all beyond the stream's last step, and in order.
internal spec fn Guesses.are_ahead_of(self, course: Course) -> Bool {
  @are_beyond(course.pattern, course.far_block())
    and (every guess in @ahead { guess.block << course.shift <= 1 << 56 })
    and are_in_order(course.pattern, @ahead.items())
}

spec fn Guesses.are_beyond(self, pattern: Pattern, block: Int) -> Bool {
  every guess in @ahead { pattern.is_before(block, guess.block) }
}

spec fn are_in_order(pattern: Pattern, guesses: [Guess]) -> Bool {
  every j in 0..guesses.size {
    every i in 0..j { pattern.is_before(guesses[i].block, guesses[j].block) }
  }
}

// Whether they fit the window, and the next would be beyond them.
internal spec fn Guesses.are_settled(self, course: Course) -> Bool {
  @ahead.size <= @window.size and course.pattern.is_before(@frontier(course), @next_block)
}

// How many of them hold this buffer.
internal spec fn Guesses.holds_on(self, id: Int) -> Int {
  @ahead.items().count(guess => guess.buffer == id)
}

// Whether each guess's buffer still has its block.
internal spec fn Guesses.have_their_blocks(self, buffers: Buffers) -> Bool {
  every guess in @ahead {
    guess.buffer < buffers.views.size and buffers.views[guess.buffer].has(guess.block)
  }
}

internal spec fn Guesses.hold_their_buffers(self, buffers: Buffers) -> Bool {
  @have_their_blocks(buffers)
    and every id in 0..buffers.pins.size { @holds_on(id) <= min(1, buffers.pins[id]) }
}

// Whether the buffers have lost just the holds that these guesses have let go of.
internal spec fn Guesses.have_let_go(
  self,
  buffers: Buffers,
  were: Guesses,
  buffers_were: Buffers,
) -> Bool {
  @hold_their_buffers(buffers)
    and buffers.pins.size == buffers_were.pins.size
    and every id in 0..buffers.pins.size {
      0 <= were.holds_on(id) - @holds_on(id) == buffers_were.pins[id] - buffers.pins[id]
    }
}

// Whether the read passes over a guess, other than in the unread end of a record.
internal spec fn Guesses.are_skipped_by(self, course: Course, read: Span) -> Bool {
  any guess in @ahead {
    course.pattern.is_before(guess.block, course.pattern.near_block(read))
      and not course.pattern.is_unread_end(course.last, read, guess.block, course.shift)
  }
}

internal spec fn Guesses.used_by(self, read: Span) -> Int {
  @ahead.items().count(guess => read.touches(guess.block))
}

internal fn Guesses.new(window: Window) -> Guesses { Guesses { window } }

// How many blocks have been guessed and not reached.
internal fn Guesses.lead(self) -> Size { @ahead.size }

// The furthest block that has been read or guessed.
internal fn Guesses.frontier(self, course: Course) -> Size {
  @ahead.last()?.block else course.far_block()
}

// Has to follow every change to the stream's last read, its window or its furthest guess.
internal fn Guesses.aim(edit self, course: Course, length: Size) {
  proved require @are_ahead_of(course)
  claim course.pattern.is_before(@frontier(course), @next_block)

  @next_block = course.block_after(@frontier(course), length)
}

// Lets go of the guesses that a step reaches, and resizes the window by what became of them.
// Returns whether it skipped any.
internal inline fn Guesses.judge_step(
  edit self,
  course: Course,
  read: Span,
  edit buffers: Buffers,
) -> Bool {
  proved require @are_ahead_of(course) and @hold_their_buffers(buffers)

  before = @window.size
  Reached { used, skipped, unread } = @pass(course, read, edit buffers)
  @judge(used, skipped, edit buffers)
  @refund = if skipped == 0 {
    Refund.for_unread_end(unread)
  } else if course.pattern is :backward {
    Refund.for_skip(skipped, window_lost: before - @window.size)
  } else {
    Refund.nothing()
  }

  skipped > 0
}

// The same for a record whose header was the stream's last step. It can't skip any.
internal inline fn Guesses.judge_record(
  edit self,
  course: Course,
  record: Span,
  edit buffers: Buffers,
) {
  proved require @are_ahead_of(course) and @hold_their_buffers(buffers)
  proved require record.last_block >= course.last.last_block

  refunded = @refund.collect(new_blocks: record.last_block - course.last.last_block)
  Reached { used, .. } = @pass(course, record, edit buffers)
  @judge(min(used + refunded, @window.limit), unused: 0, edit buffers)
}

inline fn Guesses.pass(edit self, course: Course, read: Span, edit buffers: Buffers) -> Reached {
  proved require @are_ahead_of(course) and @hold_their_buffers(buffers)
  claim if (old self).are_skipped_by(course, read) {
    result.skipped > 0
  } else {
    result.skipped == 0 and result.used == (old self).used_by(read)
  }

  claim @are_ahead_of(course) and @are_beyond(course.pattern, course.pattern.far_block(read))
  claim @have_let_go(buffers, old self, old buffers) and @lead() + result.used <= (old self).lead()

  spec guesses = @ahead.items()

  @is_holding_back = false
  far_block = course.pattern.far_block(read)
  lead = @lead()
  var used = 0, skipped = 0
  spec var passed = 0
  while @ahead.first() is some(guess) {
    invariant @ahead.items() == guesses[passed..] and 0 <= used + skipped <= passed
    invariant @have_let_go(buffers, old self, old buffers)
    invariant (old self).are_skipped_by(course, read)
      == (skipped > 0 or @are_skipped_by(course, read))
    invariant used + @used_by(read) == (old self).used_by(read)
    decreases @ahead.size

    prove guess == guesses[passed]
    if read.touches(guess.block) {
      used += 1
    } else if not course.pattern.is_unread_end(course.last, read, guess.block, course.shift) {
      if course.pattern.is_before(far_block, guess.block) { break }
      skipped += 1
    }

    spec passed += 1
    buffers.release(guess.buffer)
    @ahead.pop_front()
  }

  Reached { used, skipped, unread: lead - @lead() - used - skipped }
}

// Resizes the window, and lets go of the guesses that no longer fit it.
internal fn Guesses.judge(edit self, used: Size, unused: Size, edit buffers: Buffers) {
  proved require @hold_their_buffers(buffers)
  claim if unused > 0 {
    @window.size <= old @window.size / 2
  } else {
    @window.size == min(old @window.size + used, @window.limit)
  }

  claim @lead() <= min((old self).lead(), @window.size)
  claim @ahead.items() == (old @ahead).items()[..@lead()]
  claim @have_let_go(buffers, old self, old buffers)

  @is_holding_back = false
  @window.judge(used, unused)
  @keep(@window.size, edit buffers)
}

internal fn Guesses.reopen(edit self) { @window.reopen() }

// Lets go of all but the nearest. Their blocks stay until the buffers are reused.
internal fn Guesses.keep(edit self, count: Size, edit buffers: Buffers) {
  proved require @hold_their_buffers(buffers)
  claim @lead() == min((old self).lead(), count)
    and @ahead.items() == (old @ahead).items()[..@lead()]
  claim @have_let_go(buffers, old self, old buffers)

  @is_holding_back = false
  while @ahead.size > count and @ahead.pop_back() is some(guess) {
    // Those that are left are the nearest, so they stay in order.
    invariant @ahead.items() == (old @ahead).items()[..@ahead.size]
    invariant @have_let_go(buffers, old self, old buffers)
    decreases @ahead.size

    buffers.release(guess.buffer)
  }
}

internal fn Guesses.want_more(self, blocks_in_file: Size) -> Bool {
  @ahead.size < @window.size and 0 <= @next_block < blocks_in_file
}

// Records that a buffer has next_block, or is loading it.
internal inline fn Guesses.add(
  edit self,
  course: Course,
  length: Size,
  buffer: Size,
  edit buffers: Buffers,
) {
  proved require @are_ahead_of(course) and @are_settled(course)
  proved require 0 <= @next_block and @next_block << course.shift <= 1 << 56
  proved require buffer < buffers.views.size and buffers.views[buffer].has(@next_block)
  proved require buffers.pins[buffer] < 1 << 56

  buffers.hold(buffer)
  @ahead.push_back(Guess { block: @next_block, buffer })
  @next_block = course.block_after(@next_block, length)
}

// Whether it's worth going without a request of this many blocks, for the sake of a larger one.
// One of half the window is large enough, and leaves the other half to cover its time on the disk.
internal inline fn Guesses.should_hold_back(
  self,
  course: Course,
  length: Size,
  count: Size,
  blocks_in_file: Size,
) -> Bool {
  proved require @are_ahead_of(course) and @are_settled(course) and @want_more(blocks_in_file)
  proved require (blocks_in_file - 1) << course.shift <= 1 << 56

  2 * count < @window.size <= 2 * @lead()
    and @cover_next_read(course, length)
    and @next_neighbors(course, length, count + 1, blocks_in_file).size() > count
}

// Takes the next read to be as far on as the last was.
fn Guesses.cover_next_read(self, course: Course, length: Size) -> Bool {
  far_byte = if course.pattern.rises() { course.last.start + length - 1 } else { course.last.start }
  course.pattern.is_before((far_byte + course.last_gap.starts) >> course.shift, @next_block)
}

internal fn Guesses.hold_back(edit self) {
  proved require 0 < @window.size <= 2 * @lead()

  @is_holding_back = true
}

// The next guesses, for as long as they're neighbors and inside the file. It takes no account of
// the window.
internal fn Guesses.next_neighbors(
  self,
  course: Course,
  length: Size,
  most: Positive,
  blocks_in_file: Size,
) -> Blocks {
  proved require @are_ahead_of(course)
    and @are_settled(course)
    and 0 <= @next_block < blocks_in_file
  proved require (blocks_in_file - 1) << course.shift <= 1 << 56
  claim result.has(@next_block) and result.size() <= most and result.end <= blocks_in_file
  claim if course.pattern.rises() {
    result.first == @next_block
  } else {
    result.end == @next_block + 1
  }

  step = if course.pattern.rises() { 1 } else { -1 }
  limit = if step > 0 {
    min(@next_block + most, blocks_in_file) - 1
  } else {
    max(@next_block + 1 - most, 0)
  }

  var block = if course.pattern.is_gapless(length, course.shift) { limit } else { @next_block }
  while block != limit and course.block_after(block, length) == block + step {
    invariant min(@next_block, limit) <= block <= max(@next_block, limit)
    decreases max(limit - block, block - limit)

    block += step
  }

  Blocks { first: min(@next_block, block), end: max(@next_block, block) + 1 }
}
