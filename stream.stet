// One run of reads that keeps to a pattern, and the blocks that have been guessed for it.
import ./buffers { Buffers }
import ./history { Sighting, Tick }
import ./pattern { Fit, Pattern }
import ./span { Shift, Span }
import ./window { Window }

data Guess { block: Size, buffer: Size }

internal type Stream {
  internal readonly pattern: Pattern,
  internal readonly last: Span,
  last_jump: Int = 0,  // From the start of the read before the last.
  internal readonly moved_at: Tick,
  internal readonly steps: Size,  // How many reads have followed the one that first showed it.
  internal readonly window: Window,
  internal readonly judged_at: Tick,  // When its window was last judged.

  // The guesses in the order that the stream should reach them. Each holds its buffer, so that a
  // fast stream can't push out a slow one's.
  ahead: Deque<Guess> = Deque(),

  // The block to guess next, which may be outside the file.
  internal readonly next_block: Int,
  shift: Shift,
}

internal fn Stream.new(
  sighting: Sighting,
  read: Span,
  now: Tick,
  window: Window,
  shift: Shift,
) -> Stream {
  Sighting { pattern, steps } = sighting
  next_block = pattern.block_after(read, pattern.far_block(read), shift)
  Stream { pattern, last: read, moved_at: now, steps, judged_at: now, window, next_block, shift }
}

// How many blocks have been guessed and not reached.
internal fn Stream.lead(self) -> Size { @ahead.size }

// A read that skips ahead belongs to the stream only if it lands among the guesses.
internal fn Stream.fit(self, read: Span) -> Fit {
  fit = @pattern.fit(@last, read)
  if fit is :further and @pattern.is_before(@frontier(), @pattern.near_block(read)) {
    return :unrelated
  }

  fit
}

internal fn Stream.step_block(self) -> Int { @pattern.step_block(@last, @shift) }

// Called before the stream moves on or is replaced, after which a read of its blocks may be news.
internal fn Stream.leave_blocks(self, edit buffers: Buffers) {
  for block in @last.first_block..=@last.last_block { buffers.end_quiet(block) }
}

// The lowest and highest of a range of blocks, outside which no read fits.
internal fn Stream.reach(self) -> (Int, Int) {
  step = @step_block()
  if @pattern.rises() {
    (@last.first_block, max(@frontier(), step))
  } else {
    (min(@frontier(), step), @last.last_block)
  }
}

// Moves on to a read that fits as the next step or a further one.
internal fn Stream.advance(edit self, read: Span, now: Tick, edit buffers: Buffers) {
  claim if (old self).is_skipped_by(read) { @window.size <= old @window.size / 2 }
  claim @ahead.size <= @window.size

  far_block = @pattern.far_block(read)
  var used = 0, unused = 0
  while @ahead.first() is some(guess) and not @pattern.is_before(far_block, guess.block) {
    invariant if (old self).is_skipped_by(read) and unused == 0 { identical(@ahead, old @ahead) }

    if read.touches(guess.block) { used += 1 } else { unused += 1 }
    buffers.release(guess.buffer)
    @ahead.pop_front()
  }

  // Skipping by the same distance twice means that the stream really has that stride.
  jump = read.start - @last.start
  if jump == @last_jump and @pattern.fit(@last, read) is :further {
    @keep_guesses(0, edit buffers)
    @pattern = :strided(jump)
  }

  @last = read
  @last_jump = jump
  @moved_at = now
  @steps += 1
  @judge(used, unused, now, edit buffers)
}

// Whether the read passes over the nearest guess.
spec fn Stream.is_skipped_by(self, read: Span) -> Bool {
  @ahead.size > 0 and @pattern.is_before(@ahead[0].block, @pattern.near_block(read))
}

// Called when the stream has left its guesses unused for too long.
internal fn Stream.expire(edit self, now: Tick, edit buffers: Buffers) {
  claim @window.size <= old @window.size / 2 and @ahead.size <= @window.size

  @judge(used: 0, unused: 1, now, edit buffers)
}

fn Stream.judge(edit self, used: Size, unused: Size, now: Tick, edit buffers: Buffers) {
  claim if unused > 0 { @window.size <= old @window.size / 2 }
  claim @ahead.size <= @window.size

  @window.judge(used, unused)
  @judged_at = now
  @keep_guesses(@window.size, edit buffers)
}

internal fn Stream.reopen(edit self) { @window.reopen() }

internal fn Stream.wants_guess(self, blocks_in_file: Size) -> Bool {
  @ahead.size < @window.size and 0 <= @next_block < blocks_in_file
}

// Records that a buffer has next_block, or is loading it.
internal fn Stream.add_guess(edit self, buffer: Size, edit buffers: Buffers) {
  buffers.hold(buffer)
  @ahead.push_back(Guess { block: @next_block, buffer })
  @next_block = @pattern.block_after(@last, @next_block, @shift)
}

// Lets go of all but the nearest guesses. Their blocks stay until the buffers are reused.
internal fn Stream.keep_guesses(edit self, count: Size, edit buffers: Buffers) {
  while @ahead.size > count and @ahead.pop_back() is some(guess) { buffers.release(guess.buffer) }
  @next_block = @pattern.block_after(@last, @frontier(), @shift)
}

// The furthest block that has been read or guessed.
fn Stream.frontier(self) -> Size { @ahead.last()?.block else @pattern.far_block(@last) }
