// Sorts reads into streams. Its parts age those streams, say which reads needn't be sorted, share
// out the buffers, and find the shorter steps that a stream may have missed.

part aging, quiet, sharing, shorter_steps, proofs/tracker

import ./buffers { Buffers, has_no_new_pins, is_loading }
import ./course { Course, trial_steps }
import ./doubt { Doubt }
import ./history { History }
import ./moves { Move, MoveCount }
import ./numbers { Positive, tally }
import ./pattern { Fit, Pattern, Sighting, stride_in_blocks, stride_in_bytes }
import ./ranges { Ranges }
import ./rows { Column, Rows }
import ./span { Blocks, Shift, Span }
import ./stream { Stream, fits_only_in_reach }
import ./tournament { Tournament }
import ./window { Window }

// Spotting a stream takes its previous read, so this leaves room for reads that belong to none.
const history_per_stream = 4

// What a read turned out to be.
internal type Outcome =
  | stayed     // No move, since it only has blocks that were being read already.
  | finished   // No move either, but the rest of a stream's record.
  | stepped    // A move that a stream took, as its first step or a later one.
  | came_back  // A move that none took, to the first or last block of a recent read.
  | strayed    // Any other move.

internal type Tracker {
  internal readonly streams: List<Stream> = [],
  max_streams: Positive,
  internal readonly max_window: Size,
  internal readonly shift: Shift,
  internal readonly blocks_in_file: Size,
  history: History,
  rows: Rows,

  // Two indexes of the streams, which `reindex` keeps up: the blocks where a read could fit each,
  // and the lead of each that wants a guess and isn't holding back.
  reaches: Ranges = Ranges.new(),
  needs: Tournament,

  // No stream is late, or turns out to be a false start, before this move.
  alarm: Int = never_due,

  // How many moves a stream may leave its guesses unused before its window is halved.
  internal readonly patience: Size,
  internal readonly now: MoveCount = 0,
  doubt: Doubt = Doubt.new(),

  // The latest move that no stream took, though it was within the reach of one.
  crossed_at: MoveCount = 0,

  // The stream that has to be asked before a read bypasses the tracker, as quiet.stet explains.
  watched: Size? = none,

  // With too few buffers some stream is always starved, so this saves a search at every move.
  may_have_spare_guess: Bool = false,
}
  claim @may_have_spare_guess or every stream in @streams { stream.lead() < 2 }
  claim if @watched is some(index) { index < @streams.size }
  claim @streams.size <= @max_streams and @needs.has_slot(@max_streams - 1)
  claim (@blocks_in_file - 1) << @shift <= 1 << 56
  claim every slot: Size {
    slot < @streams.size or not (@reaches.is_set(slot) or @needs.has_score(slot))
  }
  claim every stream in @streams {
    stream.course.shift == @shift and stream.window().limit == @max_window
  }

// What's true between reads. No stream is overdue, since the alarm goes off for each that's late.
internal spec fn Tracker.is_sound(self, buffers: Buffers) -> Bool {
  hold_their_guesses(@streams, buffers)
    and (every index in 0..@streams.size { @is_indexed(index) and @is_timed(index) })
    and every stream in @streams { @now < @late_at(stream) }
}

// Whether a read is a step of this stream, or the rest of one, and it has a better claim to it than
// any other has.
internal spec fn Tracker.gives_to(self, index: Int, read: Span) -> Bool {
  0 <= index < @streams.size
    and @is_step(@streams[index].fit(read), read)
    and every other, rival in @streams {
      other == index or rival.fit(read) is :unrelated or @outranks(@streams[index], rival, read)
    }
}

spec fn Tracker.is_step(self, fit: Fit, read: Span) -> Bool {
  fit is :next | :further or (fit is :rest and not @rows.may_be_column(read.start))
}

spec fn Tracker.outranks(self, a: Stream, b: Stream, read: Span) -> Bool {
  may_be_column = @rows.may_be_column(read.start)
  ours = a.course.strength_of(a.fit(read), may_be_column)
  theirs = b.course.strength_of(b.fit(read), may_be_column)
  if ours == theirs { a.advanced_at > b.advanced_at } else { ours > theirs }
}

internal spec fn Tracker.windows(self) -> [Size] { @streams.map(stream => stream.window().size) }

// Whether these are fair windows for the streams to have after a read. The one that takes the step
// is halved if it skips a guess, and otherwise gains a block for each guess that it uses.
internal spec fn Tracker.is_fair(self, read: Span, windows: [Size]) -> Bool {
  windows.size >= @streams.size and every index, stream in @streams {
    if @gives_to(index, read) { is_fair_step(stream, read, windows[index]) }
  }
}

spec fn is_fair_step(stream: Stream, read: Span, window: Int) -> Bool {
  if stream.is_skipped_by(read) {
    window <= stream.window().size / 2
  } else {
    window >= min(stream.window().size + stream.guesses.used_by(read), stream.window().limit)
  }
}

// Whether each stream is now at the read, or a record that it finishes, or has been still for as
// long as it had before.
spec fn Tracker.has_only_advanced_to(self, read: Span, before: Tracker) -> Bool {
  every index, stream in @streams {
    stream.course.last == read
      or (index < before.streams.size and stream.advanced_at == before.streams[index].advanced_at)
      or (index < before.streams.size and stream.has_finished(before.streams[index], read))
  }
}

internal fn Tracker.new(
  max_streams: Positive,
  max_window: Size,
  patience: Size,
  shift: Shift,
  blocks_in_file: Size,
) -> Tracker {
  proved require (blocks_in_file - 1) << shift <= 1 << 56
  claim result.streams.size == 0
    and result.shift == shift
    and result.blocks_in_file == blocks_in_file
  claim result.max_window == max_window and result.patience == max(patience, 4 * max_streams)

  needs = Tournament.new(max_streams)
  history = History.new(history_per_stream * max_streams)
  Tracker {
    max_streams,
    max_window,
    shift,
    blocks_in_file,

    // Every stream has to get its turn before any is called late.
    patience: max(patience, history.capacity),
    history,
    rows: Rows.new(1 << shift, max_streams),
    needs,
  }
}

// Gives a read to the stream that it fits best, if there is one. If it stayed, no stream has
// changed.
internal fn Tracker.observe(edit self, read: Span, edit buffers: Buffers) -> Outcome {
  proved require @is_sound(buffers) and read.is_cut_by(@shift)
  claim @is_sound(buffers) and has_no_new_pins(buffers, old buffers)
  claim (old self).is_fair(read, @windows()) and @has_only_advanced_to(read, old self)
  claim @now == if result is :stayed | :finished { old @now } else { tally(old @now) }
  claim if result is :stayed { identical(@streams, old @streams) }

  (index, fit) = @best_fit(read)
  match fit {
    :next | :further => {
      @observe_step(index, fit, read, edit buffers)
      :stepped
    }
    :unrelated if @is_reread(read) => @observe_reread(read, edit buffers)
    :unrelated => @observe_stray(read, @rows.add(read), edit buffers)

    // These are no moves, unless they're a column that has to have a stream of its own.
    :same_blocks | :rest => if @rows.add_if_due(read) is some(column) {
      @observe_stray(read, column, edit buffers)
    } else if fit is :rest {
      @finish_record(index, read, edit buffers)
      :finished
    } else {
      :stayed
    }
  }
}

inline fn Tracker.observe_step(
  edit self,
  index: Size,
  fit: Fit,
  read: Span,
  edit buffers: Buffers,
) {
  proved require index < @streams.size and @is_sound(buffers) and read.is_cut_by(@shift)

  column = @rows.add(read, has_one_stream: @streams[index].advanced_at == @now)
  @begin_move()
  @follow(index, fit, read, column, edit buffers)
  @end_move(edit buffers)
}

// A reread stays where the caller was, unless it's a column or needs the disk. One that needs the
// disk could be part of a second pass, so it's a move.
inline fn Tracker.observe_reread(edit self, read: Span, edit buffers: Buffers) -> Outcome {
  proved require @is_sound(buffers) and read.is_cut_by(@shift)

  is_buffered = buffers.has_all_of(read)
  column = if is_buffered { @rows.add_if_due(read) } else { @rows.add(read) }
  if is_buffered and column is none { return :stayed }

  is_at_an_end = @any_recent(read, earlier => earlier.has_at_an_end(read))
  outcome = @observe_stray(read, column, edit buffers)
  if outcome is :strayed and is_at_an_end { :came_back } else { outcome }
}

// A move that's no stream's step may start one, or be remembered for a later one that does.
fn Tracker.observe_stray(edit self, read: Span, column: Column?, edit buffers: Buffers) -> Outcome {
  proved require @is_sound(buffers) and read.is_cut_by(@shift)
  claim @is_sound(buffers) and has_no_new_pins(buffers, old buffers)
  claim @streams.size >= old @streams.size and @has_only_advanced_to(read, old self)
  claim @now == tally(old @now) and result is :stepped | :strayed

  @begin_move()
  if @is_in_reach(read) { @crossed_at = @now }
  sighting = column?.sighting else @history.spot(read)
  has_stream = sighting is some(seen) and @start_stream(seen, read, edit buffers)
  @history.remember(read, @now, sighting, has_stream: has_stream)
  @end_move(edit buffers)
  if has_stream { :stepped } else { :strayed }
}

inline fn Tracker.begin_move(edit self) {
  @now = tally(@now)
  @stop_watching()
}

inline fn Tracker.end_move(edit self, edit buffers: Buffers) {
  proved require @is_sound_until_now(buffers)

  if @now >= @alarm { @age_streams(edit buffers) }
}

// Whether it's inside a recent read, and doesn't look like a record of its own to any stream.
fn Tracker.is_reread(self, read: Span) -> Bool {
  @any_recent(read, earlier => earlier.covers(read))
    and not @streams.any(stream => stream.hides_record(read))
}

// Whether a recent read near this one, or a stream's latest step, passes the test.
fn Tracker.any_recent(self, read: Span, test: pure fn(Span) -> Bool) -> Bool {
  @history.any_near(read, @now, test) or @streams.any(stream => test(stream.course.last))
}

fn Tracker.is_in_reach(self, read: Span) -> Bool {
  var near = @reaches.overlapping(read.first_block, read.last_block)
  near.next() is not none
}

// Has to follow every change to a stream, apart from a new guess, for which add_guess does less.
fn Tracker.reindex(edit self, index: Size) {
  proved require index < @streams.size
  claim @is_indexed(index) and @differs_only_at(old self, index)

  (low, high) = @streams[index].reach()
  @reaches.set(index, low, high)
  @rank_need(index)
}

fn Tracker.follow(
  edit self,
  index: Size,
  fit: Fit,
  read: Span,
  column: Column?,
  edit buffers: Buffers,
) {
  proved require index < @streams.size and read.is_cut_by(@shift) and @is_sound_until_now(buffers)
  claim @is_sound_until_now(buffers) and has_no_new_pins(buffers, old buffers)
  claim @streams.size == old @streams.size and @streams[index].judged_at == @now
  claim @has_only_advanced_to(read, old self)
  claim is_fair_step((old @streams)[index], read, @streams[index].window().size)

  better = @better_steps(@streams[index], fit, read, column)
  proof one_holds(@streams, buffers, index)
  edit stream = @streams[index]
  is_out_of_sight = @history.has_forgotten_since(stream.advanced_at)
    and stream.course.pattern is :strided(_) | :paged(_)

  // The window is shut, but a guess made at the last step would have been used in time.
  deserves_window = stream.window().size == 0 and @now - stream.advanced_at <= @patience
  note_leaving(stream, edit buffers)
  stream.take_step(read, @now, edit buffers, better)
  if deserves_window and not stream.course.is_on_trial() { stream.reopen() }
  if stream.course.steps == trial_steps { @doubt.note_passed_trial() }

  // A young stream may have been misjudged. It could be the first reads of several evenly spaced
  // streams, or of a short stride. So may one whose step took too long for shorter ones to be
  // traced.
  if stream.course.steps < @max_streams or is_out_of_sight {
    @history.remember(read, @now, is_step: true, has_stream: true)
  }

  @note_advance(index, edit buffers)
}

fn Tracker.finish_record(edit self, index: Size, read: Span, edit buffers: Buffers) {
  proved require index < @streams.size and read.is_cut_by(@shift) and @is_sound(buffers)
  proved require @streams[index].fit(read) is :rest
  claim @is_sound(buffers) and has_no_new_pins(buffers, old buffers)
  claim @streams.size == old @streams.size and @has_only_advanced_to(read, old self)
  claim is_fair_step((old @streams)[index], read, @streams[index].window().size)

  proof one_holds(@streams, buffers, index)
  @streams[index].take_rest(read, @now, edit buffers)
  @note_advance(index, edit buffers)
}

fn Tracker.note_advance(edit self, index: Size, edit buffers: Buffers) {
  proved require index < @streams.size and hold_their_guesses(@streams, buffers)
  proved require @streams[index].has_just_advanced(@now)
  proved require every other in 0..@streams.size { other == index or @is_up_to_date(other) }
  claim @is_sound_until_now(buffers)

  @note_arrival(index, edit buffers)
  @reindex(index)
  @set_alarm(index)
}

// Finds the stream that the read fits most strongly. Of several, the one that advanced last wins.
// Otherwise a stream that has stopped, or one with a multiple of the true stride, would take reads
// from the stream that they belong to.
fn Tracker.best_fit(self, read: Span) -> (Size, Fit) {
  proved require read.is_cut_by(@shift) and every index in 0..@streams.size { @is_indexed(index) }
  claim result.1 is :unrelated
    or (result.0 < @streams.size and result.1 == @streams[result.0].fit(read))
  claim every index in 0..@streams.size {
    if @gives_to(index, read) { result.0 == index and @is_step(result.1, read) }
  }

  prove every index, stream in @streams {
    if stream.fit(read) is not :unrelated {
      @reaches.overlaps(index, read.first_block, read.last_block)
    }
  } by {
    fits_only_in_reach(stream, read)
  }

  may_be_column = @rows.may_be_column(read.start)
  var best: (Size, Fit) = (0, :unrelated), best_rank = (0, -1)
  var near = @reaches.overlapping(read.first_block, read.last_block)
  while near.next() is some(index) {
    invariant every slot: Size {
      if near.has(slot) { slot < @streams.size }
    }

    invariant if best.1 is :unrelated {
      best_rank == (0, -1)
    } else {
      best.0 < @streams.size
        and best.1 == @streams[best.0].fit(read)
        and best_rank
          == (
            @streams[best.0].course.strength_of(best.1, may_be_column),
            Int(@streams[best.0].advanced_at),
          )
    }

    invariant every other, rival in @streams {
      near.has(other)
        or rival.fit(read) is :unrelated
        or (best.1 is not :unrelated and not @outranks(rival, @streams[best.0], read))
    }

    decreases near.work_left()

    fit = @streams[index].fit(read)
    if fit is :unrelated { continue }
    rank =
      (@streams[index].course.strength_of(fit, may_be_column), Int(@streams[index].advanced_at))
    if rank > best_rank { (best, best_rank) = ((index, fit), rank) }
  }

  best
}

// Returns false if it may be chance, or there is no place for it.
fn Tracker.start_stream(edit self, sighting: Sighting, read: Span, edit buffers: Buffers) -> Bool {
  proved require read.is_cut_by(@shift) and @is_sound_until_now(buffers)
  claim @is_sound_until_now(buffers) and has_no_new_pins(buffers, old buffers)
  claim @streams.size >= old @streams.size and @has_only_advanced_to(read, old self)

  // Among scattered reads, three in evenly spaced blocks are common. And guesses in blocks don't
  // save a read that runs over from waiting, so it's given time to turn out to be a table's column.
  steps_needed = if read.runs_over() { 2 * @max_streams } else { 1 }
  if sighting.pattern is :paged(_) and sighting.steps < steps_needed { return false }

  has_passed = sighting.steps >= trial_steps
  is_trusted = has_passed or not @doubt.is_wary()
  window = if is_trusted { Window.new(@max_window) } else { Window.shut(@max_window) }
  stream = Stream.new(sighting, read, @now, window, @shift)
  var index = @streams.size
  if index < @max_streams {
    @streams.push(stream)
  } else {
    index = @place_to_take(has_passed) else return false
    if @streams[index].window().size > 0 {
      index = @stream_before(read, sighting.pattern) else index
    }

    proof one_holds(@streams, buffers, index)
    note_leaving(@streams[index], edit buffers)
    @streams[index].keep_guesses(0, edit buffers)
    proof one_let_go(old @streams, old buffers, index, stream, buffers)
    @streams[index] = stream
  }

  @note_advance(index, edit buffers)
  true
}

// Finds the stream that has been still the longest, among those that a new one may replace. One
// that's advancing keeps its place, or too many streams would push each other out before any paid
// off. But if it's still on trial, it gives way to one that has passed.
fn Tracker.place_to_take(self, has_passed: Bool) -> Size? {
  claim if result is some(index) { index < @streams.size }

  var found: Size? = none, longest = -1
  for index, stream in @streams {
    still_for = @now - stream.advanced_at
    gives_way = still_for > @history.capacity or (has_passed and stream.course.is_on_trial())
    if gives_way and still_for > longest { (found, longest) = (index, still_for) }
  }

  found
}

// Finds a stream that seems to have changed to this pattern, and come to this read. Its place is
// taken before that of one that may only be slow.
fn Tracker.stream_before(self, read: Span, pattern: Pattern) -> Size? {
  claim if result is some(index) { index < @streams.size }

  @streams.find_where(
    stream => stream.course.is_established()
      and @shorter_steps_from(stream, read)?.pattern == pattern
  )
}
