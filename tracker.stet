// Sorts reads into streams, and chooses the stream to guess for next.
import ./buffers { Buffers }
import ./disk { Positive }
import ./history { History, Sighting, Tick }
import ./pattern { Fit, Pattern }
import ./ranges { Ranges }
import ./span { Shift, Span }
import ./stream { Stream }
import ./tournament { Tournament }
import ./window { Window }

// Spotting a stream takes its previous read, so this leaves room for reads that belong to none.
const history_per_stream = 4

// A stream that stops before this many steps was a false start.
const trial_steps = 3

// A short stream is over before its own window can shrink, so the tracker learns from them as a
// group. False starts raise its doubt, and streams that pass their trial lower it. From wary_doubt
// up, a new stream gets no guesses until it has passed.
const wary_doubt = 2
const max_doubt = 3

const never_due = Int.max_value()

// What a read showed: no movement, a move that no stream took, or a stream's first or next step.
internal type Outcome = stayed | strayed | stepped

internal type Tracker {
  internal readonly streams: List<Stream> = [],
  max_streams: Positive,
  max_window: Size,
  shift: Shift,
  blocks_in_file: Size,
  history: History,

  // Two indexes of the streams, which `reindex` keeps up: the blocks where a read could fit each,
  // and the lead of each that wants a guess.
  reaches: Ranges = Ranges.new(),
  needs: Tournament,

  // No stream is late, or turns out to be a false start, before this tick.
  alarm: Int = never_due,

  // How many ticks a stream may leave its guesses unused before its window is halved.
  patience: Size,
  internal readonly now: Tick = 0,
  doubt: Size = 0,
}

internal fn Tracker.new(
  max_streams: Positive,
  max_window: Size,
  patience: Size,
  shift: Shift,
  blocks_in_file: Size,
) -> Tracker {
  history = History.new(history_per_stream * max_streams)
  Tracker {
    max_streams,
    max_window,
    shift,
    blocks_in_file,

    // Every stream has to get its turn before any is called late.
    patience: max(patience, history.capacity),
    history,
    needs: Tournament.new(max_streams),
  }
}

// If the read stayed, nothing has changed. If it stepped, any read inside one of its blocks will
// stay, until the tracker ends that block's quiet.
internal fn Tracker.observe(edit self, read: Span, edit buffers: Buffers) -> Outcome {
  (index, fit) = @best_fit(read)
  if fit is :same_place or (fit is :unrelated and @history.is_repeat(read, @now)) { return :stayed }

  @now += 1
  var has_stepped = true
  if fit is :unrelated {
    sighting = @history.spot(read)
    has_stepped = sighting is some(seen) and @start_stream(seen, read, edit buffers)
    @history.remember(read, @now, sighting)
  } else {
    @follow(index, read, edit buffers)
  }

  if @now >= @alarm { @age_streams(edit buffers) }
  if has_stepped { :stepped } else { :strayed }
}

fn Tracker.age_streams(edit self, edit buffers: Buffers) {
  @alarm = never_due
  for index in 0..@streams.size {
    if @now >= @late_at(@streams[index]) {
      @streams[index].expire(@now, edit buffers)
      @reindex(index)
    }

    if @now == @false_start_at(@streams[index]) and @doubt < max_doubt { @doubt += 1 }
    @set_alarm(index)
  }
}

// When a stream will be late if it stays still. A shut window has nothing left to lose.
fn Tracker.late_at(self, stream: Stream) -> Int {
  if stream.window.size > 0 { stream.judged_at + @patience + 1 } else { never_due }
}

// When a stream that stays still is taken to have stopped during its trial.
fn Tracker.false_start_at(self, stream: Stream) -> Int {
  if stream.steps < trial_steps { stream.moved_at + @history.capacity } else { never_due }
}

// This only brings the alarm forward. One that goes off early costs just a look at each stream.
fn Tracker.set_alarm(edit self, index: Size) {
  @alarm = min(@alarm, @late_at(@streams[index]))
  false_start_at = @false_start_at(@streams[index])
  if false_start_at > @now { @alarm = min(@alarm, false_start_at) }
}

// Has to follow every change to a stream, apart from a new guess, for which add_guess does less.
fn Tracker.reindex(edit self, index: Size) {
  (low, high) = @streams[index].reach()
  @reaches.set(index, low, high)
  @rank_need(index)
}

inline fn Tracker.rank_need(edit self, index: Size) {
  stream = @streams[index]
  @needs.set(index, if stream.wants_guess(@blocks_in_file) { stream.lead() } else { none })
}

fn Tracker.follow(edit self, index: Size, read: Span, edit buffers: Buffers) {
  edit stream = @streams[index]

  // The window is shut, but a guess made at the last step would have been used in time.
  deserves_window = stream.window.size == 0 and @now - stream.moved_at <= @patience
  stream.leave_blocks(edit buffers)
  stream.advance(read, @now, edit buffers)
  if deserves_window and stream.steps >= trial_steps { stream.reopen() }
  if stream.steps == trial_steps and @doubt > 0 { @doubt -= 1 }

  // A young stream may have been misjudged. It could be the first reads of several evenly spaced
  // streams, or of a short stride.
  if stream.steps < @max_streams { @history.remember(read, @now) }
  @note_step(index, edit buffers)
}

fn Tracker.note_step(edit self, index: Size, edit buffers: Buffers) {
  // This stream moved last, so it would win a read there from a stream that's staying in the block.
  buffers.end_quiet(@streams[index].step_block())
  @reindex(index)
  @set_alarm(index)
}

// Finds a stream that the read stays in or is the next step of, or else one that it skips along.
// Of several, the one that moved last wins. Otherwise a stream that has stopped, or one with a
// multiple of the true stride, would take reads from the stream that they belong to.
fn Tracker.best_fit(self, read: Span) -> (Size, Fit) {
  var best: (Size, Fit) = (0, :unrelated), best_rank = (false, -1)
  for index in @reaches.overlapping(read.first_block, read.last_block) {
    fit = @streams[index].fit(read)
    if fit is :unrelated { continue }
    rank = (fit is not :further, Int(@streams[index].moved_at))
    if rank > best_rank { (best, best_rank) = ((index, fit), rank) }
  }

  best
}

// Returns false if there is no place for it.
fn Tracker.start_stream(edit self, sighting: Sighting, read: Span, edit buffers: Buffers) -> Bool {
  has_passed = sighting.steps >= trial_steps
  is_trusted = has_passed or @doubt < wary_doubt
  window = if is_trusted { Window.new(@max_window) } else { Window.shut(@max_window) }
  stream = Stream.new(sighting, read, @now, window, @shift)
  var index = @streams.size
  if index < @max_streams {
    @streams.push(stream)
  } else {
    index = @place_to_take(has_passed) else return false
    @streams[index].leave_blocks(edit buffers)
    @streams[index].keep_guesses(0, edit buffers)
    @streams[index] = stream
  }

  @note_step(index, edit buffers)
  true
}

// Finds the stream that has been still the longest, among those that a new one may replace. One
// that's moving keeps its place, or too many streams would push each other out before any paid off.
// But if it's still on trial, it gives way to one that has passed.
fn Tracker.place_to_take(self, has_passed: Bool) -> Size? {
  var found: Size? = none, longest = -1
  for index, stream in @streams {
    still_for = @now - stream.moved_at
    gives_way = still_for > @history.capacity or (has_passed and stream.steps < trial_steps)
    if gives_way and still_for > longest { (found, longest) = (index, still_for) }
  }

  found
}

// Of the streams that want a guess, finds the one with the fewest, which will run out soonest.
internal fn Tracker.neediest(self) -> Size? { @needs.winner() }

internal fn Tracker.add_guess(edit self, index: Size, buffer: Size, edit buffers: Buffers) {
  @reaches.extend(index, to: @streams[index].next_block)
  @streams[index].add_guess(buffer, edit buffers)
  @rank_need(index)
}

// Frees a buffer, by letting go of the furthest guess of the stream that has the most.
internal fn Tracker.drop_guess(edit self, edit buffers: Buffers) {
  index = @streams.find_max_by(stream => stream.lead()) else return
  edit stream = @streams[index]
  if stream.lead() > 0 { stream.keep_guesses(stream.lead() - 1, edit buffers) }
  @reindex(index)
}
