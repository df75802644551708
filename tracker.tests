// Has a tracker watch reads of single bytes, from blocks of 4. Every block keeps its buffer.
fn after_reading(starts: [Int], max_streams: Positive = 8) -> Tracker {
  var tracker =
    Tracker.new(max_streams, max_window: 8, patience: 100, shift: 2, blocks_in_file: 10_000)
  var buffers = Buffers.new(starts.size, 4, blocks_in_file: 10_000)
  for start in starts {
    _ = tracker.observe(Span.new(start, start + 1, 2), edit buffers)
    if buffers.find(start / 4) is none { _ = buffers.start_loading(start / 4) }
  }

  tracker
}

// The reads of streams that take turns. Each is given by its first position and its jump.
fn in_turn(streams: [(Int, Int)], rounds: Size) -> List<Int> {
  List.filled_by(rounds, round => round).flat_map(round => streams.map(s => s.0 + round * s.1))
}

// The patterns of the streams that have taken a step in the last few moves.
fn advancing(tracker: Tracker, moves: Size) -> List<Pattern> {
  tracker.streams
    .filter(stream => stream.course.steps > 0 and tracker.now - stream.advanced_at < moves)
    .map(stream => stream.course.pattern)
}

test "interleaved streams are told apart" {
  tracker = after_reading(in_turn([(1000, 4), (9001, -4), (20_000, 37), (77_777, -101)], 4))
  expect advancing(tracker, 4) == [:forward, :backward, :strided(37), :strided(-101)]
}

test "evenly spaced streams each get their own pattern" {
  (jump, pattern) = each((4, Pattern.forward), (-4, Pattern.backward), (40, Pattern.strided(40)))
  count = each(2..=8)
  tracker = after_reading(in_turn(List.filled_by(count, i => (10_000 * (i + 1), jump)), 10))
  expect advancing(tracker, count) == List.filled(count, pattern)
}

test "reads that stay in a block are one move, and no stream" {
  tracker = after_reading([100, 101, 102, 103, 100])
  expect tracker.now == 1 and tracker.streams.is_empty()
}

test "with too many streams, those that have a place keep it" {
  tracker = after_reading(in_turn([(1000, 4), (9001, 4), (20_000, 4)], 50), max_streams: 2)
  expect tracker.streams.map(stream => stream.course.steps) == [48, 48]
}

test "a stream that has stopped gives up its place" {
  tracker = after_reading(in_turn([(1000, 4)], 10) + in_turn([(9000, -4)], 10), max_streams: 1)
  expect advancing(tracker, 1) == [:backward]
}

test "the stream with the fewest guesses gets the next" {
  var tracker = after_reading(in_turn([(1000, 4), (9001, -4)], 2))
  var buffers = Buffers.new(8, 4, blocks_in_file: 10_000), turns = List<Size>()
  while tracker.neediest() is some(index) {
    tracker.add_guess(
      index,
      buffers.start_loading(tracker.streams[index].guesses.next_block),
      edit buffers,
    )
    turns.push(index)
  }

  expect turns == [0, 1, 0, 1]
}
