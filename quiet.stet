// Most small reads tell the tracker nothing, so they bypass it and go straight to a buffer. This is
// the whole of that shortcut. The buffers only store how long each block is quiet for.
//
// A read bypasses the tracker if all of these hold:
// - It lies in one block, and that block is quiet.
// - It doesn't start where a table's next read is due.
// - The watched stream, if there is one, wouldn't take it as a rest or as a record of its own.
//
// A block becomes quiet when a read that the tracker has seen is given its bytes. That lasts until
// the next move. But if the read was a step of one or two blocks, and no stream is watched, it
// lasts through any number of moves, so that streams that take turns each keep their shortcut.
//
// It has to end sooner whenever a read there could be news, which is when:
// - its buffer is given to another block, which Buffers.start_loading sees to
// - a stream whose last step was there takes another, or is replaced (note_leaving)
// - a stream advances, and could take a read there as its next step or as a rest (note_arrival)
//
// A stream is watched from when it advances until the next move, if a read inside its own blocks
// could be news to it. Of several, it's the first.

part of tracker

// If a read may bypass the tracker, this notes that its buffer was just used. It returns that
// buffer, and where in it the read starts.
internal inline fn Tracker.bypass(
  self,
  at: Size,
  size: Size,
  edit buffers: Buffers,
) -> (Size, Size)? {
  proved require size > 0 and at + size <= 1 << 56

  from = at & (buffers.block_size - 1)
  if from + size > buffers.block_size or @rows.may_be_column(at) { return none }
  if @watched is some(index) and is_news_to(@streams[index], Span.new(at, at + size, @shift)) {
    return none
  }

  (try buffers.touch_if_quiet(at >> @shift, @now), from)
}

fn is_news_to(stream: Stream, read: Span) -> Bool {
  stream.records.is_rest(stream.course, read) or stream.hides_record(read)
}

// The last move at which the blocks of a read that has just been observed are quiet.
internal fn Tracker.quiet_until(self, read: Span, outcome: Outcome) -> Int {
  lasts = outcome is :stepped and not read.is_long() and @watched is none
  if lasts { Int.max_value() } else { @now }
}

// Called at every move.
inline fn Tracker.stop_watching(edit self) { @watched = none }

// Called before a stream takes a step, or is replaced.
inline fn note_leaving(stream: Stream, edit buffers: Buffers) {
  end_quiet_at_last(stream.course, edit buffers)
}

// Called when a stream has started or advanced. As the latest to do that, it wins a read from any
// stream that's only staying in the block.
inline fn Tracker.note_arrival(edit self, index: Size, edit buffers: Buffers) {
  proved require index < @streams.size

  stream = @streams[index]
  buffers.end_quiet(stream.course.step_block())
  if stream.records.may_share_blocks(stream.course) {
    end_quiet_at_last(stream.course, edit buffers)
    if @watched is none { @watched = index }
  } else if stream.course.pattern is :backward {
    // It takes a rest only in a block beyond its header's, so it needn't be watched. But that block
    // is above the header and its step block is below, whereas for a forward stream they're one.
    end_quiet_at_last(stream.course, edit buffers)
  }
}

// That's the blocks of a stream's last step, and the one where a rest would start.
fn end_quiet_at_last(course: Course, edit buffers: Buffers) {
  for block in course.last.first_block..=course.last.end >> course.shift {
    buffers.end_quiet(block)
  }
}
