// Notices the streams that stay still: one that's late has its window halved, and one that stops
// during its trial was a false start. An alarm saves looking at every stream after every move.

part of tracker

const never_due = Int.max_value()

// However a stream got there, staying still for longer than the patience halves the most that its
// window can be, again and again.
internal proof fn still_streams_shrink(
  tracker: Tracker,
  buffers: Buffers,
  index: Size,
  times: Size,
) {
  require tracker.is_sound(buffers) and index < tracker.streams.size
  require tracker.now - tracker.streams[index].advanced_at >= times * (tracker.patience + 1)
  claim tracker.streams[index].window().size << times <= tracker.max_window
}

// When a stream will be late if it stays still. A shut window has nothing left to lose.
fn Tracker.late_at(self, stream: Stream) -> Int {
  if stream.window().size > 0 { stream.judged_at + @patience + 1 } else { never_due }
}

// When a stream that stays still is taken to have stopped during its trial.
fn Tracker.false_start_at(self, stream: Stream) -> Int {
  if stream.course.is_on_trial() { stream.advanced_at + @history.capacity } else { never_due }
}

// This only brings the alarm forward. One that goes off early costs just a look at each stream.
fn Tracker.set_alarm(edit self, index: Size) {
  proved require index < @streams.size
  claim @alarm <= min(old @alarm, @late_at(@streams[index]))

  @alarm = min(@alarm, @late_at(@streams[index]))
  false_start_at = @false_start_at(@streams[index])
  if false_start_at > @now { @alarm = min(@alarm, false_start_at) }
}

fn Tracker.age_streams(edit self, edit buffers: Buffers) {
  proved require @is_sound_until_now(buffers)
  claim @is_sound(buffers)
    and has_no_new_pins(buffers, old buffers)
    and @streams.size == old @streams.size

  claim every index, was in old @streams {
    @streams[index].course.last == was.course.last
      and @streams[index].advanced_at == was.advanced_at
  }

  // Each stream that's late is halved, and no other.
  claim every index, was in old @streams {
    window = @streams[index].window().size
    if @now - was.judged_at > @patience {
      window <= was.window().size / 2
    } else {
      window == was.window().size
    }
  }

  @alarm = never_due
  for index in 0..@streams.size {
    invariant every other in 0..@streams.size { @is_indexed(other) }
    invariant every other in index..@streams.size {
      identical(@streams[other], (old @streams)[other])
    }

    // The streams so far are no longer late, and the alarm is set for when each next could be.
    invariant every other in 0..index { @is_timed(other) and @now < @late_at(@streams[other]) }

    prove (old self).is_timed(index)
    if @now >= @late_at(@streams[index]) { @expire(index, edit buffers) }
    if @now == @false_start_at(@streams[index]) { @doubt.note_false_start() }
    @set_alarm(index)
  }
}

inline fn Tracker.expire(edit self, index: Size, edit buffers: Buffers) {
  proved require index < @streams.size and hold_their_guesses(@streams, buffers)
  proved require @now == @late_at(@streams[index]) and @has_shrunk(@streams[index])
  claim @differs_only_at(old self, index) and @is_indexed(index) and @has_shrunk(@streams[index])
  claim hold_their_guesses(@streams, buffers) and has_no_new_pins(buffers, old buffers)
  claim @streams[index].judged_at == @now
    and @streams[index].course.last == (old @streams)[index].course.last
  claim @streams[index].advanced_at == (old @streams)[index].advanced_at
  claim @streams[index].window().size <= (old @streams)[index].window().size / 2

  @streams[index].expire(@now, edit buffers)
  proof halving(
    (old @streams)[index].window().size,
    @streams[index].window().size,
    (old @streams)[index].lateness.times,
  )
  @reindex(index)
}
