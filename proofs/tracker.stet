// What the tracker keeps true of each stream, and the lemmas about their holds on the buffers.

part of tracker

// Whether the two indexes say where a read could fit the stream, and whether it asks for a guess.
spec fn Tracker.is_indexed(self, index: Int) -> Bool {
  0 <= index < @streams.size
    and @reaches.low_of(index) <= @streams[index].reach().0
    and @reaches.high_of(index) >= @streams[index].reach().1
    and @needs.has_score(index) == @asks_for_guess(index)
    and @needs.has_zero(index) == @goes_without(@streams[index])
}

// Whether the alarm will go off by the time that the stream is late, as it has each time so far.
spec fn Tracker.is_timed(self, index: Int) -> Bool {
  0 <= index < @streams.size
    and @alarm <= @late_at(@streams[index])
    and @has_shrunk(@streams[index])
}

spec fn Tracker.has_shrunk(self, stream: Stream) -> Bool {
  times = stream.lateness.times
  stream.window().size == 0
    or (times >= 0
      and stream.judged_at - stream.advanced_at <= times * (@patience + 1)
      and stream.window().size << times <= @max_window)
}

spec fn Tracker.is_up_to_date(self, index: Int) -> Bool {
  @is_indexed(index) and @is_timed(index) and @now <= @late_at(@streams[index])
}

// Like is_sound, except that a stream may have become late at this very move.
spec fn Tracker.is_sound_until_now(self, buffers: Buffers) -> Bool {
  hold_their_guesses(@streams, buffers)
    and every index in 0..@streams.size { @is_up_to_date(index) }
}

spec fn Tracker.differs_only_at(self, before: Tracker, index: Int) -> Bool {
  @streams.size == before.streams.size and every other in 0..@streams.size {
    other == index
      or (identical(@streams[other], before.streams[other])
        and @is_indexed(other) == before.is_indexed(other))
  }
}

// Whether every guess has a buffer with its block, and the buffers' pins are just those guesses.
internal spec fn hold_their_guesses(streams: [Stream], buffers: Buffers) -> Bool {
  (every stream in streams {
    stream.is_settled() and stream.guesses.have_their_blocks(buffers)
  })
    and every id, count in buffers.pins {
      count == streams.sum(stream => stream.guesses.holds_on(id))
        and every stream in streams { stream.guesses.holds_on(id) <= 1 }
    }
}

proof fn one_holds(streams: [Stream], buffers: Buffers, index: Size) {
  require hold_their_guesses(streams, buffers) and index < streams.size
  claim streams[index].guesses.hold_their_buffers(buffers) and streams[index].is_settled()
}

proof fn one_let_go(
  streams: [Stream],
  before: Buffers,
  index: Size,
  stream: Stream,
  buffers: Buffers,
) {
  require hold_their_guesses(streams, before)
    and index < streams.size
    and buffers.views == before.views
  require stream.is_settled()
    and stream.guesses.have_let_go(buffers, streams[index].guesses, before)
  claim hold_their_guesses(streams.with_item_at(index, stream), buffers)
  claim has_no_new_pins(buffers, before)
}

proof fn pins_are_few(streams: [Stream], buffers: Buffers, id: Size) {
  require hold_their_guesses(streams, buffers) and id < buffers.pins.size
  claim buffers.pins[id] <= streams.size
}

proof fn halving(size: Int, half: Int, times: Int) {
  require times >= 0 and size >= 0 and 0 <= half <= size / 2
  claim half << (times + 1) <= size << times
}

// A spare buffer is no stream's guess, so giving it another block takes nothing from them.
internal proof fn only_spare_changed(
  streams: [Stream],
  before: Buffers,
  buffers: Buffers,
  id: Size,
) {
  require hold_their_guesses(streams, before)
    and before.is_spare(id)
    and buffers.pins == before.pins
  require every other in 0..before.views.size {
    other == id or buffers.views[other] == before.views[other]
  }

  claim hold_their_guesses(streams, buffers)

  prove every stream in streams { stream.guesses.holds_on(id) == 0 }
}

// How many more guesses the windows have room for, and how many streams could yet hold back.
spec fn room_in(streams: [Stream]) -> Int {
  claim result >= 0

  streams.sum(
    stream => max(stream.window().size - stream.lead(), 0) + Int(not stream.guesses.is_holding_back)
  )
}

// Enough changes for each stream to get its first guesses, give up all but one, and fill its
// window.
spec fn changes_to_share(streams: [Stream]) -> Int {
  claim result >= room_in(streams)

  streams.sum(
    stream => stream.window().size
      + if stream.lead() > 0 { stream.lead() } else { stream.window().size + 2 }
  )
}

// Whether the streams are as they were, except that this one may have more guesses.
spec fn Tracker.has_only_guessed_for(self, index: Int, before: Tracker) -> Bool {
  0 <= index < @streams.size
    and @streams.size == before.streams.size
    and @blocks_in_file == before.blocks_in_file
    and identical(@streams, before.streams.with_item_at(index, @streams[index]))
    and @streams[index].window() == before.streams[index].window()
    and @streams[index].guesses.is_holding_back == before.streams[index].guesses.is_holding_back
    and before.streams[index].lead() <= @streams[index].lead() <= @streams[index].window().size
}

proof fn guessing_ends(before: Tracker, tracker: Tracker, index: Size) {
  require before.is_next(index) and tracker.has_only_guessed_for(index, before)
  require tracker.streams[index].lead() > before.streams[index].lead()
  claim tracker.changes_left() < before.changes_left()
}

proof fn one_less_to_share(streams: [Stream], index: Size, stream: Stream) {
  require index < streams.size and stream.window() == streams[index].window()
  require stream.lead() >= 1 and stream.lead() == streams[index].lead() - 1
  claim changes_to_share(streams.with_item_at(index, stream)) < changes_to_share(streams)
}
