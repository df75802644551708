// Shares out the buffers among the streams: which gets the next guesses and how many, and which
// gives one up when there are too few.

part of tracker

internal spec fn Tracker.wants_guess(self, index: Int) -> Bool {
  0 <= index < @streams.size and @streams[index].guesses.want_more(@blocks_in_file)
}

spec fn Tracker.asks_for_guess(self, index: Int) -> Bool {
  @wants_guess(index) and not @streams[index].guesses.is_holding_back
}

spec fn Tracker.goes_without(self, stream: Stream) -> Bool {
  stream.lead() == 0 and stream.guesses.want_more(@blocks_in_file)
}

spec fn Tracker.any_goes_without(self) -> Bool {
  any stream in @streams { @goes_without(stream) }
}

// Whether no stream that's past its trial goes without while a stiller one has several guesses.
internal spec fn Tracker.starves_none(self) -> Bool {
  every stream in @streams {
    if stream.course.steps >= 3 and @goes_without(stream) {
      every other in @streams { other.advanced_at >= stream.advanced_at or other.lead() < 2 }
    }
  }
}

// Whether the next request may be this stream's. None gets a second while another has no guess.
internal spec fn Tracker.is_next(self, index: Int) -> Bool {
  @asks_for_guess(index) and (@streams[index].lead() == 0 or not @any_goes_without())
}

// A limit on how many more guesses can be made, held back or given up, until a stream advances.
// While any goes without, a stream either gets its first guesses or gives up a spare. After that,
// windows only fill.
internal spec fn Tracker.changes_left(self) -> Int {
  claim result >= 0

  if @any_goes_without() { changes_to_share(@streams) } else { room_in(@streams) }
}

inline fn Tracker.rank_need(edit self, index: Size) {
  proved require index < @streams.size
  claim @needs.has_score(index) == @asks_for_guess(index)
  claim @needs.has_zero(index) == @goes_without(@streams[index])
  claim every other: Size {
    other == index
      or (@needs.has_score(other) == (old @needs).has_score(other)
        and @needs.has_zero(other) == (old @needs).has_zero(other))
  }

  stream = @streams[index]
  is_asking = stream.guesses.want_more(@blocks_in_file) and not stream.guesses.is_holding_back
  @needs.set(index, if is_asking { stream.lead() } else { none })
}

// Of the streams that ask for a guess, finds the one with the fewest, which will run out soonest.
internal fn Tracker.neediest(self) -> Size? {
  claim if every index in 0..@streams.size { @is_indexed(index) } {
    if result is some(index) {
      @is_next(index)
    } else {
      every index in 0..@streams.size { not @asks_for_guess(index) }
    }
  }

  @needs.winner()
}

// The stream gets no more guesses until it advances, is late or gives one up. Its share is kept for
// it.
internal fn Tracker.hold_back(edit self, index: Size, _buffers: Buffers) {
  proved require @is_sound(_buffers) and @is_next(index)
  proved require @streams[index].window().size <= 2 * @streams[index].lead()
  claim @is_sound(_buffers) and @windows() == (old self).windows()
  claim @changes_left() < (old self).changes_left()

  @streams[index].hold_back()
  @rank_need(index)
}

// How many more guesses a stream may have now, up to `most`. They have to fit its window, and be
// among those that it would get if the free buffers went one by one to the stream with the fewest.
internal fn Tracker.share_of(self, index: Size, most: Size, free: Size) -> Size {
  proved require @wants_guess(index)
  claim result <= min(most, free)
  claim if @streams[index].lead() == 0 and most > 0 and free > 0 { result > 0 }
  claim @streams[index].lead() + result <= @streams[index].window().size

  var low = 0, high = min(min(most, free), @streams[index].window().size - @streams[index].lead())
  if @leaves_enough(index, high, free) { return high }
  while high - low > 1 {
    middle = low + (high - low) / 2
    if @leaves_enough(index, middle, free) { low = middle } else { high = middle }
  }

  low
}

// Whether a stream could take this many buffers, and leave enough for each of the others to come
// within one guess of it, or to fill its window. A tie goes to the first, as it does in `neediest`,
// but a stream with no guess may always have one.
fn Tracker.leaves_enough(self, index: Size, count: Size, free: Size) -> Bool {
  proved require index < @streams.size
  claim if @streams[index].lead() + count <= 1 { result }

  lead = @streams[index].lead() + count
  if lead <= 1 { return true }

  var left = free - count
  for other, stream in @streams {
    if other == index or not stream.guesses.want_more(@blocks_in_file) { continue }
    left -= max(min(lead - Int(other > index), stream.window().size) - stream.lead(), 0)
    if left < 0 { return false }
  }

  true
}

// Gives a stream the blocks of a request that has just been sent for it, nearest first.
internal fn Tracker.add_guesses(edit self, index: Size, blocks: Blocks, edit buffers: Buffers) {
  proved require @is_sound(buffers)
    and @is_next(index)
    and blocks.has(@streams[index].guesses.next_block)
  proved require @streams[index].lead() + blocks.size() <= @streams[index].window().size
  proved require every block in blocks.first..blocks.end { is_loading(buffers.views, block) }
  claim @is_sound(buffers) and @windows() == (old self).windows()
  claim @changes_left() < (old self).changes_left()
  claim buffers.spare_count == (old buffers).spare_count

  while @streams[index].guesses.want_more(@blocks_in_file)
      and blocks.has(@streams[index].guesses.next_block) {
    invariant buffers.spare_count == (old buffers).spare_count
    invariant identical(@streams, old @streams)
      or @streams[index].lead() > (old @streams)[index].lead()
    decreases @streams[index].window().size - @streams[index].lead()

    @add_guess(index, buffers.find(@streams[index].guesses.next_block) else never, edit buffers)
  }

  proof guessing_ends(old self, self, index)
}

internal fn Tracker.add_guess(edit self, index: Size, buffer: Size, edit buffers: Buffers) {
  proved require @is_sound(buffers) and @wants_guess(index)
  proved require buffer < buffers.views.size
    and buffers.views[buffer].has(@streams[index].guesses.next_block)
  claim @is_sound(buffers) and @windows() == (old self).windows()
  claim @has_only_guessed_for(index, old self)
  claim @streams[index].lead() == (old @streams)[index].lead() + 1
  claim if (old self).is_next(index) { @changes_left() < (old self).changes_left() } by {
    guessing_ends(old self, self, index)
  }

  claim buffers.spare_count == (old buffers).spare_count - Int((old buffers).is_spare(buffer))

  proof pins_are_few(@streams, buffers, buffer)
  @may_have_spare_guess |= @streams[index].lead() > 0
  @reaches.extend(index, to: @streams[index].guesses.next_block)
  @streams[index].add_guess(buffer, edit buffers)
  @rank_need(index)
}

// For each stream whose window is open, latest first, the blocks that the caller may be partway
// through. If they'd take all of the spare buffers, it's only the one where its last step ended.
// It also returns how many buffers that leaves.
internal fn Tracker.blocks_in_use(self, spare: Size) -> (List<Blocks>, Size) {
  var open = List<(Int, Size)>()
  for index, stream in @streams {
    if stream.window().size > 0 { open.push((@now - stream.advanced_at, index)) }
  }

  open.sort()
  var in_use = List<Blocks>(), left = spare
  for (_, index) in open {
    stream = @streams[index]
    all = stream.records.blocks_in_use(stream.course, @blocks_in_file)
    block = stream.course.far_block()
    kept = if 0 < all.size() < left { all } else { Blocks { first: block, end: block + 1 } }
    in_use.push(kept)
    left = max(left - kept.size(), 0)
  }

  (in_use, left)
}

// Frees a buffer, by letting go of the furthest guess of the stream that has the most.
internal fn Tracker.drop_guess(edit self, edit buffers: Buffers) {
  proved require @is_sound(buffers)
  claim @is_sound(buffers)
    and has_no_new_pins(buffers, old buffers)
    and @windows() == (old self).windows()

  index = @streams.find_max_by(stream => stream.lead()) else return
  if @streams[index].lead() > 0 { @drop_furthest(index, edit buffers) }
}

// Whether any stream wants a guess and has none, while another may have one to spare.
internal inline fn Tracker.may_be_starving(self) -> Bool {
  proved require every index in 0..@streams.size { @is_indexed(index) }
  claim result or @starves_none()

  @may_have_spare_guess and @neediest() is some(index) and @streams[index].lead() == 0
}

// If a stream is starved, then of those that can spare it a guess, the one with the most lets go of
// its furthest. Returns the stream that it did that for.
internal fn Tracker.give_way(edit self, edit buffers: Buffers) -> Size? {
  proved require @is_sound(buffers)
  claim @is_sound(buffers)
    and has_no_new_pins(buffers, old buffers)
    and @windows() == (old self).windows()
  claim if result is some(starved) {
    @is_next(starved)
      and @streams[starved].lead() == 0
      and @changes_left() < (old self).changes_left()
  } else {
    identical(@streams, old @streams) and identical(buffers, old buffers) and @starves_none()
  }

  // Any stream that would give way to another starved one would give way to this.
  starved = try @streams.find_max_by(stream => (@is_starved(stream), stream.advanced_at))
  advanced_at = @streams[starved].advanced_at
  giver = try @streams.find_max_by(stream => (stream.advanced_at < advanced_at, stream.lead()))
  if not (@is_starved(@streams[starved]) and @streams[giver].can_spare_for(@streams[starved])) {
    @may_have_spare_guess = @streams.any(stream => stream.lead() >= 2)
    return none
  }

  @drop_furthest(giver, edit buffers)
  prove @goes_without(@streams[starved]) and (old self).goes_without((old @streams)[starved])

  // The giver is nearer to having just one guess, which is why giving way ends.
  proof one_less_to_share(old @streams, giver, @streams[giver])
  starved
}

// Whether it has passed its trial, and wants a guess but has none.
fn Tracker.is_starved(self, stream: Stream) -> Bool {
  stream.lead() == 0
    and not stream.course.is_on_trial()
    and stream.guesses.want_more(@blocks_in_file)
}

fn Tracker.drop_furthest(edit self, index: Size, edit buffers: Buffers) {
  proved require @is_sound(buffers) and index < @streams.size and @streams[index].lead() > 0
  claim @is_sound(buffers)
    and has_no_new_pins(buffers, old buffers)
    and @windows() == (old self).windows()
  claim identical(@streams, (old @streams).with_item_at(index, @streams[index]))
  claim @streams[index].lead() == (old @streams)[index].lead() - 1
  claim @streams[index].window() == (old @streams)[index].window()

  proof one_holds(@streams, buffers, index)
  edit stream = @streams[index]
  stream.keep_guesses(stream.lead() - 1, edit buffers)
  @reindex(index)
}
