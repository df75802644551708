// Does a reader's work: it serves reads from the buffers, and keeps the disk busy. Its methods call
// each other partway through a read, when what a Reader claims of itself doesn't hold.

part proofs/fetcher

import ./buffers { Buffers, View, counts_spare, is_loading }
import ./cache_hints { CacheHints, line_size }
import ./copying { copy_record }
import ./disk { Purpose, SimulatedDisk, Transfer }
import ./numbers { Positive, full_count, tally }
import ./readahead { BlockSize, Counts, Settings }
import ./reserve { Reserve }
import ./span { Blocks, Shift, Span }
import ./tracker { Tracker, only_spare_changed }

internal type Fetcher {
  block_size: BlockSize,
  shift: Shift,
  max_request: Positive,
  internal readonly buffers: Buffers,
  internal readonly tracker: Tracker,
  reserve: Reserve,
  cache_hints: CacheHints,

  // The blocks that the current read needs, and that haven't been sent to the disk yet.
  unsent: Deque<Size> = Deque(),
}
  claim @block_size == 1 << @shift and @buffers.block_size == @block_size
  claim @tracker.shift == @shift and @tracker.blocks_in_file == @buffers.block_limit

// What's true between reads: the buffers and the disk agree, and no block is being waited for.
internal spec fn Fetcher.is_at_rest(self, disk: SimulatedDisk, counts: Counts) -> Bool {
  @is_sound(disk, counts) and @blocks_lacked() == 0
}

// A stream may have to go without a guess until the disk has room.
internal spec fn Fetcher.starves_none(self, disk: SimulatedDisk) -> Bool {
  not disk.has_room() or @tracker.starves_none()
}

// Whether the stream that took a read, if any did, now has the window that it earned by it.
internal spec fn Fetcher.has_judged(self, before: Fetcher, at: Size, size: Size) -> Bool {
  require 0 < size and at + size <= 1 << 56

  before.tracker.is_fair(Span.new(at, at + size, @shift), @tracker.windows())
}

// In bytes.
internal spec fn Fetcher.largest_request(self) -> Int { @max_request * @block_size }

// Whether this byte of the file is in a buffer, or on its way to one.
internal spec fn Fetcher.has_byte(self, at: Int) -> Bool { @buffers.has_block(at >> @shift) }

// Whether each of the blocks has some of the bytes from `at` up to `end`.
internal spec fn Fetcher.is_within(self, blocks: Blocks, at: Int, end: Int) -> Bool {
  at >> @shift <= blocks.first and blocks.end - 1 <= (end - 1) >> @shift
}

internal spec fn has_guessed() -> Bool {
  any SimulatedDisk.send(_, purpose) returned _ { purpose is :guess }
}

internal fn Fetcher.new(disk: SimulatedDisk, settings: Settings) -> Fetcher {
  proved require disk.under_way().size == 0
  claim result.is_at_rest(disk, Counts {}) and result.starves_none(disk)
  claim result.tracker.max_window == settings.max_window
  claim result.largest_request() == settings.max_request * settings.block_size
  claim result.tracker.patience == max(settings.buffers.ceil_div(2), 4 * settings.max_streams)

  shift = settings.block_size.trailing_zeros()
  reserve = Reserve.new(settings.buffers)
  blocks = disk.contents.size.ceil_div(settings.block_size)
  Fetcher {
    block_size: settings.block_size,
    shift,
    max_request: settings.max_request,
    buffers: Buffers.new(settings.buffers, settings.block_size, blocks),

    // A guess is kept for as long as a block that has been read would be.
    tracker: Tracker.new(
      settings.max_streams,
      settings.max_window,
      patience: reserve.size,
      shift,
      blocks,
    ),
    reserve,
    cache_hints: CacheHints.new(settings.block_size),
  }
}

// Fills `into` from a part of the file that has at least one byte.
internal inline fn Fetcher.read(
  edit self,
  edit disk: SimulatedDisk,
  edit counts: Counts,
  at: Size,
  edit into: [u8],
) {
  proved require @is_at_rest(disk, counts) and 0 < into.size <= disk.contents.size - at
  claim @is_at_rest(disk, counts) and into == disk.contents[at..at + into.size]
  claim if (old self).starves_none(old disk) { @starves_none(disk) }
  claim if counts.bytes_used > old counts.bytes_used or @tracker.now != old @tracker.now {
    @has_judged(old self, at, into.size)
  }

  claim counts.tell_of_a_read(old counts, waited: disk.now - old disk.now)

  size = into.size
  if @tracker.bypass(at, size, edit @buffers) is some((id, from)) {
    prove at == (at >> @shift) * @block_size + from
    prove is_block(@buffers.stored[id], disk.contents, at >> @shift, @block_size)
    copy_record(edit into, @buffers.bytes(id, from, from + size))
    if size >= line_size { @buffers.hint_to_cache_after(id, from + size) }
  } else {
    @read_span(edit disk, edit counts, Span.new(at, at + size, @shift), edit into)
  }

  @hint_to_cache(disk)
}

// Sends guesses for a part of the file that has at least one byte. Returns how many of its bytes
// come before the first block that's still missing.
internal fn Fetcher.will_read(
  edit self,
  edit disk: SimulatedDisk,
  edit counts: Counts,
  at: Size,
  end: Size,
) -> Size {
  proved require @is_at_rest(disk, counts) and at < end <= disk.contents.size
  claim @is_at_rest(disk, counts) and disk.under_way().size >= (old disk).under_way().size
  claim result <= end - at and every byte in at..at + result { @has_byte(byte) }
  claim result == end - at or not @has_byte(at + result)

  span = Span.new(at, end, @shift)
  range = Blocks { first: span.first_block, end: span.last_block + 1 }

  // A range may be far larger than the buffers, so only what could be sent now is looked at.
  free = max(@buffers.spare_count - @reserve.size, 0)
  most = min(disk.room().saturating_mul(@max_request), free)

  // The range can't have the buffers of the blocks that a stream is partway through.
  (in_use, room) = @tracker.blocks_in_use(@buffers.spare_count)
  reach = @buffers.make_room_for(range, most, room)
  for blocks in reverse in_use { @buffers.touch_all(blocks) }
  @guess_missing(edit disk, edit counts, reach)
  (@buffers.first_absent(range) << @shift).clamp(at, end) - at
}

// Sends for the blocks that no buffer has, lowest first, for as long as a guess may be sent. No
// stream holds them, so their buffers are spare again once they arrive.
fn Fetcher.guess_missing(edit self, edit disk: SimulatedDisk, edit counts: Counts, range: Blocks) {
  proved require @is_at_rest(disk, counts) and range.first <= range.end <= @buffers.block_limit
  claim @is_at_rest(disk, counts) and disk.under_way().size >= (old disk).under_way().size
  claim before SimulatedDisk.send(_, purpose) { purpose is :guess }
  claim before SimulatedDisk.send(size: sent) { sent <= (old self).largest_request() }
  claim before SimulatedDisk.send(blocks: sent) {
    range.first <= sent.first and sent.end <= range.end
  }

  var next = range.first
  while @may_guess(disk) {
    invariant @is_at_rest(disk, counts) and range.first <= next <= range.end
    decreases range.end - next

    first = @buffers.first_absent(Blocks { first: next, end: range.end })
    if first == range.end { break }

    most = min(@max_request, @buffers.spare_count - @reserve.size)
    blocks = @buffers.absent_around(first, Blocks { first, end: min(first + most, range.end) })
    _ = @fetch(edit disk, edit counts, :guess, blocks)
    @buffers.mark_announced(blocks)
    next = blocks.end
  }
}

internal fn Fetcher.run_disk_until(
  edit self,
  edit disk: SimulatedDisk,
  edit counts: Counts,
  deadline: Duration,
) {
  proved require @is_at_rest(disk, counts) and deadline >= disk.now
  claim @is_at_rest(disk, counts) and disk.now == deadline
  claim if (old self).starves_none(old disk) { @starves_none(disk) }
  claim @tracker.windows() == (old @tracker).windows()

  while not disk.skip_to(deadline) {
    invariant @is_at_rest(disk, counts) and deadline >= disk.now and @unsent.size == 0
    decreases @work_left(disk)

    @receive(edit disk)
    @feed_streams(edit disk, edit counts)
  }
}

fn Fetcher.read_span(
  edit self,
  edit disk: SimulatedDisk,
  edit counts: Counts,
  span: Span,
  edit into: [u8],
) {
  proved require @is_at_rest(disk, counts) and span.is_cut_by(@shift)
  proved require span.end <= disk.contents.size and into.size == span.end - span.start
  claim @is_at_rest(disk, counts) and into == disk.contents[span.start..span.end]
  claim if (old self).starves_none(old disk) { @starves_none(disk) }
  claim (old @tracker).is_fair(span, @tracker.windows())
  claim counts.tell_of_a_read(old counts, waited: disk.now - old disk.now)

  @hint_to_cache(disk)
  outcome = @tracker.observe(span, edit @buffers)
  @hint_to_cache(disk)
  has_moved = outcome is not :stayed | :finished
  quiet_until = @tracker.quiet_until(span, outcome)
  used_before = counts.bytes_used

  missing = @gather(disk, edit counts, span, quiet_until, edit into)
  if has_moved { @reserve.age(@tracker.now) }
  if outcome is :stayed | :came_back and not @unsent.is_empty() {
    // A block was pushed out while the caller was still reading it, so guesses have to make room.
    @reserve.grow()
    @tracker.drop_guess(edit @buffers)
  }

  if missing > 0 {
    @wait_for(edit disk, edit counts, missing, span, quiet_until, edit into)
  } else if counts.bytes_used > used_before {
    counts.waits_avoided = tally(counts.waits_avoided)
  }

  if counts.bytes_used > used_before {
    @reserve.note_used_guesses((counts.bytes_used - used_before) >> @shift)
  }

  proof lacks_nothing(self)
  if missing > 0 or outcome is not :stayed { @feed_streams(edit disk, edit counts) }
}

// Copies what's here first, since fetching the rest may reuse its buffers. It queues the blocks
// that no buffer has, and returns how many the read has to wait for.
inline fn Fetcher.gather(
  edit self,
  disk: SimulatedDisk,
  edit counts: Counts,
  span: Span,
  quiet_until: Int,
  edit into: [u8],
) -> Size {
  proved require @is_at_rest(disk, counts) and span.is_cut_by(@shift)
  proved require span.end <= disk.contents.size and into.size == span.end - span.start
  claim @is_sound(disk, counts) and @has_copied(span, into, disk.contents)
  claim result == @blocks_lacked()

  prove span.last_block < @buffers.block_limit and span.last_block < 1 << 48
  var missing = 0
  for block in span.first_block..span.last_block + 1 {
    // Each block so far has been copied, or is counted among those that the read lacks.
    invariant @is_sound(disk, counts) and missing == @blocks_lacked() and 0 <= missing <= block
    invariant every other: Size {
      if @lacks(other) { span.first_block <= other < block }
    }

    invariant every i in 0..into.size {
      own = (span.start + i) >> @shift
      own >= block or into[i] == disk.contents[span.start + i] or @lacks(own)
    }

    match @buffers.find(block) {
      some(id) if @buffers.is_ready(id) =>
        @deliver(disk, edit counts, id, span, quiet_until, edit into)
      found => {
        missing += 1
        @wait_on(disk, block, found)
      }
    }
  }

  missing
}

// Notes that the read lacks a block, which is either loading in this buffer or has none.
inline fn Fetcher.wait_on(edit self, _disk: SimulatedDisk, block: Size, buffer: Size?) {
  proved require @agrees_with(_disk) and block < @buffers.block_limit
  proved require every other: Size {
    if @lacks(other) { other < block }
  }

  proved require if buffer is some(id) {
    id < @buffers.views.size and @buffers.views[id].has(block) and not @buffers.is_at(id, :ready)
  } else {
    not @buffers.has_block(block)
  }

  claim @agrees_with(_disk) and @blocks_lacked() == (old self).blocks_lacked() + 1
  claim every other: Size { @lacks(other) == (other == block or (old self).lacks(other)) }

  prove not @lacks(block)
  if buffer is some(id) { @buffers.mark_awaited(id) } else { @unsent.push_back(block) }
}

// Copies out each missing block as it arrives, in whatever order, which frees its buffer for the
// next.
fn Fetcher.wait_for(
  edit self,
  edit disk: SimulatedDisk,
  edit counts: Counts,
  missing: Size,
  span: Span,
  quiet_until: Int,
  edit into: [u8],
) {
  proved require @is_sound(disk, counts) and @has_copied(span, into, disk.contents)
  proved require missing == @blocks_lacked()
  claim @is_at_rest(disk, counts) and @has_copied(span, into, disk.contents)
  claim @tracker.windows() == (old @tracker).windows()
  claim counts.waits == tally(old counts.waits)
  claim before SimulatedDisk.send(_, purpose) { purpose is :guess or not has_guessed() }
  claim before SimulatedDisk.send(size: sent) { sent <= (old self).largest_request() }
  claim counts.time_waited == old counts.time_waited + (disk.now - old disk.now)

  began = disk.now
  var left = missing
  while left > 0 {
    invariant @is_sound(disk, counts) and @has_copied(span, into, disk.contents)
    invariant left == @blocks_lacked() and (@unsent.size == 0 or not has_guessed())
    decreases @work_left(disk)

    @feed_disk(edit disk, edit counts)
    left -= @receive_for(edit disk, edit counts, span, quiet_until, edit into)
  }

  // Others may have ended at the same instant, and the next read needn't wait for those.
  while not disk.skip_to(disk.now) {
    decreases disk.under_way().size

    @receive(edit disk)
  }

  proof lacks_nothing(self)
  counts.waits = tally(counts.waits)
  counts.time_waited += disk.now - began
}

// Waits for the next transfer, and stores and copies out all of it before anything else is sent.
// Returns how many of its blocks the read was waiting for.
fn Fetcher.receive_for(
  edit self,
  edit disk: SimulatedDisk,
  edit counts: Counts,
  span: Span,
  quiet_until: Int,
  edit into: [u8],
) -> Size {
  proved require @is_sound(disk, counts) and @has_copied(span, into, disk.contents)
  proved require disk.under_way().size > 0
  claim @is_sound(disk, counts) and @has_copied(span, into, disk.contents)
  claim @blocks_lacked() == (old self).blocks_lacked() - result
  claim disk.under_way().size == (old disk).under_way().size - 1

  transfer = disk.wait()
  var delivered = 0
  for block in transfer.blocks.first..transfer.blocks.end {
    invariant @agrees_apart_from(disk, Blocks { first: block, end: transfer.blocks.end })
    invariant @adds_up(counts) and @has_copied(span, into, disk.contents)

    // Each block that's delivered is one fewer that the read lacks.
    invariant @blocks_lacked() == (old self).blocks_lacked() - delivered and 0 <= delivered <= block

    if @store(disk, transfer, block) is some(id) {
      @deliver(disk, edit counts, id, span, quiet_until, edit into)
      delivered += 1
    }
  }

  delivered
}

// Copies the part of a read that's in one buffer to where it belongs in `into`.
fn Fetcher.deliver(
  edit self,
  disk: SimulatedDisk,
  edit counts: Counts,
  id: Size,
  span: Span,
  quiet_until: Int,
  edit into: [u8],
) {
  spec block = (old @buffers).views[id].block

  proved require @keeps_the_file(disk.contents) and @adds_up(counts)
  proved require @buffers.is_at(id, :ready) and span.is_cut_by(@shift)
  proved require span.end <= disk.contents.size and into.size == span.end - span.start
  proved require span.touches(block)
  claim @keeps_the_file(disk.contents) and @adds_up(counts)
  claim counts.bytes_used >= old counts.bytes_used
  claim every i in 0..into.size {
    into[i]
      == if (span.start + i) >> @shift == block {
        disk.contents[span.start + i]
      } else {
        (old into)[i]
      }
  }

  base = @buffers.block_in(id) << @shift
  prove is_block(@buffers.stored[id], disk.contents, block, @block_size)
  prove every i in 0..into.size {
    ((span.start + i) >> @shift == block) == (base <= span.start + i < base + @block_size)
  }

  from = max(span.start, base)
  to = min(span.end, base + @block_size)
  copy_record(
    edit into[from - span.start..to - span.start],
    @buffers.bytes(id, from - base, to - base),
  )
  counts.bytes_used += @buffers.mark_read(id, quiet_until)
  @hint_to_cache(disk)
}

// Guesses are never queued. Each is chosen when the disk has room for it, so none can be stale, or
// stand in line before a real request.
inline fn Fetcher.feed_disk(edit self, edit disk: SimulatedDisk, edit counts: Counts) {
  proved require @is_sound(disk, counts)
  claim @is_sound(disk, counts) and @lacks_the_same_as(old self)
  claim @tracker.windows() == (old @tracker).windows()
  claim @work_left(disk) <= (old self).work_left(old disk) and @unsent.size <= old @unsent.size
  claim @unsent.size == 0 or not has_guessed()

  // The guesses never keep a read from getting a buffer, so it never waits on an idle disk.
  claim @blocks_lacked() == 0 or disk.under_way().size > 0 by {
    if disk.under_way().size == 0 { is_spare_when_idle(self, disk, counts) }
  }

  if not @unsent.is_empty() { @send_real_requests(edit disk, edit counts) }
  while @may_guess(disk) and @tracker.neediest() is some(index) {
    invariant @is_sound(disk, counts) and @lacks_the_same_as(old self)
    invariant @unsent.size == 0 or not disk.has_room() or @buffers.spare_count <= 0

    // No guess is sent until the read has no request left to send.
    invariant @unsent.size <= old @unsent.size and (@unsent.size == 0 or not has_guessed())
    decreases @tracker.changes_left()

    // If the free buffers are kept for a stream that's holding back, no other may have them either.
    share = @share_of(index)
    if share == 0 { break }
    @guess_for(edit disk, edit counts, index, share)
  }
}

// Feeds the disk, and then finds a buffer for each stream that's starved. That's left until no read
// is waiting, since a read only borrows its buffers.
inline fn Fetcher.feed_streams(edit self, edit disk: SimulatedDisk, edit counts: Counts) {
  proved require @is_at_rest(disk, counts)
  claim @is_at_rest(disk, counts) and @tracker.windows() == (old @tracker).windows()
  claim @work_left(disk) <= (old self).work_left(old disk) and @starves_none(disk)

  @feed_disk(edit disk, edit counts)
  if @tracker.may_be_starving() { @feed_starved(edit disk, edit counts) }
}

fn Fetcher.feed_starved(edit self, edit disk: SimulatedDisk, edit counts: Counts) {
  proved require @is_at_rest(disk, counts)
  claim @is_at_rest(disk, counts) and @tracker.windows() == (old @tracker).windows()
  claim @work_left(disk) <= (old self).work_left(old disk) and @starves_none(disk)
  claim before SimulatedDisk.send(_, purpose) { purpose is :guess }
  claim before SimulatedDisk.send(size: sent) { sent <= (old self).largest_request() }

  while disk.has_room() and @tracker.give_way(edit @buffers) is some(starved) {
    invariant @is_at_rest(disk, counts) and @tracker.windows() == (old @tracker).windows()
    invariant @work_left(disk) <= (old self).work_left(old disk)
    decreases @tracker.changes_left()

    // A guess that's given up keeps its buffer while it's loading, or if it's another stream's too.
    if @may_guess(disk) {
      @guess_for(edit disk, edit counts, starved, @share_of(starved))
    }
  }
}

fn Fetcher.send_real_requests(edit self, edit disk: SimulatedDisk, edit counts: Counts) {
  proved require @is_sound(disk, counts)
  claim @is_sound(disk, counts) and @lacks_the_same_as(old self)
  claim @work_left(disk) <= (old self).work_left(old disk)
  claim @unsent.size == 0 or not disk.has_room() or @buffers.spare_count <= 0
  claim not has_guessed() and @unsent.size <= old @unsent.size
  claim before SimulatedDisk.send(_, purpose) { purpose is :real and not has_guessed() }
  claim before SimulatedDisk.send(size: sent) { sent <= (old self).largest_request() }

  while disk.has_room() and @buffers.spare_count > 0 and not @unsent.is_empty() {
    invariant @is_sound(disk, counts) and @lacks_the_same_as(old self)
    invariant @work_left(disk) <= (old self).work_left(old disk)
    decreases @unsent.size

    _ = @fetch(edit disk, edit counts, :real, @next_real_request())
  }
}

// The lowest neighboring blocks that haven't been sent for, as far as the setting and the buffers
// allow.
fn Fetcher.next_real_request(self) -> Blocks {
  proved require @unsent.size > 0 and @buffers.spare_count > 0
  proved require every block in @unsent { block < 1 << 56 }
  claim starts_with_all(@unsent.items(), result)
  claim 0 < result.size() <= min(@max_request, @buffers.spare_count)

  // It's never any smaller than it has to be.
  claim result.size() == min(@max_request, @buffers.spare_count)
    or @unsent.get(result.size()) != result.end

  first = @unsent[0]
  most = min(min(@max_request, @buffers.spare_count), @unsent.size)
  var count = 1
  while count < most and @unsent[count] == first + count {
    invariant 0 < count <= most and every i in 0..count { @unsent[i] == first + i }

    count += 1
  }

  Blocks { first, end: first + count }
}

fn Fetcher.may_guess(self, disk: SimulatedDisk) -> Bool {
  @unsent.is_empty() and disk.has_room() and @buffers.spare_count > @reserve.size
}

// The most blocks that a stream's next request may have.
inline fn Fetcher.share_of(self, index: Size) -> Size {
  proved require @buffers.spare_count > @reserve.size and @tracker.is_next(index)
  claim @has_room_for(index, result) and (result > 0 or @tracker.streams[index].lead() > 0)

  // With nothing to join, no stream holds back, so the next buffer is always the neediest's.
  if @max_request == 1 { return 1 }
  @tracker.share_of(index, @max_request, free: @buffers.spare_count - @reserve.size)
}

// A guess whose block is already in a buffer needs no request. By default, none needs a search for
// its neighbors either.
fn Fetcher.guess_for(
  edit self,
  edit disk: SimulatedDisk,
  edit counts: Counts,
  index: Size,
  share: Positive,
) {
  proved require @may_guess(disk) and @is_sound(disk, counts) and @tracker.is_next(index)
  proved require @has_room_for(index, share)
  claim @is_sound(disk, counts) and @lacks_the_same_as(old self)
  claim @tracker.windows() == (old @tracker).windows()
  claim @tracker.changes_left() < (old @tracker).changes_left()
  claim disk.under_way().size <= (old disk).under_way().size + 1 and @unsent.size == 0
  claim before SimulatedDisk.send(_, purpose) { purpose is :guess }
  claim before SimulatedDisk.send(size: sent) { sent <= (old self).largest_request() }

  block = @tracker.streams[index].guesses.next_block
  found = @buffers.find(block)
  if found is none and @max_request > 1 {
    @join_guesses(edit disk, edit counts, index, share)
  } else {
    id = found else @fetch(edit disk, edit counts, :guess, Blocks { first: block, end: block + 1 })
    @tracker.add_guess(index, id, edit @buffers)
  }

  proof counts_spare(@buffers)
  @hint_to_cache(disk)
}

// Sends a stream's next guesses in one request, or has it hold them back for a larger one.
fn Fetcher.join_guesses(
  edit self,
  edit disk: SimulatedDisk,
  edit counts: Counts,
  index: Size,
  share: Positive,
) {
  proved require @may_guess(disk) and @is_sound(disk, counts) and @tracker.is_next(index)
  proved require @has_room_for(index, share)
  proved require not @buffers.has_block(@tracker.streams[index].guesses.next_block)
  claim @is_sound(disk, counts) and @lacks_the_same_as(old self)
  claim @tracker.windows() == (old @tracker).windows()
  claim @tracker.changes_left() < (old @tracker).changes_left()
  claim disk.under_way().size <= (old disk).under_way().size + 1 and @unsent.size == 0
  claim before SimulatedDisk.send(_, purpose) { purpose is :guess }
  claim before SimulatedDisk.send(size: sent) { sent <= (old self).largest_request() }

  stream = @tracker.streams[index]
  if share < @max_request and stream.should_hold_back(share, @tracker.blocks_in_file) {
    @tracker.hold_back(index, @buffers)
    return
  }

  neighbors = stream.next_neighbors(share, @tracker.blocks_in_file)
  blocks = @buffers.absent_around(stream.guesses.next_block, neighbors)
  _ = @fetch(edit disk, edit counts, :guess, blocks)
  @tracker.add_guesses(index, blocks, edit @buffers)
  proof counts_spare(@buffers)
}

// Sends one request, and gives each of its blocks a buffer. Returns the last of those.
inline fn Fetcher.fetch(
  edit self,
  edit disk: SimulatedDisk,
  edit counts: Counts,
  purpose: Purpose,
  blocks: Blocks,
) -> Size {
  // Every request goes through here. It has no block that's in a buffer or on its way.
  proved require 0 < blocks.size() <= @max_request and blocks.end <= @buffers.block_limit
  proved require every block in blocks.first..blocks.end { not @buffers.has_block(block) }

  // A real one is all of blocks that the read lacks. A guess never passes one of those, or takes a
  // reserved buffer.
  proved require if purpose is :real {
    starts_with_all(@unsent.items(), blocks) and blocks.size() <= @buffers.spare_count
  } else {
    @unsent.is_empty() and blocks.size() <= @buffers.spare_count - @reserve.size
  }

  proved require @is_sound(disk, counts) and disk.has_room()
  claim @is_sound(disk, counts) and @lacks_the_same_as(old self)
  claim @buffers.spare_count == old @buffers.spare_count - blocks.size()
  claim @unsent.size == if purpose is :real { old @unsent.size - blocks.size() } else { 0 }
  claim every block in blocks.first..blocks.end { is_loading(@buffers.views, block) }
  claim disk.under_way().size == (old disk).under_way().size + 1
  claim is_loading_into(@buffers.views, result, blocks.end - 1)

  var id: Size = 0
  for block in blocks.first..blocks.end {
    invariant @agrees_apart_from(disk, Blocks { first: blocks.first, end: block })
      and @adds_up(counts)
    invariant @lacks_the_same_as(old self)
    invariant block == blocks.first or is_loading_into(@buffers.views, id, block - 1)
    invariant @buffers.spare_count == old @buffers.spare_count - (block - blocks.first)
    invariant every later in block..blocks.end { not @buffers.has_block(later) }
    invariant @unsent.items()
      == (old @unsent).items()[if purpose is :real { block - blocks.first } else { 0 }..]

    id = @give_buffer(disk, edit counts, purpose, block)
  }

  offset = blocks.first << @shift
  size = min(blocks.end << @shift, disk.contents.size) - offset
  prove size <= blocks.size() * @block_size <= @largest_request()
  disk.send(purpose, offset, size, blocks)
  counts.requests = tally(counts.requests)
  counts.bytes_fetched = tally(counts.bytes_fetched, size)
  id
}

// Gives a buffer to one block of a request. Each guessed block is counted on its own.
inline fn Fetcher.give_buffer(
  edit self,
  disk: SimulatedDisk,
  edit counts: Counts,
  purpose: Purpose,
  block: Size,
) -> Size {
  proved require @keeps_the_file(disk.contents) and @adds_up(counts) and @buffers.spare_count > 0
  proved require block < @buffers.block_limit and not @buffers.has_block(block)
  proved require if purpose is :real { @unsent.first() == block } else { @unsent.is_empty() }
  claim @keeps_the_file(disk.contents) and @adds_up(counts) and @lacks_the_same_as(old self)
  claim @buffers.spare_count == old @buffers.spare_count - 1
  claim is_loading_into(@buffers.views, result, block)
  claim @unsent.items() == (old @unsent).items()[Int(purpose is :real)..]
  claim every other: Size {
    is_loading(@buffers.views, other) == (other == block or is_loading(old @buffers.views, other))
  }

  claim every other: Size {
    if @buffers.has_block(other) { other == block or (old @buffers).has_block(other) }
  }

  id = @buffers.start_loading(block)
  proof only_spare_changed(@tracker.streams, old @buffers, @buffers, id)
  offset = block << @shift
  @cache_hints.add(from: offset, to: id << @shift)

  // Once the count of guessed bytes is full, the counts of what became of them stop too.
  size = min(@block_size, disk.contents.size - offset)
  guessed = if purpose is :guess { min(size, full_count - counts.bytes_guessed) } else { 0 }
  counts.bytes_guessed += guessed
  counts.bytes_in_vain += @buffers.replace_unread(id, guessed)
  if purpose is :real {
    @unsent.pop_front()
    @buffers.mark_awaited(id)
  }

  id
}

// Waits for the next transfer and stores it, while no read is waiting.
fn Fetcher.receive(edit self, edit disk: SimulatedDisk) {
  proved require @agrees_with(disk) and @blocks_lacked() == 0 and disk.under_way().size > 0
  claim @agrees_with(disk) and @blocks_lacked() == 0
  claim old disk.now <= disk.now == (old disk).under_way()[0].done_at
  claim disk.under_way().size == (old disk).under_way().size - 1

  transfer = disk.wait()
  for block in transfer.blocks.first..transfer.blocks.end {
    invariant @agrees_apart_from(disk, Blocks { first: block, end: transfer.blocks.end })

    _ = @store(disk, transfer, block)
  }
}

// Stores one block of a transfer. Returns its buffer, if the read was waiting for that.
inline fn Fetcher.store(edit self, disk: SimulatedDisk, transfer: Transfer, block: Size) -> Size? {
  proved require @keeps_the_file(disk.contents) and is_loading(@buffers.views, block)
  proved require is_for_its_blocks(transfer, disk.contents.size, @block_size)
  proved require transfer.blocks.has(block)
  claim @keeps_the_file(disk.contents)
  claim every other: Size {
    is_loading(@buffers.views, other) == (other != block and is_loading(old @buffers.views, other))
  }

  claim @blocks_lacked() == (old self).blocks_lacked() - Int(result is not none)
  claim if result is some(id) {
    @buffers.is_at(id, :ready) and @buffers.views[id].block == block
  }

  claim every other: Size {
    (old self).lacks(other) == (@lacks(other) or (result is not none and other == block))
  }

  id = @buffers.find(block) else never

  // Being inside the span isn't enough, since a block that's already copied may be guessed again.
  is_awaited = @buffers.is_awaited(id)
  from = (block << @shift) - transfer.offset
  @buffers.finish_loading(id, disk.bytes_of(transfer)[from..].first_items(@block_size))
  @cache_hints.end_one()
  @hint_to_cache(disk)
  if is_awaited { id } else { none }
}

// Called between all the pieces of work, so that memory is kept busy during each.
inline fn Fetcher.hint_to_cache(edit self, disk: SimulatedDisk) {
  @cache_hints.step(disk.contents, @buffers.memory)
}
