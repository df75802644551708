// Does a reader's work: it serves reads from the buffers, and keeps the disk busy. Its methods call
// each other partway through a read, when what a Reader claims of itself doesn't hold.
import ./buffers { Buffers }
import ./copying { copy_record }
import ./disk { Purpose, SimulatedDisk, Transfer }
import ./prefetcher { Prefetcher, line_size }
import ./readahead { BlockSize, Counts, Settings }
import ./reserve { Reserve }
import ./span { Shift, Span }
import ./tracker { Tracker }

internal type Fetcher {
  block_size: BlockSize,
  shift: Shift,
  internal readonly buffers: Buffers,
  internal readonly tracker: Tracker,
  reserve: Reserve,
  prefetcher: Prefetcher,

  // The blocks that the current read needs, and that haven't been sent to the disk yet.
  unsent: Deque<Size> = Deque(),
}

internal fn Fetcher.new(settings: Settings, file_size: Size) -> Fetcher {
  shift = settings.block_size.trailing_zeros()
  reserve = Reserve.new(settings.buffers)
  blocks = file_size.ceil_div(settings.block_size)
  Fetcher {
    block_size: settings.block_size,
    shift,
    buffers: Buffers.new(settings.buffers, settings.block_size, blocks),

    // A guess is kept for as long as a block that has been read would be.
    tracker: Tracker.new(
      settings.max_streams,
      settings.max_window,
      patience: reserve.size,
      shift,
      blocks,
    ),
    reserve,
    prefetcher: Prefetcher.new(settings.block_size),
  }
}

// Fills `into` from a part of the file that has at least one byte.
internal inline fn Fetcher.read(
  edit self,
  edit disk: SimulatedDisk,
  edit counts: Counts,
  at: Size,
  edit into: [u8],
) {
  size = into.size

  // Most small reads stay in the block that their stream is in, or in one that has been read since
  // the last move. Those tell the tracker nothing, so they go straight to the buffer.
  from = at & (@block_size - 1)
  if from + size <= @block_size
      and @buffers.touch_if_quiet(at >> @shift, @tracker.now) is some(id) {
    copy_record(edit into, @buffers.bytes(id, from, from + size))
    if size >= line_size { @buffers.prefetch_after(id, from + size) }
  } else {
    @read_span(edit disk, edit counts, Span.new(at, at + size, @shift), edit into)
  }

  @prefetch(disk)
}

internal fn Fetcher.run_disk_until(
  edit self,
  edit disk: SimulatedDisk,
  edit counts: Counts,
  deadline: Duration,
) {
  while disk.wait_until(deadline) is some(transfer) {
    @store(disk, transfer)
    @feed_disk(edit disk, edit counts)
  }
}

fn Fetcher.read_span(
  edit self,
  edit disk: SimulatedDisk,
  edit counts: Counts,
  span: Span,
  edit into: [u8],
) {
  @prefetch(disk)
  outcome = @tracker.observe(span, edit @buffers)
  @prefetch(disk)
  has_moved = outcome is not :stayed
  quiet_until = if outcome is :stepped { Int.max_value() } else { @tracker.now }
  used_before = counts.bytes_used

  // What's here is copied first, since fetching the rest may reuse its buffers.
  var missing = 0
  for block in span.first_block..=span.last_block {
    match @buffers.find(block) {
      some(id) if @buffers.is_ready(id) =>
        @deliver(disk, edit counts, id, span, quiet_until, edit into)
      some(id) => {
        missing += 1
        @buffers.mark_awaited(id)
      }
      none => {
        missing += 1
        @unsent.push_back(block)
      }
    }
  }

  if has_moved {
    @reserve.age(@tracker.now)
  } else if not @unsent.is_empty() {
    // A block was pushed out while the caller was still reading it, so guesses have to make room.
    @reserve.grow()
    @tracker.drop_guess(edit @buffers)
  }

  if missing > 0 {
    @wait_for(edit disk, edit counts, missing, span, quiet_until, edit into)
  } else if counts.bytes_used > used_before {
    counts.waits_avoided += 1
  }

  if missing > 0 or has_moved { @feed_disk(edit disk, edit counts) }
}

// Copies out each missing block as it arrives, in whatever order, which frees its buffer for the
// next.
fn Fetcher.wait_for(
  edit self,
  edit disk: SimulatedDisk,
  edit counts: Counts,
  missing: Size,
  span: Span,
  quiet_until: Int,
  edit into: [u8],
) {
  began = disk.now
  var left = missing
  while left > 0 {
    @feed_disk(edit disk, edit counts)
    transfer = disk.wait()

    // Being inside the span isn't enough, since a block that's already copied may be guessed again.
    is_awaited = @buffers.is_awaited(transfer.tag)
    @store(disk, transfer)
    if is_awaited {
      @deliver(disk, edit counts, transfer.tag, span, quiet_until, edit into)
      left -= 1
    }
  }

  // Others may have ended at the same instant, and the next read needn't wait for those.
  while disk.wait_until(disk.now) is some(transfer) { @store(disk, transfer) }
  counts.waits += 1
  counts.time_waited += disk.now - began
}

// Copies the part of a read that's in one buffer to its place in `into`.
fn Fetcher.deliver(
  edit self,
  disk: SimulatedDisk,
  edit counts: Counts,
  id: Size,
  span: Span,
  quiet_until: Int,
  edit into: [u8],
) {
  base = @buffers.block_in(id) << @shift
  from = max(span.start, base)
  to = min(span.end, base + @block_size)
  copy_record(
    edit into[from - span.start..to - span.start],
    @buffers.bytes(id, from - base, to - base),
  )
  counts.bytes_used += @buffers.mark_read(id, quiet_until)
  @prefetch(disk)
}

// Guesses are never queued. Each is chosen when the disk has room for it, so none can be stale, or
// stand in line before a real request.
inline fn Fetcher.feed_disk(edit self, edit disk: SimulatedDisk, edit counts: Counts) {
  if not @unsent.is_empty() { @send_real_requests(edit disk, edit counts) }
  while @may_guess(disk) and @tracker.neediest() is some(index) {
    @guess_for(edit disk, edit counts, index)
  }
}

fn Fetcher.send_real_requests(edit self, edit disk: SimulatedDisk, edit counts: Counts) {
  while disk.has_room() and @buffers.spare_count > 0 and @unsent.pop_front() is some(block) {
    @buffers.mark_awaited(@fetch(edit disk, edit counts, :real, block))
  }
}

fn Fetcher.may_guess(self, disk: SimulatedDisk) -> Bool {
  @unsent.is_empty() and disk.has_room() and @buffers.spare_count > @reserve.size
}

fn Fetcher.guess_for(edit self, edit disk: SimulatedDisk, edit counts: Counts, index: Size) {
  proved require @may_guess(disk)

  block = @tracker.streams[index].next_block
  id = @buffers.find(block) else @fetch(edit disk, edit counts, :guess, block)
  @tracker.add_guess(index, id, edit @buffers)
  @prefetch(disk)
}

// Sends a request for a block that no buffer has, and returns the buffer that it will go to.
inline fn Fetcher.fetch(
  edit self,
  edit disk: SimulatedDisk,
  edit counts: Counts,
  purpose: Purpose,
  block: Size,
) -> Size {
  // Every request goes through here. A guess never passes a real one, or takes a reserved buffer.
  proved require if purpose is :guess {
    @unsent.is_empty() and @buffers.spare_count > @reserve.size
  }

  offset = block << @shift
  size = min(@block_size, disk.contents.size - offset)
  id = @buffers.start_loading(block)
  disk.send(purpose, offset, size, tag: id)
  @prefetcher.add(from: offset, to: id << @shift)

  guessed = if purpose is :guess { size } else { 0 }
  counts.bytes_fetched += size
  counts.bytes_guessed += guessed
  counts.bytes_in_vain += @buffers.replace_unread(id, guessed)
  id
}

fn Fetcher.store(edit self, disk: SimulatedDisk, transfer: Transfer) {
  @buffers.finish_loading(transfer.tag, disk.bytes_of(transfer))
  @prefetcher.end_one()
  @prefetch(disk)
}

// Called between all the pieces of work, so that memory is kept busy during each.
inline fn Fetcher.prefetch(edit self, disk: SimulatedDisk) {
  @prefetcher.step(disk.contents, @buffers.memory)
}
