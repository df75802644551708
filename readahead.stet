// Reads a file on a simulated disk through a fixed set of buffers. It picks out the streams that
// move forward, backward or by a regular jump, and fetches ahead of each one.

pub module

import ./buffers { Buffers }
import ./copying { copy_record }
import ./disk { Transfer }
import ./pattern
import ./prefetcher { Prefetcher, line_size }
import ./reserve { Reserve }
import ./span { Shift, Span }
import ./tracker { Tracker }

pub type Delay = disk.Delay
pub type Positive = disk.Positive
pub type SimulatedDisk = disk.SimulatedDisk
pub type DiskSettings = disk.DiskSettings
pub type Request = disk.Request
pub type Purpose = disk.Purpose
pub type Pattern = pattern.Pattern
pub type Jump = pattern.Jump

pub type BlockSize = Size where it.is_power_of_two()

pub data Settings {
  block_size: BlockSize = 4096,  // The size of a buffer, and of a request to the disk.
  buffers: Positive = 512,       // Guesses may hold up to half of them.
  max_streams: Positive = 8,
  max_window: Size = 32,  // In blocks, for each stream. With 0, nothing is guessed.
}

pub data Counts {
  reads: Size = 0,  // Those that returned at least one byte.
  bytes_read: Size = 0,
  waits: Size = 0,  // The reads that had to wait for the disk.
  time_waited: Duration = 0s,

  // The reads that didn't wait, and were the first to use a block that a guess had fetched.
  waits_avoided: Size = 0,
  bytes_fetched: Size = 0,  // For real requests and guesses together.
  bytes_guessed: Size = 0,
  bytes_used: Size = 0,     // Of those guessed. A block counts in full once any of it is read.
  bytes_in_vain: Size = 0,  // Of those guessed. Their buffer was reused before any was read.
}

// The guessed bytes that haven't been read, but still could be.
pub fn Counts.bytes_pending(self) -> Int { @bytes_guessed - @bytes_used - @bytes_in_vain }

pub data StreamInfo {
  pattern: Pattern,
  position: Size,  // Where its latest step started.
  window: Size,    // How many blocks may be guessed ahead of it.
  lead: Size,      // How many are.
}

pub unique type Reader {
  pub readonly disk: SimulatedDisk,
  pub readonly counts: Counts = Counts {},
  block_size: BlockSize,
  shift: Shift,
  buffers: Buffers,
  tracker: Tracker,
  reserve: Reserve,
  prefetcher: Prefetcher,

  // The blocks that the current read needs, and that haven't been sent to the disk yet.
  unsent: Deque<Size> = Deque(),
}

pub fn Reader.new(take disk: SimulatedDisk, settings: Settings = Settings {}) -> Reader {
  // A copy of another reader's disk may be in the middle of transfers to that reader's buffers.
  disk.cancel_all()
  shift = settings.block_size.trailing_zeros()
  reserve = Reserve.new(settings.buffers)
  blocks = disk.contents.size.ceil_div(settings.block_size)
  Reader {
    disk,
    block_size: settings.block_size,
    shift,
    buffers: Buffers.new(settings.buffers, settings.block_size, blocks),

    // A guess is kept for as long as a block that has been read would be.
    tracker: Tracker.new(
      settings.max_streams,
      settings.max_window,
      patience: reserve.size,
      shift,
      blocks,
    ),
    reserve,
    prefetcher: Prefetcher.new(settings.block_size),
  }
}

// The size of the file.
pub fn Reader.size(self) -> Size { @disk.contents.size }

// Fills `into` with the file's bytes from `at` on, and returns how many there were. That's less
// than into.size only at the end of the file. A read may be larger than all the buffers together.
pub fn Reader.read(edit self, at: Size, edit into: [u8]) -> Size {
  claim result == max(0, min(into.size, old @disk.contents.size - at))
  tested claim every i in 0..result { into[i] == @disk.contents[at + i] }

  if at >= @size() or into.is_empty() { return 0 }
  size = min(into.size, @size() - at)
  @counts.reads += 1
  @counts.bytes_read += size

  // Most small reads stay in the block that their stream is in, or in one that has been read since
  // the last move. Those tell the tracker nothing, so they go straight to the buffer.
  from = at & (@block_size - 1)
  if from + size <= @block_size
      and @buffers.touch_if_quiet(at >> @shift, @tracker.now) is some(id) {
    copy_record(edit into[..size], @buffers.bytes(id, from, from + size))
    if size >= line_size { @buffers.prefetch_after(id, from + size) }
  } else {
    @read_span(Span.new(at, at + size, @shift), edit into)
  }

  @prefetch()
  size
}

// Lets simulated time go by, as it would while the caller works on what it has read. The disk
// goes on fetching guesses meanwhile.
pub fn Reader.pass_time(edit self, time: Delay) {
  deadline = @disk.now + time
  if not @disk.skip_to(deadline) { @run_disk_until(deadline) }
}

fn Reader.run_disk_until(edit self, deadline: Duration) {
  while @disk.wait_until(deadline) is some(transfer) {
    @store(transfer)
    @feed_disk()
  }
}

// The streams that are being followed, in no particular order.
pub fn Reader.streams(self) -> List<StreamInfo> {
  @tracker.streams.map(stream => StreamInfo {
    pattern: stream.pattern,
    position: stream.last.start,
    window: stream.window.size,
    lead: stream.lead(),
  })
}

// Returns the final counts, in which the guesses that were still pending are in vain too.
pub fn Reader.close(take self) -> Counts {
  Counts { ..@counts, bytes_in_vain: @counts.bytes_in_vain + @buffers.bytes_unread() }
}

fn Reader.read_span(edit self, span: Span, edit into: [u8]) {
  @prefetch()
  outcome = @tracker.observe(span, edit @buffers)
  @prefetch()
  has_moved = outcome is not :stayed
  quiet_until = if outcome is :stepped { Int.max_value() } else { @tracker.now }
  used_before = @counts.bytes_used

  // What's here is copied first, since fetching the rest may reuse its buffers.
  var missing = 0
  for block in span.first_block..=span.last_block {
    match @buffers.find(block) {
      some(id) if @buffers.is_ready(id) => @deliver(id, span, quiet_until, edit into)
      some(id) => {
        missing += 1
        @buffers.mark_awaited(id)
      }
      none => {
        missing += 1
        @unsent.push_back(block)
      }
    }
  }

  if has_moved {
    @reserve.age(@tracker.now)
  } else if not @unsent.is_empty() {
    // A block was pushed out while the caller was still reading it, so guesses have to make room.
    @reserve.grow()
    @tracker.drop_guess(edit @buffers)
  }

  if missing > 0 {
    @wait_for(missing, span, quiet_until, edit into)
  } else if @counts.bytes_used > used_before {
    @counts.waits_avoided += 1
  }

  if missing > 0 or has_moved { @feed_disk() }
}

// Copies out each missing block as it arrives, in whatever order, which frees its buffer for the
// next.
fn Reader.wait_for(edit self, missing: Size, span: Span, quiet_until: Int, edit into: [u8]) {
  began = @disk.now
  var left = missing
  while left > 0 {
    @feed_disk()
    transfer = @disk.wait()

    // Being inside the span isn't enough, since a block that's already copied may be guessed again.
    is_awaited = @buffers.is_awaited(transfer.tag)
    @store(transfer)
    if is_awaited {
      @deliver(transfer.tag, span, quiet_until, edit into)
      left -= 1
    }
  }

  // Others may have ended at the same instant, and the next read needn't wait for those.
  while @disk.wait_until(@disk.now) is some(transfer) { @store(transfer) }
  @counts.waits += 1
  @counts.time_waited += @disk.now - began
}

// Copies the part of a read that's in one buffer to its place in `into`.
fn Reader.deliver(edit self, id: Size, span: Span, quiet_until: Int, edit into: [u8]) {
  base = @buffers.block_in(id) << @shift
  from = max(span.start, base)
  to = min(span.end, base + @block_size)
  copy_record(
    edit into[from - span.start..to - span.start],
    @buffers.bytes(id, from - base, to - base),
  )
  @counts.bytes_used += @buffers.mark_read(id, quiet_until)
  @prefetch()
}

// Guesses are never queued. Each is chosen when the disk has room for it, so none can be stale, or
// stand in line before a real request.
inline fn Reader.feed_disk(edit self) {
  if not @unsent.is_empty() { @send_real_requests() }
  while @may_guess() and @tracker.neediest() is some(index) { @guess_for(index) }
}

fn Reader.send_real_requests(edit self) {
  while @disk.has_room() and @buffers.spare_count > 0 and @unsent.pop_front() is some(block) {
    @buffers.mark_awaited(@fetch(:real, block))
  }
}

fn Reader.may_guess(self) -> Bool {
  @unsent.is_empty() and @disk.has_room() and @buffers.spare_count > @reserve.size
}

fn Reader.guess_for(edit self, index: Size) {
  proved require @may_guess()

  block = @tracker.streams[index].next_block
  id = @buffers.find(block) else @fetch(:guess, block)
  @tracker.add_guess(index, id, edit @buffers)
  @prefetch()
}

// Sends a request for a block that no buffer has, and returns the buffer that it will go to.
inline fn Reader.fetch(edit self, purpose: Purpose, block: Size) -> Size {
  // Every request goes through here. A guess never passes a real one, or takes a reserved buffer.
  proved require if purpose is :guess {
    @unsent.is_empty() and @buffers.spare_count > @reserve.size
  }

  offset = block << @shift
  size = min(@block_size, @size() - offset)
  id = @buffers.start_loading(block)
  @disk.send(purpose, offset, size, tag: id)
  @prefetcher.add(from: offset, to: id << @shift)

  guessed = if purpose is :guess { size } else { 0 }
  @counts.bytes_fetched += size
  @counts.bytes_guessed += guessed
  @counts.bytes_in_vain += @buffers.replace_unread(id, guessed)
  id
}

fn Reader.store(edit self, transfer: Transfer) {
  @buffers.finish_loading(transfer.tag, @disk.bytes_of(transfer))
  @prefetcher.end_one()
  @prefetch()
}

// Called between all the pieces of work, so that memory is kept busy during each.
inline fn Reader.prefetch(edit self) { @prefetcher.step(@disk.contents, @buffers.memory) }
