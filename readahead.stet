// Reads a file on a simulated disk through a fixed set of buffers.

pub module

import ./buffers { Buffers }
import ./disk { Transfer }
import ./span { Shift, Span }

pub type Delay = disk.Delay
pub type Positive = disk.Positive
pub type SimulatedDisk = disk.SimulatedDisk
pub type DiskSettings = disk.DiskSettings
pub type Request = disk.Request
pub type Purpose = disk.Purpose

pub type BlockSize = Size where it.is_power_of_two()

pub data Settings {
  block_size: BlockSize = 4096,  // The size of a buffer, and of a request to the disk.
  buffers: Positive = 512,
}

pub data Counts {
  reads: Size = 0,  // Those that returned at least one byte.
  bytes_read: Size = 0,
  waits: Size = 0,  // The reads that had to wait for the disk.
  time_waited: Duration = 0s,
  bytes_fetched: Size = 0,
}

pub type Reader {
  pub readonly disk: SimulatedDisk,
  pub readonly counts: Counts = Counts {},
  shift: Shift,
  buffers: Buffers,

  // The blocks that the current read needs, and that haven't been sent to the disk yet.
  unsent: Deque<Size> = Deque(),
}

pub fn Reader.new(take disk: SimulatedDisk, settings: Settings = Settings {}) -> Reader {
  Reader {
    disk,
    shift: settings.block_size.trailing_zeros(),
    buffers: Buffers.new(settings.buffers, settings.block_size),
  }
}

// The size of the file.
pub fn Reader.size(self) -> Size { @disk.contents.size }

// Fills `into` with the file's bytes from `at` on, and returns how many there were. That's less
// than into.size only at the end of the file. A read may be larger than all the buffers together.
pub fn Reader.read(edit self, at: Size, edit into: [u8]) -> Size {
  if at >= @size() or into.is_empty() { return 0 }
  size = min(into.size, @size() - at)
  @counts.reads += 1
  @counts.bytes_read += size
  @read_span(Span.new(at, at + size, @shift), edit into)
  size
}

// Lets simulated time go by, as it would while the caller works on what it has read.
pub fn Reader.pass_time(edit self, time: Delay) {
  deadline = @disk.now + time
  while @disk.wait_until(deadline) is some(transfer) { @store(transfer) }
}

fn Reader.read_span(edit self, span: Span, edit into: [u8]) {
  // What's here is copied first, since fetching the rest may reuse its buffers.
  var missing = 0
  for block in span.first_block..=span.last_block {
    match @buffers.find(block) {
      some(id) if @buffers.is_ready(id) => @deliver(id, span, edit into)
      some(_) => missing += 1
      none => {
        missing += 1
        @unsent.push_back(block)
      }
    }
  }

  if missing > 0 { @wait_for(missing, span, edit into) }
}

// Copies out each missing block as it arrives, in whatever order, which frees its buffer for the
// next.
fn Reader.wait_for(edit self, missing: Size, span: Span, edit into: [u8]) {
  began = @disk.now
  var left = missing
  while left > 0 {
    @feed_disk()
    transfer = @disk.wait()
    @store(transfer)
    if span.touches(@buffers.block_in(transfer.tag)) {
      @deliver(transfer.tag, span, edit into)
      left -= 1
    }
  }

  @counts.waits += 1
  @counts.time_waited += @disk.now - began
}

// Copies the part of a read that's in one buffer to its place in `into`.
fn Reader.deliver(edit self, id: Size, span: Span, edit into: [u8]) {
  base = @buffers.block_in(id) << @shift
  from = max(span.start, base)
  to = min(span.end, base + (1 << @shift))
  into[from - span.start..to - span.start].copy_from(@buffers.bytes(id, from - base, to - base))
  @buffers.touch(id)
}

fn Reader.feed_disk(edit self) {
  while @disk.has_room() and @buffers.spare_count > 0 {
    block = @unsent.pop_front() else return
    @fetch(:real, block)
  }
}

fn Reader.fetch(edit self, purpose: Purpose, block: Size) {
  offset = block << @shift
  size = min(1 << @shift, @size() - offset)
  @disk.send(purpose, offset, size, tag: @buffers.start_loading(block))
  @counts.bytes_fetched += size
}

fn Reader.store(edit self, transfer: Transfer) {
  @buffers.finish_loading(transfer.tag, @disk.bytes_of(transfer))
}
