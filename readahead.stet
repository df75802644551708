// Reads a file on a simulated disk through a fixed set of buffers. It picks out the streams that
// go forward, backward or by a regular jump, and fetches ahead of each one.

pub module

must not panic
must terminate

import ./disk
import ./fetcher { Fetcher, has_guessed }
import ./numbers { full_count, tally }
import ./pattern
import ./tracker { still_streams_shrink }

pub type Delay = disk.Delay
pub type Positive = numbers.Positive
pub type SimulatedDisk = disk.SimulatedDisk
pub type DiskSettings = disk.DiskSettings
pub type Request = disk.Request
pub type Purpose = disk.Purpose
pub type Jump = pattern.Jump

// Forward and backward are judged in whole blocks. A stride's jump is in bytes, even if its reads
// are evenly spaced only in blocks.
pub type Pattern = forward | backward | strided(Jump)

pub type BlockSize = Size where it.is_power_of_two()

pub data Settings {
  block_size: BlockSize = 4096,  // The size of a buffer.
  buffers: Positive = 512,       // Guesses may hold up to half of them.
  max_streams: Positive = 8,
  max_window: Size = 32,      // In blocks, for each stream. With 0, no stream gets a guess.
  max_request: Positive = 1,  // The most blocks that one request to the disk may cover.
}

pub data Counts {
  reads: Size = 0,  // Those that returned at least one byte.
  bytes_read: Size = 0,
  waits: Size = 0,  // The reads that had to wait for the disk.
  time_waited: Duration = 0s,

  // The reads that didn't wait, and were the first to use a block that a guess had fetched.
  waits_avoided: Size = 0,
  bytes_fetched: Size = 0,  // For real requests and guesses together.
  bytes_guessed: Size = 0,
  bytes_used: Size = 0,     // Of those guessed. A block counts in full once any of it is read.
  bytes_in_vain: Size = 0,  // Of those guessed. Their buffer was reused before any was read.
  requests: Size = 0,       // All that were sent to the disk, real or guess.
}

// The guessed bytes that haven't been read, but still could be.
pub fn Counts.bytes_pending(self) -> Int { @bytes_guessed - @bytes_used - @bytes_in_vain }

// Whether one read is counted fairly, given how long it waited. It's a wait avoided only if it
// didn't wait, and was the first to use some guessed bytes.
internal spec fn Counts.tell_of_a_read(self, before: Counts, waited: Duration) -> Bool {
  is_a_wait = @waits == min(before.waits + 1, full_count) and @waits_avoided == before.waits_avoided
  has_used_a_guess = @bytes_used > before.bytes_used
  is_no_wait = waited == 0s
    and @waits == before.waits
    and @waits_avoided == min(before.waits_avoided + Int(has_used_a_guess), full_count)
  (is_a_wait or is_no_wait) and @time_waited == before.time_waited + waited
}

// Whether they differ only in what has been sent, and what was pushed out for that.
spec fn Counts.only_add_guesses_to(self, before: Counts) -> Bool {
  self == Counts {
    ..before,
    bytes_fetched: @bytes_fetched,
    bytes_guessed: @bytes_guessed,
    bytes_in_vain: @bytes_in_vain,
    requests: @requests,
  }
}

pub data StreamInfo {
  pattern: Pattern,
  position: Size,  // Where its latest step started.
  window: Size,    // How many blocks may be guessed ahead of it.
  lead: Size,      // How many are.
}

pub unique type Reader {
  pub readonly disk: SimulatedDisk,
  pub readonly counts: Counts = Counts {},
  fetcher: Fetcher,
}
  claim @fetcher.is_at_rest(@disk, @counts)

  // While the disk has room, no stream that's past its trial and wants a guess has none, if one
  // that has been still for longer has several.
  claim @fetcher.starves_none(@disk)

  // Each guessed byte has been used, was fetched in vain, or is still unread in a buffer.
  claim @counts.bytes_guessed
    == @counts.bytes_used + @counts.bytes_in_vain + @fetcher.buffers.unread.sum()

  // The file and the limits on windows and requests never change, and the buffers are a fixed set.
  claim every method {
    @disk.contents == old @disk.contents
      and @fetcher.buffers.memory.size == old @fetcher.buffers.memory.size
      and @fetcher.tracker.max_window == old @fetcher.tracker.max_window
      and @fetcher.tracker.patience == old @fetcher.tracker.patience
      and @fetcher.largest_request() == (old @fetcher).largest_request()
  }

// How many reads have been moves, as moves.stet defines them.
spec fn Reader.moves(self) -> Int { @fetcher.tracker.now }

// A stream can't sit on its guesses. Each time that it stays still for longer than the patience,
// the most that its window can be is halved, and so is the number of buffers that it can hold.
pub proof fn still_streams_back_off(reader: Reader, index: Size, times: Size) {
  spec tracker = reader.fetcher.tracker

  require index < tracker.streams.size
  require reader.moves() - tracker.streams[index].advanced_at >= times * (tracker.patience + 1)

  claim tracker.streams[index].lead() <= tracker.streams[index].window().size
  claim tracker.streams[index].window().size << times <= tracker.max_window

  still_streams_shrink(tracker, reader.fetcher.buffers, index, times)
}

pub fn Reader.new(take disk: SimulatedDisk, settings: Settings = Settings {}) -> Reader {
  claim terminates
  claim never panics
  claim result.fetcher.tracker.max_window == settings.max_window
  claim result.fetcher.tracker.patience
    == max(settings.buffers.ceil_div(2), 4 * settings.max_streams)
  claim result.fetcher.largest_request() == settings.max_request * settings.block_size
  claim result.disk.contents == disk.contents and result.counts == Counts {}
  claim result.fetcher.buffers.memory.size <= settings.buffers * settings.block_size

  // A copy of another reader's disk may be in the middle of transfers to that reader's buffers.
  disk.cancel_all()
  fetcher = Fetcher.new(disk, settings)
  Reader { disk, fetcher }
}

// The size of the file.
pub fn Reader.size(self) -> Size { @disk.contents.size }

// Fills `into` with the file's bytes from `at` on, and returns how many there were. That's less
// than into.size only at the end of the file. A read may be larger than all the buffers together.
pub fn Reader.read(edit self, at: Size, edit into: [u8]) -> Size {
  claim result == max(0, min(into.size, old @disk.contents.size - at))
  claim every i in 0..result { into[i] == @disk.contents[at + i] }
  claim into[result..] == (old into)[result..]
  claim terminates
  claim never panics

  claim @counts.reads == min(old @counts.reads + Int(result > 0), full_count)
  claim @counts.bytes_read == min(old @counts.bytes_read + result, full_count)
  claim @counts.tell_of_a_read(old @counts, waited: @disk.now - old @disk.now)

  // The tracker sees each read that's the first to use a guess. Its stream's window is halved if it
  // skips a guess, and otherwise gains a block for each guess that it uses.
  claim if @counts.bytes_used > old @counts.bytes_used or @moves() != (old self).moves() {
    result > 0 and @fetcher.has_judged(old @fetcher, at, result)
  }

  // Once it has sent a guess, it never turns out to have a real request left to send.
  claim before SimulatedDisk.send(_, purpose) { purpose is :guess or not has_guessed() }
  claim before SimulatedDisk.send(size: sent) { sent <= (old @fetcher).largest_request() }

  if at >= @size() or into.is_empty() { return 0 }
  size = min(into.size, @size() - at)
  @counts.reads = tally(@counts.reads)
  @counts.bytes_read = tally(@counts.bytes_read, size)
  @fetcher.read(edit @disk, edit @counts, at, edit into[..size])
  size
}

// Starts fetching a range that's about to be read, lowest block first, and stops at the first that
// it can't send for now. Returns how many bytes, from `at` on without a break, are in a buffer or
// on their way. It never waits, and the streams learn nothing from it.
pub fn Reader.will_read(edit self, at: Size, size: Size) -> Size {
  spec wanted = max(0, min(size, old @disk.contents.size - at))

  claim terminates
  claim never panics
  claim @disk.now == old @disk.now

  // The answer is neither too large nor too small.
  claim result <= wanted and every byte in at..at + result { @fetcher.has_byte(byte) }
  claim result == wanted or not @fetcher.has_byte(at + result)

  // It isn't a read, and only counts toward what's guessed, and what's pushed out for that.
  claim identical(@fetcher.tracker, old @fetcher.tracker)
  claim @counts.only_add_guesses_to(old @counts)

  // It sends only guesses, for blocks that the range has bytes in.
  claim before SimulatedDisk.send(_, purpose) { purpose is :guess and wanted > 0 }
  claim before SimulatedDisk.send(size: sent) { sent <= (old @fetcher).largest_request() }
  claim before SimulatedDisk.send(blocks: sent) { (old @fetcher).is_within(sent, at, at + wanted) }

  if at >= @size() or size == 0 { return 0 }
  @fetcher.will_read(edit @disk, edit @counts, at, end: min(at + size, @size()))
}

// Lets simulated time go by, as it would while the caller works on what it has read. The disk
// goes on fetching guesses meanwhile.
pub fn Reader.pass_time(edit self, time: Delay) {
  claim terminates
  claim never panics
  claim @disk.now == old @disk.now + time
  claim @fetcher.tracker.windows() == (old @fetcher.tracker).windows()

  // The caller's own time only counts toward what's guessed, and what's pushed out for that.
  claim @counts.only_add_guesses_to(old @counts)

  // No real request is ever left waiting between reads.
  claim before SimulatedDisk.send(_, purpose) { purpose is :guess }
  claim before SimulatedDisk.send(size: sent) { sent <= (old @fetcher).largest_request() }

  deadline = @disk.now + time
  if not @disk.skip_to(deadline) { @fetcher.run_disk_until(edit @disk, edit @counts, deadline) }
}

// The streams that are being followed, in no particular order.
pub fn Reader.streams(self) -> List<StreamInfo> {
  claim terminates
  claim never panics
  claim result.map(stream => stream.window) == @fetcher.tracker.windows()
  claim every stream in result { stream.lead <= stream.window <= @fetcher.tracker.max_window }

  @fetcher.tracker.streams.map(stream => StreamInfo {
    pattern: match stream.course.pattern {
      :forward => :forward
      :backward => :backward
      :strided(jump) | :paged(jump) => :strided(jump)
    },
    position: stream.course.last.start,
    window: stream.window().size,
    lead: stream.lead(),
  })
}

// Returns the final counts, in which the guesses that were still pending are in vain too.
pub fn Reader.close(take self) -> Counts {
  claim terminates
  claim never panics
  claim result == Counts { ..@counts, bytes_in_vain: @counts.bytes_guessed - @counts.bytes_used }

  Counts { ..@counts, bytes_in_vain: @counts.bytes_in_vain + @fetcher.buffers.bytes_unread() }
}
