// A slow disk that holds one file. Its time is simulated, so nothing ever sleeps, and a run repeats
// exactly.
import random
import ./numbers { Positive, full_count, tally }
import ./span { Blocks }

pub type Delay = Duration where it >= 0s

// A request takes the latency, plus a random part of the jitter, plus the time to move its bytes.
pub data DiskSettings {
  latency: Delay = 1ms,
  jitter: Delay = 0s,
  bytes_per_second: Positive = 200_000_000,
  depth: Positive = 8,  // How many requests the disk works on at once.
  seed: Int = 0,        // For the jitter.
  keeps_log: Bool = false,
}

// Whether a caller is waiting for the bytes, or is only expected to ask for them.
pub type Purpose = real | guess

pub data Request {
  purpose: Purpose,
  offset: Size,
  size: Size,
  sent_at: Duration,
  done_at: Duration,
}

// A request that's under way. Its blocks are the sender's own name for its bytes, and its number is
// how many were sent before it.
internal data Transfer { blocks: Blocks, offset: Size, size: Size, done_at: Duration, number: Size }

pub type SimulatedDisk {
  pub readonly contents: List<u8>,
  pub readonly settings: DiskSettings,

  // The simulated time since the disk was made.
  pub readonly now: Duration = 0s,

  // Every request in the order it was sent, if the settings ask for that.
  pub readonly log: List<Request> = [],
  transfers: Heap<Transfer> = Heap(),
  sent_count: Size = 0,
  rng: random.Rng,

  // What the last request took without its jitter. Most have the same size as the one before.
  last_size: Size = 0,
  steady_time: Delay,
}
  claim every method { @now >= old @now }
  claim is_heap(@transfers.items(), ends_first)
  claim every transfer in @transfers.items() {
    transfer.done_at >= @now and transfer.offset + transfer.size <= @contents.size
  }

internal spec fn SimulatedDisk.under_way(self) -> [Transfer] { @transfers.items() }

// How many of the transfers under way have this block.
internal spec fn SimulatedDisk.bringing(self, block: Int) -> Int {
  @under_way().count(transfer => transfer.blocks.has(block))
}

pub fn SimulatedDisk.new(
  take contents: List<u8>,
  settings: DiskSettings = DiskSettings {},
) -> SimulatedDisk {
  SimulatedDisk {
    contents,
    settings,
    rng: random.new(settings.seed),
    steady_time: settings.latency,
  }
}

// Gives up on the requests that are under way.
internal fn SimulatedDisk.cancel_all(edit self) {
  claim @under_way().size == 0

  @transfers.clear()
}

// The disk has no queue of its own, so the sender decides what goes next.
internal fn SimulatedDisk.has_room(self) -> Bool { @transfers.size < @settings.depth }

// How many more requests it could take now.
internal fn SimulatedDisk.room(self) -> Int { @settings.depth - @transfers.size }

internal fn SimulatedDisk.send(
  edit self,
  purpose: Purpose,
  offset: Size,
  size: Size,
  blocks: Blocks,
) {
  proved require @has_room() and offset + size <= @contents.size
  claim @under_way().size == (old self).under_way().size + 1
  claim every block: Size {
    @bringing(block) == (old self).bringing(block) + Int(blocks.has(block))
  }

  claim every transfer in @under_way() {
    (old self).under_way().has(transfer)
      or (transfer.blocks == blocks
        and transfer.offset == offset
        and transfer.size == size
        and transfer.number == old @sent_count)
  }

  claim @sent_count == min(old @sent_count + 1, full_count)

  done_at = @now + @service_time(size)
  @transfers.push(Transfer { blocks, offset, size, done_at, number: @sent_count }, ends_first)
  @sent_count = tally(@sent_count)
  if @settings.keeps_log {
    @log.push(Request { purpose, offset, size, sent_at: @now, done_at })
  }
}

fn SimulatedDisk.service_time(edit self, size: Size) -> Duration {
  claim result >= 0s

  if size != @last_size {
    // Like any Duration, one that's too long to represent is as good as forever.
    micros = size.mul_div(1_000_000, @settings.bytes_per_second, :ceiling) else Int.max_value()
    moving = micros * 1us
    (@last_size, @steady_time) = (size, @settings.latency + moving)
  }

  if @settings.jitter == 0s { return @steady_time }
  @steady_time + @rng.below(@settings.jitter.micros() + 1) * 1us
}

// Moves the clock on to the end of the next transfer, and returns that transfer.
internal fn SimulatedDisk.wait(edit self) -> Transfer {
  proved require @under_way().size > 0
  claim result == (old self).under_way()[0] and old @now <= @now == result.done_at
  claim @under_way().size == (old self).under_way().size - 1
  claim every block: Size {
    @bringing(block) == (old self).bringing(block) - Int(result.blocks.has(block))
  }

  claim every transfer in @under_way() { (old self).under_way().has(transfer) }

  // Of the transfers that end first, it's the one that was sent first.
  claim every other in @under_way() {
    other.done_at > result.done_at
      or (other.done_at == result.done_at and other.number >= result.number)
  }

  transfer = @transfers.pop(ends_first) else never
  @now = transfer.done_at
  transfer
}

// Moves the clock on to the deadline and returns true, unless a transfer would end by then.
internal fn SimulatedDisk.skip_to(edit self, deadline: Duration) -> Bool {
  proved require deadline >= @now
  claim @now == if result { deadline } else { old @now }
  claim result or (@under_way().size > 0 and @under_way()[0].done_at <= deadline)

  if @transfers.peek() is some(next) and next.done_at <= deadline { return false }
  @now = deadline
  true
}

// The bytes that a finished transfer brought.
internal fn SimulatedDisk.bytes_of(self, transfer: Transfer) -> [u8] {
  proved require transfer.offset + transfer.size <= @contents.size

  @contents[transfer.offset..transfer.offset + transfer.size]
}

// A Heap promises no order for a tie, so those that end together go in the order they were sent.
fn ends_first(a: Transfer, b: Transfer) -> Bool {
  a.done_at < b.done_at or (a.done_at == b.done_at and a.number < b.number)
}
