// A slow disk that holds one file. Its time is simulated, so nothing ever sleeps, and a run repeats
// exactly.
import random

pub type Positive = Size where it >= 1
pub type Delay = Duration where it >= 0s

// A request takes the latency, plus a random part of the jitter, plus the time to move its bytes.
pub data DiskSettings {
  latency: Delay = 1ms,
  jitter: Delay = 0s,
  bytes_per_second: Positive = 200_000_000,
  depth: Positive = 8,  // How many requests the disk works on at once.
  seed: Int = 0,        // For the jitter.
  keeps_log: Bool = false,
}

// Whether a caller is waiting for the bytes, or is only expected to ask for them.
pub type Purpose = real | guess

pub data Request {
  purpose: Purpose,
  offset: Size,
  size: Size,
  sent_at: Duration,
  done_at: Duration,
}

// A request that's under way. Its tag is the sender's own name for it, and its number is how many
// were sent before it.
internal data Transfer { tag: Size, offset: Size, size: Size, done_at: Duration, number: Size }

pub type SimulatedDisk {
  pub readonly contents: List<u8>,
  pub readonly settings: DiskSettings,

  // The simulated time since the disk was made.
  pub readonly now: Duration = 0s,

  // Every request in the order it was sent, if the settings ask for that.
  pub readonly log: List<Request> = [],
  transfers: Heap<Transfer> = Heap(),
  sent_count: Size = 0,
  rng: random.Rng,

  // What the last request took without its jitter. Nearly all of them have the same size.
  last_size: Size = 0,
  steady_time: Duration,
}

pub fn SimulatedDisk.new(
  take contents: List<u8>,
  settings: DiskSettings = DiskSettings {},
) -> SimulatedDisk {
  SimulatedDisk {
    contents,
    settings,
    rng: random.new(settings.seed),
    steady_time: settings.latency,
  }
}

// Gives up on the requests that are under way.
internal fn SimulatedDisk.cancel_all(edit self) { @transfers.clear() }

// The disk has no queue of its own, so the sender decides what goes next.
internal fn SimulatedDisk.has_room(self) -> Bool { @transfers.size < @settings.depth }

internal fn SimulatedDisk.send(edit self, purpose: Purpose, offset: Size, size: Size, tag: Size) {
  require @has_room(), offset + size <= @contents.size

  done_at = @now + @service_time(size)
  @transfers.push(Transfer { tag, offset, size, done_at, number: @sent_count }, ends_first)
  @sent_count += 1
  if @settings.keeps_log {
    @log.push(Request { purpose, offset, size, sent_at: @now, done_at })
  }
}

fn SimulatedDisk.service_time(edit self, size: Size) -> Duration {
  if size != @last_size {
    moving = (size * 1_000_000).ceil_div(@settings.bytes_per_second) * 1us
    (@last_size, @steady_time) = (size, @settings.latency + moving)
  }

  if @settings.jitter == 0s { return @steady_time }
  @steady_time + @rng.below(@settings.jitter.micros() + 1) * 1us
}

// Moves the clock on to the end of the next transfer, and returns that transfer.
internal fn SimulatedDisk.wait(edit self) -> Transfer {
  transfer = @transfers.pop(ends_first) else panic("waiting for an idle disk would never end")
  @now = transfer.done_at
  transfer
}

// Like wait, but if no transfer ends by the deadline, it moves the clock there and returns none.
internal fn SimulatedDisk.wait_until(edit self, deadline: Duration) -> Transfer? {
  require deadline >= @now

  if @skip_to(deadline) { none } else { @wait() }
}

// Moves the clock on to the deadline and returns true, unless a transfer would end by then.
internal fn SimulatedDisk.skip_to(edit self, deadline: Duration) -> Bool {
  if @transfers.peek() is some(next) and next.done_at <= deadline { return false }
  @now = deadline
  true
}

// The bytes that a finished transfer brought.
internal fn SimulatedDisk.bytes_of(self, transfer: Transfer) -> [u8] {
  @contents[transfer.offset..transfer.offset + transfer.size]
}

// A Heap promises no order for a tie, so those that end together go in the order they were sent.
fn ends_first(a: Transfer, b: Transfer) -> Bool {
  a.done_at < b.done_at or (a.done_at == b.done_at and a.number < b.number)
}
