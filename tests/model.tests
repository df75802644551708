// Runs generated workloads, and checks each read against a plain version that knows only the file
// and the disk's log.
import random
import readahead { Counts, DiskSettings, Positive, Reader, Request, Settings, SimulatedDisk }
import ./helpers { file_of, read, request_limits }

// Works out the counts that the reads and the log imply.
type Audit {
  block_size: Size,
  max_request: Size,
  counts: Counts = Counts {},
  requests_seen: Size = 0,
  unread: Map<Int, Int> = Map(),        // The size of each block that was guessed and not yet read.
  done_at: Map<Int, Duration> = Map(),  // When each block's latest request ends.
}

fn Audit.note(edit self, request: Request, file_size: Size) {
  end = request.offset + request.size
  expect 0 < request.size <= @max_request * @block_size
  expect request.offset % @block_size == 0 and (end % @block_size == 0 or end == file_size)

  @requests_seen += 1
  @counts.requests += 1
  @counts.bytes_fetched += request.size
  for offset in request.offset..end by @block_size {
    // The block isn't on its way already.
    expect (@done_at.get(offset) else 0s) <= request.sent_at
    @done_at[offset] = request.done_at
    _ = @unread.swap_remove(offset)
    if request.purpose is :guess {
      size = min(@block_size, end - offset)
      @counts.bytes_guessed += size
      @unread[offset] = size
    }
  }
}

fn Audit.read(edit self, edit reader: Reader, at: Size, size: Size) {
  file = reader.disk.contents
  expected = copy file[min(at, file.size)..min(at + size, file.size)]
  began = reader.disk.now
  var into = List.filled(size, u8(0))
  expect into[..reader.read(at, edit into)] == expected
  sent = copy reader.disk.log[@requests_seen..]
  if expected.is_empty() {
    expect sent.is_empty() and reader.disk.now == began
    return
  }

  // The real requests come before any guess, are for this read, and are over when it returns.
  real = sent.count(request => request.purpose is :real)
  for request in sent[..real] {
    expect request.purpose is :real and request.done_at <= reader.disk.now
    expect at - @block_size < request.offset
    expect request.offset + request.size < at + size + @block_size
    @note(request, file.size)
  }

  var used = 0
  for byte in at..at + expected.size {
    used += @unread.swap_remove(byte - byte % @block_size) else 0
  }

  for request in sent[real..] { @note(request, file.size) }

  waited = reader.disk.now - began
  @counts.reads += 1
  @counts.bytes_read += expected.size
  @counts.bytes_used += used
  @counts.time_waited += waited
  if waited > 0s { @counts.waits += 1 } else if used > 0 { @counts.waits_avoided += 1 }
}

fn Audit.pass_time(edit self, edit reader: Reader, time: Duration) {
  began = reader.disk.now
  reader.pass_time(time)
  expect reader.disk.now == began + time
  for request in reader.disk.log[@requests_seen..] {
    expect request.purpose is :guess
    @note(request, reader.size())
  }
}

// Returns what the reader says is in a buffer or on its way.
fn Audit.will_read(edit self, edit reader: Reader, at: Size, size: Size) -> Size {
  (began, streams) = (reader.disk.now, reader.streams())
  covered = reader.will_read(at, size)
  expect reader.disk.now == began and reader.streams() == streams
  expect covered <= max(min(size, reader.size() - at), 0)

  // Its requests are guesses, lowest first, and are all for the bytes that it vouches for.
  var from = at - at % @block_size
  for request in reader.disk.log[@requests_seen..] {
    expect request.purpose is :guess and from <= request.offset and covered > 0
    from = request.offset + request.size
    expect from < at + covered + @block_size
    @note(request, reader.size())
  }

  covered
}

// Announces a range. Half of the time, it shows that a read of it then needs no real request.
fn Audit.announce(edit self, edit reader: Reader, edit rng: random.Rng, at: Size) {
  size = if rng.chance(0.1) { 1 << 56 } else { rng.below(12 * @block_size) }
  covered = @will_read(edit reader, at, size)
  if rng.chance(0.5) {
    seen = @requests_seen
    @read(edit reader, at, covered)
    expect reader.disk.log[seen..].all(request => request.purpose is :guess)
  }
}

data Cursor { at: Int, jump: Int, size: Size }

fn new_cursor(edit rng: random.Rng, file_size: Size, block_size: Size) -> Cursor {
  size = 1 + rng.below(if rng.chance(0.2) { 12 * block_size } else { block_size })
  distance = if rng.chance(0.6) { size } else { 1 + rng.below(6 * block_size) }
  Cursor {
    at: rng.below(file_size + 4),
    jump: if rng.chance(0.5) { distance } else { -distance },
    size,
  }
}

// A few cursors take turns at random. Now and then one skips some steps, or starts again elsewhere.
fn run_workload(seed: Int, max_request: Positive, announces: Bool) -> Counts {
  var rng = random.new(seed)
  settings = Settings {
    block_size: 1 << rng.below(4),
    buffers: 1 + rng.below(if rng.chance(0.5) { 8 } else { 60 }),
    max_streams: 1 + rng.below(4),
    max_window: rng.below(12),
    max_request,
  }

  timing = DiskSettings {
    jitter: rng.below(3) * 4ms,
    depth: 1 + rng.below(6),
    seed,
    keeps_log: true,
  }

  file = file_of(rng.below(120 * settings.block_size))
  var reader = Reader.new(SimulatedDisk.new(file, timing), settings)
  var audit = Audit { block_size: settings.block_size, max_request }
  var cursors =
    List.filled_by(1 + rng.below(5), _ => new_cursor(edit rng, file.size, settings.block_size))
  for _ in 0..120 {
    edit cursor = cursors[rng.below(cursors.size)]
    cursor.at += cursor.jump * if rng.chance(0.1) { 1 + rng.below(4) } else { 1 }
    if not 0 <= cursor.at <= file.size or rng.chance(0.03) {
      cursor = new_cursor(edit rng, file.size, settings.block_size)
    }

    while announces and rng.chance(0.3) {
      at = if rng.chance(0.5) { cursor.at } else { rng.below(file.size + 4) }
      audit.announce(edit reader, edit rng, at)
    }

    audit.read(edit reader, cursor.at, cursor.size)
    if rng.chance(0.4) { audit.pass_time(edit reader, rng.below(5000) * 1us) }

    // The log doesn't show when a buffer is reused, but no more can be pending than fits in them.
    expect Counts { ..reader.counts, bytes_in_vain: 0 } == audit.counts
    pending = reader.counts.bytes_pending()
    expect 0 <= pending <= min(audit.unread.values().sum(), settings.buffers * settings.block_size)
    streams = reader.streams()
    expect streams.size <= settings.max_streams
    expect streams.all(stream => stream.lead <= stream.window <= settings.max_window)
  }

  counts = reader.close()
  expect counts.bytes_in_vain == audit.counts.bytes_guessed - audit.counts.bytes_used
  counts
}

test "the bytes, the order of requests and the counts are right in any workload" (seed: u32) {
  _ = run_workload(seed, each(request_limits), announces: each(false, true))
}

test "the workloads have waits, waits avoided and guesses in vain" {
  (max_request, announces) = (each(1, 5), each(false, true))
  runs = List.filled_by(40, seed => run_workload(seed, max_request, announces))
  expect runs.count(
    counts => counts.waits > 0 and counts.waits_avoided > 0 and counts.bytes_in_vain > 0
  ) >= 20
}
