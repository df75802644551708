// Ranges that the caller announces with will_read.
import random
import readahead { DiskSettings, Reader, Settings }
import ./helpers {
  block, large_reader, logging_reader, long_pause, read, read_slowly, reader_of, request_limit,
  run_of, steady, waits_for,
}

// The size and offset of each guess so far.
fn guesses_in_bytes(reader: Reader) -> List<(Int, Int)> {
  reader.disk.log
    .filter(request => request.purpose is :guess)
    .map(request => (Int(request.size), Int(request.offset)))
}

test "a range that has had time to arrive is a wait avoided" {
  var reader = logging_reader()
  expect reader.will_read(40_960, 100) == 100
  expect reader.disk.now == 0s and reader.counts.reads == 0
  expect reader.disk.log.size == 1 and guesses_in_bytes(reader) == [(4096, 40_960)]

  reader.pass_time(2ms)
  read(edit reader, 40_960, 100)
  counts = reader.counts
  expect counts.waits == 0 and counts.waits_avoided == 1 and counts.requests == 1
  expect counts.bytes_guessed == 4096 and counts.bytes_used == 4096
}

test "a read that comes too soon waits for the rest of the time, and sends no real request" {
  var reader = logging_reader()
  expect reader.will_read(4000, 200) == 200
    and guesses_in_bytes(reader) == [(4096, 0), (4096, 4096)]

  reader.pass_time(400us)
  read(edit reader, 4000, 200)
  expect reader.disk.log.all(request => request.purpose is :guess)
  counts = reader.counts
  expect counts.waits == 1 and counts.time_waited == 621us and counts.waits_avoided == 0
  expect counts.bytes_used == 8192
}

test "the missing blocks are joined, and sent for once, even with no window" {
  var reader = logging_reader(Settings { max_window: 0, max_request: 4 })
  read(edit reader, 8192, 1)
  for _ in 0..2 {
    expect reader.will_read(0, 40_960) == 40_960 and reader.disk.log.size == 4
    expect guesses_in_bytes(reader) == [(8192, 0), (16_384, 12_288), (12_288, 28_672)]
  }

  expect reader.close().bytes_in_vain == 36_864
}

test "will_read stops when the disk has no room, and queues nothing" {
  var reader = logging_reader(depth: 2)
  expect reader.will_read(100, 20_000) == 8092
  reader.pass_time(5ms)
  expect reader.disk.log.size == 2 and guesses_in_bytes(reader) == [(4096, 0), (4096, 4096)]
  expect reader.will_read(100, 20_000) == 16_284
  expect guesses_in_bytes(reader)[2..] == [(4096, 8192), (4096, 12_288)]
}

test "what's past the end of the file is ignored, and so is an empty range" {
  var reader = logging_reader(size: 10_000)
  expect reader.will_read(9000, 5000) == 1000
  for (at, size) in [(10_000, 1), (50_000, 1), (100, 0), (1 << 56, 1 << 56)] {
    expect reader.will_read(at, size) == 0
  }

  expect reader.disk.log.size == 1 and guesses_in_bytes(reader) == [(1808, 8192)]
}

test "lookups that follow no pattern hardly wait if each is announced six reads early" {
  announces = each(false, true)
  records = run_of(100, 1, 2000).map(i => 4096 * (i * i * i % 4091))
  var reader = logging_reader()
  for at in records[..6] {
    if announces { expect reader.will_read(at, 64) == 64 }
  }

  for n, at in records {
    if announces and records.get(n + 6) is some(later) { _ = reader.will_read(later, 64) }
    read(edit reader, at, 64)
    reader.pass_time(200us)
  }

  expect if announces { reader.counts.waits <= 10 } else { reader.counts.waits == 1999 }
}

test "neighboring ranges start no stream" {
  var reader = logging_reader()
  for i in 0..10 {
    expect reader.will_read(4096 * i, 4096) == 4096
    reader.pass_time(2ms)
  }

  expect reader.counts.requests == 10 and reader.streams().is_empty()
}

test "a range of any size leaves half of the buffers for a read" {
  (buffers, max_request) = (each(1, 2, 9), each(1, 3, 1 << 56))
  settings = Settings { block_size: block, buffers, max_request }
  var reader = reader_of(100, settings, DiskSettings { ..steady, depth: 1 << 56 })
  expect reader.will_read(0, 1 << 56) == buffers / 2 * block
  read(edit reader, 50 * block, buffers.ceil_div(2) * block)
  expect reader.counts.time_waited == 1ms
}

test "will_read takes no buffer from a stream, though it counts the blocks that the stream holds" {
  var reader = reader_of(100, Settings { block_size: block, buffers: 8 })
  read_slowly(edit reader, run_of(0, block, 10))
  (streams, counts) = (reader.streams(), reader.counts)
  expect reader.will_read(50 * block, 1) == 0
  expect reader.will_read(10 * block, 20 * block) == 4 * block
  expect reader.streams() == streams and reader.counts == counts
}

// Its eight buffers are full, and would be reused in the order of these blocks.
fn reader_holding(blocks: [Int; 8]) -> Reader {
  var reader = reader_of(100, Settings { block_size: block, buffers: 8, max_window: 0 })
  read_slowly(edit reader, blocks.map(number => number * block))
  reader
}

test "will_read pushes out no block of its own range, before the missing ones or after them" {
  var reader = reader_holding([10, 12, 14, 50, 60, 70, 80, 90])
  expect reader.will_read(10 * block, 5 * block) == 5 * block
  expect guesses_in_bytes(reader) == [(block, 11 * block), (block, 13 * block)]

  reader.pass_time(1ms)
  read(edit reader, 10 * block, 5 * block)
  expect reader.counts.waits == 8 and reader.counts.waits_avoided == 1
}

test "a block that's already here is kept as if it had just been fetched" {
  var reader = reader_holding([10, 20, 30, 50, 60, 70, 80, 90])
  expect reader.will_read(10 * block, 1) == 1 and reader.will_read(40 * block, 1) == 1
  read(edit reader, 10 * block)
  expect reader.counts.waits == 8
}

test "a range that's larger than the buffers keeps its start, however often it's asked for" {
  var reader = reader_holding([1, 2, 3, 4, 5, 6, 7, 8])
  for _ in 0..3 {
    expect reader.will_read(0, 1 << 56) == 8 * block
    reader.pass_time(1s)
  }

  expect guesses_in_bytes(reader) == [(block, 0)]
}

test "a caller can go through a whole file by asking again for the rest" {
  settings = Settings { block_size: block, buffers: 8, max_window: 0, max_request: each(1, 3) }
  var reader = reader_of(100, settings, DiskSettings { ..steady, depth: each(1, 8) }), at = 0
  while at < reader.size() {
    size = reader.will_read(at, 1 << 56)
    expect size > 0
    reader.pass_time(1ms)
    read(edit reader, at, size)
    at += size
  }

  expect reader.counts.waits == 0 and reader.counts.bytes_used == 100 * block
  expect reader.close().bytes_in_vain == 0
}

// Reads inside a recent one are moves only if they need the disk, which these would have.
test "a second pass teaches the streams the same, whether or not it's announced" {
  jump = each(block, -block, 3 * block)
  settings = Settings { block_size: block, buffers: 16, max_window: each(0, 4) }
  var reader = reader_of(200, settings), unannounced = reader_of(200, settings)
  read(edit reader, 0, 200 * block)
  read(edit unannounced, 0, 200 * block)
  for at in run_of(50 * block, jump, 20) {
    expect reader.will_read(at, block) == block
    reader.pass_time(1s)
    read_slowly(edit reader, [at])
    read_slowly(edit unannounced, [at])
    expect reader.streams() == unannounced.streams()
  }

  expect reader.streams().size == 1 and reader.counts.waits == 1
}

test "ranges that are never read don't keep a regular jump waiting" (seed: u32) {
  var rng = random.new(seed)
  settings = Settings {
    block_size: block,
    buffers: rng.between(4, 80),
    max_request: request_limit(seed),
  }

  var reader = reader_of(2000, settings, DiskSettings { ..steady, depth: rng.between(1, 8) })
  jump = rng.choice([block, -block, 3 * block, -4 * block]) else block
  for step, at in run_of(500 * block, jump, 100) {
    expect waits_for(edit reader, [at], block, pause: 0s) == 0 or step < 10
    _ = reader.will_read(rng.between(1000, 1999) * block, rng.below(100 * block))
    reader.pass_time(3ms)
  }
}

test "no number of calls pushes out the block that a scan is partway through" {
  jump = each(block / 4, -block / 4)
  var reader = reader_of(200, Settings { block_size: block, buffers: 8, max_window: 1 })
  starts = run_of(50 * block, jump, 40)

  // Until it's spotted, its block has no more claim to a buffer than any other.
  read_slowly(edit reader, starts[..5], block / 4)
  for at in starts[5..] {
    read(edit reader, at, block / 4)
    for elsewhere in [100, 100, 100, 120, 140, 160] {
      reader.pass_time(1s)
      expect reader.will_read(elsewhere * block, 1 << 56) > 0
    }
  }

  expect reader.counts.waits == 2
}

test "will_read pushes out no block that a scan's overlapping reads still need" {
  (size, is_backward) = (each(12_288, 32_768), each(false, true))
  var reader = large_reader(Settings { max_request: each(32, 16) })
  for n in 0..1000 {
    read(edit reader, 4096 * if is_backward { 999 - n } else { n }, size)
    reader.pass_time(5ms)
    for k in 3 * n..3 * n + 3 {
      _ = reader.will_read((16 + k % 40) << 20, 1 << 20)
      reader.pass_time(5ms)
    }
  }

  expect reader.counts.waits <= 10
}

// The reads may overlap by any amount, differ in size, and follow a header. Between any two, the
// calls fetch more than the buffers hold.
test "ranges that are never read keep no stream waiting, whatever its reads come back to" (
  seed: u32,
) {
  var rng = random.new(seed)
  settings = Settings { block_size: block, buffers: rng.between(80, 128), max_request: 64 }
  var reader = reader_of(5000, settings), alone = reader_of(5000, settings)
  (size, header) = (rng.between(2, (12 * block) >> rng.below(4)), rng.below(2) * rng.between(1, 8))
  jump = rng.between(4, 4 + 2 * size) * if rng.chance(0.5) { 1 } else { -1 }
  series = List.filled_by(4, _ => if seed % 2 == 0 { rng.between(size / 2, size) } else { size })

  var late_waits = (0, 0)
  for n, start in run_of(2300 * block + rng.below(block), jump, 90) {
    for length in [header, series[n % 4]] {
      late_waits.0 += waits_for(edit reader, [start], length, long_pause) * Int(n >= 70)
      late_waits.1 += waits_for(edit alone, [start], length, long_pause) * Int(n >= 70)
      for _ in 0..3 {
        _ = reader.will_read(rng.between(4700, 4850) * block, 1 << 56)
        reader.pass_time(1s)
      }
    }
  }

  expect late_waits.0 == 0 or late_waits.1 > 0
}

test "a stream whose reads are too large to keep doesn't stop will_read from sending" {
  var reader = reader_of(1000, Settings { block_size: block, buffers: 64, max_window: 4 })
  read_slowly(edit reader, run_of(0, block, 10), each(59, 60, 61, 200) * block)
  expect reader.will_read(900 * block, 1) == 1
}
