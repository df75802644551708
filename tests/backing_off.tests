import random
import readahead { DiskSettings, Positive, Reader, Settings }
import ./helpers {
  block, interleaved, large_reader, long_pause, read_slowly, reader_of, request_limit, run_of,
  scattered, waits_for,
}

// A stream that's still for more than 32 reads is late.
const settings = Settings { block_size: block, buffers: 64, max_streams: 2 }

fn window(reader: Reader) -> Size { reader.streams()[0].window }

// Reads scattered bytes, far from the streams in these tests.
fn read_elsewhere(edit reader: Reader, edit rng: random.Rng, count: Size) {
  read_slowly(edit reader, List.filled_by(count, _ => rng.between(2000 * block, 90_000 * block)), 1)
}

test "each guess that a stream skips halves its window, and steady reading widens it again" {
  jump = each(block, -block, 3 * block, -5 * block)
  var reader = reader_of(2000, settings), at = 1000 * block + 39 * jump, windows = List<Int>()
  read_slowly(edit reader, run_of(1000 * block, jump, 40))
  expect window(reader) == 32
  for steps in [2, 3, 2, 1, 1, 1] {
    at += steps * jump
    read_slowly(edit reader, [at])
    windows.push(window(reader))
  }

  expect windows == [16, 4, 2, 3, 4, 5]
  expect reader.counts.waits <= 3
}

test "a stream that stops has its window halved until it's shut, and its buffers go to others" {
  var reader = reader_of(90_001, settings), rng = random.new(1), windows = List<Int>()
  read_slowly(edit reader, run_of(0, block, 40))
  for _ in 0..7 {
    read_elsewhere(edit reader, edit rng, 33)
    windows.push(window(reader))
  }

  expect windows == [16, 8, 4, 2, 1, 0, 0]
  read_elsewhere(edit reader, edit rng, 64)
  expect reader.counts.bytes_in_vain == 32 * block and reader.counts.bytes_pending() == 0
}

test "a stream that's always late gets no more guesses, until it speeds up" {
  var reader = reader_of(90_001, Settings { ..settings, max_streams: 8 }), rng = random.new(1)
  read_slowly(edit reader, run_of(0, block, 5))
  for at in run_of(5 * block, block, 10) {
    read_elsewhere(edit reader, edit rng, 110)
    read_slowly(edit reader, [at])
    expect window(reader) == 0
  }

  expect waits_for(edit reader, run_of(15 * block, block, 50), block, long_pause) == 1
  expect window(reader) == 32
}

// Reads a few blocks in a row, at each of many scattered positions.
fn read_short_runs(edit reader: Reader, edit rng: random.Rng, runs: Size, length: Size) {
  for _ in 0..runs {
    read_slowly(edit reader, run_of(rng.between(2000, 89_000) * block, block, length))
  }
}

test "runs that are too short to pay off stop getting guesses" {
  var reader = reader_of(90_000, Settings { block_size: block }), rng = random.new(1)
  length = each(2, 3, 4)
  read_short_runs(edit reader, edit rng, 30, length)
  guessed = reader.counts.bytes_guessed
  read_short_runs(edit reader, edit rng, 200, length)
  expect guessed > 0 and reader.counts.bytes_guessed == guessed
}

test "after many short runs, long runs are on trial until two have passed" {
  var reader = reader_of(90_000, Settings { block_size: block }), rng = random.new(1)
  var waits = List<Int>()
  read_short_runs(edit reader, edit rng, 50, length: 2)
  read_slowly(edit reader, List.filled_by(40, _ => rng.between(2000 * block, 89_000 * block)), 1)
  for start in [0, 700, 300, 1500] {
    waits.push(waits_for(edit reader, run_of(start * block, block, 50), block, long_pause))
  }

  expect waits == [5, 5, 2, 2]
}

// Streams that take turns, a byte at a time, so that each needs a buffer for the block that it's
// in.
fn bytes_in_turn(streams: Size, blocks: Size) -> List<Int> {
  interleaved(List.filled_by(streams, i => run_of(i * (i + 100) * block + i, 1, blocks * block)))
}

test "guesses give way when they push out blocks that are still being read" {
  (streams, buffers) = each((8, 8), (8, 10), (12, 12), (12, 20))
  tight = Settings { block_size: block, buffers }
  var reader = reader_of(1500, tight), plain = reader_of(1500, Settings { ..tight, max_window: 0 })
  read_slowly(edit reader, bytes_in_turn(streams, 40), 1)
  read_slowly(edit plain, bytes_in_turn(streams, 40), 1)
  expect reader.counts.waits * 100 <= plain.counts.waits * 130
}

test "guesses that gave way get their buffers back when the need has passed" {
  var reader = reader_of(2000, Settings { block_size: block, buffers: 8 })
  read_slowly(edit reader, bytes_in_turn(8, 10), 1)
  read_slowly(edit reader, run_of(1000 * block, block, 400))
  expect reader.streams().sum(stream => stream.lead) == 4
}

test "a stream that's replaced gives its buffers back" {
  var reader = reader_of(2000, Settings { ..settings, max_streams: 1, max_window: 8 })
  for run in 0..10 {
    read_slowly(edit reader, run_of(run * (run + 100) * block, block, 20))
  }

  expect reader.streams().map(stream => stream.lead) == [8]
}

test "an index that's read now and then doesn't take the guesses away from a scan" {
  var reader = reader_of(4100, Settings { block_size: block, buffers: 16 })
  for round in 0..200 {
    read_slowly(edit reader, [round / 16], 1)
    read_slowly(edit reader, run_of((100 + 20 * round) * block, block, 20))
  }

  // The scan pushes the index's block out in every round, however many buffers are spare.
  expect reader.counts.waits <= 200 + 2
}

// The other readers each go over a few bytes, so seldom that the scan may push their block out. The
// scan has at least eight reads for each of theirs, and may begin when guesses have no buffers.
test "a scan whose guesses pay off isn't made to wait for slower readers" (seed: u32) {
  var rng = random.new(seed)
  (others, size) = (rng.between(1, 3), rng.between(1, 2) * block)
  (buffers, burst) = (rng.between(16, 32), rng.between(8 * others, 60))
  var reader =
    reader_of(5000, Settings { block_size: block, buffers, max_request: request_limit(seed) })
  if rng.chance(0.5) { read_slowly(edit reader, bytes_in_turn(32, 3), 1) }

  for step in 0..1500 {
    if step % burst == 0 {
      round = step / burst
      read_slowly(edit reader, List.filled_by(others, i => (i * i + i) * 50 * block + round), 1)
    }

    expect waits_for(edit reader, [1000 * block + step * size], size, long_pause) == 0
      or step < 1000
  }
}

fn reader_after_large_reads(max_request: Positive) -> Reader {
  var reader = large_reader(Settings { max_request }, size: 256 << 20)
  _ = waits_for(edit reader, [0, 64 << 20], 64 << 20)
  reader
}

// They're all inside the second of the large reads.
fn lookups(count: Size) -> List<Int> {
  scattered(count).map(x => (64 << 20) + 64 * (x % (1 << 20)))
}

test "lookups in a part that was read in one large piece don't keep a scan waiting" {
  var reader = reader_after_large_reads(each(1, 16)), scan_waits = 0
  for n, at in lookups(4000) {
    scan_waits += waits_for(edit reader, [(200 << 20) + 4096 * n], 4096)
    _ = waits_for(edit reader, [at], 64)
  }

  expect scan_waits <= 10
}

test "lookups in a part that was read in one large piece don't keep will_read from sending" {
  var reader = reader_after_large_reads(each(1, 16))
  _ = waits_for(edit reader, lookups(300), 64)
  reader.pass_time(1s)
  expect reader.will_read(200 << 20, 100) == 100
}

// The lookups have any size, and no two share a block. So none finds that a block has been pushed
// out while it was being read, and they give the guesses no reason to make room.
test "the guesses keep their half of the buffers while no block is read in pieces" (seed: u32) {
  var rng = random.new(seed)
  buffers = rng.between(2, 64)
  no_window = Settings {
    block_size: block,
    buffers,
    max_window: 0,
    max_request: request_limit(seed),
  }

  var reader = reader_of(4000, no_window, DiskSettings { depth: 64 })
  size = rng.between(100, 1000)
  var pieces = run_of(0, size * rng.between(1, 2), rng.between(1, 2))
  if rng.chance(0.5) { pieces.reverse() }
  read_slowly(edit reader, pieces.map(first => first * block), size * block)

  var firsts = pieces.flat_map(first => run_of(first + 1, 4, size / 4 - 1))
  rng.shuffle(edit firsts)
  for first in firsts.first_items(100) {
    read_slowly(edit reader, [first * block + rng.below(block)], rng.between(1, 3 * block))
  }

  expect reader.will_read(3500 * block, 1 << 56) == buffers / 2 * block
}
