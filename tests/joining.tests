// Requests that cover several blocks.
import random
import readahead { DiskSettings, Reader, Settings, SimulatedDisk }
import ./helpers {
  Read, block, file_of, late_waits_for, late_waits_for_reads, logging_reader, long_pause, read,
  read_slowly, reader_of, run_of, steady, waits_for,
}

const file_size = 16 << 20  // That of a logging_reader.
const unguessed = Settings { max_request: 16, max_window: 0 }

// The size and offset of each request so far, all of which have to be real.
fn real_requests(reader: Reader) -> List<(Int, Int)> {
  expect reader.counts.requests == reader.disk.log.size
  expect reader.disk.log.all(request => request.purpose is :real)
  reader.disk.log.map(request => (Int(request.size), Int(request.offset)))
}

test "a long read is sent in requests as large as the setting allows" {
  var reader = logging_reader(unguessed, depth: 1)
  read(edit reader, 0, 163_840)
  expect real_requests(reader) == [(65_536, 0), (65_536, 65_536), (32_768, 131_072)]
  expect reader.counts.waits == 1 and reader.counts.time_waited == 3820us
}

test "by default a long read is sent a block at a time" {
  var reader = logging_reader(Settings { max_window: 0 }, depth: 1)
  read(edit reader, 0, 163_840)
  expect real_requests(reader).size == 40 and reader.counts.time_waited == 40_840us
}

test "a real request stops at a block that's in a buffer" {
  var reader = logging_reader(unguessed)
  read(edit reader, 20_480, 1)
  waited = reader.counts.time_waited
  read(edit reader, 0, 49_152)
  expect real_requests(reader) == [(4096, 20_480), (20_480, 0), (24_576, 24_576)]
  expect reader.disk.log[1].sent_at == reader.disk.log[2].sent_at
  expect reader.counts.time_waited - waited == 1123us and reader.counts.bytes_fetched == 49_152
}

test "the buffers that one arrival frees all go to the next request" {
  var reader = logging_reader(Settings { ..unguessed, buffers: 4 }, size: 38_000)
  var into = List.filled(40_000, u8(0))
  expect reader.read(100, edit into) == 37_900 and into[..37_900] == reader.disk.contents[100..]
  expect real_requests(reader) == [(16_384, 0), (16_384, 16_384), (5232, 32_768)]
  log = reader.disk.log
  expect log[1].sent_at == log[0].done_at and log[2].sent_at == log[1].done_at
  expect reader.counts.time_waited == 3191us
}

// The first and last block of each guess that has been sent.
fn guesses_in_blocks(reader: Reader) -> List<(Int, Int)> {
  reader.disk.log
    .filter(request => request.purpose is :guess)
    .map(request => (request.offset / block, (request.offset + request.size - 1) / block))
}

const joined = Settings { block_size: block, max_request: 16 }

test "a stream's guesses go in one request where they're neighbors" {
  (jump, size, expected) = each(
    (2, 2, [(54, 55), (56, 59), (60, 63)].list()),
    (-2, 2, [(46, 47), (42, 45), (38, 41)].list()),
    (10, 2, [(80, 81), (90, 91), (100, 101)].list()),
    (-10, 2, [(20, 21), (10, 11), (0, 1)].list()),
  )

  var reader = reader_of(200, joined)
  read_slowly(edit reader, run_of(50 * block, jump * block, 4), size * block)
  expect guesses_in_blocks(reader) == expected
}

test "a guess stops at a block that's in a buffer, and at the end of the file" {
  var reader = Reader.new(SimulatedDisk.new(file_of(58 * block + 5), steady), joined)
  read_slowly(edit reader, [57 * block], 1)
  read_slowly(edit reader, run_of(50 * block, 2 * block, 3), 2 * block)
  expect guesses_in_blocks(reader) == [(54, 55), (56, 56), (58, 58)]
  expect reader.counts.bytes_guessed == 3 * block + 5
}

test "a read waits for the whole of a guess, but uses only its own blocks" {
  var reader = logging_reader(Settings { max_request: 16 })
  for at in [0, 4096, 8192] { read(edit reader, at, 1) }
  request = reader.disk.log[2]
  expect (request.offset, request.size) == (8192, 8192) and reader.disk.now == request.done_at
  expect reader.counts.bytes_used == 4096
}

// The scans read so much at a time that either could use all of the buffers.
test "a request leaves the other streams their share of the buffers" {
  var reader = reader_of(2000, Settings { ..joined, buffers: 24 })
  for round in 0..20 {
    read_slowly(edit reader, [round * 8 * block, (1000 + round * 8) * block], 8 * block)
    expect round < 5 or reader.streams().map(stream => stream.lead) == [6, 6]
  }
}

fn whole_file(piece: Size) -> List<Int> { run_of(0, piece, file_size / piece) }

test "a scan that never pauses waits a tenth as long, on a disk of depth 1" {
  var reader = logging_reader(Settings { max_request: 16 }, depth: 1)
  _ = waits_for(edit reader, each(whole_file(512), whole_file(512).reversed()), 512, 0s)
  expect reader.counts.requests <= 284 and reader.counts.time_waited <= 400ms
  expect reader.counts.bytes_fetched == file_size
}

test "a slow scan doesn't fall back to a block at a time" {
  var reader = logging_reader(Settings { max_request: 8 })
  expect waits_for(edit reader, whole_file(512), 512) <= 4
  expect reader.counts.requests <= 568
}

test "a fast scan stops waiting" {
  var reader = logging_reader(Settings { max_request: 8 })
  expect late_waits_for(edit reader, whole_file(512), 512, warm_up: 1000, pause: 10us) == 0
  expect reader.counts.requests <= 568
}

test "a fast scan in large pieces stops waiting" {
  var reader = logging_reader(Settings { max_request: each(16, 64) })
  expect late_waits_for(edit reader, whole_file(65_536), 65_536, warm_up: 16, pause: 1ms) == 0
}

test "a strided stream takes one request for each step" {
  var reader = logging_reader(Settings { max_request: 16 })
  starts = run_of(0, 40_960, 400)
  expect late_waits_for(edit reader, starts, 20_480, warm_up: 16) == 0
  expect reader.counts.requests <= 440 and reader.close().bytes_in_vain <= 256 << 10
}

test "scans that share few buffers still stop waiting" {
  var reader = logging_reader(Settings { max_request: 16, buffers: 64 })
  for round in 0..400 {
    for at in run_of(round * 4096, 2_097_152, 8) {
      expect waits_for(edit reader, [at], 4096) == 0 or round < 50
      expect reader.streams().sum(stream => stream.lead) <= 32
    }
  }
}

// It would otherwise be left with 18 guesses, in the hope of a second request of 16.
test "a stream doesn't hold back a guess that its next read needs" {
  var reader = reader_of(4000, joined)
  starts = run_of(2000 * block, each(30, -30) * block, 50)
  expect late_waits_for(edit reader, starts, 30 * block, warm_up: 10) == 0
}

// The scan needs 20 or 21 of its 24 buffers, and the stride would take any that it was allowed.
test "a stream that's holding back keeps its share of the buffers" {
  var reader = reader_of(9000, Settings { ..joined, buffers: 96 })
  for round in 0..200 {
    waits = waits_for(edit reader, [round * (20 * block + 5)], 20 * block + 5)
      + waits_for(edit reader, run_of((5000 + round * 12) * block, 3 * block, 4), 1)
    expect waits == 0 or round < 20
  }
}

// Of the 17 buffers for guesses, the first stream needs 9 in some rounds, and the second only 6.
test "the odd buffer goes to the stream that it would without joined requests" {
  settings = Settings { ..joined, buffers: 34, max_window: 9, max_request: each(1, 2) }
  var reader = reader_of(50_000, settings)
  for round in 0..200 {
    waits = waits_for(edit reader, [249_657 + round * 214], 118)
      + waits_for(edit reader, [746_579 - round * 236], 69)
    expect waits == 0 or round < 100
  }
}

// Its reads are at most half of a window, and no more than the disk can have under way at once. It
// has the buffers for a whole window beside the blocks that it's waiting for.
test "a scan's requests are large at any pace, and half of its window is kept full" (seed: u32) {
  var rng = random.new(seed)
  (max_window, max_request) = (rng.between(2, 40), rng.between(2, 4 << rng.below(4)))
  depth = 1 << rng.below(5)
  most = min(max_window / 2, max_request * depth)
  size =
    [rng.between(1, most) * block, rng.between(block / 2, max(most - 1, 1) * block)][rng.below(2)]
  buffers = (max_window + most) << rng.between(1, 3)
  timing = DiskSettings { ..steady, depth, jitter: rng.below(2) * 2ms, seed }
  var reader = reader_of(3000, Settings { ..joined, buffers, max_window, max_request }, timing)
  var starts = run_of(0, size, 3000 * block / size)
  if rng.chance(0.5) { starts.reverse() }

  pause = rng.below(2) * rng.below(2000) * 1us
  for at in starts {
    read(edit reader, at, size)
    reader.pass_time(pause)
    under_way = reader.disk.log.last_items(100).count(request => request.done_at > reader.disk.now)
    if under_way < depth and 100 * block < at < 2900 * block {
      expect reader.streams().all(stream => 2 * stream.lead >= stream.window)
    }
  }

  blocks = reader.counts.bytes_fetched / block
  expect 20 * blocks >= 9 * min(2 * max_request, max_window) * reader.counts.requests
}

data Stride { start: Int, jump: Int, size: Size }

// The streams take turns, and this counts the waits in the last of their rounds.
fn late_waits_of_strides(strides: [Stride], settings: Settings) -> Int {
  file = List.filled(strides.size * 300_000, u8(0))
  var reader = Reader.new(SimulatedDisk.new(file), settings)
  reads = run_of(0, 1, 200).flat_map(round => strides.map(stride => Read {
    at: stride.start + round * stride.jump,
    size: stride.size,
  }))

  late_waits_for_reads(edit reader, reads, warm_up: 150 * strides.size, long_pause)
}

// Their reads are often nearly as large as a window, or as their share of the buffers.
test "jumps that stop waiting without joined requests also do with them" (seed: u32) {
  var rng = random.new(seed)
  (count, max_window) = (rng.between(1, 4), rng.between(1, 32))
  strides = List.filled_by(count, i => {
    size = rng.between(1, block * if rng.chance(0.5) { 2 } else { max_window })
    distance = [size, rng.between(1, size + block), size + rng.below(200)][rng.below(3)]
    jump = if rng.chance(0.5) { distance } else { -distance }
    Stride { start: i * 300_000 + 145_000 + rng.below(5000), jump, size }
  })

  buffers = rng.between(2, 3 * count * max_window)
  settings = Settings { block_size: block, buffers, max_window }
  if late_waits_of_strides(strides, settings) == 0 {
    expect late_waits_of_strides(strides, Settings { ..settings, max_request: rng.between(2, 40) })
      == 0
  }
}
