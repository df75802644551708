import random
import readahead { DiskSettings, Pattern, Settings }
import ./helpers {
  block, interleaved, large_reader, late_waits_for, long_pause, read, read_slowly, reader_of,
  request_limit, run_of, steady, waits_for,
}

test "a stream waits only until it's recognized" {
  (jump, size, pattern, waits) = each(
    (block, block, Pattern.forward, 2),
    (-block, block, Pattern.backward, 2),
    (1, 1, Pattern.forward, 2),
    (-3, 3, Pattern.backward, 2),
    (5 * block, block, Pattern.strided(5 * block), 3),
    (-71, 1, Pattern.strided(-71), 3),
    (101, 9, Pattern.strided(101), 3),
  )

  var reader = reader_of(2000)
  read_slowly(edit reader, run_of(1000 * block, jump, 150), size)
  expect reader.counts.waits == waits
  expect reader.streams().map(stream => stream.pattern) == [pattern]
}

test "a forward stream's reads may have any sizes" {
  var reader = reader_of(2000), rng = random.new(2), at = 0
  for _ in 0..300 {
    size = 1 + rng.below(if at < 8 * block { block } else { 5 * block })
    read_slowly(edit reader, [at], size)
    at += size
  }

  expect reader.counts.waits == 2
}

test "interleaved streams are each fetched ahead, among reads that belong to none" {
  var reader = reader_of(60_000), rng = random.new(3)
  strays = List.filled_by(60, _ => rng.between(20_000 * block, 59_000 * block))
  read_slowly(edit reader, interleaved([
    run_of(0, block, 60),
    run_of(1000 * block, -block, 60),
    run_of(2000 * block, 7 * block, 60),
    run_of(9000 * block, -11 * block, 60),
    strays,
  ]))

  expect reader.counts.waits == 2 + 2 + 3 + 3 + strays.size

  // The first three reads happen to be a stride, and two of the strays are neighbors. Neither
  // grows, and the older has been halved.
  expect reader.streams().map(stream => stream.window).sorted() == [1, 2, 32, 32, 32, 32]
  expect reader.streams().all(stream => stream.lead == stream.window)
}

test "a fast stream doesn't push out a slow one's guesses" {
  var reader = reader_of(2000, Settings { block_size: block, buffers: 64, max_window: 8 })
  read_slowly(edit reader, run_of(0, block, 10))
  for round in 0..20 {
    read_slowly(edit reader, run_of((100 + 30 * round) * block, block, 30) + [(10 + round) * block])
  }

  expect reader.counts.waits == 4
}

test "a caller that never pauses still gains, as the disk works on several guesses at once" {
  var reader = reader_of(802)
  for at in run_of(0, block, 802) { read(edit reader, at) }
  expect reader.disk.now == 102ms and reader.counts.bytes_fetched == 802 * block
}

test "a real request goes before the guesses that haven't been sent" {
  var reader = reader_of(100, disk: DiskSettings { ..steady, depth: 1 })
  for at in [0, block] { read(edit reader, at) }
  read(edit reader, 50 * block, 2 * block)
  sent = reader.disk.log.map(request => "{request.purpose.name} {request.offset / block}")
  expect sent == ["real 0", "real 1", "guess 2", "real 50", "real 51", "guess 3"]
}

test "with no window, or only one buffer, nothing is guessed" {
  settings = each(Settings { max_window: 0 }, Settings { buffers: 1 })
  var reader = reader_of(20, Settings { ..settings, block_size: block })
  read_slowly(edit reader, run_of(0, block, 20))
  expect reader.counts.waits == 20 and reader.disk.log.all(request => request.purpose is :real)
}

test "guesses hold no more than half of the buffers, and share them evenly" {
  var reader = reader_of(2000, Settings { block_size: block, buffers: 24 })
  read_slowly(edit reader, interleaved([0, 500, 1300].map(at => run_of(at * block, block, 50))))
  expect reader.streams().map(stream => stream.lead) == [4, 4, 4]
}

test "a stride that starts in neighboring blocks isn't taken for forward or backward for long" {
  jump = each(block + 2..2 * block) * each(1, -1)
  var reader = reader_of(2000)
  read_slowly(edit reader, run_of(1000 * block + each(0, 7, 15), jump, 200), size: 1)

  // Any other stream was a false start, and never grew.
  grown = reader.streams().filter(stream => stream.window > 2)
  expect grown.map(stream => stream.pattern) == [:strided(jump)]
  expect reader.counts.waits <= 4 and reader.close().bytes_in_vain <= (32 + 3) * block
}

test "a stride of under two blocks is soon learned, though its first two steps both skip a block" {
  var reader = large_reader()
  expect waits_for(edit reader, run_of(3000, 6600, 100), 1) <= 4
}

test "no stride takes more than four waits to learn, wherever it starts" {
  jump = each(1..=3 * block) * each(1, -1)
  for offset in 0..block {
    var reader = reader_of(200)
    read_slowly(edit reader, run_of(100 * block + offset, jump, 30), size: 1)
    expect reader.counts.waits <= 4
  }
}

test "a stream that changes to a longer stride is followed without a wait" {
  jump = each(block, -block, 3 * block)
  var reader = reader_of(2000)
  read_slowly(edit reader, run_of(1000 * block, jump, 40))
  waits = waits_for(edit reader, run_of(1000 * block + 41 * jump, 2 * jump, 50), block, long_pause)
  expect reader.streams().map(stream => (stream.pattern, stream.window))
    == [(:strided(2 * jump), 32)]
  expect waits == 0
}

test "a stream isn't disturbed by passing where another stopped" {
  var reader = reader_of(2000)
  read_slowly(edit reader, run_of(150 * block, -10 * block, 6) + run_of(0, block, 103))
  expect reader.streams()[1].window == 32
}

test "false starts don't keep a real stream from getting a place" {
  var reader = reader_of(90_000), rng = random.new(1), waits = 0
  (jump, length) = (each(block, -block, 9 * block), each(2, 3, 4))
  for round in 0..200 {
    read_slowly(edit reader, run_of(rng.between(5000, 89_000) * block, block, length))
    if round < 50 { continue }
    waits += waits_for(edit reader, [1000 * block + (round - 50) * jump], block, long_pause)
  }

  expect waits <= 6
}

test "each column of a table is a stream, though its rows are evenly spaced too" {
  (columns, gap, jump) = (each(2..=8), each(2, 10, 12) * block, each(100, -100) * block)
  rows = interleaved(List.filled_by(columns, i => run_of(10_000 * block + i * gap, jump, 80)))
  var reader = reader_of(20_000)
  expect late_waits_for(edit reader, rows, block, warm_up: 40 * columns, long_pause) == 0

  found = reader.streams().count(stream => stream.pattern == :strided(jump) and stream.window == 32)
  expect found == columns
}

// Each stream has its own part of the file, and each round takes them in a new order.
test "any mix of streams is recognized, and then never waits" (seed: u32) {
  var rng = random.new(seed), runs = List<List<Int>>(), patterns = List<Pattern>()
  for part in 0..rng.between(1, 8) {
    direction = if rng.chance(0.5) { 1 } else { -1 }
    jump = direction * if rng.chance(0.5) { block } else { rng.between(2 * block, 10 * block) }
    runs.push(run_of((1000 * part + 450) * block + rng.below(100 * block), jump, 40))
    patterns.push(
      if jump == block { :forward } else if jump == -block { :backward } else { :strided(jump) }
    )
  }

  settings = Settings { block_size: block, max_request: request_limit(seed) }
  var reader = reader_of(1000 * runs.size, settings)
  for round in 0..40 {
    var starts = runs.map(run => run[round])
    rng.shuffle(edit starts)
    expect waits_for(edit reader, starts, 1, long_pause) == 0 or round < 20
  }

  for index, run in runs {
    found = reader.streams().filter(stream => stream.position == run[39])
    expect found.map(stream => stream.pattern) == [patterns[index]]
  }
}

test "a file that was read in large pieces is still fetched ahead on the next pass" {
  piece = each(2048, 256) * block
  var reader = reader_of(2048)
  read_slowly(edit reader, run_of(0, piece, 2048 * block / piece), piece)
  expect waits_for(edit reader, run_of(0, block, 2048), block, long_pause) <= 3
}

// The earlier reads go over the same blocks, in pieces of any size.
test "a scan stops waiting, whatever was read before it" (seed: u32) {
  var rng = random.new(seed)
  max_streams = rng.between(4, 8)
  (buffers, max_request) = (rng.between(8, 64), request_limit(seed))
  var reader = reader_of(1200, Settings { block_size: block, buffers, max_streams, max_request })
  jump = if rng.chance(0.5) { block } else { rng.between(block, 4 * block) }
  var scan = run_of(rng.below(block), jump, 300)
  if rng.chance(0.5) { scan.reverse() }

  for _ in 0..rng.between(1, 4) {
    size = rng.between(1, (1200 * block) >> rng.below(8))
    var pieces = run_of(0, size, min(1200 * block / size, rng.between(1, 12)))
    if rng.chance(0.5) { pieces.reverse() }
    read_slowly(edit reader, pieces, size)
    if rng.chance(0.2) { read_slowly(edit reader, scan, 1) }
  }

  expect late_waits_for(edit reader, scan, 1, warm_up: 150, long_pause) == 0
}

// The reader remembers every read of the loop, though it has no room for their blocks.
test "each pass of a loop over more blocks than there are buffers is fetched ahead" {
  (jump, size) = each((block, block), (-block, 1), (2 * block, 2 * block), (5 * block, 1))
  settings = Settings { block_size: block, buffers: 40, max_streams: 64, max_window: 2 }
  var reader = reader_of(400, settings)
  for _ in 0..4 {
    expect waits_for(edit reader, run_of(60 * block, jump, 60), size, long_pause) <= 4
  }
}

test "a stride that's just over a block is found, though the stream has few guesses" {
  var reader = reader_of(1200, Settings { block_size: block, buffers: each(2, 8) })

  // The streams that these leave behind hold the guesses' buffers for a while.
  for (size, count) in [(81, 11), (173, 3), (2615, 7), (2286, 8)] {
    read_slowly(edit reader, run_of(0, size, count), size)
  }

  scan = run_of(3, block + 1, 300)
  expect late_waits_for(edit reader, scan, 1, warm_up: 150, long_pause) == 0
}

test "any stride stops waiting, however few guesses the settings allow" (seed: u32) {
  var rng = random.new(seed)
  settings = Settings {
    block_size: block,
    buffers: rng.between(2, 8),
    max_streams: rng.between(1, 8),
    max_window: rng.between(1, 4),
    max_request: request_limit(seed),
  }

  jump = rng.between(1, 3 * block) * if rng.chance(0.5) { 1 } else { -1 }
  scan = run_of(1000 * block + rng.below(block), jump, 300)
  var reader = reader_of(2000, settings)
  expect late_waits_for(edit reader, scan, 1, warm_up: 150, long_pause) == 0
}
