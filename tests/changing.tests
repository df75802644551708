// Streams that change their jump.
import random
import readahead { Pattern, Settings }
import ./helpers {
  block, interleaved, large_reader, late_waits_for, patterns_at, read_among_scans, reader_of,
  request_limit, run_of, waits_for,
}

test "a stride that shortens is followed, though seven scans have the other places" {
  (start, old_jump, new_jump) =
    each((0, 16_384, 8192), (0, 81_920, 8192), (0, 24_576, 16_384), (32 << 20, -16_384, -8192))

  var reader = large_reader(), waits = List<Int>()
  strided = run_of(start, old_jump, 100) + run_of(start + 100 * old_jump, new_jump, 2000)
  for round, at in strided {
    scans = run_of((40 << 20) + round * 1024, 3 << 20, 7)
    waits.push(waits_for(edit reader, [at], 64) + waits_for(edit reader, scans, 1024))
  }

  expect waits[100..].sum() <= 20 and waits[1100..].sum() == 0
  patterns = reader.streams().map(stream => stream.pattern)
  expect patterns.count(pattern => pattern is :forward) == 7 and patterns.has(:strided(new_jump))
}

test "a stride that shortens is still one stream" {
  var reader = large_reader()
  _ = waits_for(edit reader, run_of(0, 24_576, 100) + run_of(2_457_600, 8192, 2000), 64)
  open = reader.streams().filter(stream => stream.window > 0)
  expect open.map(stream => stream.pattern) == [:strided(8192)]
}

// The scans often leave the stream no other place. The old jump is mostly a multiple of the new
// one, or of a half or a third of it.
test "a steady jump ends up as one stream that doesn't wait, whatever came before" (seed: u32) {
  var rng = random.new(seed)
  max_streams = rng.between(1, 8)
  scans = if rng.chance(0.6) { max_streams - 1 } else { rng.below(max_streams) }
  direction = if rng.chance(0.5) { 1 } else { -1 }
  unit = direction * if rng.chance(0.5) { block } else { rng.between(2 * block, 4 * block) }
  new_jump = unit * rng.between(1, 3)
  old_jump = if rng.chance(0.8) { unit * rng.between(2, 12) } else { rng.between(-200, 200) }
  var starts = run_of(5000 * block + rng.below(block), old_jump, 30)
  starts.extend(run_of(starts[29] + new_jump, new_jump, 170))

  settings = Settings { max_streams, max_request: request_limit(seed) }
  reader = read_among_scans(settings, scans, starts, warm_up: 70)
  pattern: Pattern = if new_jump == block {
    :forward
  } else if new_jump == -block {
    :backward
  } else {
    :strided(new_jump)
  }

  expect patterns_at(reader, starts[100..]) == [pattern]
}

// At first each row is read from its far end, so its columns are streams of their own.
test "streams that fall into step become one" {
  (columns, jump) = (each(2..=4), each(3 * block, -50))
  runs = List.filled_by(columns, i => run_of(5000 * block + i * jump, columns * jump, 80))
  starts = interleaved(runs.reversed())[..30 * columns] + interleaved(runs)[30 * columns..]
  var reader = reader_of(10_000)
  expect late_waits_for(edit reader, starts, 1, warm_up: 30 * columns) == 0
  expect patterns_at(reader, starts[60 * columns..]) == [:strided(jump)]
}

test "slow scans keep their places while a stride changes" {
  (old_jump, new_jump) = each((81_920, 8192), (16_384, 20_000), (16_384, -8192), (40_960, 4096))
  var reader = large_reader(), scan_waits = 0
  strided =
    run_of(8 << 20, old_jump, 181) + run_of((8 << 20) + 180 * old_jump + new_jump, new_jump, 300)
  for round, at in strided {
    own_waits = waits_for(edit reader, [at], 64)
    expect own_waits == 0 or round < 200
    waits = waits_for(
      edit reader,
      run_of(0, 1, 7).map(i => ((40 + i * (i + 1) / 2) << 20) + round * 64),
      64,
    )
    if round >= 180 { scan_waits += waits }
  }

  expect scan_waits == 0
}

test "a stride that shortens is found among as many stray reads as a new one would be" {
  (parts, strays) = (each(2..=5), each(10, 20, 28))
  var reader = large_reader(), rng = random.new(1)
  for round, at in run_of(0, parts * 10_000, 20) + run_of(20 * parts * 10_000, 10_000, 60) {
    expect waits_for(edit reader, [at], 1) == 0 or round < 50
    _ = waits_for(edit reader, List.filled_by(strays, _ => rng.between(8 << 20, 63 << 20)), 1)
  }
}

test "one stray read halfway along a step doesn't change a stream's jump" {
  var reader = large_reader()
  _ = waits_for(edit reader, run_of(0, 40_000, 51) + [50 * 40_000 + 20_000, 51 * 40_000], 1)
  expect reader.streams().map(stream => (stream.pattern, stream.lead)) == [(:strided(40_000), 32)]
}

// Only every second or third of its old steps leaves a block out.
test "a stride of under two blocks that halves becomes a scan" {
  (jump, pattern) =
    each((5120, Pattern.forward), (6144, Pattern.forward), (-6144, Pattern.backward))
  var reader = large_reader(Settings { max_streams: 1 })
  _ = waits_for(
    edit reader,
    run_of(8 << 20, jump, 100) + run_of((8 << 20) + 100 * jump, jump / 2, 20),
    1,
  )
  expect reader.streams().map(stream => stream.pattern) == [pattern]
}

test "long reads that overlap are one stream, once their jump has shortened" {
  var reader = large_reader()
  starts = run_of(0, 40_960, 40) + run_of(40 * 40_960, 1024, 400)
  _ = waits_for(edit reader, starts, 10_000)
  expect patterns_at(reader, starts[300..]) == [:forward]
}

// The jump is often so short that a read touches no block that the one before it didn't.
test "reads of any size end up as one stream, however much they overlap" (seed: u32) {
  var rng = random.new(seed)
  size = rng.between(1, 8 * block)
  new_jump = rng.between(2, 2 * block) * if rng.chance(0.5) { 1 } else { -1 }
  old_jump = new_jump * rng.between(2, 40)
  var starts = run_of(5000 * block + rng.below(block), old_jump, rng.between(1, 40))
  starts.extend(run_of(starts[starts.size - 1] + new_jump, new_jump, 300))

  (max_streams, max_request) = (rng.between(1, 8), request_limit(seed))
  var reader = reader_of(10_000, Settings { block_size: block, max_streams, max_request })
  expect late_waits_for(edit reader, starts, size, warm_up: starts.size - 100) == 0

  scan: Pattern = if new_jump > 0 { :forward } else { :backward }
  patterns = patterns_at(reader, starts.last_items(100))
  expect patterns == [scan] or patterns == [:strided(new_jump)]
}
