// Reads that are evenly spaced in blocks, but not in bytes.
import random
import readahead { Settings }
import ./helpers {
  block, large_reader, late_waits_for, patterns_at, read_among_scans, reader_of, request_limit,
  run_of, waits_for,
}

test "a record from every tenth block is fetched ahead, whatever its offset" {
  var reader = large_reader(), starts = List.filled_by(1000, i => i * 40_960 + 37 * i * i % 4000)
  jump = each(40_960, -40_960)
  if jump < 0 { starts.reverse() }
  expect waits_for(edit reader, starts, 64) <= 8
  expect reader.streams().any(stream => stream.pattern == :strided(jump))
}

// Some of these look evenly spaced in bytes for a while.
type Offsets = scattered | two_slots | rising | falling

fn pages_from(edit rng: random.Rng, first: Int, jump: Int, count: Size) -> List<Int> {
  (offsets, slope) = (Offsets.all[rng.below(4)], rng.between(1, 5))
  List.filled_by(
    count,
    i => first + i * jump + match offsets {
      :scattered => rng.below(block)
      :two_slots => rng.below(2) * slope
      :rising => i * slope % block
      :falling => (-i * slope).floor_mod(block)
    },
  )
}

// The scans often leave the stream no other place. Before it keeps to its jump it has another, in
// bytes or in blocks, which is often a multiple of it.
test "any jump in blocks stops waiting, whatever came before" (seed: u32) {
  var rng = random.new(seed)
  max_streams = rng.between(1, 8)
  scans = if rng.chance(0.5) { max_streams - 1 } else { rng.below(max_streams) }
  jump = rng.between(2, 12) * if rng.chance(0.5) { block } else { -block }
  old_jump = if rng.chance(0.6) { jump * rng.between(1, 5) } else { rng.between(-12, 12) * block }
  (first, count) = (5000 * block, rng.below(30))
  var starts = if rng.chance(0.5) {
    run_of(first, old_jump, count)
  } else {
    pages_from(edit rng, first, old_jump, count)
  }

  starts.extend(pages_from(edit rng, first + count * old_jump, jump, 200 - count))

  settings = Settings { max_streams, max_request: request_limit(seed) }
  reader = read_among_scans(settings, scans, starts, warm_up: 100)
  expect patterns_at(reader, starts[150..]) == [:strided(jump)]
}

test "reads at random positions fetch little in vain" {
  var reader = large_reader(), rng = random.new(each(1..=3))
  _ = waits_for(edit reader, List.filled_by(4000, _ => rng.below(16 << 20)), 64)
  counts = reader.close()
  expect counts.bytes_in_vain * 50 <= counts.bytes_fetched
}

test "a stream in blocks is followed in bytes again, once it keeps to a jump in bytes" {
  (jump, size) = each((40_960, 6000), (40_961, 64), (41_500, 64), (-40_960, 6000))
  var reader = large_reader()
  hop = 40_960 * jump.sign()
  _ = waits_for(edit reader, List.filled_by(50, i => (32 << 20) + i * hop + 37 * i * i % 4000), 64)
  starts = run_of((32 << 20) + 50 * hop, jump, 200)
  expect waits_for(edit reader, starts[..100], size) <= 6
  expect waits_for(edit reader, starts[100..], size) == 0
  expect reader.streams().map(stream => stream.pattern) == [:strided(jump)]
}

test "only the reads that run over wait, and they cost the stream nothing" {
  var reader = large_reader(), rng = random.new(1)
  jump = each(10, -3) * 4096
  for round, page in run_of(32 << 20, jump, 300) {
    offset = rng.below(4096)
    waits = waits_for(edit reader, [page + offset], 1000)
    expect round < 10 or waits == Int(offset + 1000 > 4096)
  }

  expect reader.streams().map(stream => (stream.pattern, stream.window)) == [(:strided(jump), 32)]
}

// Their blocks are evenly spaced, for a while or for good.
test "a table's columns are still followed in bytes, where a jump in blocks would wait" {
  (jump, offsets, size) = each(
    (32_768, [2560, 18_176].list(), 4096),
    (34_624, [2080, 13_024, 24_432].list(), 64),
    (-45_784, [30_908, 15_836, 404].list(), 64),
  )

  var reader = large_reader()
  rows = run_of(32 << 20, jump, 200).flat_map(row => offsets.map(offset => row + offset))
  expect late_waits_for(edit reader, rows, size, warm_up: 40 * offsets.size) == 0
}

test "a stream in blocks has the same window and patience as any" {
  var reader = reader_of(90_000, Settings { block_size: block, buffers: 64 }), rng = random.new(1)
  var windows = List<Int>()
  for i in 0..8 {
    _ = waits_for(edit reader, [i * 10 * block + i * i % 13], 1)
    windows.push(reader.streams().sum(stream => stream.window))
  }

  expect windows == [0, 0, 0, 2, 3, 4, 5, 6]
  _ = waits_for(edit reader, List.filled_by(33, _ => rng.between(2000, 89_000) * block), 1)
  expect reader.streams()[0].window == 3
}
