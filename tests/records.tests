// Records at a jump that's regular in bytes, whose lengths differ or whose headers are read first.
import random
import readahead { Positive, Reader, Settings }
import ./helpers {
  Read, block, large_reader, late_waits_for, late_waits_for_reads, reader_of, request_limit, run_of,
  scattered, waits_for, waits_for_reads,
}

// A record is given by the read that would have all of it.
type Record = Read

// With a negative jump, they're in order from the last in the file to the first.
fn records_of(jump: Int, sizes: [Size]) -> List<Record> {
  starts = run_of(max((1 - sizes.size) * jump, 0), jump, sizes.size)
  List.filled_by(sizes.size, n => Record { at: starts[n], size: sizes[n] })
}

fn reader_for_records(max_request: Positive) -> Reader {
  large_reader(Settings { max_request }, size: 128 << 20)
}

// After a header of some bytes, the caller reads either the whole record or only the rest.
type Way = at_once | then_whole(Size) | then_rest(Size)

fn Way.reads_of(self, record: Record) -> List<Read> {
  Record { at, size } = record
  match self {
    :at_once => [record]
    :then_whole(header) => [Read { at, size: header }, record]
    :then_rest(header) => [
      Read { at, size: header },
      Read { at: at + header, size: max(size - header, 0) },
    ]
  }
}

fn read_records(edit reader: Reader, records: [Record], way: Way = :at_once) -> Int {
  waits_for_reads(edit reader, records.flat_map(record => way.reads_of(record)))
}

// The warm-up is a number of records.
fn late_waits_for_records(
  edit reader: Reader,
  records: [Record],
  warm_up: Size,
  way: Way = :at_once,
) -> Int {
  reads = records.flat_map(record => way.reads_of(record))
  late_waits_for_reads(edit reader, reads, warm_up: warm_up * reads.size / records.size)
}

test "a stride stops waiting if each record's header is read first" {
  (jump, size) = each((100_000, 16_000), (65_536, 8000), (10_000, 500))
  records = records_of(jump * each(1, -1), List.filled(1000, Size(size)))
  way = each(Way.then_whole(16), Way.then_rest(16))
  var reader = reader_for_records(each(1, 16))
  expect late_waits_for_records(edit reader, records, warm_up: 100, way) == 0
}

test "records that differ in length seldom wait" {
  (jump, limit) = each((65_536, 16_000), (10_000, 4000), (-65_536, 16_000))
  records = records_of(jump, scattered(2000).map(x => Size(1 + x % limit)))
  way = each(Way.at_once, Way.then_whole(16), Way.then_rest(16))
  var reader = reader_for_records(each(1, 16))
  expect late_waits_for_records(edit reader, records, warm_up: 1000, way) <= 50
}

test "records of two lengths in turn stop waiting" {
  records = records_of(65_536, List.filled_by(2000, n => Size(if n % 2 == 0 { 100 } else { 5000 })))
  var reader = reader_for_records(each(1, 16))
  expect late_waits_for_records(edit reader, records, warm_up: 100) == 0
}

test "one long record among short ones costs little" {
  sizes = List.filled_by(2000, n => Size(if n == 200 { 16_000 } else { 100 }))
  var reader = reader_for_records(each(1, 16))
  expect read_records(edit reader, records_of(65_536, sizes)) <= 10
  expect reader.close().bytes_in_vain <= 1 << 20
}

test "long records that are rare wait, and the others aren't guessed to be as long" {
  sizes = List.filled_by(2000, n => Size(if n % 16 == 15 { 32_768 } else { 100 }))
  var reader = reader_for_records(each(1, 16))
  expect read_records(edit reader, records_of(65_536, sizes)) <= 200
  counts = reader.close()
  expect counts.bytes_in_vain <= counts.bytes_used
}

test "the guess follows records that get longer for a while, and the window stays full" {
  sizes = List.filled_by(300, n => Size(if 100 <= n < 200 { 16_000 } else { 100 }))
  var reader = reader_for_records(each(1, 16)), guessed_by_250 = 0
  for n, record in records_of(65_536, sizes) {
    if n == 250 { guessed_by_250 = reader.counts.bytes_guessed }
    waits = read_records(edit reader, [record])
    if n == 100 { expect waits == 1 }
    if n >= 140 { expect waits == 0 }
    if n >= 99 { expect reader.streams().map(stream => stream.window) == [32] }
  }

  expect reader.counts.bytes_guessed - guessed_by_250 == 50 * 4096
}

// At first they look like a scan that skips, or like a stride with twice the jump.
test "a short record in the block where a long one ended is still a step" {
  (jump, first, series) = each(
    (12_288, 2624, [12_288, 1216, 7744, 12_288].list()),
    (5248, 0, [704, 5248].list()),
    (48_896, 1600, [48_896, 64].list()),
  )

  sizes = List.filled_by(300, n => Size(series[n % series.size]))
  records = records_of(jump, sizes).map(record => Record { ..record, at: first + record.at })
  var reader = reader_for_records(each(1, 16))
  expect late_waits_for_records(edit reader, records, warm_up: 100) == 0
}

// A series of up to 16 lengths that repeats. Each pair adds up to more than the longest.
fn any_lengths(edit rng: random.Rng, longest: Size, count: Size) -> List<Size> {
  var series = List<Size>()
  for _ in 0..[1, 2, 4, 8][rng.below(4)] {
    size = if series.is_empty() { longest } else { rng.between(1, longest) }
    series.extend([size, rng.between(longest + 1 - size, longest)])
  }

  rng.shuffle(edit series)
  List.filled_by(count, n => series[n % series.size])
}

// The records may fill their slots, so that the next often starts in the block where one ends.
fn any_jump(edit rng: random.Rng, longest: Size) -> Int {
  gap = rng.below(if rng.chance(0.5) { 2 * block } else { 10 * block })
  (longest + gap) * if rng.chance(0.5) { 1 } else { -1 }
}

fn small_reader(seed: u32) -> Reader {
  reader_of(10_000, Settings { block_size: block, max_request: request_limit(seed) })
}

test "any stride stops waiting, if its lengths repeat and fill half of the longest" (seed: u32) {
  var rng = random.new(seed), reader = small_reader(seed)
  longest = rng.between(1, 8 * block)
  records = records_of(any_jump(edit rng, longest), any_lengths(edit rng, longest, 200))
  expect late_waits_for_records(edit reader, records, warm_up: 100) == 0
}

// The series has any lengths, and its longest may be far larger than a window. Until the stream has
// seen all of them, the first few may mislead it.
test "no series of lengths has most of its guesses go unused" (seed: u32) {
  var rng = random.new(seed), reader = small_reader(seed)
  longest = rng.between(1, block << rng.below(7))
  series = List.filled_by(16, _ => Size(rng.between(1, 1 + (longest >> rng.below(6)))))
  jump = (longest / block + 3) * if rng.chance(0.5) { block } else { -block }
  records = records_of(jump, List.filled_by(144, n => series[n % 16]))
  _ = read_records(edit reader, records[..48])
  learned = reader.counts
  _ = read_records(edit reader, records[48..])

  // It may have a window more under way than it had.
  guessed = reader.counts.bytes_guessed - learned.bytes_guessed - 32 * block
  expect guessed <= 2 * (reader.counts.bytes_used - learned.bytes_used)
}

fn window_at(reader: Reader, record: Record) -> Int {
  reader.streams().filter(stream => stream.position == record.at).sum(stream => stream.window)
}

test "a short record costs the window nothing, but skipping one still halves it" {
  (jump, skipped) = (each(10, -10) * block, each(50, 51))
  records = records_of(jump, List.filled_by(100, n => Size(1 + n % 2 * block)))
  var reader = small_reader(0)
  _ = read_records(edit reader, records[..skipped])
  expect window_at(reader, records[skipped - 1]) == 32

  // Two blocks were guessed for it.
  expect read_records(edit reader, [records[skipped + 1]]) == 0
  expect window_at(reader, records[skipped + 1]) == 8
}

// The last jump is followed as backward, since it leaves no block out.
test "headers cost the window nothing, but skipping a record still halves it" {
  (jump, size) = each((10 * block, 2 * block), (-10 * block, 2 * block), (-block, block))
  records = records_of(jump, List.filled(100, Size(size)))
  way = each(Way.then_whole(1), Way.then_rest(1))
  var reader = small_reader(0)
  _ = read_records(edit reader, records[..50], way)
  expect window_at(reader, records[49]) == 32
  expect read_records(edit reader, [records[51]], way) == 0
  expect window_at(reader, records[51]) == 32 >> (size / block)
}

// The rest's block is quiet, since a scan has stopped there.
test "a backward scan sees the rest of a record in a block where another stream is staying" {
  var reader = small_reader(0)
  _ = waits_for(edit reader, run_of(98 * block, block, 3) + run_of(150 * block, -block, 49), block)

  // The header skips two guesses, and its rest wins one back.
  header = Record { at: 100 * block - 4, size: 4 }
  _ = read_records(edit reader, [header])
  expect window_at(reader, header) == 8
  _ = read_records(edit reader, [Record { at: 100 * block, size: 1 }])
  expect window_at(reader, header) == 9
}

test "a stride stops waiting if its records are read in more pieces" {
  (jump, pieces, size) = each((-383, 3, 16), (400, 5, 11), (-315, 4, 13))
  starts = run_of(3000 * block, jump, 100).flat_map(at => run_of(at, size, pieces))
  var reader = small_reader(0)
  expect late_waits_for(edit reader, starts, size, warm_up: 50 * pieces) == 0
}

test "a scan that goes on from a stride's last read is soon followed as forward" {
  jump = each(2, 3, 10, -10) * block
  var reader = small_reader(0)
  _ = waits_for(edit reader, run_of(3000 * block - 40 * jump, jump, 40), block)
  scan = run_of(3000 * block, block, 100)
  expect waits_for(edit reader, scan, block) <= 4
  expect reader.streams().any(stream => stream.position == scan[99] and stream.pattern is :forward)
}

// The header may have any size, up to nearly all of the record.
fn any_way(edit rng: random.Rng, size: Size) -> Way {
  header = min([1, block, rng.between(1, block), rng.between(1, size)][rng.below(4)], size - 1)
  if rng.chance(0.5) { :then_whole(header) } else { :then_rest(header) }
}

// The strides have parts of their own. Their records may overlap, adjoin or leave any gap, and the
// other strides' reads may come between a header and its record.
test "any strides that stop waiting also do if their headers are read first" (seed: u32) {
  var rng = random.new(seed), strides = List<List<Record>>(), ways = List<Way>()
  for part in 0..if rng.chance(0.5) { 1 } else { rng.between(2, 8) } {
    size = rng.between(2, (8 * block) >> rng.below(5))
    jump = any_jump(edit rng, if rng.chance(0.2) { rng.between(1, size) } else { size })
    first = part * (part + 4000) * block + rng.below(2) * rng.below(block)
    records = records_of(jump, List.filled(150, size))
    strides.push(records.map(record => Record { ..record, at: first + record.at }))
    ways.push(any_way(edit rng, size))
  }

  settings = Settings { block_size: block, max_request: request_limit(seed) }
  var at_once = reader_of(33_000, settings), in_two = reader_of(33_000, settings)
  (has_headers_together, parts) = (rng.chance(0.3), run_of(0, 1, strides.size))
  var late_waits = (0, 0)
  for n in 0..150 {
    pairs = parts.map(part => ways[part].reads_of(strides[part][n]))
    reads = if has_headers_together {
      pairs.map(pair => pair[0]) + pairs.map(pair => pair[1])
    } else {
      pairs.flat_map(pair => pair)
    }

    late_waits.0 += read_records(edit at_once, strides.map(records => records[n])) * Int(n >= 100)
    late_waits.1 += read_records(edit in_two, reads) * Int(n >= 100)
  }

  expect late_waits.1 == 0 or late_waits.0 > 0
}
