import random
import readahead { DiskSettings, Pattern, Positive, Reader, Settings, SimulatedDisk }

// Small blocks keep the files small.
pub const block = 16

// Every request takes exactly 1 ms.
pub const steady = DiskSettings { latency: 999us, keeps_log: true }

// The bytes have no pattern, so those from a wrong position don't pass for the right ones.
pub fn file_of(size: Size) -> List<u8> { random.new(1).bytes(size) }

pub fn reader_of(
  blocks: Size,
  settings: Settings = Settings { block_size: block },
  disk: DiskSettings = steady,
) -> Reader {
  Reader.new(SimulatedDisk.new(file_of(blocks * block), disk), settings)
}

// Reads from inside the file, and checks the bytes.
pub fn read(edit reader: Reader, at: Size, size: Size = block) {
  var into = List.filled(size, u8(0))
  expect reader.read(at, edit into) == size
  expect into == reader.disk.contents[at..at + size]
}

pub data Read { at: Int, size: Size }

// Pauses after each read, and returns how many had to wait.
pub fn waits_for_reads(edit reader: Reader, reads: [Read], pause: Duration = 2ms) -> Int {
  before = reader.counts.waits
  for Read { at, size } in reads {
    read(edit reader, at, size)
    reader.pass_time(pause)
  }

  if reader.disk.settings.keeps_log { expect reader.counts.requests == reader.disk.log.size }
  reader.counts.waits - before
}

// The same, but the first few reads are a warm-up, whose waits aren't counted.
pub fn late_waits_for_reads(
  edit reader: Reader,
  reads: [Read],
  warm_up: Size,
  pause: Duration = 2ms,
) -> Int {
  _ = waits_for_reads(edit reader, reads[..warm_up], pause)
  waits_for_reads(edit reader, reads[warm_up..], pause)
}

// These two are for reads that all have one size.
pub fn waits_for(edit reader: Reader, starts: [Int], size: Size, pause: Duration = 2ms) -> Int {
  waits_for_reads(edit reader, starts.map(at => Read { at, size }), pause)
}

pub fn late_waits_for(
  edit reader: Reader,
  starts: [Int],
  size: Size,
  warm_up: Size,
  pause: Duration = 2ms,
) -> Int {
  late_waits_for_reads(edit reader, starts.map(at => Read { at, size }), warm_up, pause)
}

// It's long enough that every guess arrives.
pub const long_pause = 1s

pub fn read_slowly(edit reader: Reader, starts: [Int], size: Size = block) {
  _ = waits_for(edit reader, starts, size, long_pause)
}

pub fn run_of(start: Int, jump: Int, count: Size) -> List<Int> {
  List.filled_by(count, i => start + i * jump)
}

// Takes one position from each run in turn.
pub fn interleaved(runs: [List<Int>]) -> List<Int> {
  rounds = runs.map(run => run.size).max() else 0
  run_of(0, 1, rounds).flat_map(round => runs.filter_map(run => run.get(round)))
}

// A reader on the default disk. It's for tests of waits, so every byte is 0.
pub fn large_reader(settings: Settings = Settings {}, size: Size = 64 << 20) -> Reader {
  Reader.new(SimulatedDisk.new(List.filled(size, u8(0))), settings)
}

// A reader on the default disk, apart from its log and its depth.
pub fn logging_reader(
  settings: Settings = Settings {},
  depth: Size = 8,
  size: Size = 16 << 20,
) -> Reader {
  Reader.new(SimulatedDisk.new(file_of(size), DiskSettings { depth, keeps_log: true }), settings)
}

// The values of max_request that a rule is tried with. The last is larger than any window.
pub const request_limits: List<Positive> = [1, 2, 5, 16, 1000]

// A drawn test is run both without joined requests and with them.
pub fn request_limit(seed: u32) -> Positive { each(1, request_limits[1 + seed % 4]) }

// The first numbers of the series 48,271^(n + 1) mod (2^31 - 1), which have no pattern.
pub fn scattered(count: Size) -> List<Int> {
  var numbers = List<Int>(), x = 1
  for _ in 0..count {
    x = x * 48_271 % 2_147_483_647
    numbers.push(x)
  }

  numbers
}

// The patterns of the streams whose latest step was one of these reads.
pub fn patterns_at(reader: Reader, starts: [Int]) -> List<Pattern> {
  reader.streams().filter(stream => starts.has(stream.position)).map(stream => stream.pattern)
}

// Reads one byte at each start, in a round of its own. After it, each of some scans elsewhere takes
// a step. The scans have to stop waiting within 20 rounds, and the stream within its warm-up.
pub fn read_among_scans(settings: Settings, scans: Size, starts: [Int], warm_up: Size) -> Reader {
  var reader = reader_of(20_000, Settings { ..settings, block_size: block })
  scan_starts = List.filled_by(scans, i => (10_000 + i * (i + 900)) * block)
  for round, at in starts {
    expect waits_for(edit reader, [at], 1) == 0 or round < warm_up
    expect waits_for(edit reader, scan_starts.map(first => first + round * block), 1) == 0
      or round < 20
  }

  reader
}
