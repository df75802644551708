// Reads a slow disk in several ways, with read-ahead and without, and prints what it saved.
import random
import readahead { Counts, DiskSettings, Pattern, Positive, Reader, Settings, SimulatedDisk }
import unicode

const file_size = 16 << 20
const record_size = 512
const reads = 2000
const lookups_ahead = 6

table Workload | title: Str {
  forward      | "forward"
  backward     | "backward"
  strided      | "strided"
  interleaved  | "all three in turn"
  short_runs   | "short runs"
  scattered    | "scattered"
}

// Where a workload's read number n starts.
fn Workload.position(self, n: Size) -> Size {
  match self {
    :forward => forward(n)
    :backward => backward(n)
    :strided => strided(n)
    :interleaved => [forward(n / 3), backward(n / 3), strided(n / 3)][n % 3]
    :short_runs => somewhere(n / 12) + n % 12 * record_size
    :scattered => somewhere(n)
  }
}

fn forward(n: Size) -> Size { n * record_size }
fn backward(n: Size) -> Size { file_size - (n + 1) * record_size }
fn strided(n: Size) -> Size { 1_100_000 + n * 7000 }
fn somewhere(seed: Int) -> Size { random.new(seed).below(file_size - 12 * record_size) }

fn run(workload: Workload, file: [u8], settings: Settings) -> Reader {
  var reader = Reader.new(SimulatedDisk.new(copy file), settings)
  var record = [u8(0); record_size]
  for n in 0..reads {
    _ = reader.read(workload.position(n), edit record)
    reader.pass_time(50us)  // This stands for the work that a program does on each record.
  }

  reader
}

// Reads the whole file forward with no pauses, from a disk that takes one request at a time.
fn scan(file: [u8], max_request: Positive) -> Counts {
  disk = SimulatedDisk.new(copy file, DiskSettings { depth: 1 })
  var reader = Reader.new(disk, Settings { max_request })
  var record = [u8(0); record_size]
  for at in 0..file.size by record_size { _ = reader.read(at, edit record) }
  reader.close()
}

// Reads records that follow no pattern, at places that an index gives in advance. It may announce
// each one a few reads early.
fn look_up(file: [u8], announces: Bool) -> Counts {
  places = List.filled_by(reads, n => 4096 * ((100 + n).pow(3) % 4091))
  var reader = Reader.new(SimulatedDisk.new(copy file))
  var record = [u8(0); 64]
  if announces {
    for at in places[..lookups_ahead] { _ = reader.will_read(at, record.size) }
  }

  for n, at in places {
    if announces and places.get(n + lookups_ahead) is some(later) {
      _ = reader.will_read(later, record.size)
    }

    _ = reader.read(at, edit record)
    reader.pass_time(200us)
  }

  reader.close()
}

fn waiting(counts: Counts) -> Text { "{counts.waits} ({counts.time_waited.ms()} ms)" }

fn describe(pattern: Pattern) -> Text {
  match pattern {
    :forward => "forward"
    :backward => "backward"
    :strided(jump) => "by jumps of {jump} bytes"
  }
}

fn show_joining(file: [u8]) {
  var rows: List<List<Text>> = [["max_request", "requests", "waits"]]
  for max_request in [1, 4, 16] {
    counts = scan(file, max_request)
    rows.push(["{max_request}", "{counts.requests}", waiting(counts)])
  }

  Console.print("\nA scan of {file.size >> 20} MiB with no pauses, on a disk of depth 1:\n")
  Console.print(unicode.format_table(rows, [:right, :right, :right]))
}

fn show_lookups(file: [u8]) {
  var rows: List<List<Text>> = [["will_read", "waits", "avoided"]]
  for announces in [false, true] {
    counts = look_up(file, announces)
    rows.push([
      if announces { "with" } else { "without" },
      waiting(counts),
      "{counts.waits_avoided}",
    ])
  }

  Console.print("{reads} lookups that follow no pattern, each known {lookups_ahead} reads early:\n")
  Console.print(unicode.format_table(rows, [:left, :right, :right]))
}

fn main() {
  file = random.new(1).bytes(file_size)
  var rows: List<List<Text>> = [["", "waits without", "waits with", "avoided", "KiB in vain"]]
  for workload in Workload.all {
    plain = run(workload, file, Settings { max_window: 0 }).close()
    counts = run(workload, file, Settings {}).close()
    in_vain = counts.bytes_in_vain / 1024
    rows.push([
      workload.title,
      waiting(plain),
      waiting(counts),
      "{counts.waits_avoided}",
      "{in_vain}",
    ])
  }

  Console.print("{reads} reads of {record_size} bytes, from a disk that takes 1 ms to answer:\n")
  Console.print(unicode.format_table(rows, [:left, :right, :right, :right, :right]))
  Console.print("The streams that were found when all three took turns:")
  for stream in run(:interleaved, file, Settings {}).streams() {
    Console.print(
      "  {describe(stream.pattern)}, at {stream.position}, with a window of {stream.window} blocks"
    )
  }

  show_joining(file)
  show_lookups(file)
}
