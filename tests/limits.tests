// What happens at the limits that README.md gives, on the default disk.
import readahead { Counts, Reader, Settings }
import ./helpers { interleaved, large_reader, late_waits_for, run_of, scattered, waits_for }

const mib = 1 << 20

fn reader_of_128_mib(settings: Settings = Settings {}) -> Reader {
  large_reader(settings, 128 * mib)
}

// The scans aren't evenly spaced, so they can't pass for a stride.
fn late_waits_of_scans(count: Size) -> Int {
  starts = interleaved(List.filled_by(count, k => run_of(65_536 * k * (k + 20), 4096, 50)))
  var reader = reader_of_128_mib()
  late_waits_for(edit reader, starts, 4096, warm_up: 10 * count)
}

test "of 32 scans that take turns, eight stop waiting" { expect late_waits_of_scans(32) == 960 }

test "of 33 scans that take turns, none stops waiting" { expect late_waits_of_scans(33) >= 1300 }

// They start 1 MiB apart, and take turns.
fn eight_scans(size: Size, rounds: Size) -> List<Int> {
  interleaved(List.filled_by(8, k => run_of(k * mib, size, rounds)))
}

test "eight scans stop waiting with four buffers each" {
  var reader = reader_of_128_mib(Settings { buffers: 32 })
  expect waits_for(edit reader, eight_scans(100, rounds: 2000), 100) <= 20
}

test "eight scans keep waiting with two buffers each, as often as README.md says" {
  (buffers, waits) = each((16, 1733), (32, 19))
  var reader = reader_of_128_mib(Settings { buffers })
  expect waits_for(edit reader, eight_scans(100, rounds: 10_000), 100) == waits
}

test "reads free the buffers of streams that have stopped, and a pause doesn't" {
  var reader = reader_of_128_mib()
  _ = waits_for(edit reader, eight_scans(4096, rounds: 100), 4096)
  reader.pass_time(1h)
  expect reader.will_read(12 * mib, 100) == 0

  _ = waits_for(edit reader, scattered(300).map(x => 64 * mib + 4096 * (x % 16_384)), 64)
  expect reader.will_read(12 * mib, 100) == 100
}

// Announces each read six reads early, and returns the final counts.
fn read_announced(take reader: Reader, starts: [Int], size: Size) -> Counts {
  for at in starts[..6] { _ = reader.will_read(at, size) }
  for n, at in starts {
    if starts.get(n + 6) is some(later) { _ = reader.will_read(later, size) }
    _ = waits_for(edit reader, [at], size, pause: 200us)
  }

  reader.close()
}

fn runs_of_five_blocks() -> List<Int> {
  scattered(800).flat_map(x => run_of(4096 * (x % 32_000), 4096, 5))
}

test "a caller that announces every read and has no window waits once, and wastes nothing" {
  counts =
    read_announced(reader_of_128_mib(Settings { max_window: 0 }), runs_of_five_blocks(), 4096)
  expect counts.waits == 1 and counts.bytes_in_vain == 0
}

test "a caller that announces every read and has a window waits as often as README.md says" {
  expect read_announced(reader_of_128_mib(), runs_of_five_blocks(), 4096).waits == 697
}

test "the demo's announced lookups wait with a large max_streams, as often as README.md says" {
  (max_streams, waits) = each((256, 983), (8, 3))
  starts = run_of(100, 1, 2000).map(i => 4096 * (i * i * i % 4091))
  reader = large_reader(Settings { max_streams }, 16 * mib)
  expect read_announced(reader, starts, 64).waits == waits
}

test "a loop that only just fits in the buffers waits as often as README.md says" {
  (max_window, waits) = each((32, 13_946), (0, 500))
  starts = run_of(0, 8, 200).flat_map(first => run_of(first, 40_960, 500))
  var reader = reader_of_128_mib(Settings { max_window })
  expect waits_for(edit reader, starts, 8, pause: 0s) == waits
}
