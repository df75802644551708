// What happens at the limits that README.md gives, on the default disk.
import readahead { Reader, Settings }
import ./helpers { interleaved, large_reader, late_waits_for, read, run_of, scattered, waits_for }

const mib = 1 << 20

fn reader_of_128_mib(settings: Settings = Settings {}) -> Reader {
  large_reader(settings, 128 * mib)
}

// The scans aren't evenly spaced, so they can't pass for a stride.
fn late_waits_of_scans(count: Size) -> Int {
  starts = interleaved(List.filled_by(count, k => run_of(65_536 * k * (k + 20), 4096, 50)))
  var reader = reader_of_128_mib()
  late_waits_for(edit reader, starts, 4096, warm_up: 10 * count)
}

test "of 32 scans that take turns, eight stop waiting" { expect late_waits_of_scans(32) == 960 }

test "of 33 scans that take turns, none stops waiting" { expect late_waits_of_scans(33) >= 1300 }

// They start 1 MiB apart, and take turns.
fn eight_scans(size: Size, rounds: Size) -> List<Int> {
  interleaved(List.filled_by(8, k => run_of(k * mib, size, rounds)))
}

test "eight scans stop waiting with four buffers each" {
  var reader = reader_of_128_mib(Settings { buffers: 32 })
  expect waits_for(edit reader, eight_scans(100, rounds: 2000), 100) <= 20
}

test "reads free the buffers of streams that have stopped, and a pause doesn't" {
  var reader = reader_of_128_mib()
  _ = waits_for(edit reader, eight_scans(4096, rounds: 100), 4096)
  reader.pass_time(1h)
  expect reader.will_read(12 * mib, 100) == 0

  _ = waits_for(edit reader, scattered(300).map(x => 64 * mib + 4096 * (x % 16_384)), 64)
  expect reader.will_read(12 * mib, 100) == 100
}

// Reads runs of five blocks, and announces each read six reads early.
fn after_announced_runs(settings: Settings) -> Reader {
  starts = scattered(800).flat_map(x => run_of(4096 * (x % 32_000), 4096, 5))
  var reader = reader_of_128_mib(settings)
  for at in starts[..6] { _ = reader.will_read(at, 4096) }
  for n, at in starts {
    if starts.get(n + 6) is some(later) { _ = reader.will_read(later, 4096) }
    read(edit reader, at, 4096)
    reader.pass_time(200us)
  }

  reader
}

test "a caller that announces every read and has no window waits once, and wastes nothing" {
  counts = after_announced_runs(Settings { max_window: 0 }).close()
  expect counts.waits == 1 and counts.bytes_in_vain == 0
}
