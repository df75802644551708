import readahead { Counts, DiskSettings, Reader, Settings, SimulatedDisk }
import ./helpers { block, file_of, read, read_slowly, reader_of, run_of, steady }

test "every read of a small file gives its bytes, and leaves the rest of the caller's alone" {
  file = file_of(each(0, 1, 8, 11))
  settings = Settings {
    block_size: each(1, 4, 16),
    buffers: each(1, 2, 20),
    max_request: each(1, 3),
  }

  var reader = Reader.new(SimulatedDisk.new(file), settings)
  for at in 0..14 {
    for size in 0..14 {
      var into = List.filled(size, u8(0xee))
      expected = file[min(at, file.size)..min(at + size, file.size)]
      expect reader.read(at, edit into) == expected.size
      expect into[..expected.size] == expected and into[expected.size..].all(byte => byte == 0xee)
    }
  }
}

test "a read far past the end gives nothing, and costs nothing" {
  var reader = reader_of(4), into = [u8(0); 8]
  expect reader.read(1 << 56, edit into) == 0
  expect reader.counts.reads == 0 and reader.disk.log.is_empty()
}

test "a block is waited for once" {
  var reader = reader_of(4)
  read(edit reader, 0, 4)
  read(edit reader, 4, 4)
  counts = reader.counts
  expect counts.reads == 2 and counts.bytes_read == 8 and counts.bytes_fetched == block
  expect counts.waits == 1 and counts.time_waited == 1ms
}

test "a read's blocks are fetched side by side" {
  var reader = reader_of(16)
  read(edit reader, 0, 16 * block)
  expect reader.counts.waits == 1 and reader.counts.time_waited == 2ms
}

test "a read larger than the buffers fetches each block once, in whatever order they arrive" {
  settings = Settings { block_size: block, buffers: 3, max_request: each(1, 2, 9) }
  var reader = reader_of(40, settings, DiskSettings { ..steady, jitter: 5ms })
  read(edit reader, 39 * block)
  read(edit reader, 5, 40 * block - 6)
  expect reader.counts.bytes_fetched == 40 * block
}

test "the caller's own time isn't counted as waiting" {
  var reader = reader_of(4)
  reader.pass_time(1s)
  read(edit reader, 0)
  expect reader.disk.now == 1001ms and reader.counts.time_waited == 1ms
}

test "the block that was read longest ago makes way for a new one" {
  var reader = reader_of(100, Settings { block_size: block, buffers: 2 })
  read_slowly(edit reader, [0, 20, 0, 20, 70, 20].map(number => number * block))
  expect reader.counts.waits == 3
}

test "a guess at a block that a long read has already copied isn't taken for one that it lacks" {
  settings = Settings { block_size: block, buffers: 4, max_window: 2 }
  var reader = reader_of(50, settings, DiskSettings { ..steady, jitter: 50ms, seed: each(0..20) })

  // The backward stream holds the buffers that the forward one wants, until the long read.
  read_slowly(edit reader, [41, 40, 9, 10].map(number => number * block))
  read(edit reader, 0, 40 * block)
  expect reader.disk.log.any(request => request.purpose is :guess and request.offset == 11 * block)
}

test "a reader can be made from another's disk while guesses are under way" {
  var first = reader_of(100)
  for at in run_of(0, block, 3) { read(edit first, at) }
  expect first.disk.log.any(request => request.done_at > first.disk.now)
  settings = Settings { block_size: each(4, block), buffers: each(1, 8) }
  var second = Reader.new(first.disk, settings)
  for number in [50, 2, 70, 3] { read(edit second, number * block, 4 * block) }
  read(edit first, 3 * block)
}

test "a reader made from a copy of a disk has its clock and log, and nothing else" {
  var first = Reader.new(SimulatedDisk.new(file_of(128 << 20), DiskSettings { keeps_log: true }))
  for at in [0, 4096] { read(edit first, at, 1) }
  log = copy first.disk.log
  expect first.disk.now == 2042us and log.size == 4

  var second = Reader.new(first.disk)
  expect second.disk.now == 2042us and second.disk.log == log
  expect second.streams().is_empty() and second.counts == Counts {}

  read(edit second, 8192, 1)
  expect second.counts.time_waited == 1021us and second.counts.requests == 1
  expect second.disk.log.size == 5 and second.disk.log[4].purpose is :real
  expect first.disk.now == 2042us and first.disk.log == log
}

test "the bytes are right at the ends of the settings' ranges, and of the clock's" {
  forever = Duration.from_ms(Int.max_value())
  disk = each(
    DiskSettings { latency: 0s, bytes_per_second: 1 << 56, depth: 1 << 56 },
    DiskSettings { latency: forever, bytes_per_second: 1 },
    DiskSettings { jitter: forever, depth: 1 },
  )

  settings = Settings {
    block_size: each(1, block, 1 << 20),
    max_window: 1 << 56,
    max_request: each(1, 1 << 56),
  }

  var reader = reader_of(100, settings, disk)
  for pause in [0s, forever] {
    for at in run_of(0, block, 50) + run_of(99 * block, -7 * block, 14) {
      read(edit reader, at)
      reader.pass_time(pause)
    }
  }
}
