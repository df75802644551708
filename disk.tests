fn ten_bytes(settings: DiskSettings) -> SimulatedDisk {
  SimulatedDisk.new(List.filled_by(10, i => u8(i)), settings)
}

test "a request takes the latency and the time to move its bytes" {
  var disk = ten_bytes(DiskSettings { latency: 5ms, bytes_per_second: 1000 })
  disk.send(:real, 4, 3, tag: 7)
  transfer = disk.wait()
  expect transfer.tag == 7 and disk.bytes_of(transfer) == [4, 5, 6]
  expect disk.now == 8ms and disk.log.is_empty()
}

test "the disk works on as many requests as its depth, and the shorter ends first" {
  var disk = ten_bytes(DiskSettings { latency: 5ms, bytes_per_second: 1000, depth: 2 })
  disk.send(:real, 0, 4, tag: 0)
  expect disk.has_room()
  disk.send(:guess, 4, 1, tag: 1)
  expect not disk.has_room()
  expect disk.wait().tag == 1 and disk.now == 6ms and disk.has_room()
  expect disk.wait().tag == 0 and disk.now == 9ms
}

test "waiting stops at a deadline" {
  var disk = ten_bytes(DiskSettings { latency: 5ms, bytes_per_second: 1000 })
  disk.send(:guess, 0, 1, tag: 0)
  expect disk.skip_to(4ms) and disk.now == 4ms
  expect not disk.skip_to(6ms) and disk.wait().tag == 0 and disk.now == 6ms
  expect disk.skip_to(1s) and disk.now == 1s
}

test "jitter stays in its range, and reorders requests" {
  var disk = ten_bytes(DiskSettings { jitter: 2ms, depth: 50, keeps_log: true })
  for tag in 0..50 { disk.send(:guess, 0, 1, tag) }
  ends = disk.log.map(request => request.done_at)
  expect ends.size == 50 and ends.all(end => 1001us <= end <= 3001us)
  expect not ends.is_sorted()
}

test "transfers that end at the same instant arrive in the order they were sent" (sizes: [u8]) {
  var disk = ten_bytes(DiskSettings { bytes_per_second: 1000, depth: sizes.size + 1 })
  for tag, size in sizes { disk.send(:guess, 0, size % 3, tag) }
  arrivals = List.filled_by(sizes.size, _ => Int(disk.wait().tag))
  expect arrivals == List.filled_by(sizes.size, tag => tag).sorted_by(tag => (sizes[tag] % 3, tag))
}
