fn ten_bytes(settings: DiskSettings) -> SimulatedDisk {
  SimulatedDisk.new(List.filled_by(10, i => u8(i)), settings)
}

fn only(block: Size) -> Blocks { Blocks { first: block, end: block + 1 } }

test "a request takes the latency and the time to move its bytes" {
  var disk = ten_bytes(DiskSettings { latency: 5ms, bytes_per_second: 1000 })
  disk.send(:real, 4, 3, only(7))
  transfer = disk.wait()
  expect transfer.blocks == only(7) and disk.bytes_of(transfer) == [4, 5, 6]
  expect disk.now == 8ms and disk.log.is_empty()
}

test "the disk works on as many requests as its depth, and the shorter ends first" {
  var disk = ten_bytes(DiskSettings { latency: 5ms, bytes_per_second: 1000, depth: 2 })
  disk.send(:real, 0, 4, only(0))
  expect disk.has_room()
  disk.send(:guess, 4, 1, only(1))
  expect not disk.has_room()
  expect disk.wait().blocks == only(1) and disk.now == 6ms and disk.has_room()
  expect disk.wait().blocks == only(0) and disk.now == 9ms
}

test "waiting stops at a deadline" {
  var disk = ten_bytes(DiskSettings { latency: 5ms, bytes_per_second: 1000 })
  disk.send(:guess, 0, 1, only(0))
  expect disk.skip_to(4ms) and disk.now == 4ms
  expect not disk.skip_to(6ms) and disk.wait().blocks == only(0) and disk.now == 6ms
  expect disk.skip_to(1s) and disk.now == 1s
}

test "jitter stays in its range, and reorders requests" {
  var disk = ten_bytes(DiskSettings { jitter: 2ms, depth: 50, keeps_log: true })
  for block in 0..50 { disk.send(:guess, 0, 1, only(block)) }
  ends = disk.log.map(request => request.done_at)
  expect ends.size == 50 and ends.all(end => 1001us <= end <= 3001us)
  expect not ends.is_sorted()
}

test "transfers that end at the same instant arrive in the order they were sent" (sizes: [u8]) {
  var disk = ten_bytes(DiskSettings { bytes_per_second: 1000, depth: sizes.size + 1 })
  for block, size in sizes { disk.send(:guess, 0, size % 3, only(block)) }
  arrivals = List.filled_by(sizes.size, _ => Int(disk.wait().blocks.first))
  expect arrivals
    == List.filled_by(sizes.size, block => block).sorted_by(block => (sizes[block] % 3, block))
}
