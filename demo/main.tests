test "read-ahead saves most of the waiting on a pattern, and costs little without one" {
  file = List.filled(file_size, u8(0))
  workload = each(Workload.all)
  plain = run(workload, file, Settings { max_window: 0 }).close()
  counts = run(workload, file, Settings {}).close()
  if workload is :short_runs | :scattered {
    expect counts.time_waited * 100 <= plain.time_waited * 101
    expect counts.bytes_fetched * 100 <= plain.bytes_fetched * 105
  } else {
    expect counts.time_waited * 10 <= plain.time_waited
    expect counts.bytes_in_vain <= 32 * 4096
  }
}

test "joined requests save most of the waiting on a disk of depth 1" {
  file = List.filled(file_size, u8(0))
  (single, joined) = (scan(file, 1), scan(file, 16))
  expect single.requests == 4096 and single.time_waited.ms() == 4182
  expect joined.requests <= 284 and joined.time_waited <= 400ms
}

test "will_read saves nearly all of the waiting for lookups" {
  file = List.filled(file_size, u8(0))
  expect look_up(file, announces: false).waits == 1999
    and look_up(file, announces: true).waits <= 10
}
