test "read-ahead saves most of the waiting on a pattern, and costs little without one" {
  file = List.filled(file_size, u8(0))
  workload = each(Workload.all)
  plain = run(workload, file, Settings { max_window: 0 }).close()
  counts = run(workload, file, Settings {}).close()
  if workload is :short_runs | :scattered {
    expect counts.time_waited * 100 <= plain.time_waited * 101
    expect counts.bytes_fetched * 100 <= plain.bytes_fetched * 105
  } else {
    expect counts.time_waited * 10 <= plain.time_waited
    expect counts.bytes_in_vain <= 32 * 4096
  }
}
