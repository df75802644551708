// Times the reader's own work on a large file. The disk's delays are simulated, so they take no
// real time, but its copying does. It exits with 1 if a workload's bytes are wrong.
import random
import readahead { Positive, Reader, Settings, SimulatedDisk }
import unicode

const file_size = 1 << 30

// Each stream reads its own part of the file. With no streams, the reads are at random. Some
// workloads call will_read just before each read, for a number of bytes from its start.
table Workload        | streams: Int | size: Int | jump: Int | max_request: Positive | announced: Size {
  forward_tiny        | 1            | 16        | 16        | 1                     | 0
  backward_tiny       | 1            | 16        | -16       | 1                     | 0
  forward_blocks      | 1            | 4096      | 4096      | 1                     | 0
  forward_huge        | 1            | 8 << 20   | 8 << 20   | 1                     | 0
  eight_tiny          | 8            | 16        | 16        | 1                     | 0
  eight_strided       | 8            | 64        | 10_000    | 1                     | 0
  too_many_streams    | 64           | 512       | 512       | 1                     | 0
  scattered           | 0            | 64        | 4096      | 1                     | 0
  eight_joined        | 8            | 512       | -512      | 16                    | 0
  huge_joined         | 1            | 8 << 20   | 8 << 20   | 1 << 56               | 0
  blocks_announced    | 1            | 4096      | 4096      | 1                     | 1 << 56
  huge_announced      | 1            | 8 << 20   | 8 << 20   | 1 << 56               | 1 << 56
  scattered_announced | 0            | 64        | 4096      | 1                     | 64
}

fn Workload.each_position(self, visit: fn(Int)) {
  if @streams == 0 {
    var rng = random.new(1)
    for _ in 0..file_size / @jump { visit(rng.below(file_size - @size)) }
    return
  }

  part = file_size / @streams
  first = if @jump > 0 { 0 } else { part - @size }
  for step in 0..part / @jump.abs() {
    for stream in 0..@streams { visit(stream * part + first + step * @jump) }
  }
}

// Looks at both ends of a read, which is enough to stop the compiler from dropping it.
fn mix(sum: u64, bytes: [u8]) -> u64 {
  (sum.rotate_left(1) ^ bytes.load_le64(0)) +% bytes.load_le64(bytes.size - 8)
}

fn main() -> u8 {
  file = random.new(1).bytes(file_size)
  var rows: List<List<Text>> = [
    ["", "reads", "ns a read", "ns a plain copy", "waits", "MiB in vain"],
  ]
  for workload in Workload.all {
    var into = List.filled(workload.size, u8(0)), expected: u64 = 0, sum: u64 = 0
    settings = Settings { max_request: workload.max_request }
    var reader = Reader.new(SimulatedDisk.new(copy file), settings)
    start = Clock.monotonic()
    workload.each_position(at => {
      into.copy_from(file[at..at + into.size])
      expected = mix(expected, into)
    })

    copied = Clock.monotonic()
    workload.each_position(at => {
      if workload.announced > 0 { _ = reader.will_read(at, workload.announced) }
      _ = reader.read(at, edit into)
      sum = mix(sum, into)
    })

    done = Clock.monotonic()
    if sum != expected {
      Log.line("wrong bytes in {workload}")
      return 1
    }

    counts = reader.close()
    rows.push([
      workload.name,
      counts.reads.with_commas(),
      nanoseconds(done - copied, counts.reads),
      nanoseconds(copied - start, counts.reads),
      counts.waits.with_commas(),
      "{counts.bytes_in_vain >> 20}",
    ])
  }

  Console.print(unicode.format_table(rows, [:left, :right, :right, :right, :right, :right]))
  0
}

fn nanoseconds(total: Duration, reads: Size) -> Text {
  (total.float_seconds() * 1e9 / F64(reads)).to_fixed(1)
}
