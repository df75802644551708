// Times a caller that reads a file of 1 GiB in five ways, and works for 1 to 200 µs of simulated
// time after each read. The counts go to standard output, where two builds should agree, and the
// times go to standard error.
//
// Usage: load [PASSES [WAY]]
import random
import readahead { Reader, Settings, SimulatedDisk }

const file_size = 1 << 30
const block_size = 4096

type Way = forward | backward | eight_streams | merge | jumps

type Caller { reader: Reader, rng: random.Rng, record: [u8; 512] = [0; 512], checksum: u64 = 0 }

fn Caller.read(edit self, at: Size, size: Size) {
  got = @reader.read(at, edit @record[..size])
  @checksum = (@checksum.rotate_left(7) ^ u64(@record[0])) +% u64(@record[got - 1])
  @reader.pass_time(@rng.between(1, 200) * 1us)
}

fn Caller.scan_forward(edit self) {
  var at = 0
  while at < file_size {
    size = @rng.between(16, 400)
    @read(at, size)
    at += size
  }
}

fn Caller.scan_backward(edit self) {
  var at = file_size
  while at > 0 {
    size = min(@rng.between(16, 400), at)
    at -= size
    @read(at, size)
  }
}

// Streams 0 to 2 go forward, 3 and 4 go backward, and the rest have strides. One that reaches an
// end of the file starts again somewhere else.
fn Caller.read_eight_streams(edit self) {
  var places = List.filled_by(8, _ => @rng.below(file_size))
  strides = List.filled_by(3, _ => @rng.between(7000, 40_000))
  for _ in 0..2_000_000 {
    if @rng.below(10) == 0 {
      @read(@rng.below(file_size - 64), 64)
      continue
    }

    stream = @rng.below(8)
    edit at = places[stream]
    if not 400 <= at <= file_size - 400 { at = @rng.between(400, file_size - 400) }
    size = if stream < 5 { @rng.between(16, 400) } else { 64 }
    if stream is 3 | 4 { at -= size }
    @read(at, size)
    if stream < 3 { at += size } else if stream >= 5 { at += strides[stream - 5] }
  }
}

data Run { at: Size, end: Size }

// The keys are taken to be random, so any run that has records left may be the next.
fn Caller.merge(edit self) {
  run_size = file_size / 64
  var runs = List.filled_by(64, i => Run { at: i * run_size, end: (i + 1) * run_size })
  while not runs.is_empty() {
    index = @rng.below(runs.size)
    edit run = runs[index]
    size = min(@rng.between(50, 400), run.end - run.at)
    @read(run.at, size)
    run.at += size
    if run.at == run.end { _ = runs.swap_remove(index) }
  }
}

fn Caller.jump_around(edit self) {
  for _ in 0..250_000 {
    start = @rng.below(file_size - 32 * block_size)
    if @rng.below(2) == 0 {
      @read(start, 64)
    } else {
      for at in start..start + @rng.between(2, 32) * block_size by 512 { @read(at, 512) }
    }
  }
}

fn run(way: Way, passes: Size) {
  settings = if way is :merge { Settings { max_streams: 64 } } else { Settings {} }
  disk = SimulatedDisk.new(random.new(1).bytes(file_size))
  start = Clock.monotonic()
  var caller = Caller { reader: Reader.new(disk, settings), rng: random.new(2) }
  for _ in 0..passes {
    match way {
      :forward => caller.scan_forward()
      :backward => caller.scan_backward()
      :eight_streams => caller.read_eight_streams()
      :merge => caller.merge()
      :jumps => caller.jump_around()
    }
  }

  Log.line("{way}: {(Clock.monotonic() - start).ms() / passes} ms a pass")
  Caller { reader, checksum, .. } = take caller
  Console.print("{way}: checksum {checksum.hex(16)}, {reader.close()}")
}

fn main() {
  args = Env.args()
  passes = args.get(0)?.to_int() else 4
  for way in Way.all {
    if args.size < 2 or args[1] == way.name { run(way, passes) }
  }
}
