// Hints for the processor's cache, which have nothing to do with the guesses or the disk.
//
// Copying a block from the file to its buffer mostly waits for memory. So while a transfer is under
// way, this asks the processor to load both ends, a few lines at a time between other work.
// A hint can't change a result.

internal const line_size = 64
const piece_size = 8 * line_size

// There is a job for each block, and any older ones are forgotten.
const max_jobs = 16

data Job { from: Size = 0, to: Size = 0 }

internal type CacheHints {
  block_size: Size,
  jobs: [Job; max_jobs] = [Job {}; max_jobs],  // A ring, in the order they were sent.

  // These count jobs, and may wrap, since they're only compared for equality.
  added: Int = 0,
  ended: Int = 0,
  current: Int = 0,
  position: Size = 0,  // Inside the current job's block.
}

internal fn CacheHints.new(block_size: Size) -> CacheHints { CacheHints { block_size } }

internal fn CacheHints.add(edit self, from: Size, to: Size) {
  // Most of the hints for a smaller block would be for lines that it doesn't use.
  if @block_size < piece_size { return }
  @jobs[@added & (max_jobs - 1)] = Job { from, to }
  @added +%= 1
}

// Blocks mostly arrive in the order they were sent, so this gives up on the oldest.
internal fn CacheHints.end_one(edit self) {
  if @ended == @added { return }
  if @current == @ended { (@current, @position) = (@current +% 1, 0) }
  @ended +%= 1
}

// Asking for much more at once would stall the processor until the first lines had arrived.
internal inline fn CacheHints.step(edit self, file: [u8], memory: [u8]) {
  if @current == @added { return }
  job = @jobs[@current & (max_jobs - 1)]
  from = job.from + @position
  to = job.to + @position
  for offset in 0..piece_size by line_size {
    file.prefetch(from + offset)
    memory.prefetch(to + offset)
  }

  if @position + piece_size < @block_size {
    @position += piece_size
  } else {
    (@current, @position) = (@current +% 1, 0)
  }
}
