// A fixed set of buffers, each with room for one block of the file. A buffer that's held keeps its
// block. The others are spare, and are reused starting with the one that was used longest ago.
import ./history { Tick }
import ./prefetcher { line_size }
import ./slot_index { SlotIndex }

// A buffer is awaited if it's loading, and the current read needs its block.
type Stage = empty | loading | awaited | ready

const not_quiet = -1

// With its block and its link in the index, this fills one cache line.
data Buffer {
  stage: Stage = :empty,
  holds: Int = 0,
  unread: Size = 0,  // The block's size, if it was guessed and hasn't been read.

  // Up to this tick, a read that stays inside the block would tell the tracker nothing.
  quiet_until: Int = not_quiet,

  // The spare buffers are linked in a ring.
  older: Size,
  newer: Size,
}

internal type Buffers {
  block_size: Size,
  internal readonly memory: List<u8>,
  by_block: SlotIndex<Buffer>,
  ring_end: Size,  // The last slot has no memory, and only marks where the ring starts and ends.
  internal readonly spare_count: Int,
}

// Empty buffers are taken in order, and no block has two. So a file with fewer blocks than there
// are buffers never uses the rest, and they get no memory.
internal fn Buffers.new(count: Size, block_size: Size, blocks_in_file: Size? = none) -> Buffers {
  Buffers {
    block_size,
    memory: List.filled(min(count, blocks_in_file else count) * block_size, u8(0)),

    // With so many chains, a search for an absent block usually ends at once.
    by_block: SlotIndex.new(count + 1, chains: 4 * count, id => Buffer {
      older: if id == 0 { count } else { id - 1 },
      newer: if id == count { 0 } else { id + 1 },
    }),
    ring_end: count,
    spare_count: count,
  }
}

// Finds the buffer that has the block, or is loading it.
internal fn Buffers.find(self, block: Size) -> Size? { @by_block.find(block) }

internal fn Buffers.block_in(self, id: Size) -> Size { @by_block.key_of(id) }

internal fn Buffers.is_ready(self, id: Size) -> Bool { @by_block.at(id).stage is :ready }

internal fn Buffers.is_awaited(self, id: Size) -> Bool { @by_block.at(id).stage is :awaited }

internal fn Buffers.mark_awaited(edit self, id: Size) {
  require @by_block.at(id).stage is :loading

  @by_block.at(id).stage = :awaited
}

// If the block is quiet, this notes that its buffer was just used, and returns it. Only a buffer
// that has been read can be quiet.
internal inline fn Buffers.touch_if_quiet(edit self, block: Size, now: Tick) -> Size? {
  // A caller with one stream is mostly in the buffer that it used last.
  newest = @by_block.at(@ring_end).older
  if @by_block.key_of(newest) == block and now <= @by_block.at(newest).quiet_until { return newest }

  id = try @find(block)
  if now > @by_block.at(id).quiet_until { return none }
  @touch(id)
  id
}

internal fn Buffers.end_quiet(edit self, block: Int) {
  if @by_block.find(block) is some(id) { @by_block.at(id).quiet_until = not_quiet }
}

// Returns the number of guessed bytes that this is the first read to use.
internal fn Buffers.mark_read(edit self, id: Size, quiet_until: Int) -> Size {
  @touch(id)
  edit buffer = @by_block.at(id)
  buffer.quiet_until = max(buffer.quiet_until, quiet_until)
  replace(edit buffer.unread, 0)
}

// Returns the number of guessed bytes that were never read, of the block that the buffer had
// before.
internal fn Buffers.replace_unread(edit self, id: Size, guessed: Size) -> Size {
  replace(edit @by_block.at(id).unread, guessed)
}

internal fn Buffers.bytes_unread(self) -> Size {
  var total = 0
  for id in 0..@ring_end { total += @by_block.at(id).unread }
  total
}

// Returns part of a buffer's block, by positions inside the block.
internal fn Buffers.bytes(self, id: Size, from: Size, to: Size) -> [u8] {
  base = id * @block_size
  @memory[base + from..base + to]
}

// When many streams take turns, a block has often left the processor's cache since it was stored.
// This asks for the lines that a stream going forward will read next.
internal fn Buffers.prefetch_after(self, id: Size, position: Size) {
  at = id * @block_size + position
  for line in 1..=4 { @memory.prefetch(at + line * line_size) }
}

// Gives the oldest spare buffer to a block that has none. It's held until finish_loading.
internal fn Buffers.start_loading(edit self, block: Size) -> Size {
  require @spare_count > 0

  id = @by_block.at(@ring_end).newer
  @hold(id)
  edit buffer = @by_block.at(id)
  buffer.quiet_until = not_quiet
  if replace(edit buffer.stage, :loading) is not :empty { @by_block.remove(id) }
  @by_block.add(id, block)
  id
}

internal fn Buffers.finish_loading(edit self, id: Size, bytes: [u8]) {
  require bytes.size <= @block_size

  base = id * @block_size
  @memory[base..base + bytes.size].copy_from(bytes)
  @by_block.at(id).stage = :ready
  @release(id)
}

internal fn Buffers.hold(edit self, id: Size) {
  edit buffer = @by_block.at(id)
  buffer.holds += 1
  if buffer.holds == 1 {
    @unlink(id)
    @spare_count -= 1
  }
}

internal fn Buffers.release(edit self, id: Size) {
  require @by_block.at(id).holds > 0

  edit buffer = @by_block.at(id)
  buffer.holds -= 1
  if buffer.holds == 0 {
    @link_as_newest(id)
    @spare_count += 1
  }
}

// Notes that a buffer was just used, so that it's the last to be reused.
internal fn Buffers.touch(edit self, id: Size) {
  if @by_block.at(id).holds > 0 { return }
  @unlink(id)
  @link_as_newest(id)
}

fn Buffers.unlink(edit self, id: Size) {
  older = @by_block.at(id).older
  newer = @by_block.at(id).newer
  @by_block.at(older).newer = newer
  @by_block.at(newer).older = older
}

fn Buffers.link_as_newest(edit self, id: Size) {
  end = @ring_end
  newest = replace(edit @by_block.at(end).older, id)
  edit buffer = @by_block.at(id)
  buffer.older = newest
  buffer.newer = end
  @by_block.at(newest).newer = id
}
