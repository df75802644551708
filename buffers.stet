// A fixed set of buffers, each with room for one block of the file. A buffer that's held keeps its
// block. The others are spare, and are reused starting with the one that was used longest ago.
import ./copying { copy_block }
import ./history { Tick }
import ./slot_index { SlotIndex }

// A buffer is awaited if it's loading, and the current read needs its block.
type Stage = empty | loading | awaited | ready

const not_quiet = -1

data Buffer {
  block: Size = 0,
  stage: Stage = :empty,
  holds: Size = 0,
  unread: Size = 0,  // The block's size, if it was guessed and hasn't been read.

  // Up to this tick, a read that stays inside the block would tell the tracker nothing.
  quiet_until: Int = not_quiet,

  // The spare buffers are linked in a ring.
  older: Size,
  newer: Size,
}

internal type Buffers {
  block_size: Size,
  internal readonly memory: List<u8>,

  // The last of these has no memory, and only marks where the ring starts and ends.
  buffers: List<Buffer>,
  by_block: SlotIndex,
  internal readonly spare_count: Size,
}

internal fn Buffers.new(count: Size, block_size: Size) -> Buffers {
  ring = count + 1
  Buffers {
    block_size,
    memory: List.filled(count * block_size, u8(0)),
    buffers: List.filled_by(ring, i => Buffer { older: (i + count) % ring, newer: (i + 1) % ring }),
    by_block: SlotIndex.new(count),
    spare_count: count,
  }
}

// Finds the buffer that has the block, or is loading it.
internal fn Buffers.find(self, block: Size) -> Size? { @by_block.find(block) }

internal fn Buffers.block_in(self, id: Size) -> Size { @buffers[id].block }

internal fn Buffers.is_ready(self, id: Size) -> Bool { @buffers[id].stage is :ready }

internal fn Buffers.is_awaited(self, id: Size) -> Bool { @buffers[id].stage is :awaited }

internal fn Buffers.mark_awaited(edit self, id: Size) {
  require @buffers[id].stage is :loading

  @buffers[id].stage = :awaited
}

// Only a buffer that has been read can be quiet.
internal fn Buffers.is_quiet(self, id: Size, now: Tick) -> Bool { now <= @buffers[id].quiet_until }

internal fn Buffers.end_quiet(edit self, block: Int) {
  if @by_block.find(block) is some(id) { @buffers[id].quiet_until = not_quiet }
}

// Returns the number of guessed bytes that this is the first read to use.
internal fn Buffers.mark_read(edit self, id: Size, quiet_until: Int) -> Size {
  @touch(id)
  edit buffer = @buffers[id]
  buffer.quiet_until = max(buffer.quiet_until, quiet_until)
  replace(edit buffer.unread, 0)
}

// Returns the number of guessed bytes that were never read, of the block that the buffer had
// before.
internal fn Buffers.replace_unread(edit self, id: Size, guessed: Size) -> Size {
  replace(edit @buffers[id].unread, guessed)
}

internal fn Buffers.bytes_unread(self) -> Size { @buffers.sum(buffer => buffer.unread) }

// Returns part of a buffer's block, by positions inside the block.
internal fn Buffers.bytes(self, id: Size, from: Size, to: Size) -> [u8] {
  base = id * @block_size
  @memory[base + from..base + to]
}

// Gives the oldest spare buffer to a block that has none. It's held until finish_loading.
internal fn Buffers.start_loading(edit self, block: Size) -> Size {
  require @spare_count > 0

  id = @buffers[@ring_end()].newer
  @hold(id)
  if @buffers[id].stage is not :empty { @by_block.remove(id) }
  @by_block.add(id, block)
  @buffers[id].block = block
  @buffers[id].stage = :loading
  @buffers[id].quiet_until = not_quiet
  id
}

internal fn Buffers.finish_loading(edit self, id: Size, bytes: [u8]) {
  require bytes.size <= @block_size

  base = id * @block_size
  copy_block(edit @memory[base..base + bytes.size], bytes)
  @buffers[id].stage = :ready
  @release(id)
}

internal fn Buffers.hold(edit self, id: Size) {
  if @buffers[id].holds == 0 {
    @unlink(id)
    @spare_count -= 1
  }

  @buffers[id].holds += 1
}

internal fn Buffers.release(edit self, id: Size) {
  @buffers[id].holds -= 1
  if @buffers[id].holds == 0 {
    @link_as_newest(id)
    @spare_count += 1
  }
}

// Notes that a buffer was just used, so that it's the last to be reused.
internal fn Buffers.touch(edit self, id: Size) {
  if @buffers[id].newer == @ring_end() or @buffers[id].holds > 0 { return }
  @unlink(id)
  @link_as_newest(id)
}

fn Buffers.ring_end(self) -> Size { @buffers.size - 1 }

fn Buffers.unlink(edit self, id: Size) {
  older = @buffers[id].older
  newer = @buffers[id].newer
  @buffers[older].newer = newer
  @buffers[newer].older = older
}

fn Buffers.link_as_newest(edit self, id: Size) {
  end = @ring_end()
  newest = @buffers[end].older
  @buffers[id].older = newest
  @buffers[id].newer = end
  @buffers[newest].newer = id
  @buffers[end].older = id
}
