// A fixed set of buffers, each with room for one block of the file. A buffer that's held keeps its
// block. The others are spare, and are reused starting with the one that was used longest ago.

part ring

import ./cache_hints { line_size }
import ./moves { MoveCount }
import ./slot_index { SlotIndex }
import ./span { Blocks, Span }

// A buffer is awaited if it's loading, and the current read needs its block.
internal type Stage = empty | loading | awaited | ready

const not_quiet = -1

// With its block and its link in the index, this fills one cache line.
data Buffer {
  stage: Stage = :empty,
  is_announced: Bool = false,  // Whether will_read fetched its block, and it hasn't been read.
  holds: Int = 0,
  unread: Size = 0,  // The block's size, if it was guessed and hasn't been read.

  // The block is quiet up to this move. quiet.stet says what that means.
  quiet_until: Int = not_quiet,

  // The spare buffers are linked in a ring.
  older: Size,
  newer: Size,
}

// What other modules' proofs see of a buffer.
internal spec data View { stage: Stage, block: Int }

internal spec fn View.has(self, block: Int) -> Bool { @stage is not :empty and @block == block }

internal spec fn View.is_loading(self) -> Bool { @stage is :loading | :awaited }

internal spec fn is_loading(views: [View], block: Int) -> Bool {
  any view in views { view.is_loading() and view.block == block }
}

internal type Buffers {
  internal readonly block_size: Size,
  internal readonly memory: List<u8>,
  by_block: SlotIndex<Buffer>,
  ring_end: Size,  // The last slot has no memory, and only marks where the ring starts and ends.
  internal readonly spare_count: Int,

  // For proofs, these say what each buffer has, without the index, the ring or the memory's layout.
  internal readonly views: ProofOnly<List<View>>,
  internal readonly stored: ProofOnly<List<List<u8>>>,
  internal readonly unread: ProofOnly<List<Size>>,
  internal readonly pins: ProofOnly<List<Size>>,  // Its holds, apart from the one while it loads.
  internal readonly block_limit: ProofOnly<Size>,
  order: ProofOnly<Order>,
}
  claim @by_block.size() == @ring_end + 1 and @views.size == @ring_end and @pins.size == @ring_end
  claim @stored.size == @ring_end and @unread.size == @ring_end
  claim @memory.size == min(@ring_end, @block_limit) * @block_size
  claim is_ring(@by_block, @order) and @order.latest >= @ring_end
  claim @spare_count == @order.used_at.count(time => time > 0)
  claim not @by_block.has(@ring_end) and @by_block.at(@ring_end).quiet_until == not_quiet
  claim every id in 0..@ring_end {
    buffer = @by_block.at(id)
    view = @views[id]
    buffer.stage == view.stage
      and buffer.unread == @unread[id]
      and buffer.holds == @pins[id] + Int(view.is_loading())
      and (@order.used_at[id] > 0) == (buffer.holds == 0)
      and @by_block.has(id) == (view.stage is not :empty)
      and (view.stage is :empty or @by_block.key_of(id) == view.block)
      and (buffer.quiet_until <= not_quiet or (view.stage is :ready and buffer.unread == 0))
  }

  // Empty buffers are the oldest, in order. The rest have memory, and no block has two of them.
  claim every id, view in @views {
    if view.stage is :empty {
      @order.used_at[id] == id + 1
    } else {
      id < @block_limit
        and 0 <= view.block < @block_limit
        and (@order.used_at[id] == 0 or @order.used_at[id] > @ring_end)
    }
  }
  claim every a in 0..@ring_end {
    every b in 0..@ring_end {
      a == b or @views[a].stage is :empty or not @views[b].has(@views[a].block)
    }
  }

  // No buffer's bytes are overwritten by another's.
  claim every id, bytes in @stored { is_stored(@memory, @block_size, id, bytes) }

spec fn is_stored(memory: [u8], block_size: Int, id: Int, bytes: [u8]) -> Bool {
  base = id * block_size
  bytes.size == 0
    or (bytes.size <= block_size
      and 0 <= base <= memory.size - block_size
      and memory[base..base + bytes.size] == bytes)
}

internal spec fn Buffers.has_block(self, block: Int) -> Bool {
  any view in @views { view.has(block) }
}

internal spec fn Buffers.is_at(self, id: Int, stage: Stage) -> Bool {
  0 <= id < @views.size and @views[id].stage == stage
}

internal spec fn Buffers.is_spare(self, id: Int) -> Bool {
  0 <= id < @views.size and @pins[id] == 0 and not @views[id].is_loading()
}

// spare_count is above 0 just when some buffer is held by nothing.
internal proof fn counts_spare(buffers: Buffers) {
  claim (buffers.spare_count > 0) == any id in 0..buffers.views.size { buffers.is_spare(id) }
}

// Empty buffers are taken in order, and no block has two. So a file with fewer blocks than there
// are buffers never uses the rest, and they get no memory.
internal fn Buffers.new(count: Size, block_size: Size, blocks_in_file: Size) -> Buffers {
  proved require min(count, blocks_in_file) * block_size <= 1 << 62
  claim result.views.size == count and result.block_size == block_size
  claim result.block_limit == blocks_in_file
  claim every id in 0..count {
    result.is_at(id, :empty) and result.pins[id] == 0 and result.unread[id] == 0
  }

  // With so many chains, a search for an absent block usually ends at once.
  by_block = SlotIndex.new(count + 1, chains: 4 * count, id => Buffer {
    older: if id == 0 { count } else { id - 1 },
    newer: if id >= count { 0 } else { id + 1 },
  })

  spec ids = range_list(0, count)
  Buffers {
    block_size,
    memory: List.filled(min(count, blocks_in_file) * block_size, u8(0)),
    by_block,
    ring_end: count,
    spare_count: count,
    views: proof_only(ids.map(_ => View { stage: :empty, block: 0 })),
    stored: proof_only(ids.map(_ => repeated_byte(0, 0))),
    unread: proof_only(ids.map(_ => Size(0))),
    pins: proof_only(ids.map(_ => Size(0))),
    block_limit: proof_only(blocks_in_file),
    order: proof_only(Order { used_at: ids.map(id => id + 1) + [0], latest: count }),
  }
}

// Finds the buffer that has the block, or is loading it.
internal fn Buffers.find(self, block: Size) -> Size? {
  claim if result is some(id) {
    id < @views.size and @views[id].has(block)
  } else {
    not @has_block(block)
  }

  @by_block.find(block)
}

// Whether the read can be served without a request of its own. One that will_read sent ahead of it
// is still its own, so that the streams learn the same from the read either way.
internal fn Buffers.has_all_of(self, read: Span) -> Bool {
  for block in read.first_block..=read.last_block {
    id = @find(block) else return false
    if @by_block.at(id).is_announced { return false }
  }

  true
}

// The first block of a range that no buffer has or is loading, or else the range's end.
internal fn Buffers.first_absent(self, range: Blocks) -> Size {
  proved require range.first <= range.end
  claim range.first <= result <= range.end and (result == range.end or not @has_block(result))
  claim every block in range.first..result { @has_block(block) }

  var block = range.first
  while block < range.end and @find(block) is not none { block += 1 }
  block
}

// The part of a range that can be reached from one of its blocks, without coming to any that a
// buffer has or is loading.
internal fn Buffers.absent_around(self, block: Size, range: Blocks) -> Blocks {
  proved require range.has(block) and not @has_block(block)
  claim range.first <= result.first <= block < result.end <= range.end
  claim every other in result.first..result.end { not @has_block(other) }

  var first = block, end = block + 1
  while first > range.first and @find(first - 1) is none { first -= 1 }
  while end < range.end and @find(end) is none { end += 1 }
  Blocks { first, end }
}

// Returns as much of a range as the buffers can have at once, with up to `most` blocks that they
// lack and in `room` of the spare ones. The blocks that they have become the last to be reused, so
// loading the rest can't push them out.
internal fn Buffers.make_room_for(edit self, range: Blocks, most: Int, room: Size) -> Blocks {
  proved require range.first <= range.end
  claim range.first == result.first <= result.end <= range.end

  var taken = 0, absent = 0
  for block in range.first..range.end {
    found = @find(block)
    if found is some(id) and @by_block.at(id).holds > 0 { continue }

    taken += 1
    absent += Int(found is none)
    if taken > room or absent > most { return Blocks { first: range.first, end: block } }

    if found is some(id) { @touch(id) }
  }

  range
}

internal fn Buffers.block_in(self, id: Size) -> Size {
  proved require @is_at(id, :ready)
  claim result == @views[id].block

  @by_block.key_of(id)
}

internal fn Buffers.is_ready(self, id: Size) -> Bool {
  proved require id < @views.size
  claim result == @is_at(id, :ready)

  @by_block.at(id).stage is :ready
}

internal fn Buffers.is_awaited(self, id: Size) -> Bool {
  proved require id < @views.size
  claim result == @is_at(id, :awaited)

  @by_block.at(id).stage is :awaited
}

internal fn Buffers.mark_awaited(edit self, id: Size) {
  proved require @is_at(id, :loading)
  claim @views
    == (old @views).with_item_at(id, View { stage: :awaited, block: (old @views)[id].block })

  @by_block.at(id).stage = :awaited
  @views = proof_only(@views.with_item_at(id, View { stage: :awaited, block: @views[id].block }))
}

internal fn Buffers.mark_announced(edit self, blocks: Blocks) {
  proved require every block in blocks.first..blocks.end { is_loading(@views, block) }

  for block in blocks.first..blocks.end {
    @by_block.at(@find(block) else never).is_announced = true
  }
}

// If the block is quiet, this notes that its buffer was just used, and returns it. Only a buffer
// that has been read can be quiet.
internal inline fn Buffers.touch_if_quiet(edit self, block: Size, now: MoveCount) -> Size? {
  claim if result is some(id) {
    @is_at(id, :ready) and @views[id].block == block and @unread[id] == 0
  }

  // A caller with one stream is mostly in the buffer that it used last.
  newest = @by_block.at(@ring_end).older
  if @by_block.key_of(newest) == block and now <= @by_block.at(newest).quiet_until { return newest }

  id = try @find(block)
  if now > @by_block.at(id).quiet_until { return none }
  @touch(id)
  id
}

internal fn Buffers.end_quiet(edit self, block: Int) {
  if @by_block.find(block) is some(id) { @by_block.at(id).quiet_until = not_quiet }
}

// Returns the number of guessed bytes that this is the first read to use.
internal fn Buffers.mark_read(edit self, id: Size, quiet_until: Int) -> Size {
  proved require @is_at(id, :ready)
  claim result == (old @unread)[id] and @unread == (old @unread).with_item_at(id, 0)

  @touch(id)
  @unread = proof_only(@unread.with_item_at(id, 0))
  edit buffer = @by_block.at(id)
  buffer.is_announced = false
  buffer.quiet_until = max(buffer.quiet_until, quiet_until)
  replace(edit buffer.unread, 0)
}

// Returns the number of guessed bytes that were never read, of the block that the buffer had
// before.
internal fn Buffers.replace_unread(edit self, id: Size, guessed: Size) -> Size {
  proved require @is_at(id, :loading)
  claim result == (old @unread)[id] and @unread == (old @unread).with_item_at(id, guessed)

  @unread = proof_only(@unread.with_item_at(id, guessed))
  replace(edit @by_block.at(id).unread, guessed)
}

internal fn Buffers.bytes_unread(self) -> Size {
  proved require @unread.sum() <= 1 << 56
  claim result == @unread.sum()

  var total = 0
  for id in 0..@ring_end {
    invariant total == @unread[..id].sum()

    total += @by_block.at(id).unread
  }

  total
}

// Returns part of a buffer's block, by positions inside the block.
internal fn Buffers.bytes(self, id: Size, from: Size, to: Size) -> [u8] {
  proved require id < @stored.size and from < to <= @stored[id].size
  claim result == @stored[id][from..to]

  base = id * @block_size
  @memory[base + from..base + to]
}

// When many streams take turns, a block has often left the processor's cache since it was stored.
// This asks for the lines that a stream going forward will read next.
internal fn Buffers.hint_to_cache_after(self, id: Size, position: Size) {
  at = id *% @block_size +% position
  for line in 1..=4 { @memory.prefetch(at +% line *% line_size) }
}

// Gives the oldest spare buffer to a block that has none. It's held until finish_loading.
internal fn Buffers.start_loading(edit self, block: Size) -> Size {
  proved require @spare_count > 0 and block < @block_limit and not @has_block(block)
  claim (old self).is_spare(result)
    and result < @block_limit
    and @spare_count == old @spare_count - 1
  claim @views == (old @views).with_item_at(result, View { stage: :loading, block })

  id = @by_block.at(@ring_end).newer
  proof oldest_has_memory(self, id, block)
  unlink(edit @by_block, edit @order, id)
  @spare_count -= 1
  edit buffer = @by_block.at(id)
  buffer.holds = 1
  buffer.is_announced = false
  buffer.quiet_until = not_quiet
  if replace(edit buffer.stage, :loading) is not :empty { @by_block.remove(id) }
  @by_block.add(id, block)
  @views = proof_only(@views.with_item_at(id, View { stage: :loading, block }))
  id
}

// If the oldest buffer is empty, all those before it have other blocks of the file.
proof fn oldest_has_memory(buffers: Buffers, id: Size, block: Size) {
  require buffers.spare_count > 0 and block < buffers.block_limit and not buffers.has_block(block)
  require id == buffers.by_block.at(buffers.ring_end).newer
  claim buffers.is_spare(id) and id < buffers.block_limit

  if buffers.views[id].stage is :empty {
    blocks = buffers.views[..id].map(view => view.block) + [block]
    pigeonhole_in_range(blocks, number => number, 0, buffers.block_limit)
  }
}

internal fn Buffers.finish_loading(edit self, id: Size, bytes: [u8]) {
  require bytes.size <= @block_size
  proved require id < @views.size and @views[id].is_loading()
  claim @views
    == (old @views).with_item_at(id, View { stage: :ready, block: (old @views)[id].block })
  claim @stored == (old @stored).with_item_at(id, bytes)

  write_block(edit @memory, @block_size, id, bytes)
  @stored = proof_only(@stored.with_item_at(id, bytes))
  @views = proof_only(@views.with_item_at(id, View { stage: :ready, block: @views[id].block }))
  @by_block.at(id).stage = :ready
  drop_hold(edit @by_block, edit @order, edit @spare_count, id)
}

inline fn write_block(edit memory: [u8], block_size: Size, id: Size, bytes: [u8]) {
  proved require (id + 1) * block_size <= memory.size and bytes.size <= block_size
  claim is_stored(memory, block_size, id, bytes)
  claim every other: Size {
    every kept: List<u8> {
      if other != id and is_stored(old memory, block_size, other, kept) {
        is_stored(memory, block_size, other, kept)
      }
    }
  }

  base = id * block_size
  memory[base..base + bytes.size].copy_from(bytes)
}

internal fn Buffers.hold(edit self, id: Size) {
  proved require id < @views.size and not @is_at(id, :empty) and @pins[id] < 1 << 56
  claim @pins == (old @pins).with_item_at(id, (old @pins)[id] + 1)
  claim @spare_count == old @spare_count - Int((old self).is_spare(id))

  @pins = proof_only(@pins.with_item_at(id, @pins[id] + 1))
  edit buffer = @by_block.at(id)
  buffer.holds += 1
  if buffer.holds == 1 {
    unlink(edit @by_block, edit @order, id)
    @spare_count -= 1
  }
}

internal fn Buffers.release(edit self, id: Size) {
  proved require id < @pins.size and @pins[id] > 0
  claim @pins == (old @pins).with_item_at(id, (old @pins)[id] - 1)

  @pins = proof_only(@pins.with_item_at(id, @pins[id] - 1))
  drop_hold(edit @by_block, edit @order, edit @spare_count, id)
}

inline fn drop_hold(
  edit slots: SlotIndex<Buffer>,
  edit order: ProofOnly<Order>,
  edit spare_count: Int,
  id: Size,
) {
  proved require is_ring(slots, order) and id < slots.size() - 1 and order.used_at[id] == 0
  proved require slots.at(id).holds > 0 and spare_count <= slots.size()

  edit buffer = slots.at(id)
  buffer.holds -= 1
  if buffer.holds == 0 {
    link_as_newest(edit slots, edit order, id)
    spare_count += 1
  }
}

// Makes those of the blocks that are here the last to be reused.
internal fn Buffers.touch_all(edit self, range: Blocks) {
  for block in range.first..range.end {
    if @find(block) is some(id) and @is_ready(id) { @touch(id) }
  }
}

// Notes that a buffer was just used, so that it's the last to be reused.
fn Buffers.touch(edit self, id: Size) {
  proved require @is_at(id, :ready)

  if @by_block.at(id).holds > 0 { return }
  unlink(edit @by_block, edit @order, id)
  link_as_newest(edit @by_block, edit @order, id)
}

internal spec fn has_no_new_pins(buffers: Buffers, before: Buffers) -> Bool {
  buffers.pins.size == before.pins.size
    and every id, count in buffers.pins { count <= before.pins[id] }
}
