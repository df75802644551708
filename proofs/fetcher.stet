// What the fetcher keeps true of the buffers, the disk and the counts, between the steps of a read.

part of fetcher

spec fn Fetcher.is_sound(self, disk: SimulatedDisk, counts: Counts) -> Bool {
  @agrees_with(disk) and @adds_up(counts)
}

spec fn Fetcher.adds_up(self, counts: Counts) -> Bool {
  counts.bytes_guessed == counts.bytes_used + counts.bytes_in_vain + @buffers.unread.sum()
}

spec fn Fetcher.agrees_with(self, disk: SimulatedDisk) -> Bool {
  @agrees_apart_from(disk, Blocks { first: 0, end: 0 })
}

// The blocks in hand are those of a request that's about to be sent, or has just arrived. Their
// buffers are loading, though the disk doesn't have them.
spec fn Fetcher.agrees_apart_from(self, disk: SimulatedDisk, in_hand: Blocks) -> Bool {
  @keeps_the_file(disk.contents) and are_loaded_by(@buffers.views, disk, @block_size, in_hand)
}

spec fn Fetcher.keeps_the_file(self, file: [u8]) -> Bool {
  @is_for(file.size)
    and @tracker.is_sound(@buffers)
    and has_unpinned(@buffers.pins)
    and has_the_file(@buffers.views, @buffers.stored, file, @block_size)
    and are_absent(@unsent.items(), @buffers.views, @buffers.block_limit)
}

spec fn Fetcher.is_for(self, file_size: Int) -> Bool {
  (@buffers.block_limit - 1) * @block_size < file_size <= @buffers.block_limit * @block_size
}

// Whether the guesses leave some buffer alone, which is then spare once the disk is idle.
spec fn has_unpinned(pins: [Size]) -> Bool {
  any count in pins { count == 0 }
}

// Whether these are the file's bytes for a block.
spec fn is_block(bytes: [u8], file: [u8], block: Int, block_size: Int) -> Bool {
  start = block * block_size
  0 <= start <= file.size
    and bytes.size == min(block_size, file.size - start)
    and bytes == file[start..start + bytes.size]
}

spec fn has_the_file(views: [View], stored: [List<u8>], file: [u8], block_size: Int) -> Bool {
  stored.size == views.size and every id, view in views {
    if view.stage is :ready { is_block(stored[id], file, view.block, block_size) }
  }
}

// Whether each block that's loading is in one transfer or in hand, and no other is in any.
spec fn are_loaded_by(
  views: [View],
  disk: SimulatedDisk,
  block_size: Int,
  in_hand: Blocks,
) -> Bool {
  (every block: Size {
    disk.bringing(block) + Int(in_hand.has(block)) == Int(is_loading(views, block))
  })
    and every transfer in disk.under_way() {
      is_for_its_blocks(transfer, disk.contents.size, block_size)
    }
}

spec fn is_loading_into(views: [View], id: Int, block: Int) -> Bool {
  0 <= id < views.size and views[id].is_loading() and views[id].block == block
}

// Whether it has the bytes of its blocks, and is short only at the end of the file.
spec fn is_for_its_blocks(transfer: Transfer, file_size: Int, block_size: Int) -> Bool {
  transfer.blocks.first < transfer.blocks.end
    and transfer.offset == transfer.blocks.first * block_size
    and transfer.offset + transfer.size == min(transfer.blocks.end * block_size, file_size)
}

spec fn starts_with_all(list: [Size], blocks: Blocks) -> Bool {
  blocks.size() <= list.size and every i in 0..blocks.size() { list[i] == blocks.first + i }
}

// Whether these are different blocks of the file, which no buffer has.
spec fn are_absent(blocks: [Size], views: [View], block_limit: Int) -> Bool {
  (every block in blocks {
    block < block_limit and every view in views { not view.has(block) }
  })
    and every j in 0..blocks.size {
      every i in 0..j { blocks[i] < blocks[j] }
    }
}

// Whether the current read is still waiting for this block, whether or not it has been sent for.
spec fn Fetcher.lacks(self, block: Int) -> Bool {
  @unsent.items().has(block) or is_awaited(@buffers.views, block)
}

spec fn is_awaited(views: [View], block: Int) -> Bool {
  any view in views { view.stage is :awaited and view.block == block }
}

spec fn Fetcher.blocks_lacked(self) -> Int {
  @unsent.size + @buffers.views.count(view => view.stage is :awaited)
}

spec fn Fetcher.lacks_the_same_as(self, before: Fetcher) -> Bool {
  @blocks_lacked() == before.blocks_lacked()
    and every block: Size { @lacks(block) == before.lacks(block) }
}

// Whether each byte of the read has been copied, or is in a block that it lacks.
spec fn Fetcher.has_copied(self, span: Span, into: [u8], file: [u8]) -> Bool {
  into.size == span.end - span.start
    and span.end <= file.size
    and span.is_cut_by(@shift)
    and (every block: Size {
      if @lacks(block) { span.touches(block) }
    })
    and every i in 0..into.size {
      into[i] == file[span.start + i] or @lacks((span.start + i) >> @shift)
    }
}

// Whether a stream's guess of this many blocks fits the setting, its window and the free buffers.
spec fn Fetcher.has_room_for(self, index: Int, count: Int) -> Bool {
  0 <= index < @tracker.streams.size
    and count <= min(@max_request, @buffers.spare_count - @reserve.size)
    and @tracker.streams[index].lead() + count <= @tracker.streams[index].window().size
}

// No request raises this, and each arrival lowers it, so the disk can't be kept busy forever.
spec fn Fetcher.work_left(self, disk: SimulatedDisk) -> Int {
  @unsent.size + @tracker.changes_left() + disk.under_way().size
}

proof fn lacks_nothing(fetcher: Fetcher) {
  require fetcher.blocks_lacked() == 0
  claim fetcher.unsent.size == 0 and every block: Size { not fetcher.lacks(block) }
}

proof fn is_spare_when_idle(fetcher: Fetcher, disk: SimulatedDisk, counts: Counts) {
  require fetcher.is_sound(disk, counts) and disk.under_way().size == 0
  claim fetcher.buffers.spare_count > 0 and fetcher.blocks_lacked() == fetcher.unsent.size

  prove every view in fetcher.buffers.views { not view.is_loading() }
}
