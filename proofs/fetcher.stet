// What the fetcher keeps true of the buffers, the disk and the counts, between the steps of a read.

part of fetcher

spec fn Fetcher.is_sound(self, disk: SimulatedDisk, counts: Counts) -> Bool {
  @agrees_with(disk)
    and counts.bytes_guessed == counts.bytes_used + counts.bytes_in_vain + @buffers.unread.sum()
}

spec fn Fetcher.agrees_with(self, disk: SimulatedDisk) -> Bool {
  @is_for(disk.contents.size)
    and @tracker.is_sound(@buffers)
    and has_unpinned(@buffers.pins)
    and has_the_file(@buffers.views, @buffers.stored, disk.contents, @block_size)
    and are_loaded_by(@buffers.views, disk, @block_size)
    and are_absent(@unsent.items(), @buffers.views, @buffers.block_limit)
}

spec fn Fetcher.is_for(self, file_size: Int) -> Bool {
  (@buffers.block_limit - 1) * @block_size < file_size <= @buffers.block_limit * @block_size
}

// Whether the guesses leave some buffer alone, which is then spare once the disk is idle.
spec fn has_unpinned(pins: [Size]) -> Bool {
  any count in pins { count == 0 }
}

// Whether these are the file's bytes for a block.
spec fn is_block(bytes: [u8], file: [u8], block: Int, block_size: Int) -> Bool {
  start = block * block_size
  0 <= start <= file.size
    and bytes.size == min(block_size, file.size - start)
    and bytes == file[start..start + bytes.size]
}

spec fn has_the_file(views: [View], stored: [List<u8>], file: [u8], block_size: Int) -> Bool {
  stored.size == views.size and every id, view in views {
    if view.stage is :ready { is_block(stored[id], file, view.block, block_size) }
  }
}

// Whether each buffer that's loading has one transfer, of its own block, and no other has any.
spec fn are_loaded_by(views: [View], disk: SimulatedDisk, block_size: Int) -> Bool {
  (every id, view in views { disk.bound_for(id) == Int(view.is_loading()) })
    and every transfer in disk.under_way() {
      is_for_its_buffer(transfer, views, disk.contents.size, block_size)
    }
}

spec fn is_for_its_buffer(
  transfer: Transfer,
  views: [View],
  file_size: Int,
  block_size: Int,
) -> Bool {
  transfer.tag < views.size
    and views[transfer.tag].is_loading()
    and transfer.offset == views[transfer.tag].block * block_size
    and transfer.offset < file_size
    and transfer.size == min(block_size, file_size - transfer.offset)
}

// Whether these are different blocks of the file, which no buffer has.
spec fn are_absent(blocks: [Size], views: [View], block_limit: Int) -> Bool {
  (every block in blocks {
    block < block_limit and every view in views { not view.has(block) }
  })
    and every j in 0..blocks.size {
      every i in 0..j { blocks[i] < blocks[j] }
    }
}

// Whether the current read is still waiting for this block, whether or not it has been sent for.
spec fn Fetcher.lacks(self, block: Int) -> Bool {
  @unsent.items().has(block) or is_awaited(@buffers.views, block)
}

spec fn is_awaited(views: [View], block: Int) -> Bool {
  any view in views { view.stage is :awaited and view.block == block }
}

spec fn Fetcher.blocks_lacked(self) -> Int {
  @unsent.size + @buffers.views.count(view => view.stage is :awaited)
}

spec fn Fetcher.lacks_the_same_as(self, before: Fetcher) -> Bool {
  @blocks_lacked() == before.blocks_lacked()
    and every block: Size { @lacks(block) == before.lacks(block) }
}

// Whether each byte of the read has been copied, or is in a block that it lacks.
spec fn Fetcher.has_copied(self, span: Span, into: [u8], file: [u8]) -> Bool {
  into.size == span.end - span.start
    and span.end <= file.size
    and span.is_cut_by(@shift)
    and (every block: Size {
      if @lacks(block) { span.touches(block) }
    })
    and every i in 0..into.size {
      into[i] == file[span.start + i] or @lacks((span.start + i) >> @shift)
    }
}

// No request raises this, and each arrival lowers it, so the disk can't be kept busy forever.
spec fn Fetcher.work_left(self, disk: SimulatedDisk) -> Int {
  @unsent.size + @tracker.changes_left() + disk.under_way().size
}

proof fn lacks_nothing(fetcher: Fetcher) {
  require fetcher.blocks_lacked() == 0
  claim fetcher.unsent.size == 0 and every block: Size { not fetcher.lacks(block) }
}

proof fn is_spare_when_idle(fetcher: Fetcher, disk: SimulatedDisk, counts: Counts) {
  require fetcher.is_sound(disk, counts) and disk.under_way().size == 0
  claim fetcher.buffers.spare_count > 0 and fetcher.blocks_lacked() == fetcher.unsent.size

  prove every view in fetcher.buffers.views { not view.is_loading() }
}
