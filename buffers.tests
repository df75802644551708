test "a block can be found while it loads, and read once it has" {
  var buffers = Buffers.new(2, 4, blocks_in_file: 10)
  id = buffers.start_loading(9)
  expect buffers.find(9) == id and buffers.find(0) is none and not buffers.is_ready(id)
  buffers.finish_loading(id, [1, 2, 3])
  expect buffers.is_ready(id) and buffers.bytes(id, 1, 3) == [2, 3]
}

type Id = Int where 0 <= it < 4
type Step = load | hold(Id) | release(Id) | touch(Id)

test "the spare buffer that was used longest ago is the one reused" (steps: List<Step>) {
  var buffers = Buffers.new(4, 1, blocks_in_file: steps.size)
  var oldest_first: List<Int> = [0, 1, 2, 3], holds = [0; 4]
  var blocks = [-1; 4]
  for number, step in steps {
    match step {
      :load => if not oldest_first.is_empty() {
        id = oldest_first.remove(0)
        expect buffers.start_loading(number) == id
        buffers.finish_loading(id, [u8.wrap(number)])
        blocks[id] = number
        oldest_first.push(id)
      }
      :hold(id) => {
        buffers.hold(id)
        holds[id] += 1
        oldest_first.retain(other => other != id)
      }
      :release(id) => if holds[id] > 0 {
        buffers.release(id)
        holds[id] -= 1
        if holds[id] == 0 { oldest_first.push(id) }
      }
      :touch(id) => {
        buffers.touch(id)
        if oldest_first.find(id) is some(at) { oldest_first.push(oldest_first.remove(at)) }
      }
    }

    expect buffers.spare_count == oldest_first.size
  }

  for block in 0..steps.size {
    expect buffers.find(block) == blocks.find(block)
    if buffers.find(block) is some(id) { expect buffers.bytes(id, 0, 1) == [u8.wrap(block)] }
  }
}

test "a small file gets only the memory that it can fill" {
  var buffers = Buffers.new(10, 4, blocks_in_file: 2)
  for block in [1, 0] {
    buffers.finish_loading(buffers.start_loading(block), [1, 2, 3, 4])
  }

  expect buffers.memory.size == 8 and buffers.spare_count == 10
}

test "a block is quiet from when it's read, until its time is up or its quiet is ended" {
  var buffers = Buffers.new(2, 4, blocks_in_file: 10)
  for block in [7, 8] { buffers.finish_loading(buffers.start_loading(block), []) }
  expect buffers.touch_if_quiet(7, now: 0) is none
  _ = buffers.mark_read(0, quiet_until: 5)
  _ = buffers.mark_read(1, quiet_until: 9)
  expect buffers.touch_if_quiet(7, now: 5) == 0 and buffers.touch_if_quiet(7, now: 6) is none
  buffers.end_quiet(7)
  expect buffers.touch_if_quiet(7, now: 0) is none

  // Block 8 was used longest ago, and its buffer's new block isn't quiet.
  expect buffers.start_loading(9) == 1 and buffers.touch_if_quiet(9, now: 0) is none
}
