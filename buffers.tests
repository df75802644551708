test "a block can be found while it loads, and read once it has" {
  var buffers = Buffers.new(2, 4)
  id = buffers.start_loading(9)
  expect buffers.find(9) == id and buffers.find(0) is none and not buffers.is_ready(id)
  buffers.finish_loading(id, [1, 2, 3])
  expect buffers.is_ready(id) and buffers.bytes(id, 1, 3) == [2, 3]
}

type Id = Int where 0 <= it < 4
type Step = load | hold(Id) | release(Id) | touch(Id)

test "the spare buffer that was used longest ago is the one reused" (steps: List<Step>) {
  var buffers = Buffers.new(4, 1), oldest_first: List<Int> = [0, 1, 2, 3], holds = [0; 4]
  var blocks = [-1; 4]
  for number, step in steps {
    match step {
      :load => if not oldest_first.is_empty() {
        id = oldest_first.remove(0)
        expect buffers.start_loading(number) == id
        buffers.finish_loading(id, [u8.wrap(number)])
        blocks[id] = number
        oldest_first.push(id)
      }
      :hold(id) => {
        buffers.hold(id)
        holds[id] += 1
        oldest_first.retain(other => other != id)
      }
      :release(id) => if holds[id] > 0 {
        buffers.release(id)
        holds[id] -= 1
        if holds[id] == 0 { oldest_first.push(id) }
      }
      :touch(id) => {
        buffers.touch(id)
        if oldest_first.find(id) is some(at) { oldest_first.push(oldest_first.remove(at)) }
      }
    }

    expect buffers.spare_count == oldest_first.size
  }

  for block in 0..steps.size {
    expect buffers.find(block) == blocks.find(block)
    if buffers.find(block) is some(id) { expect buffers.bytes(id, 0, 1) == [u8.wrap(block)] }
  }
}
