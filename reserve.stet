// How many buffers the guesses have to leave spare, for real requests and for the blocks that the
// caller is partway through. That's half of them, unless half turns out to be too few.
import ./disk { Positive }
import ./history { Tick }

// A reserve that has grown gives up a buffer this often, in case the need has passed.
const ticks_to_shrink = 64

internal type Reserve { internal readonly size: Positive, least: Positive, most: Positive }
  claim @least <= @size <= @most

internal fn Reserve.new(buffers: Positive) -> Reserve {
  half = buffers.ceil_div(2)
  Reserve { size: half, least: half, most: buffers }
}

internal fn Reserve.grow(edit self) {
  if @size < @most { @size += 1 }
}

// Runs once in every tick.
internal fn Reserve.age(edit self, now: Tick) {
  if now % ticks_to_shrink == 0 and @size > @least { @size -= 1 }
}
