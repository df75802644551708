// How many buffers the guesses have to leave spare, for real requests and for the blocks that the
// caller is partway through. That's half of them, unless half turns out to be too few.
import ./moves { MoveCount }
import ./numbers { Positive }

// A reserve that has grown gives up a buffer this often, in case the need has passed.
const moves_to_shrink = 64

// It also gives one up for this many guesses that are used, in case growing hasn't helped. With
// fewer, guesses would keep pushing out the blocks of streams that really need the room.
const uses_to_shrink = 4

internal type Reserve {
  internal readonly size: Positive,
  least: Positive,
  most: Positive,
  uses: Size = 0,  // Those that haven't yet earned a buffer.
}
  claim @least <= @size <= @most

internal fn Reserve.new(buffers: Positive) -> Reserve {
  half = buffers.ceil_div(2)
  Reserve { size: half, least: half, most: buffers }
}

internal fn Reserve.grow(edit self) {
  if @size < @most { @size += 1 }
}

internal fn Reserve.note_used_guesses(edit self, count: Size) {
  uses = @uses + count
  @size = max(@size - uses / uses_to_shrink, @least)
  @uses = uses % uses_to_shrink
}

// Called once for every move.
internal fn Reserve.age(edit self, now: MoveCount) {
  if now % moves_to_shrink == 0 and @size > @least { @size -= 1 }
}
