// A stream can't tell a header from a short record until the rest is read, and by then it has let
// go of the guesses for that rest. This is what its window gets back if they're used after all.

internal type Refund {
  guesses: Size = 0,      // For the blocks just after the stream's last step in the file.
  window_lost: Size = 0,  // How many blocks the window lost for them.
}

internal fn Refund.nothing() -> Refund { Refund {} }

// The step left the end of its record unread, which cost nothing.
internal fn Refund.for_unread_end(guesses: Size) -> Refund { Refund { guesses } }

// A backward scan comes to the end of a record first, so a header seems to skip the rest.
internal fn Refund.for_skip(guesses: Size, window_lost: Size) -> Refund {
  Refund { guesses, window_lost }
}

// Returns the blocks that the window gains from a rest that goes this many beyond its header.
// That's one for each of the guesses that it uses, and what was lost too if it uses them all.
internal fn Refund.collect(edit self, new_blocks: Size) -> Int {
  used = min(new_blocks, @guesses)
  regained = if used == @guesses { @window_lost } else { 0 }
  self = Refund { guesses: @guesses - used }
  used + regained
}
