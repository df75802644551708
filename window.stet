// How many blocks a stream may have guessed that it hasn't reached yet.

internal type Window { internal readonly size: Size, internal readonly limit: Size }
  claim @size <= @limit

// The size at which a window opens.
const opening_size = 2

internal fn Window.new(limit: Size) -> Window { Window { size: min(opening_size, limit), limit } }

internal fn Window.shut(limit: Size) -> Window { Window { size: 0, limit } }

// Resizes the window by what became of some guesses. Each one that was used earns one more, so the
// window doubles each time it's used up. But each one that went unused halves it, however many
// others were used.
internal fn Window.judge(edit self, used: Size, unused: Size) {
  claim @limit == old @limit
  claim if unused == 0 { @size == min(old @size + used, @limit) } else { @size <= old @size / 2 }

  if unused == 0 { @size = min(@size + used, @limit) }
  for _ in 0..unused { @size /= 2 }
}

// A shut window makes no guesses that could widen it, so it needs another way back.
internal fn Window.reopen(edit self) {
  claim @limit == old @limit
  claim if old @size > 0 { @size == old @size } else { (@size > 0) == (@limit > 0) }

  if @size == 0 { @size = min(opening_size, @limit) }
}
