// How many blocks a stream may have guessed that it hasn't reached yet.

internal type Window { internal readonly size: Size, internal readonly limit: Size }
  claim @size <= @limit

// The size at which a window opens.
const opening_size = 2

internal fn Window.new(limit: Size) -> Window { Window { size: min(opening_size, limit), limit } }

// Each guess that a step uses earns one more, so the window doubles each time it's used up.
internal fn Window.widen(edit self, used: Size) {
  claim @size == min(old @size + used, @limit) and @limit == old @limit

  @size = min(@size + used, @limit)
}
