// Keeps track of which of a fixed number of slots has the lowest score. A tie goes to the first.

must not panic

// A key is a score with its slot in the low bits, so that one comparison also settles a tie.
const no_score = Int.max_value()

// The keys form a binary tree. Node n has the lower of nodes 2n and 2n + 1, and the slots are the
// leaves.
internal type Tournament { keys: List<Int>, levels: Int } where 0 <= levels <= 56

internal fn Tournament.new(slots: Size) -> Tournament {
  require slots > 0

  levels = (slots - 1).bit_width()
  Tournament { keys: List.filled(2 << levels, no_score), levels }
}

// A slot with no score can't win.
internal fn Tournament.set(edit self, slot: Size, score: Size?) {
  var key = if score is some(number) { (number << @levels) | slot } else { no_score }
  var node = (1 << @levels) + slot
  @keys[node] = key
  while node > 1 {
    key = min(key, @keys[node ^ 1])
    node >>= 1
    @keys[node] = key
  }
}

internal fn Tournament.winner(self) -> Size? {
  if @keys[1] == no_score { none } else { @keys[1] & ((1 << @levels) - 1) }
}
