// Keeps track of which of a fixed number of slots has the lowest score. A tie goes to the first.

// A key is a score with its slot in the low bits, so that one comparison also settles a tie.
const no_score = Int.max_value()

// The keys form a binary tree. Node n has the lower of nodes 2n and 2n + 1, and the slots are the
// leaves.
internal type Tournament { keys: List<Int>, levels: Int } where 0 <= levels <= 56
  claim @keys.size == 2 << @levels
  claim every node in 1..1 << @levels { @keys[node] == min(@keys[2 * node], @keys[2 * node + 1]) }
  claim every slot in 0..1 << @levels {
    key = @keys[(1 << @levels) + slot]
    key == no_score or (key >= 0 and key & ((1 << @levels) - 1) == slot)
  }

internal spec fn Tournament.has_slot(self, slot: Int) -> Bool { 0 <= slot < 1 << @levels }

internal spec fn Tournament.has_score(self, slot: Int) -> Bool {
  @has_slot(slot) and @keys[(1 << @levels) + slot] != no_score
}

internal spec fn Tournament.has_zero(self, slot: Int) -> Bool {
  @has_slot(slot) and @keys[(1 << @levels) + slot] < 1 << @levels
}

internal fn Tournament.new(slots: Size) -> Tournament {
  require slots > 0
  claim slots <= 1 << 48
  claim every slot: Size {
    (slot >= slots or result.has_slot(slot)) and not result.has_score(slot)
  }

  levels = (slots - 1).bit_width()
  Tournament { keys: List.filled(2 << levels, no_score), levels }
}

// A slot with no score can't win.
internal fn Tournament.set(edit self, slot: Size, score: Size?) {
  proved require @has_slot(slot)
  claim every other: Size {
    @has_slot(other) == (old self).has_slot(other)
      and @has_score(other)
        == if other == slot { score is not none } else { (old self).has_score(other) }
  }

  claim @has_zero(slot) == (score == 0)
  claim every other: Size {
    other == slot or @has_zero(other) == (old self).has_zero(other)
  }

  var key = if score is some(number) { key_of(number, slot, @levels) } else { no_score }
  var node = (1 << @levels) + slot
  @keys[node] = key
  while node > 1 {
    invariant 1 <= node < 2 << @levels and @keys[node] == key
    invariant every other in 1..1 << @levels {
      other == node / 2 or @keys[other] == min(@keys[2 * other], @keys[2 * other + 1])
    }

    key = min(key, @keys[node ^ 1])
    node >>= 1
    @keys[node] = key
  }
}

internal fn Tournament.winner(self) -> Size? {
  claim if result is some(slot) {
    @has_score(slot) and (@has_zero(slot) or every other: Size { not @has_zero(other) })
  } else {
    every slot: Size { not @has_score(slot) }
  }

  proof is_a_leaf(self, 1)
  prove every node in 1..@keys.size { @keys[1] <= @keys[node] }
  if @keys[1] == no_score { none } else { @keys[1] & ((1 << @levels) - 1) }
}

// Scores that are too high to fit beside a slot all tie. For a stream's lead, that would take 2^62
// for the number of buffers times the number of streams.
inline fn key_of(score: Size, slot: Size, levels: Int) -> Int {
  require 0 <= levels <= 56
  proved require slot < 1 << levels
  claim 0 <= result < no_score and result & ((1 << levels) - 1) == slot
  claim (result < 1 << levels) == (score == 0)

  (min(score, (1 << (62 - levels)) - 1) << levels) | slot
}

proof fn is_a_leaf(tree: Tournament, node: Int) {
  require 1 <= node < tree.keys.size
  claim any slot in 0..1 << tree.levels { tree.keys[node] == tree.keys[(1 << tree.levels) + slot] }
  decreases tree.keys.size - node

  if node < 1 << tree.levels {
    is_a_leaf(tree, 2 * node)
    is_a_leaf(tree, 2 * node + 1)
  }
}
