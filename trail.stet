// A ring of the positions where recent reads were, and when, which can be searched by position.
import ./moves { MoveCount }
import ./slot_index { SlotIndex }
import ./span { Distance }

internal type Trail { moves: SlotIndex<MoveCount>, next_slot: Size = 0, is_full: Bool = false }
  claim @next_slot < @moves.size()
  claim every slot in 0..@moves.size() { @moves.has(slot) == (@is_full or slot < @next_slot) }
  claim every slot in 0..@moves.size() {
    0 <= @moves.key_of(slot) <= 1 << 56 or not @moves.has(slot)
  }

internal fn Trail.new(length: Int) -> Trail {
  proved require 0 < length <= 1 << 57

  // Each search for a stride looks up many absent positions, so few of the chains may be in use.
  Trail { moves: SlotIndex.new(length, chains: 8 * length, _ => MoveCount(0)) }
}

internal fn Trail.add(edit self, position: Size, now: MoveCount) {
  slot = @next_slot
  if @is_full { @moves.remove(slot) }
  @moves.add(slot, position)
  @moves.at(slot) = now
  @next_slot = slot + 1
  if @next_slot == @moves.size() { (@next_slot, @is_full) = (0, true) }
}

// If this is false, no read was there.
internal fn Trail.may_have(self, position: Int) -> Bool { @moves.may_have(position) }

// Counts the reads that led up to one by steps of this jump.
internal fn Trail.reads_before(
  self,
  last_position: Size,
  last_made_at: MoveCount,
  jump: Distance,
) -> Int {
  var count = 0, position: Int = last_position, made_at = last_made_at
  while @moves.find(position - jump) is some(slot) and @moves.at(slot) < made_at {
    decreases made_at

    count += 1
    position -= jump
    made_at = @moves.at(slot)
  }

  count
}
