// A ring of the places where recent reads were, and when, which can be searched by place.
import ./moves { Tick }
import ./slot_index { SlotIndex }
import ./span { Distance }

internal type Trail { ticks: SlotIndex<Tick>, next_slot: Size = 0, is_full: Bool = false }
  claim @next_slot < @ticks.size()
  claim every slot in 0..@ticks.size() { @ticks.has(slot) == (@is_full or slot < @next_slot) }
  claim every slot in 0..@ticks.size() {
    0 <= @ticks.key_of(slot) <= 1 << 56 or not @ticks.has(slot)
  }

internal fn Trail.new(length: Int) -> Trail {
  proved require 0 < length <= 1 << 57

  // Each search for a stride looks up many absent places, so few of the chains may be in use.
  Trail { ticks: SlotIndex.new(length, chains: 8 * length, _ => Tick(0)) }
}

internal fn Trail.add(edit self, place: Size, now: Tick) {
  slot = @next_slot
  if @is_full { @ticks.remove(slot) }
  @ticks.add(slot, place)
  @ticks.at(slot) = now
  @next_slot = slot + 1
  if @next_slot == @ticks.size() { (@next_slot, @is_full) = (0, true) }
}

// If this is false, no read was there.
internal fn Trail.may_have(self, place: Int) -> Bool { @ticks.may_have(place) }

// Counts the reads that led up to one by steps of this jump.
internal fn Trail.reads_before(self, last_place: Size, last_tick: Tick, jump: Distance) -> Int {
  var count = 0, place: Int = last_place, tick = last_tick
  while @ticks.find(place - jump) is some(slot) and @ticks.at(slot) < tick {
    decreases tick

    count += 1
    place -= jump
    tick = @ticks.at(slot)
  }

  count
}
