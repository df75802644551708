// Links the spare buffers in a ring, from the one that was used longest ago to the newest. The last
// slot isn't a buffer, and only marks where the ring starts and ends.

part of buffers

// For proofs, when each spare buffer joined the ring. It's 0 for the others, and for the last slot.
spec data Order { used_at: List<Int>, latest: Int }

spec fn is_ring(slots: SlotIndex<Buffer>, order: Order) -> Bool {
  end = slots.size() - 1
  times = order.used_at
  end >= 0
    and times.size == end + 1
    and times[end] == 0
    and (every time in times { 0 <= time <= order.latest })
    and (every a in 0..end {
      every b in 0..end { a == b or times[a] == 0 or times[a] != times[b] }
    })
    and every id in 0..end + 1 {
      if id == end or times[id] > 0 { is_linked(slots, times, id) }
    }
}

// Whether a slot's neighbors link back to it, and the newer one is the next that joined.
spec fn is_linked(slots: SlotIndex<Buffer>, times: [Int], id: Int) -> Bool {
  require 0 <= id < slots.size() and times.size == slots.size()

  end = slots.size() - 1
  older = slots.at(id).older
  newer = slots.at(id).newer
  (older == end or (older < end and times[older] > 0))
    and (newer == end or (newer < end and times[newer] > times[id]))
    and slots.at(older).newer == id
    and slots.at(newer).older == id
    and every other in 0..end {
      if times[other] > times[id] { newer != end and times[newer] <= times[other] }
    }
}

spec fn has_only_new_links(slots: SlotIndex<Buffer>, before: SlotIndex<Buffer>) -> Bool {
  slots.size() == before.size() and every id in 0..slots.size() {
    slots.has(id) == before.has(id)
      and slots.key_of(id) == before.key_of(id)
      and Buffer { ..slots.at(id), older: 0, newer: 0 }
        == Buffer { ..before.at(id), older: 0, newer: 0 }
  }
}

fn unlink(edit slots: SlotIndex<Buffer>, edit order: ProofOnly<Order>, id: Size) {
  proved require is_ring(slots, order) and id < slots.size() and order.used_at[id] > 0
  claim is_ring(slots, order) and has_only_new_links(slots, old slots)
  claim order.latest == (old order).latest
    and order.used_at == (old order).used_at.with_item_at(id, 0)

  older = slots.at(id).older
  newer = slots.at(id).newer
  slots.at(older).newer = newer
  slots.at(newer).older = older
  order = proof_only(Order { ..order, used_at: order.used_at.with_item_at(id, 0) })
}

fn link_as_newest(edit slots: SlotIndex<Buffer>, edit order: ProofOnly<Order>, id: Size) {
  proved require is_ring(slots, order) and id < slots.size() - 1 and order.used_at[id] == 0
  claim is_ring(slots, order) and has_only_new_links(slots, old slots)
  claim order.latest == (old order).latest + 1
  claim order.used_at == (old order).used_at.with_item_at(id, order.latest)

  end = slots.size() - 1
  newest = replace(edit slots.at(end).older, id)
  edit buffer = slots.at(id)
  buffer.older = newest
  buffer.newer = end
  slots.at(newest).newer = id
  order = proof_only(
    Order { used_at: order.used_at.with_item_at(id, order.latest + 1), latest: order.latest + 1 }
  )
}
