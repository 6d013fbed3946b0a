// How a route's listed visits answer for all of its slots.
part of timeline

// One of the slots, or else `next`, comes after this slot and within a gap of it.
pub spec fn is_followed(slot: Int, slots: [Int], next: Int, gap: Int) -> Bool {
  next <= slot + gap or any later in slots { slot < later <= slot + gap }
}

pub proof fn followed_slots_keep_pace(previous: Int, slots: [Int], next: Int, gap: Int) {
  require rise_between(slots, previous, next), is_followed(previous, slots, next, gap)
  require every slot in slots { is_followed(slot, slots, next, gap) }
  claim keep_pace(previous, slots, next, gap)
}
