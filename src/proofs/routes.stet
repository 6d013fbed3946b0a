// How a route's listed visits answer for all of its slots.
part of timeline

// One of the slots, or else `next`, comes after this slot and within a gap of it.
pub spec fn is_followed(slot: Int, slots: [Int], next: Int, gap: Int) -> Bool {
  next <= slot + gap or any later in slots { slot < later <= slot + gap }
}

pub proof fn followed_slots_keep_pace(previous: Int, slots: [Int], next: Int, gap: Int) {
  require rise_between(slots, previous, next), is_followed(previous, slots, next, gap)
  require every slot in slots { is_followed(slot, slots, next, gap) }
  claim keep_pace(previous, slots, next, gap)
}

proof fn recurs_for_ever(rota: Rotation, id: TaskId, first: Int, period: Int, slot: Int) {
  require rota.recurs(id, first, period), slot >= first, divides(period, slot - first)
  claim rota.owner(slot) == id
  decreases slot - first

  family.quotient(period, slot - first)
  rotation.beat_goes_on(rota, id, first, period)
  if slot > first {
    family.no_short_multiple(period, min(slot - first, period - 1))
    family.multiple(period, -1)
    family.multiples_add(period, -period, slot - first)
    recurs_for_ever(rota, id, first + period, period, slot)
  }
}

pub proof fn shown_visit_is_made(timeline: Timeline, id: TaskId, route: Route, slot: Int) {
  require timeline.shows(id, route), route.has(slot)
  claim timeline.owner(slot) == id

  prove every first in route.visits {
    if slot >= first and divides(route.period, slot - first) { timeline.owner(slot) == id }
  } by {
    recurs_for_ever(timeline.rotation, id, first, route.period, slot)
  }
}

// The slot is the route's if it falls with one of its visits, even one that's listed for later.
pub proof fn falls_on_route(route: Route, start: Int, rotation_start: Int, first: Int, slot: Int) {
  require route.is_orderly(start, rotation_start), route.visits.has(first)
  require slot >= rotation_start, divides(route.period, slot - first)
  claim route.has(slot)

  if slot < first { family.no_short_multiple(route.period, slot - first) }
}
