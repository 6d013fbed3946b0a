// Puts spare slots together, for a newcomer that no single row of them suits.
part proofs/spare_slots

import ./family { divides, in_family }
import ./schedule { Schedule }
import ./task { ChangeSlot, Gap, Slot, Task, max_number }
import ./timeline { Route, keep_pace, needed_visits, rise_between }

// The most slots, in a lead-in and a rotation together, that are looked at one by one.
const longest_scan = 1_000_000

// The slots that a task left behind, which keep its gap or any longer one.
pub data Vacancy { gap: Gap, route: Route }

pub spec fn Vacancy.is_open_in(self, schedule: Schedule) -> Bool {
  schedule.has_room_for(@route, schedule.timeline.start, @gap)
}

// A route for a task that arrives in the slot `now`, with just the spare slots that it needs.
pub fn together(schedule: Schedule, vacancy: Vacancy?, now: ChangeSlot, gap: Gap) -> Route? {
  proved require now >= schedule.timeline.start
  proved require if vacancy is some(left) { left.is_open_in(schedule) }
  claim if result is some(route) {
    schedule.has_room_for(route, now, gap) and route.is_lean(now, gap)
  }

  claim if vacancy is some(left) and left.gap <= gap { result is not none }
  claim if result is none and schedule.span_from(now) <= longest_scan {
    not schedule.spare_slots_serve(now, gap)
  }

  spec rotation_start = max(now, schedule.timeline.rotation_start())
  can_scan = schedule.span_from(now) <= longest_scan

  // A vacancy needs no scan, however long the rotation is. But the rotation may have got shorter
  // when its task left, and a scan then keeps it so.
  if vacancy is some(left) and left.gap <= gap {
    if left.route.period <= schedule.length() or not can_scan {
      return trimmed(left.route.from(now), now, gap, proof_only(rotation_start))
    }
  }

  if not can_scan { return none }
  trimmed(try all_spare(schedule, now, gap), now, gap, proof_only(rotation_start))
}

// The route that has every spare slot from `now` on, if that keeps the gap.
fn all_spare(schedule: Schedule, now: ChangeSlot, gap: Gap) -> Route? {
  proved require now >= schedule.timeline.start
  claim match result {
    some(route) => schedule.has_room_for(route, now, gap) and route.period == schedule.length()
    none => not schedule.spare_slots_serve(now, gap)
  }

  (rotation_start, length) = (max(now, schedule.timeline.rotation_start()), schedule.length())
  var lead_in = List<Slot>(), visits = List<Slot>(), previous = now - 1
  for slot in now..rotation_start + length {
    if slot - previous > gap { return none }
    if schedule.timeline.visit_at(slot) is none {
      if slot < rotation_start { lead_in.push(slot) } else { visits.push(slot) }
      previous = slot
    }
  }

  // This is the wait across the rotation's end.
  first = try visits.first()
  if first + length - previous > gap { return none }
  Route { lead_in, visits, period: length }
}

// Drops visits until each that's left is needed. The rotation's go first, since they come up again.
fn trimmed(route: Route, now: ChangeSlot, gap: Gap, rotation_start: ProofOnly<Int>) -> Route {
  proved require now <= rotation_start <= 2 * max_number and route.is_orderly(now, rotation_start)
  proved require route.suits(Task { id: 0, gap, waiting_since: now })
  claim result.is_orderly(now, rotation_start) and is_part_of(result, route)
  claim result.suits(Task { id: 0, gap, waiting_since: now }) and result.is_lean(now, gap)

  // The first visit has to be in time after the lead-in, and after the pass before it.
  last = route.visits[route.visits.size - 1]
  previous = min(route.lead_in.last() else (now - 1), last - route.period)
  in_time = route.visits.find_where(slot => slot - previous > gap) else route.visits.size
  first = route.visits[in_time - 1]
  Route {
    lead_in: needed_visits(now - 1, route.lead_in, first, gap),
    visits: [first] + needed_visits(first, route.visits[in_time..], first + route.period, gap),
    period: route.period,
  }
}
