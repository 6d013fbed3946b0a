// Puts spare slots together, for a newcomer that no single row of them suits.
part proofs/spare_slots

import ./breaks { Breaks }
import ./family { divides, in_family }
import ./rotation
import ./schedule { Schedule }
import ./task { ChangeSlot, Gap, Slot, Task, max_number }
import ./timeline { Route, are_all_needed, keep_pace, needed_visits, rise_between }

// The most slots, in a lead-in and a rotation together, that are looked at one by one.
const longest_scan = 1_000_000

// The slots that a task left behind, which keep its gap or any longer one.
pub data Vacancy { gap: Gap, route: Route }

pub spec fn Vacancy.is_open_in(self, schedule: Schedule, booked: Breaks) -> Bool {
  schedule.has_room_for(@route, schedule.timeline.start, @gap) and @route.misses(booked)
}

// A route for a task that arrives in the slot `now`, with just the spare slots that it needs.
pub fn together(
  schedule: Schedule,
  booked: Breaks,
  vacancy: Vacancy?,
  now: ChangeSlot,
  gap: Gap,
) -> Route? {
  proved require now >= schedule.timeline.start and schedule.spans(booked)
  proved require if vacancy is some(left) { left.is_open_in(schedule, booked) }
  claim if result is some(route) {
    schedule.has_room_for(route, now, gap) and route.misses(booked) and route.is_lean(now, gap)
  }

  claim if result is some(route) and route.visits.size == 1 { 2 * route.period > gap }
  claim if vacancy is some(left) and left.gap <= gap { result is not none }
  claim if schedule.span_from(now) <= longest_scan {
    match result {
      some(route) => route.visits.size == 1 or route.period <= schedule.length()
      none => not schedule.spare_slots_serve(booked, now, gap)
    }
  }

  route = try all_that_serve(schedule, booked, vacancy, now, gap)
  spec rotation_start = max(now, schedule.timeline.start + schedule.timeline.lead_in.size)
  var needed = trimmed(route, now, gap, proof_only(rotation_start))

  // A task that needs just one visit in a pass may not need every pass.
  if needed.visits.size == 1 { needed.period = rotation.round_down(gap, needed.period) }
  needed
}

// A vacancy needs no scan, however long the rotation is. But the rotation may have got shorter when
// its task left, and a scan then keeps it so.
fn all_that_serve(
  schedule: Schedule,
  booked: Breaks,
  vacancy: Vacancy?,
  now: ChangeSlot,
  gap: Gap,
) -> Route? {
  proved require now >= schedule.timeline.start and schedule.spans(booked)
  proved require if vacancy is some(left) { left.is_open_in(schedule, booked) }
  claim if result is some(route) {
    schedule.has_room_for(route, now, gap) and route.misses(booked)
  }

  claim if vacancy is some(left) and left.gap <= gap { result is not none }
  claim if schedule.span_from(now) <= longest_scan {
    match result {
      some(route) => route.period <= schedule.length()
      none => not schedule.spare_slots_serve(booked, now, gap)
    }
  }

  can_scan = schedule.span_from(now) <= longest_scan
  if vacancy is some(left) and left.gap <= gap {
    route = left.route.from(now)
    proof vacancy_serves(schedule, booked, left, route, now, gap)
    if route.period <= schedule.length() or not can_scan { return route }
  }

  if can_scan { scan(schedule, booked, now, gap) } else { none }
}

// The route that has every spare slot from `now` on, if that keeps the gap.
fn scan(schedule: Schedule, booked: Breaks, now: ChangeSlot, gap: Gap) -> Route? {
  proved require now >= schedule.timeline.start and schedule.spans(booked)
  claim match result {
    some(route) => schedule.has_room_for(route, now, gap)
      and route.misses(booked)
      and route.period == schedule.length()
    none => not schedule.spare_slots_serve(booked, now, gap)
  }

  (rotation_start, length) = (max(now, schedule.timeline.rotation_start()), schedule.length())
  var lead_in = List<Slot>(), visits = List<Slot>(), previous = now - 1
  for slot in now..rotation_start + length {
    invariant previous == (visits.last() else (lead_in.last() else (now - 1))) and previous < slot
    invariant rise_between(lead_in, now, min(slot, rotation_start))
    invariant rise_between(visits, rotation_start, slot)
    invariant keep_pace(now - 1, lead_in, visits.first() else previous, gap)
    invariant visits.is_empty() or keep_pace(visits[0], visits, previous, gap)

    // No spare slot has been passed over, so a wait that's too long rules them all out.
    invariant are_taken(schedule, booked, previous + 1, slot)

    // Those before the rotation's first spare slot count towards the wait across its end.
    invariant visits.is_empty() or are_taken(schedule, booked, rotation_start, visits[0])

    if slot - previous > gap {
      proof taken_window_rules_out(schedule, booked, now, gap, previous + 1)
      return none
    }

    if schedule.timeline.visit_at(slot) is none and not booked.covers(slot) {
      if slot < rotation_start { lead_in.push(slot) } else { visits.push(slot) }
      previous = slot
    }
  }

  proof if visits.is_empty() { full_rotation_rules_out(schedule, booked, now, gap, length) }
  first = try visits.first()

  // This is the wait across the rotation's end.
  if first + length - previous > gap {
    proof long_wrap_rules_out(schedule, booked, now, gap, length, first, previous)
    return none
  }

  route = Route { lead_in, visits, period: length }
  proof repeats_are_spare(schedule, now, route)
  route
}

// Drops visits until each that's left is needed. The rotation's go first, since they come up again.
fn trimmed(route: Route, now: ChangeSlot, gap: Gap, rotation_start: ProofOnly<Int>) -> Route {
  proved require now <= rotation_start <= 2 * max_number and route.is_orderly(now, rotation_start)
  proved require route.suits(Task { id: 0, gap, waiting_since: now })
  claim result.is_orderly(now, rotation_start) and is_part_of(result, route)
  claim result.suits(Task { id: 0, gap, waiting_since: now }) and result.is_lean(now, gap)

  // The first visit has to be in time after the lead-in, and after the pass before it.
  last = route.visits[route.visits.size - 1]
  previous = min(route.lead_in.last() else (now - 1), last - route.period)
  in_time = route.visits.find_where(slot => slot - previous > gap) else route.visits.size
  first = route.visits[in_time - 1]
  later = needed_visits(first, route.visits[in_time..], first + route.period, gap)
  needed = Route {
    lead_in: needed_visits(now - 1, route.lead_in, first, gap),
    visits: [first] + later,
    period: route.period,
  }

  proof needed_are_lean(needed, now, gap)
  needed
}
