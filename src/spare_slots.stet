// Puts spare slots together, for a newcomer that no single row of them suits.
part proofs/spare_slots

import ./breaks { Breaks }
import ./family { divides, in_family }
import ./rotation
import ./schedule { Schedule }
import ./task { ChangeSlot, Gap, Slot, Task, max_number }
import ./timeline { Route, are_all_needed, keep_pace, needed_visits, rise_between }

// The most slots, in a lead-in and a rotation together, that are looked at one by one.
const longest_scan = 1_000_000

// The slots that a task left behind, which keep its gap or any longer one. There can be very many,
// so they're shared, and only brought up to date for a newcomer.
pub data Vacancy { gap: Gap, route: Frozen<Route> }

pub spec fn Vacancy.is_open_in(self, schedule: Schedule, booked: Breaks) -> Bool {
  schedule.has_room_for_stale(@route.value, @gap) and @route.misses(booked)
}

// A route for a task that's placed in the slot `now`, with just the spare slots that it needs.
pub fn together(
  schedule: Schedule,
  booked: Breaks,
  vacancy: Vacancy?,
  now: ChangeSlot,
  task: Task,
) -> Route? {
  proved require now >= schedule.timeline.start and schedule.spans(booked)
  proved require task.window_start() <= now < task.deadline()
  proved require if vacancy is some(left) { left.is_open_in(schedule, booked) }
  claim if result is some(route) {
    schedule.has_room_for_current(route, now, task.gap)
      and route.misses(booked)
      and route.is_lean(task)
  }

  claim if result is some(route) { route.first_visit() < task.deadline() }
  claim if result is some(route) and route.visits.size == 1 { 2 * route.period > task.gap }
  claim if vacancy is some(left) and left.gap <= task.gap and task.window_start() == now {
    result is not none
  }

  claim if schedule.span_from(now) <= longest_scan {
    match result {
      some(route) => route.visits.size == 1 or route.period <= schedule.length()
      none => not schedule.spare_slots_keep_gap_and_deadline(booked, now, task)
    }
  }

  route = try all_that_serve(schedule, booked, vacancy, now, task)
  spec rotation_start = max(now, schedule.timeline.rotation_start())
  needed = trimmed(route, task, proof_only(rotation_start))
  if needed.visits.size > 1 { return needed }

  // A task that needs just one visit in a pass may not need every pass.
  period = rotation.round_down(task.gap, needed.period)
  proof skipping_keeps_room(schedule, needed, now, task, period)
  Route { ..needed, period }
}

// A vacancy needs no scan, however long the rotation is. But the rotation may have got shorter when
// its task left, and a scan then keeps it so, unless the newcomer goes on to skip passes.
fn all_that_serve(
  schedule: Schedule,
  booked: Breaks,
  vacancy: Vacancy?,
  now: ChangeSlot,
  task: Task,
) -> Route? {
  proved require now >= schedule.timeline.start and schedule.spans(booked)
  proved require task.window_start() <= now < task.deadline()
  proved require if vacancy is some(left) { left.is_open_in(schedule, booked) }
  claim if result is some(route) {
    schedule.has_room_for_current(route, now, task.gap)
      and route.misses(booked)
      and route.first_visit() < task.deadline()
  }

  claim if vacancy is some(left) and left.gap <= task.gap and task.window_start() == now {
    result is not none
  }

  claim if schedule.span_from(now) <= longest_scan {
    match result {
      some(route) => route.period <= schedule.length()
      none => not schedule.spare_slots_keep_gap_and_deadline(booked, now, task)
    }
  }

  can_scan = schedule.span_from(now) <= longest_scan
  if vacancy is some(left) and left.gap <= task.gap {
    route = left.route.from(now)
    proof vacancy_serves(schedule, booked, left, route, now, task.gap)
    is_in_time = route.first_visit() < task.deadline()
    if is_in_time and (route.period <= schedule.length() or not can_scan) { return route }
  }

  if can_scan { scan(schedule, booked, now, task) } else { none }
}

// A route through the spare slots from `now` on, if they keep the gap. It leaves out only slots
// that trimming would drop.
fn scan(schedule: Schedule, booked: Breaks, now: ChangeSlot, task: Task) -> Route? {
  proved require now >= schedule.timeline.start and schedule.spans(booked)
  proved require task.window_start() <= now < task.deadline()
  claim match result {
    some(route) => schedule.has_room_for_current(route, now, task.gap)
      and route.misses(booked)
      and route.first_visit() < task.deadline()
      and route.period == schedule.length()
    none => not schedule.spare_slots_keep_gap_and_deadline(booked, now, task)
  }

  (rotation_start, length) = (max(now, schedule.timeline.rotation_start()), schedule.length())
  (gap, end) = (task.gap, rotation_start + length)
  last = latest_spare(schedule, booked, max(rotation_start, end - gap), end) else {
    proof if gap < length {
      taken_window_rules_out(schedule, booked, now, gap, end - gap)
    } else {
      full_rotation_rules_out(schedule, booked, now, gap, length)
    }

    return none
  }

  // The rotation's first visit has to be in time after the lead-in, and after the pass before it.
  before_window = task.window_start() - 1
  lead_in = leaps(schedule, booked, before_window, now, rotation_start, gap)
  joined = lead_in.last() else before_window
  visits = leaps(schedule, booked, min(joined, last - length), rotation_start, end, gap)
  if visits.last() != last {
    proof if visits.last() is some(stuck) {
      taken_window_rules_out(schedule, booked, now, gap, stuck + 1)
    } else if joined <= last - length {
      first_window_rules_out(schedule, booked, now, task, joined + 1)
    } else {
      first = max(rotation_start, last - length + gap + 1)
      long_wrap_rules_out(schedule, booked, now, gap, length, first, last)
    }

    return none
  }

  route = Route { lead_in, visits, period: length }
  proof repeats_are_spare(schedule, now, route)
  route
}

// Goes from a visit in `previous` to the latest spare slot that's in time, and on from there until
// there's none. It only looks from `from` until just before `until`.
fn leaps(
  schedule: Schedule,
  booked: Breaks,
  previous: Int,
  from: Slot,
  until: Slot,
  gap: Gap,
) -> List<Slot> {
  proved require schedule.spans(booked) and from >= schedule.timeline.start
  proved require -max_number <= previous < from <= until <= 3 * max_number
  claim rise_between(result, from, until)
    and every slot in result { is_free(schedule, booked, slot) }
  claim keep_pace(previous, result, result.last() else previous, gap)
  claim are_taken(
    schedule,
    booked,
    max(from, (result.last() else previous) + 1),
    min(until, (result.last() else previous) + gap + 1),
  )

  var slots = List<Slot>(), reached = previous
  loop {
    invariant reached == (slots.last() else previous) and reached < until

    next = latest_spare(schedule, booked, max(from, reached + 1), min(until, reached + gap + 1))
    reached = next else return slots
    slots.push(reached)
  }
}

fn latest_spare(schedule: Schedule, booked: Breaks, from: Slot, until: Int) -> Slot? {
  proved require schedule.spans(booked) and from >= schedule.timeline.start
  claim if result is some(slot) { from <= slot < until and is_free(schedule, booked, slot) }
  claim are_taken(schedule, booked, (result else (from - 1)) + 1, until)

  for slot in reverse from..until {
    if schedule.timeline.visit_at(slot) is none and not booked.covers(slot) { return slot }
  }

  none
}

// Drops visits until each that's left is needed. The rotation's go first, since they come up again.
fn trimmed(route: Route, task: Task, rotation_start: ProofOnly<Int>) -> Route {
  proved require task.window_start() <= rotation_start <= 2 * max_number
  proved require route.is_orderly(task.window_start(), rotation_start) and route.suits(task)
  claim result.is_orderly(task.window_start(), rotation_start) and is_part_of(result, route)
  claim result.suits(task) and result.is_lean(task)

  // The first visit has to be in time after the lead-in, and after the pass before it.
  (gap, before_window) = (task.gap, task.window_start() - 1)
  last = route.visits[route.visits.size - 1]
  previous = min(route.lead_in.last() else before_window, last - route.period)
  in_time = route.visits.find_where(slot => slot - previous > gap) else route.visits.size
  first = route.visits[in_time - 1]
  later = needed_visits(first, route.visits[in_time..], first + route.period, gap)
  needed = Route {
    lead_in: needed_visits(before_window, route.lead_in, first, gap),
    visits: [first] + later,
    period: route.period,
  }

  proof needed_are_lean(needed, task)
  needed
}
