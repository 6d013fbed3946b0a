// A scan finds the spare slots if they serve, and trimming leaves just those that are needed.
part of spare_slots

spec fn is_part_of(route: Route, whole: Route) -> Bool {
  route.period == whole.period
    and (every slot in route.lead_in { whole.lead_in.has(slot) })
    and every slot in route.visits { whole.visits.has(slot) }
}

pub proof fn vacancy_serves(
  within: Schedule,
  booked: Breaks,
  vacancy: Vacancy,
  route: Route,
  now: ChangeSlot,
  gap: Gap,
) {
  require vacancy.is_open_in(within, booked),
    within.spans(booked),
    route.carries_on(vacancy.route.value, now)
  require now >= within.timeline.start, gap >= vacancy.gap
  claim within.has_room_for_current(route, now, gap)
    and route.misses(booked)
    and within.spare_slots_keep_gap(booked, now, gap)

  schedule.room_goes_on(within, vacancy.route.value, vacancy.gap, route, now, gap)
  schedule.room_serves(within, booked, route, now, gap)
}

// Fewer passes use only slots that the route had, and its lead-in is needed as much as before.
proof fn skipping_keeps_room(
  within: Schedule,
  route: Route,
  now: ChangeSlot,
  task: Task,
  period: Gap,
) {
  require within.has_room_for_current(route, now, task.gap),
    route.is_lean(task),
    route.visits.size == 1
  require in_family(route.period, period), period <= task.gap

  spec rarer = Route { ..route, period }
  claim within.has_room_for_current(rarer, now, task.gap) and rarer.is_lean(task)

  family.family_divides(route.period, period)
}

spec fn is_free(within: Schedule, booked: Breaks, slot: Int) -> Bool {
  within.timeline.owner(slot) is none and not booked.has(slot)
}

spec fn are_taken(within: Schedule, booked: Breaks, from: Int, until: Int) -> Bool {
  every slot in from..until { within.timeline.owner(slot) is not none or booked.has(slot) }
}

spec fn rotation_from(within: Schedule, now: Int) -> Int {
  max(now, within.timeline.rotation_start())
}

proof fn taken_window_rules_out(
  within: Schedule,
  booked: Breaks,
  now: ChangeSlot,
  gap: Gap,
  from: Slot,
) {
  require now <= from <= 3 * max_number, are_taken(within, booked, from, from + gap)
  claim not within.spare_slots_keep_gap(booked, now, gap)

  schedule.one_window_is_enough(within, booked, now, gap, from)
}

// The task's own window may have begun before `now`.
proof fn first_window_rules_out(
  within: Schedule,
  booked: Breaks,
  now: ChangeSlot,
  task: Task,
  from: Slot,
) {
  require from == task.window_start() or now <= from <= 3 * max_number
  require are_taken(within, booked, max(from, now), from + task.gap)
  claim not within.spare_slots_keep_gap_and_deadline(booked, now, task)

  if from >= now { taken_window_rules_out(within, booked, now, task.gap, from) }
}

proof fn full_rotation_rules_out(
  within: Schedule,
  booked: Breaks,
  now: ChangeSlot,
  gap: Gap,
  length: Gap,
) {
  spec from = rotation_from(within, now)

  require within.spans(booked),
    within.repeats_after(length),
    are_taken(within, booked, from, from + length)

  claim not within.spare_slots_keep_gap(booked, now, gap)

  prove every slot in from..from + gap { within.timeline.owner(slot) is not none } by {
    early = from + (slot - from) % length
    owner_repeats(within, length, slot, early)
  }

  taken_window_rules_out(within, booked, now, gap, from)
}

proof fn long_wrap_rules_out(
  within: Schedule,
  booked: Breaks,
  now: ChangeSlot,
  gap: Gap,
  length: Gap,
  first: Int,
  last: Int,
) {
  spec from = rotation_from(within, now)

  require within.spans(booked),
    within.repeats_after(length),
    from <= first <= last < from + length,
    first + length - last > gap
  require are_taken(within, booked, from, first), are_taken(within, booked, last + 1, from + length)

  claim not within.spare_slots_keep_gap(booked, now, gap)

  prove every slot in from + length..first + length { within.timeline.owner(slot) is not none } by {
    owner_repeats(within, length, slot - length, slot)
  }

  taken_window_rules_out(within, booked, now, gap, last + 1)
}

proof fn owner_repeats(within: Schedule, length: Int, slot: Slot, other: Slot) {
  require within.repeats_after(length), divides(length, other - slot)
  require min(slot, other) >= within.timeline.rotation_start()
  claim (within.timeline.owner(slot) is none) == (within.timeline.owner(other) is none)

  schedule.spare_repeats(within, length, slot, other)
  schedule.spare_has_no_owner(within, slot)
}

proof fn repeats_are_spare(within: Schedule, now: ChangeSlot, route: Route) {
  require within.repeats_after(route.period), route.is_orderly(now, rotation_from(within, now))
  require every slot in route.lead_in { within.timeline.owner(slot) is none }
  require every slot in route.visits { within.timeline.owner(slot) is none }
  claim every slot: Int { not route.has(slot) or within.timeline.owner(slot) is none } by {
    prove every first in route.visits {
      if slot >= first and divides(route.period, slot - first) {
        within.timeline.owner(slot) is none
      }
    } by {
      owner_repeats(within, route.period, first, slot)
    }
  }
}

// The rotation's first visit is needed if the second would be late, after the lead-in or after the
// pass before it.
proof fn needed_are_lean(route: Route, task: Task) {
  require route.visits.size > 0

  spec (gap, before_window) = (task.gap, task.window_start() - 1)
  spec (first, last) = (route.visits[0], route.visits[route.visits.size - 1])

  require are_all_needed(before_window, route.lead_in, first, gap)
  require are_all_needed(first, route.visits[1..], first + route.period, gap)
  require if route.visits.size > 1 {
    route.visits[1] - min(route.lead_in.last() else before_window, last - route.period) > gap
  }

  claim route.is_lean(task)
}
