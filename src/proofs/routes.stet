// How a route's listed visits answer for all of its slots.
part of timeline

// One of the slots, or else `next`, comes after this slot and within a gap of it.
pub spec fn is_followed(slot: Int, slots: [Int], next: Int, gap: Int) -> Bool {
  next <= slot + gap or any later in slots { slot < later <= slot + gap }
}

proof fn recurs_for_ever(rota: Rotation, id: TaskId, first: Int, period: Int, slot: Int) {
  require rota.recurs(id, first, period), slot >= first, divides(period, slot - first)
  claim rota.owner(slot) == id
  decreases slot - first

  rotation.beat_goes_on(rota, id, first, period)
  if slot > first { recurs_for_ever(rota, id, first + period, period, slot) }
}

pub proof fn shown_visit_is_made(timeline: Timeline, id: TaskId, route: Route, slot: Int) {
  require timeline.shows(id, route), route.has(slot)
  claim timeline.owner(slot) == id

  prove every first in route.visits {
    if slot >= first and divides(route.period, slot - first) { timeline.owner(slot) == id }
  } by {
    recurs_for_ever(timeline.rotation, id, first, route.period, slot)
  }
}

// The slot is the route's if it falls with one of its visits, even one that's listed for later.
pub proof fn falls_on_route(route: Route, start: Int, rotation_start: Int, first: Int, slot: Int) {
  require route.is_orderly(start, rotation_start), route.visits.has(first)
  require slot >= rotation_start, divides(route.period, slot - first)
  claim route.has(slot)
}

// In the rotation, a route has the same slots after any longer period of its family.
pub proof fn route_repeats(
  route: Route,
  start: Int,
  rotation_start: Int,
  length: Int,
  slot: Int,
  other: Int,
) {
  require route.is_orderly(start, rotation_start), in_family(route.period, length)
  require slot >= rotation_start, other >= rotation_start, divides(length, other - slot)
  claim if route.has(slot) { route.has(other) }

  family.family_divides(route.period, length)
  prove divides(route.period, other - slot)
}

// A route that suits one task goes on to suit a later arrival whose gap is as long.
pub proof fn carried_route_suits_newcomer(
  route: Route,
  before: Route,
  task: Task,
  start: Int,
  rotation_start: Int,
  now: ChangeSlot,
  gap: Gap,
) {
  require before.is_orderly(start, rotation_start), before.suits(task)
  require route.carries_on(before, now), task.window_start() <= now, task.gap <= gap
  claim route.is_orderly(now, max(now, rotation_start))
  claim route.suits(Task { id: 0, gap, waiting_since: now })

  prove every from in now..=max(now, rotation_start) + route.period {
    route.serves_window(from, gap)
  } by {
    suited_route_serves(before, task, from)
    prove every slot in from..from + gap { route.has(slot) == before.has(slot) } by {
      carried_route_is_the_same(route, before, now, slot)
    }
  }

  serving_route_suits(route, Task { id: 0, gap, waiting_since: now }, now, max(now, rotation_start))
}

// If two visits met, the one with the longer period would be on both routes.
pub proof fn separate_routes_avoid(route: Route, other: Route, start: Int, rotation_start: Int) {
  require route.is_orderly(start, rotation_start), other.is_orderly(start, rotation_start)
  require every slot: Int { not (route.has(slot) and other.has(slot)) }
  claim route.avoids(other)

  prove every slot in route.lead_in { route.has(slot) and not other.lead_in.has(slot) }
  prove every first in route.visits {
    every other_first in other.visits { not meet(first, route.period, other_first, other.period) }
  } by {
    if meet(first, route.period, other_first, other.period) {
      slot = if other.period < route.period { first } else { other_first }
      falls_on_route(route, start, rotation_start, first, slot)
    }
  }
}

spec fn is_next_repeat(visit: Int, first: Int, period: Int, now: Int) -> Bool {
  divides(period, visit - first)
    and if first >= now { visit == first } else { now <= visit < now + period }
}

spec fn are_next_repeats(visits: [Slot], before: Route, now: Int) -> Bool {
  rise_between(visits, now, 5 * max_number)
    and (every visit in visits {
      any first in before.visits { is_next_repeat(visit, first, before.period, now) }
    })
    and every first in before.visits {
      any visit in visits { is_next_repeat(visit, first, before.period, now) }
    }
}

proof fn sorted_repeats_carry_on(route: Route, now: PlanSlot, unsorted: [Slot], visits: [Slot]) {
  require route.visits.size > 0, route.visits[0] <= 3 * max_number
  require rise_between(route.visits, route.visits[0], route.visits[0] + route.period)
  require unsorted.size == route.visits.size, is_permutation(visits, unsorted), visits.is_sorted()
  require every at, first in route.visits {
    max(first, now) <= unsorted[at] < max(first, now) + route.period
      and divides(route.period, unsorted[at] - first)
  }

  claim are_next_repeats(visits, route, now)

  prove every at, first in route.visits {
    every earlier in 0..at { unsorted[earlier] != unsorted[at] }
  } by {
    family.multiples_add(route.period, unsorted[at] - first, first - route.visits[earlier])
  }

  prove every visit in visits { unsorted.has(visit) }
}

pub proof fn carried_route_is_orderly(
  route: Route,
  before: Route,
  start: Int,
  rotation_start: Int,
  now: Int,
) {
  require route.carries_on(before, now), before.is_orderly(start, rotation_start)
  claim route.is_orderly(now, max(now, rotation_start))
}

pub proof fn carried_route_is_the_same(route: Route, before: Route, now: Int, slot: Int) {
  require route.carries_on(before, now)
  claim route.has(slot) == (slot >= now and before.has(slot))
}

pub proof fn carried_routes_still_avoid(
  route: Route,
  before: Route,
  other: Route,
  other_before: Route,
  now: Int,
  base: Int,
) {
  require route.carries_on(before, now),
    other.carries_on(other_before, now),
    before.avoids(other_before)
  require in_family(base, route.period), in_family(base, other.period)
  claim route.avoids(other)

  prove every visit in route.visits {
    every other_visit in other.visits { not meet(visit, route.period, other_visit, other.period) }
  } by {
    if before.visits.first_where(first => is_next_repeat(visit, first, route.period, now))
        is some(first) {
      if other_before.visits.first_where(
        slot => is_next_repeat(other_visit, slot, other.period, now)
      ) is some(other_first) {
        if meet(visit, route.period, other_visit, other.period) {
          family.meets_the_whole(
            base, first, route.period, visit, route.period, other_visit, other.period,
          )
          family.meets_the_whole(
            base, other_first, other.period, other_visit, other.period, first, route.period,
          )
          family.meeting_is_mutual(other_first, other.period, first, route.period)
        }
      }
    }
  }
}

pub spec fn Route.serves_window(self, from: Int, gap: Int) -> Bool {
  any slot in from..from + gap { @has(slot) }
}

proof fn pace_leaves_no_window(previous: Int, slots: [Int], next: Int, gap: Int, from: Int) {
  require keep_pace(previous, slots, next, gap), previous < from <= next
  claim next < from + gap or any slot in slots { from <= slot < from + gap }
  decreases slots.size

  if slots.last() is some(last) and last >= from {
    pace_leaves_no_window(previous, slots[..slots.size - 1], last, gap, from)
  }
}

pub proof fn suited_route_serves(route: Route, task: Task, from: Int) {
  require route.suits(task), from >= task.window_start()
  claim route.serves_window(from, task.gap)
  decreases from

  (first, period) = (route.visits[0], route.period)
  prove every slot in route.lead_in { route.has(slot) }
  if from <= first {
    pace_leaves_no_window(task.window_start() - 1, route.lead_in, first, task.gap, from)
  } else {
    repeats_serve(route, task.gap, from)
  }
}

proof fn repeats_serve(route: Route, gap: Int, from: Int) {
  require route.visits.size > 0, from > route.visits[0]
  require keep_pace(route.visits[0], route.visits, route.visits[0] + route.period, gap)
  claim route.serves_window(from, gap)

  (first, period) = (route.visits[0], route.period)
  rounds = (from - first - 1) / period
  skipped = rounds * period
  pace_leaves_no_window(first, route.visits, first + period, gap, from - skipped)
  prove route.has(first + period + skipped)
  prove every slot in route.visits { route.has(slot + skipped) }
}

pub proof fn serving_route_suits(route: Route, task: Task, start: Int, rotation_start: Int) {
  require route.is_orderly(start, rotation_start), task.window_start() <= start <= rotation_start
  require every from in task.window_start()..=rotation_start + route.period {
    route.serves_window(from, task.gap)
  }

  claim route.suits(task)

  (first, period) = (route.visits[0], route.period)

  prove every slot in route.lead_in { is_followed(slot, route.lead_in, first, task.gap) } by {
    prove route.serves_window(slot + 1, task.gap)
  }

  prove every slot in route.visits {
    is_followed(slot, route.visits, first + period, task.gap)
  } by {
    prove route.serves_window(slot + 1, task.gap)
  }
}

// The lead-in has the route's slots before `reached`, and `rest` has its later ones.
spec fn is_respelled(route: Route, lead_in: [Slot], rest: Route, reached: Int) -> Bool {
  reached >= 0
    and rise_between(lead_in, 0, reached)
    and rest.is_orderly(0, reached)
    and every slot: Int {
      route.has(slot) == ((any early in lead_in { early == slot }) or rest.has(slot))
    }
}

proof fn pass_is_spelled_out(
  route: Route,
  lead_in: [Slot],
  rest: Route,
  reached: Int,
  pass_end: Int,
  passed: [Slot],
  later: Route,
) {
  require is_respelled(route, lead_in, rest, reached), rest.lead_in.is_empty()
  require rest.visits[0] < pass_end <= rest.visits[0] + rest.period
  require passed == rest.visits.filter(slot => slot < pass_end), later.carries_on(rest, pass_end)
  claim is_respelled(route, lead_in + passed, later, pass_end) and later.lead_in.is_empty()

  prove every slot: Int {
    rest.has(slot) == ((any early in passed { early == slot }) or later.has(slot))
  } by {
    carried_route_is_the_same(later, rest, pass_end, slot)
  }
}

pub proof fn same_slots_suit(
  route: Route,
  before: Route,
  task: Task,
  start: Int,
  rotation_start: Int,
  until: Int,
) {
  require before.is_orderly(start, rotation_start), before.suits(task), route.is_orderly(0, until)
  require 0 <= task.window_start() <= start <= rotation_start <= until <= 2 * max_number
  require every slot: Int { route.has(slot) == before.has(slot) }
  claim route.is_orderly(start, until) and route.suits(task)

  prove every slot in route.lead_in { route.has(slot) and slot >= start }
  prove every from in task.window_start()..=until + route.period {
    route.serves_window(from, task.gap)
  } by {
    suited_route_serves(before, task, from)
  }

  serving_route_suits(route, task, start, until)
}

pub proof fn avoiding_routes_are_separate(
  route: Route,
  other: Route,
  start: Int,
  rotation_start: Int,
  base: Int,
  slot: Int,
) {
  require route.is_orderly(start, rotation_start), other.is_orderly(start, rotation_start)
  require in_family(base, route.period), in_family(base, other.period), route.avoids(other)
  claim not (route.has(slot) and other.has(slot))

  (short, long) = (min(route.period, other.period), max(route.period, other.period))
  family.family_is_ordered(base, short, long)
  prove every first in route.visits {
    every other_first in other.visits {
      not (divides(route.period, slot - first) and divides(other.period, slot - other_first))
    }
  } by {
    if divides(route.period, slot - first) and divides(other.period, slot - other_first) {
      prove divides(short, slot - first) and divides(short, slot - other_first)
    }
  }
}
