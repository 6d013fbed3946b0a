// What it takes for the spare slots to serve a newcomer, and what follows if they do.
part of schedule

pub proof fn spare_has_no_owner(schedule: Schedule, slot: Slot) {
  claim schedule.is_spare(slot) == (schedule.timeline.owner(slot) is none)

  prove every index, route in schedule.routes {
    route.has(slot) == (schedule.timeline.owner(slot) == schedule.tasks[index].id)
  } by {
    visited_by_route(schedule, index, slot)
  }
}

// Every route repeats after this many slots.
pub spec fn Schedule.repeats_after(self, length: Int) -> Bool {
  in_family(@timeline.rotation.lane_count, length)
    and every route in @routes { route.period <= length }
}

pub proof fn spare_repeats(schedule: Schedule, length: Int, slot: Int, other: Int) {
  spec (start, rotation_start) = (schedule.timeline.start, schedule.timeline.rotation_start())

  require schedule.repeats_after(length), divides(length, other - slot)
  require slot >= rotation_start, other >= rotation_start

  claim schedule.is_spare(slot) == schedule.is_spare(other)

  prove every route in schedule.routes { route.has(slot) == route.has(other) } by {
    family.family_is_ordered(schedule.timeline.rotation.lane_count, route.period, length)
    timeline.route_repeats(route, start, rotation_start, length, slot, other)
    timeline.route_repeats(route, start, rotation_start, length, other, slot)
  }
}

pub proof fn one_window_is_enough(
  schedule: Schedule,
  booked: Breaks,
  now: Int,
  gap: Int,
  from: Int,
) {
  require from >= now
  claim if schedule.spare_slots_keep_gap(booked, now, gap) {
    schedule.has_spare_slot(booked, from, gap)
  }
}

// A route that there's room for is spare for ever, even beyond the slots that fit in 64 bits.
proof fn room_is_spare(schedule: Schedule, route: Route, now: ChangeSlot, gap: Gap, slot: Int) {
  require schedule.has_room_for_current(route, now, gap), route.has(slot)
  claim schedule.is_spare(slot)

  from = max(now, schedule.timeline.rotation_start())
  if slot < from {
    spare_has_no_owner(schedule, slot)
  } else {
    length = max(schedule.length(), route.period)
    early = from + (slot - from) % length
    family.family_is_ordered(schedule.timeline.rotation.lane_count, route.period, length)
    timeline.route_repeats(route, now, from, length, slot, early)
    spare_repeats(schedule, length, slot, early)
  }
}

pub proof fn room_serves(
  schedule: Schedule,
  booked: Breaks,
  route: Route,
  now: ChangeSlot,
  gap: Gap,
) {
  require schedule.has_room_for_current(route, now, gap),
    schedule.spans(booked),
    route.misses(booked)
  claim schedule.spare_slots_keep_gap(booked, now, gap)

  prove every later: Horizon {
    if later.slots >= 0 { schedule.has_spare_slot(booked, now + later.slots, gap) }
  } by {
    from = now + later.slots
    timeline.suited_route_serves(route, Task { id: 0, gap, waiting_since: now }, from)
    prove every slot in from..from + gap {
      if route.has(slot) { schedule.is_spare(slot) and not booked.has(slot) }
    } by {
      room_is_spare(schedule, route, now, gap, slot)
    }
  }
}

// The room that there was is still there later, and for a longer gap.
pub proof fn room_goes_on(
  schedule: Schedule,
  before: Route,
  gap: Gap,
  route: Route,
  now: ChangeSlot,
  longer: Gap,
) {
  spec start = schedule.timeline.start

  require schedule.has_room_for_stale(before, gap), route.carries_on(before, now)
  require now >= start, longer >= gap

  claim schedule.has_room_for_current(route, now, longer)

  task = Task { id: 0, gap, waiting_since: start }
  timeline.carried_route_suits_newcomer(
    route,
    before,
    task,
    0,
    min(before.visits[0], schedule.timeline.rotation_start()),
    now,
    longer,
  )
}

// The task whose route has the slot, or else the newcomer, which comes after them all.
spec fn index_or_newcomer(schedule: Schedule, slot: Int) -> Int {
  schedule.routes.find_where(route => route.has(slot)) else schedule.tasks.size
}

// Tasks that have a schedule can carry on with it from any later slot. So can a newcomer that the
// spare slots serve, if there is one, by taking them all.
pub proof fn carrying_on_is_possible(
  schedule: Schedule,
  booked: Breaks,
  tasks: [Task],
  newcomer: Task?,
  now: ChangeSlot,
) {
  spec all = if newcomer is some(task) { tasks + [task] } else { tasks }

  require now >= schedule.timeline.start, tasks.size == schedule.tasks.size, are_waiting(all, now)
  require every index, task in tasks { schedule.hands_over(schedule.tasks[index], task, now) }
  require if newcomer is some(task) {
    schedule.spare_slots_keep_gap_and_deadline(booked, now, task)
  }

  claim not deadlines.is_impossible(all, now)

  prove every horizon: Horizon {
    deadlines.lasts(gaps_of(all), position_of(all, now), horizon.slots)
  } by {
    visits = range_list(0, max(horizon.slots, 0)).map(at => index_or_newcomer(schedule, now + at))
    prove every index, task in all {
      every from in task.window_start()..=now + visits.size - task.gap {
        any at in 0..visits.size { visits[at] == index and from <= now + at < from + task.gap }
      }
    } by {
      if index < tasks.size {
        stayer_is_visited(schedule, index, task, now, from)
      } else if from >= now {
        one_window_is_enough(schedule, booked, now, task.gap, from)
      }

      prove every slot in max(from, now)..from + task.gap {
        visits[slot - now] == index_or_newcomer(schedule, slot)
      }
    }

    deadlines.every_order_is_counted(all, now, visits)
  }
}

proof fn stayer_is_visited(schedule: Schedule, index: Int, task: Task, now: ChangeSlot, from: Int) {
  require 0 <= index < schedule.tasks.size, schedule.hands_over(schedule.tasks[index], task, now)
  require from >= task.window_start()
  claim any slot in max(from, now)..from + task.gap { index_or_newcomer(schedule, slot) == index }

  timeline.suited_route_serves(schedule.routes[index], schedule.tasks[index], from)
  prove every slot in from..from + task.gap {
    every at, route in schedule.routes {
      if route.has(slot) { schedule.timeline.owner(slot) == schedule.tasks[at].id }
    }
  } by {
    timeline.shown_visit_is_made(schedule.timeline, schedule.tasks[at].id, route, slot)
  }
}
