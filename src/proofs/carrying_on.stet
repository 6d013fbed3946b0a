// A schedule that's taken up again from a later slot is still sound, and has the same visits.
part of schedule

// A task is visited in just the slots of its route.
pub proof fn visited_by_route(schedule: Schedule, index: Int, slot: Slot) {
  require 0 <= index < schedule.tasks.size
  claim (schedule.timeline.owner(slot) == schedule.tasks[index].id)
    == schedule.routes[index].has(slot)

  if schedule.routes[index].has(slot) {
    timeline.shown_visit_is_made(
      schedule.timeline,
      schedule.tasks[index].id,
      schedule.routes[index],
      slot,
    )
  }
}

// So its route suits whatever gap and wait the timeline serves.
proof fn served_is_suited(schedule: Schedule, index: Int, task: Task) {
  require 0 <= index < schedule.tasks.size, task.id == schedule.tasks[index].id
  require task.window_start() <= schedule.timeline.start

  spec (current, route) = (schedule.timeline, schedule.routes[index])
  spec is_served = every from in task.window_start()..=3 * max_number {
    current.serves_window(task, from)
  }

  claim if is_served { route.suits(task) }

  if is_served {
    timeline.serving_route_suits(route, task, current.start, current.rotation_start())
  }
}

proof fn wait_begins_after(schedule: Schedule, index: Int, now: ChangeSlot, latest: Slot?) {
  require 0 <= index < schedule.tasks.size, now >= schedule.timeline.start

  spec (task, route) = (schedule.tasks[index], schedule.routes[index])

  require if latest is some(visit) { visit < now and route.has(visit) }
  require every slot in (latest else -1) + 1..now { not route.has(slot) }

  spec since = if latest is some(visit) { visit + 1 } else { task.window_start() }
  claim if latest is some(visit) {
    visit >= schedule.timeline.start and schedule.timeline.owner(visit) == task.id
  }

  claim every slot in since..now { schedule.timeline.owner(slot) != task.id } by {
    visited_by_route(schedule, index, slot)
  }

  claim now < since + task.gap

  timeline.suited_route_serves(route, task, since)
}

proof fn handed_wait_is_exact(schedule: Schedule, before: Task, after: Task, now: ChangeSlot) {
  require schedule.hands_over(before, after, now)
  claim after.waiting_since == schedule.wait_start(before, now)
  decreases now

  if now > after.window_start() { handed_wait_is_exact(schedule, before, after, now - 1) }
}

// In a schedule's first slot, its tasks stand as they were handed to it.
pub proof fn standing_at_start(schedule: Schedule) {
  claim schedule.standing_at(schedule.timeline.start) == schedule.tasks

  prove every task in schedule.tasks {
    schedule.wait_start(task, schedule.timeline.start) == task.waiting_since
  } by {
    handed_wait_is_exact(schedule, task, task, schedule.timeline.start)
  }
}

proof fn carried_route_suits(
  schedule: Schedule,
  index: Int,
  task: Task,
  route: Route,
  now: ChangeSlot,
) {
  require 0 <= index < schedule.tasks.size, now >= schedule.timeline.start
  require schedule.hands_over(schedule.tasks[index], task, now),
    route.carries_on(schedule.routes[index], now)

  spec rotation_start = schedule.timeline.rotation_start()
  claim route.is_orderly(now, max(now, rotation_start)) and route.suits(task)

  before = schedule.routes[index]
  timeline.carried_route_is_orderly(route, before, schedule.timeline.start, rotation_start, now)
  prove every slot in task.window_start()..4 * max_number {
    if before.has(slot) { route.has(slot) }
  } by {
    visited_by_route(schedule, index, slot)
  }

  timeline.serving_route_suits(route, task, now, max(now, rotation_start))
}

proof fn carrying_on_is_sound(schedule: Schedule, tasks: [Task], plan: Plan, now: ChangeSlot) {
  require now >= schedule.timeline.start,
    schedule.is_carried_on(plan, now),
    tasks.size == schedule.tasks.size
  require every index, task in tasks { schedule.hands_over(schedule.tasks[index], task, now) }
  claim plan.is_sound(tasks)

  prove every index, route in plan.routes {
    route.is_orderly(now, plan.rotation_start) and route.suits(tasks[index])
  } by {
    carried_route_suits(schedule, index, tasks[index], route, now)
  }

  prove every a, route in plan.routes {
    every b, other in plan.routes { a == b or route.avoids(other) }
  } by {
    if a != b {
      timeline.carried_routes_still_avoid(
        route,
        schedule.routes[a],
        other,
        schedule.routes[b],
        now,
        plan.lane_count,
      )
    }
  }
}

proof fn sound_without(plan: Plan, tasks: [Task], index: Int, fewer: Plan) {
  require plan.is_sound(tasks), 0 <= index < tasks.size
  require fewer == Plan { ..plan, routes: plan.routes.without(index) }
  claim fewer.is_sound(tasks.without(index))
}

proof fn rarer_slots_are_spare(rotation: Rotation, first: Int, period: Int, longer: Int) {
  require rotation.is_always_spare(first, period),
    in_family(rotation.lane_count, period),
    in_family(period, longer)
  claim rotation.is_always_spare(first, longer) and in_family(rotation.lane_count, longer)

  family.family_divides(period, longer)
}

// A slot that they shared would be both spare and taken.
proof fn spare_route_meets_nobody(
  schedule: Schedule,
  route: Route,
  gap: Gap,
  now: ChangeSlot,
  index: Int,
  other: Route,
) {
  require schedule.has_room_for_current(route, now, gap), 0 <= index < schedule.routes.size
  require other.carries_on(schedule.routes[index], now)
  claim route.avoids(other) and other.avoids(route)

  (before, from) = (schedule.routes[index], schedule.timeline.rotation_start())
  prove every slot: Int { not (route.has(slot) and other.has(slot)) } by {
    if other.has(slot) {
      timeline.carried_route_is_the_same(other, before, now, slot)
      visited_by_route(schedule, index, slot)
    }
  }

  timeline.separate_routes_avoid(route, other, now, max(now, from))
}

proof fn sound_with(
  schedule: Schedule,
  plan: Plan,
  tasks: [Task],
  route: Route,
  task: Task,
  now: ChangeSlot,
  more: Plan,
) {
  require schedule.is_carried_on(plan, now), plan.is_sound(tasks)
  require schedule.has_room_for_current(route, now, task.gap),
    task.window_start() <= now,
    route.suits(task)
  require more == Plan { ..plan, routes: plan.routes + [route] }
  claim more.is_sound(tasks + [task])

  prove every index, other in plan.routes { route.avoids(other) and other.avoids(route) } by {
    spare_route_meets_nobody(schedule, route, task.gap, now, index, other)
  }
}

spec fn is_carried(
  schedule: Schedule,
  index: Int,
  next: Schedule,
  next_index: Int,
  now: Int,
) -> Bool {
  0 <= index < schedule.tasks.size
    and 0 <= next_index < next.tasks.size
    and next.tasks[next_index].id == schedule.tasks[index].id
    and next.routes[next_index].carries_on(schedule.routes[index], now)
}

proof fn carried_task_stays(
  schedule: Schedule,
  index: Int,
  next: Schedule,
  next_index: Int,
  now: Int,
  slot: Slot,
) {
  require is_carried(schedule, index, next, next_index, now), slot >= now

  spec id = schedule.tasks[index].id
  claim (next.timeline.owner(slot) == id) == (schedule.timeline.owner(slot) == id)

  visited_by_route(schedule, index, slot)
  timeline.carried_route_is_the_same(next.routes[next_index], schedule.routes[index], now, slot)
}

proof fn newcomer_moves_nobody(schedule: Schedule, next: Schedule, now: Int, slot: Slot) {
  require next.tasks.size == schedule.tasks.size + 1, slot >= now
  require every index in 0..schedule.tasks.size { is_carried(schedule, index, next, index, now) }

  spec (before, after) = (schedule.timeline.owner(slot), next.timeline.owner(slot))
  claim after == before or (after == next.tasks[schedule.tasks.size].id and before is none)

  prove every index, task in schedule.tasks { (after == task.id) == (before == task.id) } by {
    carried_task_stays(schedule, index, next, index, now, slot)
  }
}

proof fn departure_moves_nobody(
  schedule: Schedule,
  next: Schedule,
  now: Int,
  gone: Int,
  slot: Slot,
) {
  require next.tasks.size == schedule.tasks.size - 1, 0 <= gone < schedule.tasks.size, slot >= now
  require every at in 0..next.tasks.size {
    is_carried(schedule, if at < gone { at } else { at + 1 }, next, at, now)
  }

  spec (before, after) = (schedule.timeline.owner(slot), next.timeline.owner(slot))
  claim after == if before == schedule.tasks[gone].id { none } else { before }

  prove every at, task in next.tasks {
    (after == task.id) == (before == task.id) and task.id != schedule.tasks[gone].id
  } by {
    carried_task_stays(schedule, if at < gone { at } else { at + 1 }, next, at, now, slot)
  }

  prove every index, task in schedule.tasks {
    if index != gone { (after == task.id) == (before == task.id) }
  } by {
    prove is_carried(schedule, index, next, if index < gone { index } else { index - 1 }, now)
  }
}

spec fn have_same_slots(routes: [Route], others: [Route]) -> Bool {
  routes.size == others.size and every index, route in routes {
    others[index].period == route.period
      and every slot: Int { others[index].has(slot) == route.has(slot) }
  }
}

proof fn unrolling_is_sound(plan: Plan, tasks: [Task], longer: Plan) {
  spec until = longer.rotation_start

  require plan.is_sound(tasks), have_same_slots(plan.routes, longer.routes)
  require longer == Plan { ..plan, rotation_start: until, routes: longer.routes }
  require plan.rotation_start <= until <= max_number + 1
  require every route in longer.routes { route.is_orderly(0, until) }

  claim longer.is_sound(tasks)

  prove every index, route in longer.routes {
    route.is_orderly(plan.start, until) and route.suits(tasks[index])
  } by {
    timeline.same_slots_suit(
      route,
      plan.routes[index],
      tasks[index],
      plan.start,
      plan.rotation_start,
      until,
    )
  }

  prove every a, route in longer.routes {
    every b, other in longer.routes { a == b or route.avoids(other) }
  } by {
    if a != b {
      prove every slot: Int { not (route.has(slot) and other.has(slot)) } by {
        timeline.avoiding_routes_are_separate(
          plan.routes[a],
          plan.routes[b],
          plan.start,
          plan.rotation_start,
          plan.lane_count,
          slot,
        )
      }

      timeline.separate_routes_avoid(route, other, plan.start, until)
    }
  }
}

proof fn carrying_on_moves_nobody(
  schedule: Schedule,
  plan: Plan,
  next: Schedule,
  now: Int,
  slot: Slot,
) {
  require schedule.is_carried_on(plan, now), have_same_slots(plan.routes, next.routes), slot >= now
  require every index, task in schedule.tasks { next.tasks[index].id == task.id }

  spec (before, after) = (schedule.timeline.owner(slot), next.timeline.owner(slot))
  claim after == before

  prove every index, task in schedule.tasks { (after == task.id) == (before == task.id) } by {
    visited_by_route(schedule, index, slot)
    timeline.carried_route_is_the_same(plan.routes[index], schedule.routes[index], now, slot)
  }
}
