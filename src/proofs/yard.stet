// What a changeover keeps.
part of yard

proof fn first_schedule_serves(timeline: Timeline, task: Task) {
  require timeline.serves(task), task.arrived == task.waiting_since
  claim is_always_served([], timeline, task)
}

proof fn changeover_keeps_gap(yard: Yard, next: Schedule, task: Task) {
  spec (current, now) = (yard.schedule.timeline, next.timeline.start)

  require now >= current.start, next.timeline.serves(task), may_join(yard, task, now)

  claim is_always_served(yard.past + [current], next.timeline, task)
  claim has_true_wait(yard.past + [current], next.timeline, task, now)

  past = yard.past + [current]
  prove every slot: Int {
    owner_of(past, next.timeline, slot)
      == if slot >= now { next.timeline.owner(slot) } else { yard.owner(slot) }
  }

  prove every from: Int {
    if from >= max(task.arrived, task.gap_since) { is_served(past, next.timeline, task, from) }
  } by {
    if from >= task.waiting_since { prove next.timeline.serves_window(task, from) }
  }
}

// A vacancy outlasts another departure, and the slots of the task that left make one.
proof fn vacancy_is_open(
  before: Schedule,
  next: Schedule,
  booked: Breaks,
  index: Int,
  best: Vacancy,
  vacancy: Vacancy,
) {
  spec now = next.timeline.start

  require 0 <= index < before.tasks.size, now >= before.timeline.start
  require best.is_open_in(before, booked)
    or best == Vacancy { gap: before.tasks[index].gap, route: before.routes[index] }
  require vacancy.gap == best.gap, vacancy.route.carries_on(best.route, now)
  require next.has_shape_of(before), best.route.misses(booked)
  require every slot: Slot {
    if slot >= now {
      visit = before.timeline.owner(slot)
      next.timeline.owner(slot) == if visit == before.tasks[index].id { none } else { visit }
    }
  }

  claim vacancy.is_open_in(next, booked)

  (route, gap, start) = (vacancy.route, vacancy.gap, before.timeline.start)
  task = if best.is_open_in(before, booked) {
    Task { id: 0, gap, waiting_since: start }
  } else {
    before.tasks[index]
  }

  timeline.carried_route_suits_newcomer(
    route,
    best.route,
    task,
    start,
    start + before.timeline.lead_in.size,
    now,
    gap,
  )
  prove every slot: Int { not route.has(slot) or next.timeline.owner(slot) is none } by {
    timeline.carried_route_is_the_same(route, best.route, now, slot)
    if slot >= now { schedule.visited_by_route(before, index, slot) }
  }
}

// So an arrival that's impossible needn't try the spare slots.
proof fn impossible_has_no_room(yard: Yard, newcomer: Task, now: ChangeSlot) {
  spec current = yard.schedule

  require now >= current.timeline.start, newcomer.waiting_since == now
  require deadlines.is_impossible(current.standing_at(now) + [newcomer], now)

  claim not current.spare_slots_serve(yard.breaks, now, newcomer.gap)
    and not yard.has_vacancy_for(newcomer.gap)

  if yard.vacancy is some(left) and left.gap <= newcomer.gap {
    schedule.room_serves(current, yard.breaks, left.route, current.timeline.start, left.gap)
  }

  if current.spare_slots_serve(yard.breaks, now, newcomer.gap) {
    schedule.served_is_possible(current, yard.breaks, current.tasks_at(now), newcomer, now)
  }
}
