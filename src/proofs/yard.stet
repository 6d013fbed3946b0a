// What a changeover keeps.
part of yard

proof fn first_schedule_serves(timeline: Timeline, task: Task) {
  require timeline.serves(task), task.gap_since() == task.window_start()
  claim is_always_served([], timeline, task)
}

proof fn changeover_keeps_gap(yard: Yard, next: Schedule, task: Task) {
  spec (current, now) = (yard.schedule.timeline, next.timeline.start)

  require now >= current.start, next.timeline.serves(task), may_join(yard, task, now)

  claim is_always_served(yard.past + [current], next.timeline, task)
  claim has_true_wait(yard.past + [current], next.timeline, task, now)

  past = yard.past + [current]
  prove every slot: Int {
    owner_of(past, next.timeline, slot)
      == if slot >= now { next.timeline.owner(slot) } else { yard.owner(slot) }
  }

  prove every from: Int {
    if from >= task.gap_since() { is_served(past, next.timeline, task, from) }
  } by {
    if from >= task.window_start() { prove next.timeline.serves_window(task, from) }
  }
}

// A vacancy outlasts another departure, and the slots of the task that left make one.
proof fn vacancy_is_open(
  before: Schedule,
  next: Schedule,
  booked: Breaks,
  index: Int,
  vacancy: Vacancy,
) {
  spec now = next.timeline.start

  require 0 <= index < before.tasks.size, now >= before.timeline.start
  require vacancy.is_open_in(before, booked)
    or (vacancy.gap == before.tasks[index].gap and vacancy.route.value == before.routes[index])
  require next.has_shape_of(before), vacancy.route.misses(booked)
  require every slot: Slot {
    if slot >= now {
      visit = before.timeline.owner(slot)
      next.timeline.owner(slot) == if visit == before.tasks[index].id { none } else { visit }
    }
  }

  claim vacancy.is_open_in(next, booked)

  prove every slot: Int {
    not vacancy.route.has(slot) or next.timeline.owner(slot) is none
  } by {
    if slot >= now { schedule.visited_by_route(before, index, slot) }
  }
}

// So an arrival that's impossible needn't try the spare slots.
proof fn impossible_has_no_room(yard: Yard, newcomer: Task, now: ChangeSlot) {
  spec current = yard.schedule

  require now >= current.timeline.start, deadlines.are_waiting([newcomer], now)
  require deadlines.is_impossible(current.standing_at(now) + [newcomer], now)

  claim not current.spare_slots_keep_gap_and_deadline(yard.breaks, now, newcomer)
    and not (newcomer.window_start() == now and yard.has_vacancy_for(newcomer.gap))

  if yard.vacancy is some(left) and left.gap <= newcomer.gap {
    spare_slots.vacancy_serves(current, yard.breaks, left, left.route.from(now), now, newcomer.gap)
  }

  if current.spare_slots_keep_gap_and_deadline(yard.breaks, now, newcomer) {
    schedule.carrying_on_is_possible(current, yard.breaks, current.tasks_at(now), newcomer, now)
  }
}

// The wait that a schedule hands over is the one that the task really has.
proof fn handed_wait_is_true(yard: Yard, index: Int, task: Task, now: Slot) {
  require 0 <= index < yard.schedule.tasks.size, now >= yard.schedule.timeline.start
  require yard.schedule.hands_over(yard.schedule.tasks[index], task, now)
  claim has_true_wait(yard.past, yard.schedule.timeline, task, now)
}

// Slots that serve a changed gap from now on also have the visit that was due. Only one that's due
// earlier still can be missing.
proof fn same_slots_are_in_time(current: Timeline, task: Task, changed: Task, now: ChangeSlot) {
  require current.serves(task), changed.id == task.id, task.window_start() <= now
  require every slot in min(task.window_start(), changed.window_start())..now {
    current.owner(slot) != task.id
  }

  spec fresh = Task { id: task.id, gap: changed.gap, waiting_since: now }
  spec is_no_earlier = changed.deadline() >= min(task.deadline(), now + changed.gap)
  claim if changed.gap >= task.gap { current.serves(fresh) }
  claim if current.serves(fresh) {
    if is_no_earlier or current.serves_window(changed, changed.window_start()) {
      current.serves(changed)
    }
  }

  prove current.serves_window(task, task.window_start())
}

// A task whose gap is no longer, and whose next visit is due no later, has all that it was
// promised.
proof fn old_gap_is_kept(yard: Yard, next: Yard, index: Int, task: Task, changed: Task) {
  spec now = next.schedule.timeline.start

  require 0 <= index < yard.schedule.tasks.size, now >= yard.schedule.timeline.start
  require yard.schedule.hands_over(yard.schedule.tasks[index], task, now)
  require every slot in 0..now { next.owner(slot) == yard.owner(slot) }
  require next.schedule.timeline.serves(changed), changed.id == task.id, changed.gap <= task.gap
  require changed.deadline() <= task.deadline()

  spec held = yard.schedule.tasks[index]
  claim is_always_served(next.past, next.schedule.timeline, held)

  handed_wait_is_true(yard, index, task, now)
  prove every from: Int {
    if from >= task.gap_since() { is_served(next.past, next.schedule.timeline, held, from) }
  } by {
    if from >= task.window_start() {
      prove next.schedule.timeline.serves_window(changed, max(from, changed.window_start()))
    } else if from + task.gap <= now {
      prove is_served(yard.past, yard.schedule.timeline, held, from)
    }
  }
}

// The slot of the visit that was due is spare once the task has given it up.
proof fn freed_slot_is_in_time(yard: Yard, freed: Yard, task: Task, now: ChangeSlot) {
  require yard.schedule.timeline.start <= now, freed.schedule.timeline.start == now
  require yard.schedule.timeline.serves(task), task.window_start() <= now
  require every slot in task.window_start()..now { yard.schedule.timeline.owner(slot) != task.id }
  require every slot: Slot {
    if slot >= now and yard.owner(slot) == task.id { freed.owner(slot) is none }
  }

  claim freed.schedule.has_spare_slot(yard.breaks, now, task.deadline() - now)

  prove yard.schedule.timeline.serves_window(task, task.window_start())
  prove every slot in now..task.deadline() {
    if yard.schedule.timeline.owner(slot) == task.id {
      freed.schedule.is_spare(slot) and not yard.breaks.has(slot)
    }
  } by {
    prove yard.owner(slot) == yard.schedule.timeline.owner(slot)
    schedule.spare_has_no_owner(freed.schedule, slot)
  }
}
