// What a changeover keeps.
part of yard

proof fn first_schedule_serves(timeline: Timeline, task: Task) {
  require timeline.serves(task), task.arrived == task.waiting_since
  claim is_always_served([], timeline, task)

  prove every from: Int {
    if from >= task.arrived { is_served([], timeline, task, from) }
  } by {
    prove timeline.serves_window(task, from)
  }
}

proof fn history_is_kept(past: [Timeline], current: Timeline, next: Timeline, slot: Int) {
  claim owner_of(past + [current], next, slot)
    == if slot >= next.start { next.owner(slot) } else { owner_of(past, current, slot) }

  prove (past + [current])[..past.size] == past
}

proof fn changeover_keeps_gap(yard: Yard, next: Schedule, task: Task) {
  spec (current, now) = (yard.schedule.timeline, next.timeline.start)

  require now >= current.start, next.timeline.serves(task), may_join(yard.schedule, task, now)

  claim is_always_served(yard.past + [current], next.timeline, task)
  claim has_true_wait(yard.past + [current], next.timeline, task)

  past = yard.past + [current]
  prove every slot: Int {
    owner_of(past, next.timeline, slot)
      == if slot >= now { next.timeline.owner(slot) } else { yard.owner(slot) }
  } by {
    history_is_kept(yard.past, current, next.timeline, slot)
  }

  prove has_true_wait(past, next.timeline, task)
  prove every from: Int {
    if from >= task.arrived { is_served(past, next.timeline, task, from) }
  } by {
    if from >= task.waiting_since {
      prove next.timeline.serves_window(task, from)
    } else if from + task.gap < task.waiting_since {
      prove is_served(yard.past, current, task, from)
    }
  }
}
