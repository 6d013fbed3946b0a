// What a changeover keeps.
part of yard

proof fn first_schedule_serves(timeline: Timeline, task: Task) {
  require timeline.serves(task), task.arrived == task.waiting_since
  claim is_always_served([], timeline, task)
}

proof fn changeover_keeps_gap(yard: Yard, next: Schedule, task: Task) {
  spec (current, now) = (yard.schedule.timeline, next.timeline.start)

  require now >= current.start, next.timeline.serves(task), may_join(yard.schedule, task, now)

  claim is_always_served(yard.past + [current], next.timeline, task)
  claim has_true_wait(yard.past + [current], next.timeline, task)

  past = yard.past + [current]
  prove every slot: Int {
    owner_of(past, next.timeline, slot)
      == if slot >= now { next.timeline.owner(slot) } else { yard.owner(slot) }
  }

  prove every from: Int {
    if from >= task.arrived { is_served(past, next.timeline, task, from) }
  } by {
    if from >= task.waiting_since { prove next.timeline.serves_window(task, from) }
  }
}
