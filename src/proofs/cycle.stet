// A safe order gives each task a route that suits it, and that meets no other.
part of cycle

// These are just the slots in which an order that begins at `start` visits the task.
spec fn are_slots_of(slots: [Int], order: [Size], start: Int, task: Int) -> Bool {
  rise_between(slots, start, start + order.size)
    and (every slot in slots { order[slot - start] == task })
    and every at, visited in order { visited != task or slots.has(start + at) }
}

spec fn is_thinned(full: Route, thin: Route) -> Bool {
  thin.lead_in == full.lead_in
    and in_family(full.period, thin.period)
    and rise_between(thin.visits, 0, 3 * max_number)
    and every slot in thin.visits { full.visits.has(slot) }
}

proof fn cycle_has_task(tasks: [Task], now: Int, order: Order, index: Int) {
  require order.is_safe(gaps_of(tasks), position_of(tasks, now)), 0 <= index < tasks.size
  claim order.cycle.has(index)

  prove comes_within(
    order.lead_in + order.cycle + order.cycle,
    order.lead_in.size,
    index,
    tasks[index].gap,
  )
}

proof fn cycle_keeps_pace(
  tasks: [Task],
  now: Int,
  order: Order,
  index: Int,
  start: Int,
  slots: [Int],
) {
  require order.is_safe(gaps_of(tasks), position_of(tasks, now)), 0 <= index < tasks.size
  require are_slots_of(slots, order.cycle, start, index), order.cycle.has(index)
  claim slots.size > 0 and keep_pace(slots[0], slots, slots[0] + order.cycle.size, tasks[index].gap)

  (visits, gap) = (order.lead_in + order.cycle + order.cycle, tasks[index].gap)
  (skipped, length) = (order.lead_in.size, order.cycle.size)

  prove every slot in slots { is_followed(slot, slots, slots[0] + length, gap) } by {
    prove comes_within(visits, skipped + slot - start + 1, index, gap)
  }
}

proof fn lead_in_keeps_pace(
  tasks: [Task],
  now: Int,
  order: Order,
  index: Int,
  lead_in: [Size],
  early: [Int],
  repeated: [Int],
) {
  require order.is_safe(gaps_of(tasks), position_of(tasks, now)),
    0 <= index < tasks.size,
    are_waiting(tasks, now)
  require lead_in == order.lead_in
    or (lead_in.is_empty() and comes_within(order.cycle, 0, index, position_of(tasks, now)[index]))
  require are_slots_of(early, lead_in, now, index), repeated.size > 0
  require are_slots_of(repeated, order.cycle, now + lead_in.size, index)
  claim keep_pace(tasks[index].window_start() - 1, early, repeated[0], tasks[index].gap)

  (visits, task) = (order.lead_in + order.cycle + order.cycle, tasks[index])
  if lead_in == order.lead_in {
    prove every slot in early { is_followed(slot, early, repeated[0], task.gap) } by {
      prove comes_within(visits, slot - now + 1, index, task.gap)
    }
  }
}

proof fn lanes_never_meet(
  lead_in: [Size],
  cycle: [Size],
  now: Int,
  a: Int,
  a_early: [Int],
  a_repeated: [Int],
  route: Route,
  b: Int,
  b_early: [Int],
  b_repeated: [Int],
  other: Route,
) {
  require a != b, in_family(cycle.size, route.period), in_family(cycle.size, other.period)
  require are_slots_of(a_early, lead_in, now, a), are_slots_of(b_early, lead_in, now, b)
  require are_slots_of(a_repeated, cycle, now + lead_in.size, a),
    are_slots_of(b_repeated, cycle, now + lead_in.size, b)
  require route.lead_in == a_early, every slot in route.visits { a_repeated.has(slot) }
  require other.lead_in == b_early, every slot in other.visits { b_repeated.has(slot) }
  claim route.avoids(other)
}
