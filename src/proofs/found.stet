// An order that the search finds is safe.
part of search

spec fn is_moved_within(path: [Step], from: Int, task: Int, slots: Int) -> Bool {
  any depth, step in path { step.task == task and from <= depth < from + slots }
}

// Made again from the position `within`, the moves from this depth on are in time for every task.
spec fn can_repeat(path: [Step], depth: Int, within: [Int]) -> Bool {
  0 <= depth < path.size
    and every task, slots in within { is_moved_within(path, depth, task, slots) }
}

proof fn visited_or_counted_down(
  gaps: [Gap],
  start: [Int],
  path: [Step],
  moves: [Size],
  within: [Int],
  depth: Int,
  task: Int,
) {
  require leads_to(gaps, start, path, moves, within), 0 <= depth < path.size, 0 <= task < gaps.size
  claim path[depth].counters.size == gaps.size
  claim is_moved_within(path, depth, task, path[depth].counters[task])
    or within[task] == path[depth].counters[task] - (path.size - depth)
  decreases path.size

  (earlier, step) = (path[..path.size - 1], path[path.size - 1])
  if depth < earlier.size {
    visited_or_counted_down(
      gaps,
      start,
      earlier,
      moves[..step.first_move],
      step.counters,
      depth,
      task,
    )
  }
}

proof fn repeat_is_a_cycle(
  gaps: [Gap],
  start: [Int],
  path: [Step],
  moves: [Size],
  within: [Int],
  depth: Int,
) {
  require leads_to(gaps, start, path, moves, within),
    0 <= depth < path.size,
    path[depth].counters == within
  claim can_repeat(path, depth, within)

  prove every task, slots in within { is_moved_within(path, depth, task, slots) } by {
    visited_or_counted_down(gaps, start, path, moves, within, depth, task)
  }
}

proof fn moves_are_tasks(gaps: [Gap], start: [Int], path: [Step], moves: [Size], within: [Int]) {
  require leads_to(gaps, start, path, moves, within)
  claim every step in path { step.task < gaps.size }
  decreases path.size

  if path.last() is some(step) {
    moves_are_tasks(gaps, start, path[..path.size - 1], moves[..step.first_move], step.counters)
  }
}

// If a task's next visit after the path is in time, so was its next visit from each step before.
proof fn in_time_all_along(
  gaps: [Gap],
  start: [Int],
  path: [Step],
  moves: [Size],
  within: [Int],
  visits: [Size],
  task: Int,
) {
  require leads_to(gaps, start, path, moves, within),
    0 <= task < gaps.size,
    path.size <= visits.size
  require every depth, step in path { visits[depth] == step.task }
  require comes_within(visits, path.size, task, within[task])
  claim start.size == gaps.size and comes_within(visits, 0, task, start[task])
  claim every from in 0..=path.size { comes_within(visits, from, task, gaps[task]) }
  decreases path.size

  if path.last() is some(step) {
    earlier = path[..path.size - 1]
    in_time_all_along(gaps, start, earlier, moves[..step.first_move], step.counters, visits, task)
  }
}

proof fn cycle_is_safe(
  gaps: [Gap],
  start: [Int],
  path: [Step],
  moves: [Size],
  within: [Int],
  lead_in: List<Size>,
  cycle: List<Size>,
) {
  require leads_to(gaps, start, path, moves, within), can_repeat(path, lead_in.size, within)
  require lead_in + cycle == path.map(step => step.task)
  claim Order { lead_in, cycle }.is_safe(gaps, start)

  visits = lead_in + cycle + cycle
  moves_are_tasks(gaps, start, path, moves, within)

  prove every task in 0..gaps.size {
    start.size == gaps.size
      and comes_within(visits, 0, task, start[task])
      and every from in 0..=path.size { comes_within(visits, from, task, gaps[task]) }
  } by {
    in_time_all_along(gaps, start, path, moves, within, visits, task)
  }
}
