// What the search's path and its stack of moves mean, between one move and the next.
part of search

// The path's moves lead from `start` to `within`. Each step's position is a dead end if the move
// that's being tried from it is one, and so are the moves that it has left.
spec fn leads_to(gaps: [Gap], start: [Int], path: [Step], moves: [Size], within: [Int]) -> Bool {
  decreases path.size

  if not is_position(gaps, within) { return false }
  step = path.last() else return within == start
  step.first_move <= moves.size
    and step.task < gaps.size
    and step.counters.size == gaps.size
    and step.was_within == step.counters[step.task]
    and within == after_slot(gaps, step.counters, step.task)
    and are_enough(gaps, step.counters, moves[step.first_move..] + [step.task])
    and leads_to(gaps, start, path[..path.size - 1], moves[..step.first_move], step.counters)
}

// The same, when no move is being tried from the last step.
spec fn rests_at(gaps: [Gap], start: [Int], path: [Step], moves: [Size], within: [Int]) -> Bool {
  step = path.last() else return false
  step.first_move <= moves.size
    and step.counters == within
    and are_enough(gaps, within, moves[step.first_move..])
    and leads_to(gaps, start, path[..path.size - 1], moves[..step.first_move], within)
}

spec fn numbers_rise(path: [Step]) -> Bool {
  every later in 0..path.size {
    every earlier in 0..later { path[earlier].position < path[later].position }
  }
}

// Each position that has been seen is still on the path, or else is a dead end.
spec fn accounts_for(gaps: [Gap], path: [Step], known: [List<Int>]) -> Bool {
  numbers_rise(path)
    and (every step in path {
      step.position < known.size and known[step.position] == step.counters
    })
    and every number, counters in known {
      is_dead_end(gaps, counters) or any step in path { step.position == number }
    }
}

// The path has only lost steps from its end, and those were dead ends.
spec fn has_backed_up(gaps: [Gap], before: [Step], path: [Step]) -> Bool {
  path.size <= before.size and every depth, step in before {
    if depth < path.size {
      path[depth].position == step.position and path[depth].counters == step.counters
    } else {
      is_dead_end(gaps, step.counters)
    }
  }
}

proof fn backing_up_loses_nothing(gaps: [Gap], before: [Step], path: [Step], known: [List<Int>]) {
  require accounts_for(gaps, before, known), has_backed_up(gaps, before, path)
  claim accounts_for(gaps, path, known)
}
